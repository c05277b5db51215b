// Turns a choice of activities into what will be used for them, and where it will come from.
import ./delivery
import ./demand { Pick, Times, has_same_needs, is_wanted, needs_of, required, required_with }
import ./earlier_picks { EarlierPicks, Outcome }
import ./home { Choice, Home, Person, Thing }
import ./lacks
import ./placed { Placed }
import ./provision { Provision, all_brought, owned, portable, reachable }
import ./shares
import ./sharing
import ./substitutes { Stock, need_no_help }

pub data Plan {
  picks: List<Pick>,
  // What the picks were chosen from.
  stocks: List<Stock>,
  // There's one for each of `Home.things`, so nothing can be asked for twice.
  provisions: List<Provision>,
  // False if there were too many combinations of substitutes to try them all.
  is_best: Bool,
  // True if the picks are a finished list's, and are used again so that the helper isn't needed
  // again.
  repeats_finished_list: Bool,
}

// The picks are just the needs of the chosen activities, for the times that each is planned.
pub spec fn has_every_need(picks: [Pick], household: Home, chosen: Map<Size, Times>) -> Bool {
  (every pick in picks { chosen.has(pick.activity) }) and every at in 0..household.activities.size {
    demand.follow_count(picks, household, chosen, at)
  }
}

// The thing is wanted as the picks call for, in all and in each room, and comes from the right
// places.
pub spec fn provides_for(provided: Provision, household: Home, picks: [Pick], at: Int) -> Bool {
  thing = household.things.get(at) else return false
  (lacked, cover) = (shares.lacks_of(provided.heavy), provided.cover)
  is_wanted(provided.wanted, picks, at, thing.kind)
    and placed.describes(cover.placed, household, thing)
    and placed.is_cover(cover, picks, at, thing.kind, provided.wanted)
    and lacks.are_lacks(lacked, household, cover.placed, picks, at, picks.size)
    and lacks.add_up(
      lacked,
      thing.kind,
      provided.wanted - cover.amount - portable(household.person, thing),
    )
    and provision.is_right(provided, household.person, thing)
}

pub spec fn provides_for_picks(planned: Plan, household: Home) -> Bool {
  planned.provisions.size == household.things.size and every at, provided in planned.provisions {
    provides_for(provided, household, planned.picks, at)
  }
}

// She has as many to carry as the rooms' shares count on, and each room is brought all the rest.
pub spec fn serves_every_room(
  provided: Provision,
  household: Home,
  picks: [Pick],
  at: Int,
) -> Bool {
  thing = household.things.get(at) else return false
  reachable(household.person, thing) + provided.light.sum()
      >= min(provided.wanted - provided.cover.amount, portable(household.person, thing))
    and every room: Size {
      lacked = lacks.room_lacks(household, provided.cover.placed, picks, at, room, picks.size)
      lacked == 0
        or any share in provided.heavy { share.lack.room == room and share.taken.sum() == lacked }
    }
}

// If the pick's thing is reusable, the light ones that she has and the heavy ones in its room are
// enough for its activity.
pub spec fn has_at_hand(planned: Plan, household: Home, pick: Pick) -> Bool {
  thing = household.things.get(pick.choice.thing) else return true
  activity = household.activities.get(pick.activity) else return true
  provided = planned.provisions.get(pick.choice.thing) else return false
  rest = demand.used_by(planned.picks, pick.choice.thing, pick.activity)
    - reachable(household.person, thing)
    - provided.light.sum()
    - (provided.cover.kept.get(activity.room) else 0)
  thing.kind is :supply or rest <= 0 or any share in provided.heavy {
    share.lack.room == activity.room and share.taken.sum() >= rest
  }
}

pub spec fn is_all_at_hand(planned: Plan) -> Bool {
  every provided in planned.provisions {
    provided.wanted <= provided.within_reach + provided.cover.amount
  }
}

// These are the amounts that the home has.
pub spec fn are_stocks(stocks: [Stock], household: Home) -> Bool {
  stocks.size == household.things.size
    and every at, stock in stocks { is_stock(stock, household, household.things[at]) }
}

spec fn is_stock(stock: Stock, household: Home, thing: Thing) -> Bool {
  stock.kind == thing.kind
    and stock.within_reach == reachable(household.person, thing)
    and stock.portable == portable(household.person, thing)
    and stock.owned == owned(thing)
    and placed.describes(stock.placed, household, thing)
}

// A choice within reach comes before help, and help comes before going short. A finished list's
// picks aren't compared again.
pub spec fn overlooks_no_substitute(planned: Plan, household: Home) -> Bool {
  are_stocks(planned.stocks, household)
    and (planned.repeats_finished_list or every pick in planned.picks {
      substitutes.is_settled(planned.picks, planned.stocks, pick)
    })
}

// `chosen` goes by positions in `Home.activities`.
pub fn make(
  household: Home,
  chosen: Map<Size, Times>,
  earlier: EarlierPicks = EarlierPicks {},
) -> Plan {
  claim has_every_need(result.picks, household, chosen)
  claim demand.is_in_file_order(result.picks)
  claim provides_for_picks(result, household)
  claim overlooks_no_substitute(result, household)
  claim if result.repeats_finished_list {
    earlier.is_finished and result.picks == earlier.picks and brings_nothing(result.provisions)
  }

  // If what was picked before is all within reach, she isn't made to need a helper.
  claim if has_same_needs(earlier.picks, result.picks)
      and need_no_help(earlier.picks, result.stocks) {
    is_all_at_hand(result)
  }

  // She never runs out without warning, whichever activity she leaves till last.
  claim every at, thing in household.things {
    every pick in result.picks {
      if pick.choice.thing == at {
        required(result.picks, at, thing.kind, pick.activity)
          <= reachable(household.person, thing)
            + result.provisions[at].cover.kept.sum()
            + all_brought(result.provisions[at])
            + result.provisions[at].missing
      }
    }
  }

  // The helper is never asked for a thing of which she can already reach enough.
  claim every at, thing in household.things {
    if result.provisions[at].wanted
        <= reachable(household.person, thing) + result.provisions[at].cover.amount {
      all_brought(result.provisions[at]) == 0 and result.provisions[at].missing == 0
    }
  }

  stocks = household.things.map(thing => stock_of(household, thing))
  (found, is_best) = choose(household, chosen, stocks)
  spec searched = found
  Outcome { picks, provisions, repeats_finished_list } =
    earlier.weigh_against(found, household, stocks)

  proof every_need_stays(picks, searched, household, chosen)
  prove every at, provided in provisions {
    if need_no_help(picks, stocks) {
      provided.wanted <= provided.within_reach + provided.cover.amount
    }
  } by {
    prove provides_for(provided, household, picks, at)
      and provided.cover.placed == stocks[at].placed
    if need_no_help(picks, stocks) {
      substitutes.nothing_is_lacking(picks, stocks, at, provided.cover, provided.wanted)
    }
  }

  Plan { picks, stocks, provisions, is_best, repeats_finished_list }
}

pub fn brings_nothing(provisions: [Provision]) -> Bool {
  provisions.all(provided => {
    provided.light.all(amount => amount == 0) and provided.heavy.all(share => share.given == 0)
  })
}

pub spec fn are_provisions(
  provisions: [Provision],
  household: Home,
  picks: [Pick],
  stocks: [Stock],
) -> Bool {
  provisions.size == household.things.size == stocks.size and every at, provided in provisions {
    provides_for(provided, household, picks, at) and provided.cover.placed == stocks[at].placed
  }
}

pub fn provisions_for(household: Home, picks: [Pick], stocks: [Stock]) -> List<Provision> {
  proved require are_stocks(stocks, household)
  claim are_provisions(result, household, picks, stocks)

  var provisions = List<Provision>()
  for at in 0..household.things.size {
    provisions.push(provision_for(household, picks, at, stocks[at].placed))
  }

  provisions
}

fn provision_for(household: Home, picks: [Pick], at: Size, out: Placed) -> Provision {
  proved require at < household.things.size
    and placed.describes(out, household, household.things[at])
  claim result.cover.placed == out
  claim provides_for(result, household, picks, at)

  // More is brought than she lacks only if it's reusable, and two rooms each need a heavy one.
  // Less is brought only by as many as other rooms keep.
  spec lacking =
    max(result.wanted - result.cover.amount - reachable(household.person, household.things[at]), 0)
  spec kept_elsewhere = result.cover.kept.sum() - result.cover.amount
  claim all_brought(result) + result.missing >= lacking - kept_elsewhere
  claim if household.things[at].kind is :supply or result.heavy.size <= 1 {
    all_brought(result) + result.missing <= lacking
  } else {
    lacking > 0
  }

  // If the home has enough for every room, none of them goes without.
  spec heavy = owned(household.things[at]) - portable(household.person, household.things[at])
  claim if shares.lacks_of(result.heavy).sum(lack => lack.amount) + result.cover.kept.sum()
      <= heavy {
    every share in result.heavy { share.given == share.lack.amount }
  }

  thing = household.things[at]
  wanted = demand.wanted(picks, at, thing.kind)
  cover = out.cover(picks, at, thing.kind, wanted)
  lacked = lacks.by_room(household, picks, at, wanted, cover)
  provision.provide(household.person, thing, wanted, lacked, cover)
}

// Returns the picks, and whether every combination of substitutes was considered.
fn choose(household: Home, chosen: Map<Size, Times>, stocks: [Stock]) -> (List<Pick>, Bool) {
  claim has_every_need(result.0, household, chosen)
  claim demand.is_in_file_order(result.0)
  claim every pick in result.0 { substitutes.is_settled(result.0, stocks, pick) }

  var picks = demand.favorites(household, chosen)
  spec favorites = picks

  // The first settling gives the search a good start, and the second holds even if it gives up.
  substitutes.settle(edit picks, stocks)
  proposal = sharing.propose(picks, stocks, household.activities.map(activity => activity.room))
  for at in 0..picks.size { picks[at].choice = proposal.choices[at] }

  substitutes.settle(edit picks, stocks)

  prove every at in 0..household.activities.size {
    needs_of(picks, at) == needs_of(favorites, at)
  } by {
    demand.needs_stay(picks, favorites, at)
  }

  (picks, proposal.is_best)
}

fn stock_of(household: Home, thing: Thing) -> Stock {
  claim is_stock(result, household, thing) and result.within_reach <= result.owned

  Stock {
    kind: thing.kind,
    within_reach: provision.amount_within_reach(household.person, thing),
    portable: provision.amount_portable(household.person, thing),
    owned: thing.stashes.sum(stash => Int(stash.amount)),
    placed: Placed.new(household, thing),
  }
}

proof fn every_need_stays(a: [Pick], b: [Pick], household: Home, chosen: Map<Size, Times>) {
  require has_same_needs(a, b), has_every_need(b, household, chosen)
  claim has_every_need(a, household, chosen)

  prove every at in 0..household.activities.size { needs_of(a, at) == needs_of(b, at) } by {
    demand.needs_stay(a, b, at)
  }
}

pub proof fn share_is_enough(planned: Plan, household: Home, at: Int) {
  require 0 <= at < planned.picks.size, provides_for_picks(planned, household)
  require every thing, provided in planned.provisions {
    serves_every_room(provided, household, planned.picks, thing)
  }

  claim has_at_hand(planned, household, planned.picks[at])

  (picks, pick) = (planned.picks, planned.picks[at])
  thing = household.things.get(pick.choice.thing) else return
  activity = household.activities.get(pick.activity) else return
  out = planned.provisions[pick.choice.thing].cover.placed
  used = placed.uncovered(out, picks, pick.choice.thing, :reusable, pick.activity)
  if thing.kind is :supply { return }
  prove used - portable(household.person, thing)
    <= lacks.pick_lacks(household, out, picks, pick.choice.thing, activity.room, at)
    <= lacks.room_lacks(household, out, picks, pick.choice.thing, activity.room, picks.size)
}

// The first room gets all of its share of a reusable thing, unless that's missing or another keeps
// it.
pub proof fn first_room_is_served(provided: Provision, household: Home, picks: [Pick], at: Int) {
  require provides_for(provided, household, picks, at)
  claim if household.things[at].kind is :reusable and provided.heavy.first() is some(first) {
    first.given == first.lack.amount
      or provided.missing > 0
      or delivery.has_no_line(provided, first)
  }

  (thing, cover) = (household.things[at], provided.cover)
  first = provided.heavy.first() else return
  if thing.kind is :supply or first.given == first.lack.amount { return }
  lacked = shares.lacks_of(provided.heavy)
  prove lacked[0] == first.lack and first.lack.amount <= lacked.sum(lack => lack.amount)
  prove first.given == provided.heavy.sum(share => share.given)
  own = cover.placed.amounts.get(first.lack.room) else 0
  prove (cover.kept.get(first.lack.room) else 0) <= own
}

pub proof fn nothing_is_brought(provided: Provision, household: Home, picks: [Pick], at: Int) {
  require provides_for(provided, household, picks, at)
  require provided.wanted <= provided.within_reach + provided.cover.amount
  claim provided.heavy.is_empty() and provided.missing == 0
  claim every amount in provided.light { amount == 0 }
}
