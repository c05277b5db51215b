// Switches a need to a substitute when that spares her from asking for help, or from going short.
import ./demand { Pick, has_same_needs, required_with }
import ./home { Choice, Kind }
import ./placed { Cover, Placed, uses_by_room }

// How much there is of a thing. A list of these is in the order of `Home.things`.
pub data Stock {
  kind: Kind,
  within_reach: Int,
  portable: Int,
  owned: Int,
  placed: Placed = Placed {},
}

// The best is first.
type Standing = within_reach | with_help | short

pub spec fn is_reachable(picks: [Pick], stocks: [Stock], pick: Pick, choice: Choice) -> Bool {
  stock = stocks.get(choice.thing) else return false
  load = required_with(picks, pick, choice, stock.kind)
  if placed.has_none_out(stock.placed) { return load <= stock.within_reach }
  room = stock.placed.rooms.get(pick.activity) else return false
  uses = uses_by_room(stock.placed, picks, choice.thing, stock.kind)
  room < uses.size and match stock.kind {
    :supply => has_supply(stock, uses, room, load, load - demand.used_by_all(picks, choice.thing))
    :reusable => has_reusable(stock, uses, room, load)
  }
}

// If this room used `extra` more, which makes `load` in all, then either no room would need help,
// or this one would have enough of its own, with nobody left short for it.
spec fn has_supply(stock: Stock, uses: [Int], room: Int, load: Int, extra: Int) -> Bool {
  (own, used) = (stock.placed.amounts.get(room) else 0, uses.get(room) else 0)
  kept = placed.kept_of(stock.placed, uses).sum() - min(own, used) + min(own, used + extra)
  load - kept <= stock.within_reach or (used + extra <= own and (extra <= 0 or load <= stock.owned))
}

// An activity in this room could reach `load`, without keeping a heavy one that another room needs.
spec fn has_reusable(stock: Stock, uses: [Int], room: Int, load: Int) -> Bool {
  own = stock.placed.amounts.get(room) else 0
  kept_here = min(own, load)
  load - own <= stock.within_reach
    and (kept_here <= (uses.get(room) else 0)
      or kept_here + heavy_needed(stock, uses, room, uses.size) <= stock.owned - stock.portable)
}

// How many heavy ones the first `count` rooms need, apart from this one.
spec fn heavy_needed(stock: Stock, uses: [Int], room: Int, count: Int) -> Int {
  if count <= 0 { return 0 }
  (own, used) = (stock.placed.amounts.get(count - 1) else 0, uses.get(count - 1) else 0)
  last = if count - 1 == room { 0 } else { max(min(own, used), used - stock.portable) }
  heavy_needed(stock, uses, room, count - 1) + last
}

pub spec fn is_available(picks: [Pick], stocks: [Stock], pick: Pick, choice: Choice) -> Bool {
  stock = stocks.get(choice.thing) else return false
  required_with(picks, pick, choice, stock.kind) <= stock.owned
    or is_reachable(picks, stocks, pick, choice)
}

// If this choice is within reach, so is the one that the pick has. The same goes for being in the
// home at all.
pub spec fn is_no_better(picks: [Pick], stocks: [Stock], pick: Pick, choice: Choice) -> Bool {
  (if is_reachable(picks, stocks, pick, choice) { is_reachable(picks, stocks, pick, pick.choice) })
    and (if is_available(picks, stocks, pick, choice) {
      is_available(picks, stocks, pick, pick.choice)
    })
}

pub spec fn is_settled(picks: [Pick], stocks: [Stock], pick: Pick) -> Bool {
  every choice in pick.need.choices { is_no_better(picks, stocks, pick, choice) }
}

// Returns how a need would fare with this choice, if all the others kept theirs.
fn standing(picks: [Pick], stocks: [Stock], at: Size, choice: Choice) -> Standing {
  claim at < picks.size
  claim (result is :within_reach) == is_reachable(picks, stocks, picks[at], choice)
  claim (result is not :short) == is_available(picks, stocks, picks[at], choice)

  pick = picks[at]
  stock = stocks[choice.thing]
  given_up = if pick.choice.thing == choice.thing { Int(pick.choice.amount) } else { 0 }
  load = demand.load(picks, choice.thing, stock.kind, pick.activity) - given_up + choice.amount
  if can_reach(stock, picks, pick.activity, choice.thing, load, choice.amount - given_up) {
    :within_reach
  } else if load <= stock.owned {
    :with_help
  } else {
    :short
  }
}

// `load` is what would be required of the thing, once this activity used `extra` more of it.
fn can_reach(
  stock: Stock,
  picks: [Pick],
  activity: Size,
  thing: Size,
  load: Int,
  extra: Int,
) -> Bool {
  if not stock.placed.is_any_out() { return load <= stock.within_reach }
  room = stock.placed.rooms[activity]
  uses = stock.placed.room_uses(picks, thing, stock.kind)
  (own, used) = (Int(stock.placed.amounts[room]), uses[room])
  if stock.kind is :supply {
    kept = stock.placed.kept(uses).sum() - min(own, used) + min(own, used + extra)
    return load - kept <= stock.within_reach
      or (used + extra <= own and (extra <= 0 or load <= stock.owned))
  }

  var for_others = 0
  for other, amount in uses {
    invariant for_others == heavy_needed(stock, uses, room, other)

    if other == room { continue }
    for_others += max(min(Int(stock.placed.amounts[other]), amount), amount - stock.portable)
  }

  kept_here = min(own, load)
  load - own <= stock.within_reach
    and (kept_here <= used or kept_here + for_others <= stock.owned - stock.portable)
}

// Returns the first of the need's best choices, unless the one that it has is as good.
fn better_choice(picks: [Pick], stocks: [Stock], at: Size) -> Choice? {
  claim at < picks.size and if result is none { is_settled(picks, stocks, picks[at]) }

  var best: Choice? = none, best_standing = standing(picks, stocks, at, picks[at].choice)
  for choice in picks[at].need.choices {
    invariant best is not none or best_standing == standing(picks, stocks, at, picks[at].choice)

    fares = standing(picks, stocks, at, choice)
    if Int(fares) < Int(best_standing) { (best, best_standing) = (choice, fares) }
  }

  best
}

pub spec fn need_no_help(picks: [Pick], stocks: [Stock]) -> Bool {
  every pick in picks { is_reachable(picks, stocks, pick, pick.choice) }
}

pub fn are_within_reach(picks: [Pick], stocks: [Stock]) -> Bool {
  claim result == need_no_help(picks, stocks)

  for at, pick in picks {
    if standing(picks, stocks, at, pick.choice) is not :within_reach { return false }
  }

  true
}

// Switches one need at a time, until no need would be better off with another choice.
//
// This ends. A switch leaves those that share the new thing no worse off than the need that moved
// now is, so there's one fewer at its old standing, and no more at any that's worse.
pub fn settle(edit picks: List<Pick>, stocks: [Stock]) {
  claim has_same_needs(picks, old picks)
  claim every pick in picks { is_settled(picks, stocks, pick) }

  loop {
    var has_switched = false
    for at in 0..picks.size {
      invariant has_switched or every done in 0..at { is_settled(picks, stocks, picks[done]) }

      if better_choice(picks, stocks, at) is some(choice) {
        picks[at].choice = choice
        has_switched = true
      }
    }

    if not has_switched { return }
  }
}

pub proof fn nothing_is_lacking(
  picks: [Pick],
  stocks: [Stock],
  thing: Int,
  cover: Cover,
  wanted: Int,
) {
  require 0 <= thing < stocks.size, need_no_help(picks, stocks)
  require stocks[thing].within_reach >= 0, cover.placed == stocks[thing].placed
  require demand.is_wanted(wanted, picks, thing, stocks[thing].kind)
  require placed.is_cover(cover, picks, thing, stocks[thing].kind, wanted)
  claim wanted - cover.amount <= stocks[thing].within_reach

  if stocks[thing].kind is :supply and wanted - cover.amount > stocks[thing].within_reach {
    placed.own_are_enough(cover.placed, picks, thing, picks.size)
  }
}
