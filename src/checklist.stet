// Turns a plan into the helper's list.
import ./delivery { are_left_lacking, is_first_room }
import ./demand { Pick, Times, is_in_file_order }
import ./earlier_picks { EarlierPicks }
import ./home { Home, Kind }
import ./placed { uncovered }
import ./plan { Plan }
import ./provision { Provision, all_brought, reachable }
import ./reach { lifts }
import ./shares { taken_from }
import ./substitutes

// One line that the helper can tick: take this much from this stash, and set it out in that room.
pub data Errand {
  thing: Size,
  stash: Size,
  amount: Int,
  room: Size,
  // The other rooms that are left lacking, if it's reusable and too heavy for her to take there.
  stranded_from: List<Size>,
}

// If the helper is told to get the thing ready to use, this returns the fastening that she can't
// open. `now` is the home that the list was made for.
pub fn Errand.fastening_to_open(self, now: Home) -> Text? {
  stashes = now.things[@thing].stashes
  access = stashes[stashes[@stash].out_of else @stash].access
  if reach.can_open(now.person, access) { none } else { access.fastening }
}

pub data Checklist {
  planned: Plan,
  // The things that the home doesn't have enough of.
  shortages: List<Size>,
  // The things that have a two-room warning with no errand to go on.
  stranded: List<Size>,
  // These are in order of the rooms that the things are taken from.
  errands: List<Errand>,
  // The things that are wanted, and that she can get by herself.
  within_reach: List<Size>,
}

pub type Row = shortage(Size) | stranded(Size) | errand(Errand) | within_reach(Size)

// What she can lift goes to the first room that uses it. What she can't is part of a room's share.
spec fn is_planned(errand: Errand, household: Home, planned: Plan) -> Bool {
  thing = household.things.get(errand.thing) else return false
  stash = thing.stashes.get(errand.stash) else return false
  provided = planned.provisions.get(errand.thing) else return false
  errand.amount != 0
    and if lifts(household.person, stash.access) {
      provided.light.get(errand.stash) == errand.amount
        and is_first_room(household, planned.picks, errand.thing, errand.room)
        and errand.stranded_from.is_empty()
    } else {
      are_left_lacking(errand.stranded_from, provided.heavy, thing.kind, errand.room)
        and any share in provided.heavy {
          share.lack.room == errand.room and share.taken.get(errand.stash) == errand.amount
        }
    }
}

// Each amount that's taken from a stash has an errand. That goes to `room`, unless it's none.
pub spec fn has_errands(errands: [Errand], thing: Int, taken: [Int], room: Size?) -> Bool {
  every stash, amount in taken {
    amount == 0 or any errand in errands {
      errand.thing == thing
        and errand.stash == stash
        and errand.amount == amount
        and (room is none or room == errand.room)
    }
  }
}

// All that's provided has an errand, and each heavy amount goes to the room whose share it is.
pub spec fn bring_all(errands: [Errand], thing: Int, provided: Provision) -> Bool {
  has_errands(errands, thing, provided.light, none)
    and every share in provided.heavy { has_errands(errands, thing, share.taken, share.lack.room) }
}

// How much all of the errands together take from one stash.
spec fn asked_of(errands: [Errand], thing: Int, stash: Int) -> Int {
  errands.sum(errand => if errand.thing == thing and errand.stash == stash {
    errand.amount
  } else {
    0
  })
}

spec fn overdraws_no_stash(errands: [Errand], household: Home, thing: Int) -> Bool {
  household.things.get(thing) is some(found)
    and every at, stash in found.stashes { asked_of(errands, thing, at) <= stash.amount }
}

spec fn has_no_repeat(errands: [Errand]) -> Bool {
  every later in 0..errands.size {
    every earlier in 0..later {
      errands[earlier].thing != errands[later].thing
        or errands[earlier].stash != errands[later].stash
        or errands[earlier].room != errands[later].room
    }
  }
}

// There's one errand for each amount that the plan takes from a stash to a room, and no other.
spec fn follows(errands: [Errand], household: Home, planned: Plan) -> Bool {
  has_no_repeat(errands)
    and (every errand in errands { is_planned(errand, household, planned) })
    and every thing, provided in planned.provisions { bring_all(errands, thing, provided) }
}

// The room and the line of the file that an errand's thing is taken from.
spec fn source_of(household: Home, errand: Errand) -> (Int, Int) {
  thing = household.things.get(errand.thing) else return (0, 0)
  stash = thing.stashes.get(errand.stash) else return (0, 0)
  (stash.room, stash.line)
}

spec fn is_in_walking_order(errands: [Errand], household: Home) -> Bool {
  every later in 0..errands.size {
    every earlier in 0..later {
      (source_of(household, errands[earlier]), errands[earlier].room)
        <= (source_of(household, errands[later]), errands[later].room)
    }
  }
}

// Each is a position in a list of this size, and none is repeated.
spec fn are_positions(things: [Size], size: Int) -> Bool {
  every later, thing in things {
    thing < size and every earlier in 0..later { things[earlier] < thing }
  }
}

spec fn are_stranded(things: [Size], household: Home, planned: Plan) -> Bool {
  are_positions(things, planned.provisions.size) and every at, provided in planned.provisions {
    things.has(at)
      == (household.things.get(at)?.kind == Kind.reusable
        and any share in provided.heavy { delivery.has_no_line(provided, share) })
  }
}

// This is a right list for the chosen activities.
pub spec fn is_for(list: Checklist, household: Home, chosen: Map<Size, Times>) -> Bool {
  plan.has_every_need(list.planned.picks, household, chosen)
    and plan.provides_for_picks(list.planned, household)
    and plan.overlooks_no_substitute(list.planned, household)
    and (if list.planned.repeats_finished_list { list.errands.is_empty() })
    and follows(list.errands, household, list.planned)
    and (every at in 0..household.things.size { overdraws_no_stash(list.errands, household, at) })
    and is_in_walking_order(list.errands, household)
    and are_positions(list.shortages, household.things.size)
    and are_stranded(list.stranded, household, list.planned)
    and are_positions(list.within_reach, household.things.size)
    and every at, thing in household.things {
      provided = list.planned.provisions[at]
      list.shortages.has(at) == (provided.missing > 0)
        and list.within_reach.has(at)
          == (0 < provided.wanted <= reachable(household.person, thing) + provided.cover.amount)
    }
}

pub fn make(
  household: Home,
  chosen: Map<Size, Times>,
  earlier: EarlierPicks = EarlierPicks {},
) -> Checklist {
  claim is_for(result, household, chosen)
  claim if result.planned.repeats_finished_list { earlier.is_finished }

  // If she's told that a thing is already within reach, she doesn't run out of it.
  claim every pick in result.planned.picks {
    if result.within_reach.has(pick.choice.thing) {
      out = result.planned.provisions[pick.choice.thing].cover.placed
      household.things.get(pick.choice.thing) is some(thing)
        and uncovered(out, result.planned.picks, pick.choice.thing, thing.kind, pick.activity)
          <= reachable(household.person, thing)
    }
  }

  // If what was picked before is all within reach, the new list asks for nothing.
  claim if demand.has_same_needs(earlier.picks, result.planned.picks)
      and substitutes.need_no_help(earlier.picks, result.planned.stocks) {
    result.errands.is_empty() and result.shortages.is_empty() and result.stranded.is_empty()
  }

  // Nothing that an activity uses is left off the list.
  claim every pick in result.planned.picks {
    if pick.choice.thing < household.things.size and pick.choice.amount > 0 {
      result.within_reach.has(pick.choice.thing)
        or result.shortages.has(pick.choice.thing)
        or result.stranded.has(pick.choice.thing)
        or any errand in result.errands { errand.thing == pick.choice.thing }
    }
  }

  // The helper never has to come back to a room for more.
  claim every last in 0..result.errands.size {
    every first in 0..last {
      if source_of(household, result.errands[first]).0
          == source_of(household, result.errands[last]).0 {
        every between in first..last {
          source_of(household, result.errands[between]).0
            == source_of(household, result.errands[last]).0
        }
      }
    }
  }

  planned = plan.make(household, chosen, earlier)
  (shortages, within_reach) = short_and_within_reach(planned)
  stranded = stranded_things(household, planned)
  errands = room_by_room(household, errands_for(household, planned))

  prove every at, provided in planned.provisions {
    all_brought(provided) <= 0 or any errand in errands { errand.thing == at }
  } by {
    prove bring_all(errands, at, provided)
    prove every share in provided.heavy {
      share.given <= 0 or any amount in share.taken { amount != 0 }
    }
  }

  prove every at, provided in planned.provisions {
    provided.wanted == 0
      or within_reach.has(at)
      or shortages.has(at)
      or stranded.has(at)
      or all_brought(provided) > 0
  } by {
    plan.first_room_is_served(provided, household, planned.picks, at)
  }

  if planned.repeats_finished_list {
    proof brings_no_errand(errands, household, planned)
  }

  list = Checklist { planned, shortages, stranded, errands, within_reach }
  proof asks_for_nothing_at_hand(list, household, chosen)
  list
}

proof fn brings_no_errand(errands: [Errand], household: Home, planned: Plan) {
  require plan.provides_for_picks(planned, household), plan.brings_nothing(planned.provisions)
  require every errand in errands { is_planned(errand, household, planned) }
  claim errands.is_empty()
}

proof fn asks_for_nothing_at_hand(list: Checklist, household: Home, chosen: Map<Size, Times>) {
  require is_for(list, household, chosen)
  claim if plan.is_all_at_hand(list.planned) {
    list.errands.is_empty() and list.shortages.is_empty() and list.stranded.is_empty()
  }

  if not plan.is_all_at_hand(list.planned) { return }
  prove every at, provided in list.planned.provisions {
    provided.heavy.is_empty()
      and provided.missing == 0
      and every amount in provided.light { amount == 0 }
  } by {
    plan.nothing_is_brought(provided, household, list.planned.picks, at)
  }

  if list.shortages.first() is some(thing) { prove not list.shortages.has(thing) }
  if list.stranded.first() is some(thing) { prove not list.stranded.has(thing) }
}

// If nothing is missing and a room lacks some, another has them. So there's a line or a row for it.
pub proof fn no_room_is_left_unwarned(
  list: Checklist,
  household: Home,
  chosen: Map<Size, Times>,
  at: Int,
) {
  require is_for(list, household, chosen), 0 <= at < household.things.size
  require list.shortages.is_empty(),
    list.stranded.is_empty(),
    every errand in list.errands { errand.stranded_from.is_empty() }
  claim plan.serves_every_room(list.planned.provisions[at], household, list.planned.picks, at)

  provided = list.planned.provisions[at]
  prove plan.provides_for(provided, household, list.planned.picks, at) and provided.missing == 0
  prove every share in provided.heavy {
    share.given <= 0 or any amount in share.taken { amount != 0 }
  }

  if household.things[at].kind is :reusable and provided.heavy.size > 0 {
    first = provided.heavy[0]
    plan.first_room_is_served(provided, household, list.planned.picks, at)
    prove first.given == first.lack.amount > 0
    prove has_errands(list.errands, at, first.taken, first.lack.room)
  }

  prove every share in provided.heavy { share.given == share.lack.amount }
}

pub proof fn ticks_bring_all(errands: [Errand], ticked: [Errand], thing: Int, provided: Provision) {
  require bring_all(errands, thing, provided), every errand in errands { ticked.has(errand) }
  claim bring_all(ticked, thing, provided)
}

fn short_and_within_reach(planned: Plan) -> (List<Size>, List<Size>) {
  claim every thing, provided in planned.provisions {
    result.0.has(thing) == (provided.missing > 0)
      and result.1.has(thing)
        == (0 < provided.wanted <= provided.within_reach + provided.cover.amount)
  }

  claim are_positions(result.0, planned.provisions.size)
  claim are_positions(result.1, planned.provisions.size)

  var shortages = List<Size>(), within_reach = List<Size>()
  for thing, provided in planned.provisions {
    invariant are_positions(shortages, thing) and are_positions(within_reach, thing)

    if provided.missing > 0 { shortages.push(thing) }
    if 0 < provided.wanted <= provided.within_reach + provided.cover.amount {
      within_reach.push(thing)
    }
  }

  (shortages, within_reach)
}

fn stranded_things(household: Home, planned: Plan) -> List<Size> {
  claim are_stranded(result, household, planned)

  var things = List<Size>()
  for at, provided in planned.provisions {
    if not delivery.left_unnamed(provided, household.things[at].kind).is_empty() { things.push(at) }
  }

  things
}

fn room_by_room(household: Home, errands: [Errand]) -> List<Errand> {
  claim is_permutation(result, errands) and is_in_walking_order(result, household)
  claim if has_no_repeat(errands) { has_no_repeat(result) }
  claim every thing: Size {
    every stash: Size {
      asked_of(result, thing, stash) == asked_of(errands, thing, stash)
    }
  }

  errands.sorted_by(errand => {
    stash = household.things[errand.thing].stashes[errand.stash]
    ((stash.room, stash.line), errand.room)
  })
}

fn errands_for(household: Home, planned: Plan) -> List<Errand> {
  proved require is_in_file_order(planned.picks) and plan.provides_for_picks(planned, household)
  claim follows(result, household, planned)
  claim every thing in 0..household.things.size { overdraws_no_stash(result, household, thing) }

  var errands = List<Errand>()
  for thing in 0..planned.provisions.size {
    invariant every errand in errands {
      errand.thing < thing and is_planned(errand, household, planned)
    }

    invariant every done in 0..thing { bring_all(errands, done, planned.provisions[done]) }

    errands += errands_for_thing(household, planned, thing)
  }

  errands
}

fn errands_for_thing(household: Home, planned: Plan, thing: Size) -> List<Errand> {
  proved require is_in_file_order(planned.picks) and thing < planned.provisions.size
  proved require plan.provides_for(planned.provisions[thing], household, planned.picks, thing)
  claim has_no_repeat(result) and bring_all(result, thing, planned.provisions[thing])
  claim overdraws_no_stash(result, household, thing)
  claim every errand in result {
    errand.thing == thing and is_planned(errand, household, planned)
  }

  provided = planned.provisions[thing]
  var errands = List<Errand>()
  if provided.light.any(amount => amount != 0) {
    errands =
      errands_to(delivery.first_room(household, planned.picks, thing), thing, provided.light, [])
  }

  for at, share in provided.heavy {
    invariant has_no_repeat(errands) and has_errands(errands, thing, provided.light, none)
    invariant every errand in errands {
      errand.thing == thing and is_planned(errand, household, planned)
    }

    invariant every errand in errands {
      lifts(household.person, household.things[thing].stashes[errand.stash].access)
        or every later in at..provided.heavy.size { provided.heavy[later].lack.room != errand.room }
    }

    invariant every stash in 0..provided.light.size {
      asked_of(errands, thing, stash)
        == provided.light[stash] + taken_from(provided.heavy[..at], stash)
    }

    room = share.lack.room
    others = delivery.left_lacking(provided.heavy, household.things[thing].kind, room)
    errands += errands_to(room, thing, share.taken, others)
  }

  errands
}

fn errands_to(room: Size, thing: Size, taken: [Int], stranded_from: [Size]) -> List<Errand> {
  claim has_no_repeat(result) and has_errands(result, thing, taken, room)
  claim every stash, amount in taken { asked_of(result, thing, stash) == amount }
  claim every errand in result {
    errand.thing == thing
      and errand.room == room
      and errand.stranded_from == stranded_from
      and errand.amount != 0
      and taken.get(errand.stash) == errand.amount
  }

  var errands = List<Errand>()
  for stash, amount in taken {
    if amount != 0 {
      errands.push(Errand { thing, stash, amount, room, stranded_from })
    }
  }

  errands
}

pub fn Checklist.row_count(self) -> Size {
  @shortages.size + @stranded.size + @errands.size + @within_reach.size
}

// What's missing or stranded comes first, so that nobody leaves without having seen it.
pub fn Checklist.row(self, at: Size) -> Row? {
  claim (result is none) == (at >= @row_count())
  claim match result {
    some(:shortage(thing)) => @shortages.get(at) == thing
    some(:stranded(thing)) => @stranded.get(at - @shortages.size) == thing
    some(:errand(errand)) => @errands.get(at - @shortages.size - @stranded.size) == errand
    some(:within_reach(thing)) =>
      @within_reach.get(at - @shortages.size - @stranded.size - @errands.size) == thing
    none => at >= @shortages.size + @stranded.size + @errands.size + @within_reach.size
  }

  if @shortages.get(at) is some(thing) { return :shortage(thing) }
  if @stranded.get(at - @shortages.size) is some(thing) { return :stranded(thing) }
  first_errand = @shortages.size + @stranded.size
  if @errands.get(at - first_errand) is some(errand) { return :errand(errand) }
  :within_reach(try @within_reach.get(at - first_errand - @errands.size))
}
