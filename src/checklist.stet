// Turns a plan into the helper's list.
import ./delivery { are_other_rooms, is_first_room }
import ./demand { Pick, is_in_file_order, required }
import ./home { Home }
import ./plan { Plan }
import ./provision { reachable }
import ./reach { lifts }

// One line that the helper can tick: take this much from this stash, and set it out in that room.
pub data Errand {
  thing: Size,
  stash: Size,
  amount: Int,
  room: Size,
  // The other rooms where it's needed, if it's too heavy for her to take there.
  stranded_from: List<Size>,
}

pub data Checklist {
  planned: Plan,
  // The things that the home doesn't have enough of.
  shortages: List<Size>,
  // These are in order of the rooms where the things are kept.
  errands: List<Errand>,
  // The things that are wanted, and that she can get by herself.
  ready: List<Size>,
}

pub type Row = shortage(Size) | errand(Errand) | ready(Size)

spec fn is_planned(errand: Errand, planned: Plan) -> Bool {
  planned.provisions.get(errand.thing) is some(provided)
    and provided.brought.get(errand.stash) is some(amount)
    and errand.amount == amount
    and amount != 0
}

spec fn has_errand(errands: [Errand], thing: Int, stash: Int) -> Bool {
  any errand in errands { errand.thing == thing and errand.stash == stash }
}

spec fn has_no_repeat(errands: [Errand]) -> Bool {
  every later in 0..errands.size {
    every earlier in 0..later {
      errands[earlier].thing != errands[later].thing
        or errands[earlier].stash != errands[later].stash
    }
  }
}

// There's one errand for each amount that the plan takes from a stash, and no other.
spec fn follows(errands: [Errand], planned: Plan) -> Bool {
  has_no_repeat(errands)
    and (every errand in errands { is_planned(errand, planned) })
    and every thing, provided in planned.provisions {
      every stash, amount in provided.brought { amount == 0 or has_errand(errands, thing, stash) }
    }
}

// It goes to the first room that needs it, and names any others if she couldn't take it there.
spec fn is_delivered(errand: Errand, household: Home, picks: [Pick]) -> Bool {
  household.things.get(errand.thing) is some(thing)
    and thing.stashes.get(errand.stash) is some(stash)
    and is_first_room(household, picks, errand.thing, stash, errand.room)
    and if lifts(household.person, stash.access) {
      errand.stranded_from.is_empty()
    } else {
      are_other_rooms(household, picks, errand.thing, stash, errand.room, errand.stranded_from)
    }
}

// The room and the line of the file where an errand's thing is kept.
spec fn kept_at(household: Home, errand: Errand) -> (Int, Int) {
  thing = household.things.get(errand.thing) else return (0, 0)
  stash = thing.stashes.get(errand.stash) else return (0, 0)
  (stash.room, stash.line)
}

spec fn is_in_walking_order(errands: [Errand], household: Home) -> Bool {
  every later in 0..errands.size {
    every earlier in 0..later {
      kept_at(household, errands[earlier]) <= kept_at(household, errands[later])
    }
  }
}

// Each is a position in a list of this size, and none is repeated.
spec fn are_positions(things: [Size], size: Int) -> Bool {
  every later, thing in things {
    thing < size and every earlier in 0..later { things[earlier] < thing }
  }
}

// This is a right list for the chosen activities.
pub spec fn is_for(list: Checklist, household: Home, chosen: Set<Size>) -> Bool {
  plan.has_every_need(list.planned.picks, household, chosen)
    and plan.provides_for_picks(list.planned, household)
    and plan.overlooks_no_substitute(list.planned.picks, household)
    and follows(list.errands, list.planned)
    and (every errand in list.errands { is_delivered(errand, household, list.planned.picks) })
    and is_in_walking_order(list.errands, household)
    and are_positions(list.shortages, household.things.size)
    and are_positions(list.ready, household.things.size)
    and every at, thing in household.things {
      provided = list.planned.provisions[at]
      list.shortages.has(at) == (provided.missing > 0)
        and list.ready.has(at) == (0 < provided.wanted <= reachable(household.person, thing))
    }
}

pub fn make(household: Home, chosen: Set<Size>) -> Checklist {
  claim is_for(result, household, chosen)

  // If she's told that a thing is already within reach, she doesn't run out of it.
  claim every pick in result.planned.picks {
    if result.ready.has(pick.choice.thing) {
      household.things.get(pick.choice.thing) is some(thing)
        and required(result.planned.picks, pick.choice.thing, thing.kind, pick.activity)
          <= reachable(household.person, thing)
    }
  }

  // Nothing that an activity uses is left off the list.
  claim every pick in result.planned.picks {
    if pick.choice.thing < household.things.size and pick.choice.amount > 0 {
      result.ready.has(pick.choice.thing)
        or result.shortages.has(pick.choice.thing)
        or any errand in result.errands { errand.thing == pick.choice.thing }
    }
  }

  // The helper never has to come back to a room for more.
  claim every last in 0..result.errands.size {
    every first in 0..last {
      if kept_at(household, result.errands[first]).0 == kept_at(household, result.errands[last]).0 {
        every between in first..last {
          kept_at(household, result.errands[between]).0
            == kept_at(household, result.errands[last]).0
        }
      }
    }
  }

  planned = plan.make(household, chosen)
  (shortages, ready) = shortages_and_ready(planned)
  Checklist {
    planned,
    shortages,
    errands: room_by_room(household, errands_for(household, planned)),
    ready,
  }
}

fn shortages_and_ready(planned: Plan) -> (List<Size>, List<Size>) {
  claim every thing, provided in planned.provisions {
    result.0.has(thing) == (provided.missing > 0)
      and result.1.has(thing) == (0 < provided.wanted <= provided.within_reach)
  }

  claim are_positions(result.0, planned.provisions.size)
  claim are_positions(result.1, planned.provisions.size)

  var shortages = List<Size>(), ready = List<Size>()
  for thing, provided in planned.provisions {
    invariant are_positions(shortages, thing) and are_positions(ready, thing)

    if provided.missing > 0 { shortages.push(thing) }
    if 0 < provided.wanted <= provided.within_reach { ready.push(thing) }
  }

  (shortages, ready)
}

fn room_by_room(household: Home, errands: [Errand]) -> List<Errand> {
  claim is_permutation(result, errands) and is_in_walking_order(result, household)
  claim if has_no_repeat(errands) { has_no_repeat(result) }

  errands.sorted_by(errand => {
    stash = household.things[errand.thing].stashes[errand.stash]
    (stash.room, stash.line)
  })
}

fn errands_for(household: Home, planned: Plan) -> List<Errand> {
  proved require is_in_file_order(planned.picks)
  claim follows(result, planned)
  claim every errand in result { is_delivered(errand, household, planned.picks) }

  var errands = List<Errand>()
  for thing, provided in planned.provisions {
    invariant has_no_repeat(errands)

    for stash, amount in provided.brought {
      invariant every errand in errands {
        is_planned(errand, planned)
          and (errand.thing < thing or (errand.thing == thing and errand.stash < stash))
      }

      invariant every done in 0..thing {
        every at, taken in planned.provisions[done].brought {
          taken == 0 or has_errand(errands, done, at)
        }
      }

      if amount == 0 { continue }
      source = household.things[thing].stashes[stash]
      (room, stranded_from) = delivery.rooms(household, planned.picks, thing, source)
      errands.push(Errand { thing, stash, amount, room, stranded_from })
    }
  }

  errands
}

pub fn Checklist.row_count(self) -> Size { @shortages.size + @errands.size + @ready.size }

// What's missing comes first, so that nobody leaves without having seen it.
pub fn Checklist.row(self, at: Size) -> Row? {
  claim (result is none) == (at >= @row_count())
  claim match result {
    some(:shortage(thing)) => @shortages.get(at) == thing
    some(:errand(errand)) => @errands.get(at - @shortages.size) == errand
    some(:ready(thing)) => @ready.get(at - @shortages.size - @errands.size) == thing
    none => at >= @shortages.size + @errands.size + @ready.size
  }

  if @shortages.get(at) is some(thing) { return :shortage(thing) }
  if @errands.get(at - @shortages.size) is some(errand) { return :errand(errand) }
  :ready(try @ready.get(at - @shortages.size - @errands.size))
}
