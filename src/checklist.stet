// Turns a plan into the helper's list.
import ./demand { Pick }
import ./home { Home, Place }
import ./plan { Plan }
import ./reach

// One line that the helper can tick: take this much from this stash, and set it out in that room.
pub data Errand {
  thing: Size,
  stash: Size,
  amount: Int,
  room: Size,
  // The other rooms where it's needed, if it's too heavy for her to take there.
  stranded_from: List<Size>,
}

pub data Checklist {
  planned: Plan,
  // The things that the home doesn't have enough of.
  shortages: List<Size>,
  // These are in order of the rooms where the things are kept.
  errands: List<Errand>,
  // The things that are wanted, and that she can get by herself.
  ready: List<Size>,
}

pub type Row = shortage(Size) | errand(Errand) | ready(Size)

pub fn make(household: Home, chosen: Set<Size>) -> Checklist {
  planned = plan.make(household, chosen)
  var shortages = List<Size>(), ready = List<Size>()
  for thing, provided in planned.provisions {
    if provided.missing > 0 { shortages.push(thing) }
    if 0 < provided.wanted <= provided.within_reach { ready.push(thing) }
  }

  errands = errands_for(household, planned).sorted_by(errand => {
    stash = household.things[errand.thing].stashes[errand.stash]
    (stash.room, stash.line)
  })

  Checklist { planned, shortages, errands, ready }
}

fn errands_for(household: Home, planned: Plan) -> List<Errand> {
  var errands = List<Errand>()
  for thing, provided in planned.provisions {
    for stash, amount in provided.brought {
      if amount == 0 { continue }
      (room, stranded_from) = destination(household, planned.picks, thing, stash)
      errands.push(Errand { thing, stash, amount, room, stranded_from })
    }
  }

  errands
}

// A thing goes to the room of the first activity that uses it, and she takes it on from there.
fn destination(household: Home, picks: [Pick], thing: Size, stash: Size) -> (Size, List<Size>) {
  var rooms = List<Size>()
  for pick in picks {
    if pick.choice.thing == thing { rooms.push_unique(household.activities[pick.activity].room) }
  }

  first = rooms.first() else panic("a thing is only brought if an activity uses it")
  is_portable = reach.can_lift(household.person, household.things[thing].stashes[stash].access)
  (first, if is_portable { [] } else { copy rooms[1..] })
}

// Returns the first of a room's places for setting things out that she can reach.
pub fn surface(household: Home, room: Size) -> List<Place>? {
  claim if result is some(path) {
    every place in path { reach.manages(household.person, place.access) }
  }

  for path in household.rooms[room].surfaces {
    if reach.obstacle_on_way(household.person, path) is none { return path }
  }

  none
}

pub fn Checklist.row_count(self) -> Size { @shortages.size + @errands.size + @ready.size }

// What's missing comes first, so that nobody leaves without having seen it.
pub fn Checklist.row(self, at: Size) -> Row? {
  if @shortages.get(at) is some(thing) { return :shortage(thing) }
  if @errands.get(at - @shortages.size) is some(errand) { return :errand(errand) }
  :ready(try @ready.get(at - @shortages.size - @errands.size))
}
