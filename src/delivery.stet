// Decides where the helper leaves a thing.
import ./demand { Pick, is_in_file_order, required }
import ./home { Home, Place, Stash }
import ./lacks { is_in_room }
import ./provision { portable }
import ./reach { gets_through, lifts }

// Where in its room a thing is left.
pub type Spot = where_it_is_used | surface(List<Place>) | between_her_heights

// This pick needs what's brought from this stash of the thing. It can do without some that she
// can't lift, if those that she can carry are enough.
pub spec fn depends_on(
  household: Home,
  picks: [Pick],
  pick: Pick,
  thing: Int,
  stash: Stash,
) -> Bool {
  pick.choice.thing == thing
    and (lifts(household.person, stash.access)
      or (household.things.get(thing) is some(found)
        and required(picks, thing, found.kind, pick.activity) > portable(household.person, found)))
}

// This is the room of the first chosen activity in the file that depends on the stash.
pub spec fn is_first_room(
  household: Home,
  picks: [Pick],
  thing: Int,
  stash: Stash,
  room: Int,
) -> Bool {
  any first in picks {
    depends_on(household, picks, first, thing, stash)
      and is_in_room(household, first, room)
      and every pick in picks {
        if depends_on(household, picks, pick, thing, stash) { first.activity <= pick.activity }
      }
  }
}

// These are just the rooms, apart from `first`, in which an activity depends on the stash.
pub spec fn are_other_rooms(
  household: Home,
  picks: [Pick],
  thing: Int,
  stash: Stash,
  first: Int,
  others: [Size],
) -> Bool {
  (every room in others {
    room != first and any pick in picks {
      depends_on(household, picks, pick, thing, stash) and is_in_room(household, pick, room)
    }
  })
    and every pick in picks {
      if depends_on(household, picks, pick, thing, stash) {
        household.activities.get(pick.activity) is some(activity)
          and (activity.room == first or others.has(activity.room))
      }
    }
}

// A thing goes to the room of the first activity that depends on it, and she takes it on from
// there. Returns that room, and the others that depend on it if she can't lift it.
pub fn rooms(household: Home, picks: [Pick], thing: Size, stash: Stash) -> (Size, List<Size>) {
  proved require is_in_file_order(picks)
  claim is_first_room(household, picks, thing, stash, result.0)
  claim if lifts(household.person, stash.access) {
    result.1.is_empty()
  } else {
    are_other_rooms(household, picks, thing, stash, result.0, result.1)
  }

  first = picks.first_where(pick => is_dependent(household, picks, pick, thing, stash))
    else panic("a thing is only brought if an activity depends on it")
  first_room = household.activities[first.activity].room
  if reach.can_lift(household.person, stash.access) { return (first_room, []) }

  var others = List<Size>()
  for at, pick in picks {
    invariant every room in others {
      room != first_room and any user in picks {
        depends_on(household, picks, user, thing, stash) and is_in_room(household, user, room)
      }
    }

    invariant every done in 0..at {
      if depends_on(household, picks, picks[done], thing, stash) {
        household.activities.get(picks[done].activity) is some(activity)
          and (activity.room == first_room or others.has(activity.room))
      }
    }

    if not is_dependent(household, picks, pick, thing, stash) { continue }
    room = household.activities[pick.activity].room
    if room != first_room { others.push_unique(room) }
  }

  (first_room, others)
}

fn is_dependent(household: Home, picks: [Pick], pick: Pick, thing: Size, stash: Stash) -> Bool {
  claim result == depends_on(household, picks, pick, thing, stash)

  if pick.choice.thing != thing { return false }
  if reach.can_lift(household.person, stash.access) { return true }
  found = household.things[thing]
  demand.load(picks, thing, found.kind, pick.activity)
    > provision.amount_portable(household.person, found)
}

// Returns the first of a room's places for setting things out that she can reach.
pub fn surface(household: Home, room: Size) -> List<Place>? {
  claim if result is some(path) {
    every place in path { reach.manages(household.person, place.access) }
  }

  claim household.rooms.get(room) is some(found)
    and result == found.surfaces.first_where(path => gets_through(household.person, path))

  for path in household.rooms[room].surfaces {
    if reach.obstacle_on_way(household.person, path) is none { return path }
  }

  none
}

// Returns where in this room to leave what was taken from the stash.
pub fn spot(household: Home, stash: Stash, room: Size) -> Spot {
  claim (result is :where_it_is_used) == not lifts(household.person, stash.access)
  claim if result is :surface(path) { surface(household, room) == path }
  claim if result is :between_her_heights { surface(household, room) is none }

  // She's never left a thing in a place that she can't get at, or that's in another room.
  claim if result is :surface(path) {
    gets_through(household.person, path) and household.rooms[room].surfaces.has(path)
  }

  if not reach.can_lift(household.person, stash.access) { return :where_it_is_used }
  :surface(surface(household, room) else return :between_her_heights)
}
