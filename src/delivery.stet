// Decides where the helper leaves a thing.
import ./demand { Pick, is_in_file_order }
import ./home { Home, Place, Stash }
import ./reach { gets_through, lifts }

// Where in its room a thing is left.
pub type Spot = where_it_is_used | surface(List<Place>) | between_her_heights

// This pick uses the thing in this room.
pub spec fn uses_in(household: Home, pick: Pick, thing: Int, room: Int) -> Bool {
  pick.choice.thing == thing
    and household.activities.get(pick.activity) is some(activity)
    and activity.room == room
}

// This is the room of the first chosen activity in the file that uses the thing.
pub spec fn is_first_room(household: Home, picks: [Pick], thing: Int, room: Int) -> Bool {
  any first in picks {
    uses_in(household, first, thing, room) and every pick in picks {
      if pick.choice.thing == thing { first.activity <= pick.activity }
    }
  }
}

// These are just the rooms, apart from `first`, in which the thing is used.
pub spec fn are_other_rooms(
  household: Home,
  picks: [Pick],
  thing: Int,
  first: Int,
  others: [Size],
) -> Bool {
  (every room in others {
    room != first and any pick in picks { uses_in(household, pick, thing, room) }
  })
    and every pick in picks {
      if pick.choice.thing == thing {
        household.activities.get(pick.activity) is some(activity)
          and (activity.room == first or others.has(activity.room))
      }
    }
}

// A thing goes to the room of the first activity that uses it, and she takes it on from there.
// Returns that room, and the others that need the thing if she can't lift it.
pub fn rooms(household: Home, picks: [Pick], thing: Size, stash: Stash) -> (Size, List<Size>) {
  proved require is_in_file_order(picks)
  claim is_first_room(household, picks, thing, result.0)
  claim if lifts(household.person, stash.access) {
    result.1.is_empty()
  } else {
    are_other_rooms(household, picks, thing, result.0, result.1)
  }

  first = picks.first_where(pick => pick.choice.thing == thing)
    else panic("a thing is only brought if an activity uses it")
  first_room = household.activities[first.activity].room
  if reach.can_lift(household.person, stash.access) { return (first_room, []) }

  var others = List<Size>()
  for pick in picks {
    if pick.choice.thing != thing { continue }
    room = household.activities[pick.activity].room
    if room != first_room { others.push_unique(room) }
  }

  (first_room, others)
}

// Returns the first of a room's places for setting things out that she can reach.
pub fn surface(household: Home, room: Size) -> List<Place>? {
  claim if result is some(path) {
    every place in path { reach.manages(household.person, place.access) }
  }

  claim household.rooms.get(room) is some(found)
    and result == found.surfaces.first_where(path => gets_through(household.person, path))

  for path in household.rooms[room].surfaces {
    if reach.obstacle_on_way(household.person, path) is none { return path }
  }

  none
}

// Returns where in this room to leave what was taken from the stash.
pub fn spot(household: Home, stash: Stash, room: Size) -> Spot {
  claim (result is :where_it_is_used) == not lifts(household.person, stash.access)
  claim if result is :surface(path) { surface(household, room) == path }
  claim if result is :between_her_heights { surface(household, room) is none }

  // She's never left a thing in a place that she can't get at, or that's in another room.
  claim if result is :surface(path) {
    gets_through(household.person, path) and household.rooms[room].surfaces.has(path)
  }

  if not reach.can_lift(household.person, stash.access) { return :where_it_is_used }
  :surface(surface(household, room) else return :between_her_heights)
}
