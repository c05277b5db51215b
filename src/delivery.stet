// Decides where the helper leaves a thing.
import ./demand { Pick, is_in_file_order }
import ./home { Home, Kind, Place, Stash }
import ./lacks { is_in_room }
import ./provision { Provision }
import ./reach { gets_through, lifts }
import ./shares { Share }

// Where in its room a thing is left.
pub type Spot = where_it_is_used | surface(List<Place>) | between_her_heights

// This is the room of the first chosen activity in the file that uses the thing.
pub spec fn is_first_room(household: Home, picks: [Pick], thing: Int, room: Int) -> Bool {
  any first in picks {
    first.choice.thing == thing and is_in_room(household, first, room) and every pick in picks {
      if pick.choice.thing == thing { first.activity <= pick.activity }
    }
  }
}

// What she can lift goes to this room, and she takes it on from there.
pub fn first_room(household: Home, picks: [Pick], thing: Size) -> Size {
  proved require is_in_file_order(picks)
  claim is_first_room(household, picks, thing, result)

  first = picks.first_where(pick => pick.choice.thing == thing)
    else panic("a thing is only brought if an activity uses it")
  household.activities[first.activity].room
}

// These are just the rooms, apart from this one, that are left lacking a reusable thing.
pub spec fn are_left_lacking(others: [Size], heavy: [Share], kind: Kind, room: Int) -> Bool {
  if kind is :supply { return others.is_empty() }
  (every other in others {
    other != room
      and any share in heavy { share.lack.room == other and share.given < share.lack.amount }
  })
    and every share in heavy {
      if share.given < share.lack.amount { share.lack.room == room or others.has(share.lack.room) }
    }
}

// Moving a supply wouldn't make it go further, so one that doesn't go round is just missing.
pub fn left_lacking(heavy: [Share], kind: Kind, room: Size) -> List<Size> {
  claim are_left_lacking(result, heavy, kind, room)

  if kind is :supply { return [] }
  heavy.filter_map(share => if share.given < share.lack.amount and share.lack.room != room {
    share.lack.room
  } else {
    none
  })
}

// This room is left lacking while another keeps some, and no line goes to another room.
pub spec fn has_no_line(provided: Provision, share: Share) -> Bool {
  kept = provided.cover.kept
  share.given < share.lack.amount
    and share.given == provided.heavy.sum(each => each.given)
    and (kept.get(share.lack.room) else 0) < kept.sum()
}

// Returns the rooms whose two-room warning has no line to go on.
pub fn left_unnamed(provided: Provision, kind: Kind) -> List<Size> {
  claim if kind is :supply {
    result.is_empty()
  } else {
    result
      == provided.heavy.filter(share => has_no_line(provided, share)).map(share => share.lack.room)
  }

  if kind is :supply { return [] }
  kept = provided.cover.kept
  (given, all_kept) = (provided.heavy.sum(share => share.given), kept.sum())
  provided.heavy.filter_map(share => {
    is_kept_elsewhere = (kept.get(share.lack.room) else 0) < all_kept
    if given == share.given and share.given < share.lack.amount and is_kept_elsewhere {
      share.lack.room
    } else {
      none
    }
  })
}

// Returns the first of a room's places for setting things out that she can reach.
pub fn surface(household: Home, room: Size) -> List<Place>? {
  claim if result is some(path) {
    every place in path { reach.manages(household.person, place.access) }
  }

  claim household.rooms.get(room) is some(found)
    and result == found.surfaces.first_where(path => gets_through(household.person, path))

  for path in household.rooms[room].surfaces {
    if reach.obstacle_on_way(household.person, path) is none { return path }
  }

  none
}

// Returns where in this room to leave what was taken from the stash.
pub fn spot(household: Home, stash: Stash, room: Size) -> Spot {
  claim (result is :where_it_is_used) == not lifts(household.person, stash.access)
  claim if result is :surface(path) { surface(household, room) == path }
  claim if result is :between_her_heights { surface(household, room) is none }

  // She's never left a thing in a place that she can't get at, or that's in another room.
  claim if result is :surface(path) {
    gets_through(household.person, path) and household.rooms[room].surfaces.has(path)
  }

  if not reach.can_lift(household.person, stash.access) { return :where_it_is_used }
  :surface(surface(household, room) else return :between_her_heights)
}
