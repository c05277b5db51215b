// Decides what she can get at by herself.
import ./home { Access, Measure, Person, Place, Stash }

pub type Barrier =
  | blocked(Text)
  | too_high(Measure)
  | too_low(Measure)
  | too_heavy(Measure)
  | cannot_open(Text)

// A barrier, and the room or container that has it. `place` is none if it's the thing's own.
pub data Obstacle { place: Text?, barrier: Barrier }

pub spec fn manages(person: Person, access: Access) -> Bool {
  access.blocked_by is none
    and (if access.height is some(height) {
      person.lowest.value <= height.value <= person.highest.value
    })
    and (if access.weight is some(weight) { weight.value <= person.heaviest.value })
    and (if access.fastening is some(fastening) { person.opens.has(fastening) })
}

pub spec fn gets_at(person: Person, stash: Stash) -> Bool {
  manages(person, stash.access) and every place in stash.around { manages(person, place.access) }
}

pub spec fn gets_through(person: Person, places: [Place]) -> Bool {
  every place in places { manages(person, place.access) }
}

pub spec fn lifts(person: Person, access: Access) -> Bool {
  if access.weight is some(weight) { weight.value <= person.heaviest.value }
}

pub fn can_lift(person: Person, access: Access) -> Bool {
  claim result == lifts(person, access)

  weight = access.weight else return true
  weight.value <= person.heaviest.value
}

pub fn can_open(person: Person, access: Access) -> Bool {
  fastening = access.fastening else return true
  person.opens.has(fastening)
}

// Returns the first barrier that she would meet.
pub fn barrier(person: Person, access: Access) -> Barrier? {
  claim (result is none) == manages(person, access)

  if access.blocked_by is some(what) { return :blocked(what) }
  if access.height is some(height) {
    if height.value > person.highest.value { return :too_high(height) }
    if height.value < person.lowest.value { return :too_low(height) }
  }

  if access.weight is some(weight) and not can_lift(person, access) { return :too_heavy(weight) }
  if access.fastening is some(fastening) and not can_open(person, access) {
    return :cannot_open(fastening)
  }

  none
}

// Returns what first stops her on the way in through these places, of which the outermost is first.
pub fn obstacle_on_way(person: Person, places: [Place]) -> Obstacle? {
  claim (result is none) == every place in places { manages(person, place.access) }

  for place in places {
    if barrier(person, place.access) is some(found) {
      return Obstacle { place: place.name, barrier: found }
    }
  }

  none
}

// Returns what first stops her from getting the thing, or none if it's within her reach.
pub fn obstacle(person: Person, stash: Stash) -> Obstacle? {
  claim (result is none) == gets_at(person, stash)

  if obstacle_on_way(person, stash.around) is some(found) { return found }
  Obstacle { place: none, barrier: try barrier(person, stash.access) }
}

pub fn is_within_reach(person: Person, stash: Stash) -> Bool {
  claim result == gets_at(person, stash)

  // She's never sent to climb for a thing, or to a fastening that defeats her.
  claim every place in stash.around {
    if place.access.height is some(height) and height.value > person.highest.value { not result }
  }

  claim every place in stash.around {
    if place.access.fastening is some(fastening) and not person.opens.has(fastening) { not result }
  }

  obstacle(person, stash) is none
}
