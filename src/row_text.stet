// Words the rows of the helper's list.
import ./checklist { Checklist, Errand, Row }
import ./delivery
import ./home { Home, Stash }
import ./provision
import ./reach
import ./wording

// A note is a label, such as "From", and its text.
pub data RowText { headline: Text, notes: List<(Text, Text)>, warnings: List<Text> = [] }

// Rows that have the same heading are next to each other.
pub fn heading(household: Home, row: Row) -> Text {
  match row {
    :shortage(_) => "Not enough in the home"
    :stranded(_) => "Needed in two rooms"
    :errand(errand) =>
      household.rooms[household.things[errand.thing].stashes[errand.stash].room].name
    :within_reach(_) => "Already within reach"
  }
}

pub fn describe(household: Home, list: Checklist, row: Row) -> RowText {
  match row {
    :shortage(at) => {
      (thing, provided) = (household.things[at], list.planned.provisions[at])
      RowText {
        headline: "{wording.quantity(thing, provided.missing)} missing",
        notes: [("For", purpose(household, list, at))],
      }
    }
    :stranded(at) => {
      (thing, provided) = (household.things[at], list.planned.provisions[at])
      rooms = rooms_that_keep(household, provided.cover.kept)
      RowText {
        headline: wording.quantity(thing, provided.cover.kept.sum()),
        notes: [("At", rooms.join(", and ")), ("For", purpose(household, list, at))],
        warnings: [two_room_warning(household, delivery.left_unnamed(provided, thing.kind))],
      }
    }
    :errand(errand) => describe_errand(household, list, errand)
    :within_reach(at) => {
      (thing, provided) = (household.things[at], list.planned.provisions[at])
      var places = List<Text>()
      for stash in provision.stashes_within_reach(household.person, thing) {
        // What's out of several entries can be lying in one spot.
        place = place_of(household, stash)
        if stash.out_of is none or not places.has(place) { places.push(place) }
      }

      places += rooms_that_keep(household, provided.cover.kept)
      RowText {
        headline: wording.quantity(thing, provided.wanted),
        notes: [("At", places.join(", and ")), ("For", purpose(household, list, at))],
      }
    }
  }
}

fn rooms_that_keep(household: Home, kept: [Int]) -> List<Text> {
  var rooms = List<Text>()
  for room, amount in kept {
    if amount > 0 { rooms.push(household.rooms[room].name) }
  }

  rooms
}

fn two_room_warning(household: Home, lacking: [Size]) -> Text {
  rooms = lacking.map(room => household.rooms[room].name).join(" and ")
  "It's also needed in {rooms}, and {household.person.name} can't move it."
}

fn describe_errand(household: Home, list: Checklist, errand: Errand) -> RowText {
  person = household.person
  thing = household.things[errand.thing]
  stash = thing.stashes[errand.stash]
  is_heavy = not reach.can_lift(person, stash.access)

  var warnings = List<Text>()
  if is_heavy {
    warnings.push("{person.name} can't lift it, so put it right where it's used.")
  }

  if not errand.stranded_from.is_empty() {
    warnings.push(two_room_warning(household, errand.stranded_from))
  }

  if errand.fastening_to_open(household) is some(fastening) {
    warnings.push("{person.name} can't open its {fastening}, so get it ready to use.")
  }

  RowText {
    headline: wording.quantity(thing, errand.amount),
    notes: [
      ("From", place_of(household, stash)),
      ("To", spot(household, stash, errand.room)),
      ("For", purpose(household, list, errand.thing, if is_heavy { errand.room } else { none })),
    ],
    warnings,
  }
}

fn place_of(household: Home, stash: Stash) -> Text {
  if stash.out_of is none { wording.path(stash.around) } else { spot(household, stash, stash.room) }
}

// Says where some of a stash is set out, in the room that has this position.
pub fn spot(household: Home, stash: Stash, at: Size) -> Text {
  person = household.person
  room = household.rooms[at].name
  match delivery.spot(household, stash, at) {
    :where_it_is_used => room
    :surface(path) => wording.path(path)
    :between_her_heights => "{room}, between {person.lowest.text} and {person.highest.text} high"
  }
}

// Says which activities use a thing, what it stands in for, and how the amount came about.
fn purpose(household: Home, list: Checklist, at: Size, only_room: Size? = none) -> Text {
  var uses = List<Text>()
  for pick in list.planned.picks {
    if pick.choice.thing != at { continue }
    if only_room is some(room) and household.activities[pick.activity].room != room { continue }
    activity = household.activities[pick.activity].name
    favorite = pick.need.choices[0].thing
    uses.push_unique(
      if favorite == at {
        activity
      } else {
        "{activity} (instead of {household.things[favorite].name})"
      }
    )
  }

  (thing, provided) = (household.things[at], list.planned.provisions[at])
  text = uses.join(", ")
  at_hand = provided.within_reach + provided.cover.amount
  if not 0 < at_hand < provided.wanted { return text }
  total = wording.measured(thing, provided.wanted)
  "{text}: {total} in all, {wording.measured(thing, at_hand)} within reach"
}
