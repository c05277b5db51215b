// Words the rows of the helper's list.
import ./checklist { Checklist, Errand, Row }
import ./delivery
import ./home { Home }
import ./provision
import ./reach
import ./wording

// A note is a label, such as "From", and its text.
pub data RowText { headline: Text, notes: List<(Text, Text)>, warnings: List<Text> = [] }

// Rows that have the same heading are next to each other.
pub fn heading(household: Home, row: Row) -> Text {
  match row {
    :shortage(_) => "Not enough in the home"
    :errand(errand) =>
      household.rooms[household.things[errand.thing].stashes[errand.stash].room].name
    :ready(_) => "Already within reach"
  }
}

pub fn describe(household: Home, list: Checklist, row: Row) -> RowText {
  match row {
    :shortage(at) => {
      (thing, provided) = (household.things[at], list.planned.provisions[at])
      RowText {
        headline: "{wording.quantity(thing, provided.missing)} missing",
        notes: [("For", purpose(household, list, at))],
      }
    }
    :errand(errand) => describe_errand(household, list, errand)
    :ready(at) => {
      thing = household.things[at]
      places = provision.stashes_within_reach(household.person, thing)
        .map(stash => wording.path(stash.around))
      RowText {
        headline: wording.quantity(thing, list.planned.provisions[at].wanted),
        notes: [("At", places.join(", and ")), ("For", purpose(household, list, at))],
      }
    }
  }
}

fn describe_errand(household: Home, list: Checklist, errand: Errand) -> RowText {
  person = household.person
  thing = household.things[errand.thing]
  stash = thing.stashes[errand.stash]
  is_heavy = not reach.can_lift(person, stash.access)

  var warnings = List<Text>()
  if is_heavy {
    warnings.push("{person.name} can't lift it, so put it right where it's used.")
  }

  if not errand.stranded_from.is_empty() {
    rooms = errand.stranded_from.map(room => household.rooms[room].name).join(" and ")
    warnings.push("It's also needed in {rooms}, and {person.name} can't move it.")
  }

  if stash.access.fastening is some(fastening) and not reach.can_open(person, stash.access) {
    warnings.push("{person.name} can't open its {fastening}, so get it ready to use.")
  }

  RowText {
    headline: wording.quantity(thing, errand.amount),
    notes: [
      ("From", wording.path(stash.around)),
      ("To", target(household, errand)),
      ("For", purpose(household, list, errand.thing, if is_heavy { errand.room } else { none })),
    ],
    warnings,
  }
}

fn target(household: Home, errand: Errand) -> Text {
  person = household.person
  room = household.rooms[errand.room].name
  stash = household.things[errand.thing].stashes[errand.stash]
  match delivery.spot(household, stash, errand.room) {
    :where_it_is_used => room
    :surface(path) => wording.path(path)
    :between_her_heights => "{room}, between {person.lowest.text} and {person.highest.text} high"
  }
}

// Says which activities use a thing, what it stands in for, and how the amount came about.
fn purpose(household: Home, list: Checklist, at: Size, only_room: Size? = none) -> Text {
  var uses = List<Text>()
  for pick in list.planned.picks {
    if pick.choice.thing != at { continue }
    if only_room is some(room) and household.activities[pick.activity].room != room { continue }
    activity = household.activities[pick.activity].name
    favorite = pick.need.choices[0].thing
    uses.push_unique(
      if favorite == at {
        activity
      } else {
        "{activity} (instead of {household.things[favorite].name})"
      }
    )
  }

  (thing, provided) = (household.things[at], list.planned.provisions[at])
  text = uses.join(", ")
  if not 0 < provided.within_reach < provided.wanted { return text }
  total = wording.measured(thing, provided.wanted)
  "{text}: {total} in all, {wording.measured(thing, provided.within_reach)} within reach"
}
