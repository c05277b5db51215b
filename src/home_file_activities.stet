// Reads the activities in her file, once the rooms and things are known.
part of home_file

fn read_activity(entry: Entry, edit household: Home, inventory: Inventory) -> Activity {
  name = name_of(entry)
  if household.activities.any(earlier => names.key(earlier.name) == names.key(name)) {
    fail entry.mistake("There's already an activity called {name}.")
  }

  room = room_of(entry, household, inventory)
  var needs = List<Need>()
  for child in entry.children {
    if child.keyword != "needs" { fail unexpected(child, "needs") }
    needs.push(read_need(child, edit household, inventory))
  }

  Activity { name, room, needs }
}

// Things are set out in an activity's room, so it has to be one that she can get into.
fn room_of(entry: Entry, household: Home, inventory: Inventory) -> Size {
  name = (if entry.details is [only] { details.after(only, "in") } else { none })
    else fail entry.mistake("Say where this happens, as in \"activity Bath: in Bathroom\".")
  index = inventory.room_by_key.get(names.key(name))
    else fail entry.mistake("There's no room called {name}.")

  room = household.rooms[index]
  way_in = [Place { name: room.name, access: room.access }]
  if reach.obstacle_on_way(household.person, way_in) is some(obstacle) {
    fail entry.mistake("{household.person.name} can't get in: {wording.obstacle(obstacle)}.")
  }

  index
}

fn read_need(entry: Entry, edit household: Home, inventory: Inventory) -> Need {
  refuse_details(entry)
  refuse_children(entry)
  var choices = List<Choice>()
  for text in entry.subject.split_text(" or ") {
    choices.push(read_choice(entry, text, edit household, inventory))
  }

  Need { choices }
}

fn read_choice(entry: Entry, text: Str, edit household: Home, inventory: Inventory) -> Choice {
  if text.is_empty() { fail entry.mistake("Say what's needed.") }

  (amount, name) = split_choice(entry, text, inventory)
  index =
    inventory.thing_by_key.get(names.key(name)) else fail unknown_thing(entry, name, household)
  edit thing = household.things[index]
  if amount.count == 0 { fail entry.mistake("An amount that's needed can't be 0.") }
  if not names.is_same_unit(amount.unit, thing.unit) {
    how = if thing.unit.is_empty() { "with no unit" } else { "in {thing.unit}" }
    fail entry.mistake("Give the amount of {thing.name} {how}.")
  }

  note_unit_after_one(edit thing, amount)
  Choice { thing: index, amount: amount.count }
}

// Splits "towel", "6 wipes" or "20 ml of soap" into an amount and a name. A name can itself begin
// with a number, so the longest one that's known wins.
fn split_choice(entry: Entry, text: Str, inventory: Inventory) -> (Amount, Str) {
  one = Amount { count: 1, unit: "" }
  if inventory.has_thing(text) { return (one, text) }

  (count, rest) = details.split_count(entry, text) else return (one, text)
  if inventory.has_thing(rest) { return (Amount { count, unit: "" }, rest) }
  if rest.cut_text(" of ") is (unit, some(name)) { return (Amount { count, unit }, name) }
  if rest.cut(' ') is (unit, some(name)) and inventory.has_thing(name) {
    return (Amount { count, unit }, name)
  }

  (Amount { count, unit: "" }, rest)
}

fn Inventory.has_thing(self, name: Str) -> Bool { @thing_by_key.has(names.key(name)) }

fn unknown_thing(entry: Entry, name: Str, household: Home) -> Mistake {
  advice = match search.Index.new(household).suggest(name) {
    some(thing) => "Did you mean \"{household.things[thing].name}\"?"
    none => "If you have none, list it in a room with the amount 0."
  }

  entry.mistake("No room has \"{name}\". {advice}")
}
