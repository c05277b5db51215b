// Reads the activities in her file, once the rooms and things are known.
part of home_file

fn read_activity(node: Node, edit household: Home, inventory: Inventory) -> Activity {
  name = name_of(node)
  if household.activities.any(earlier => names.key(earlier.name) == names.key(name)) {
    fail node.mistake("There's already an activity called {name}.")
  }

  room = room_of(node, household, inventory)
  var needs = List<Need>()
  for child in node.children {
    if child.keyword != "needs" { fail unexpected(child, "needs") }
    needs.push(read_need(child, edit household, inventory))
  }

  Activity { name, room, needs }
}

// Things are set out in an activity's room, so it has to be one that she can get into.
fn room_of(node: Node, household: Home, inventory: Inventory) -> Size {
  name = (if node.details is [only] { details.after(only, "in") } else { none })
    else fail node.mistake("Say where this happens, as in \"activity Bath: in Bathroom\".")
  index = inventory.room_by_key.get(names.key(name))
    else fail node.mistake("There's no room called {name}.")

  room = household.rooms[index]
  way_in = [Place { name: room.name, access: room.access }]
  if reach.obstacle_on_way(household.person, way_in) is some(obstacle) {
    fail node.mistake("{household.person.name} can't get in: {wording.obstacle(obstacle)}.")
  }

  index
}

fn read_need(node: Node, edit household: Home, inventory: Inventory) -> Need {
  refuse_details(node)
  refuse_children(node)
  var choices = List<Choice>()
  for text in node.subject.split_text(" or ") {
    choices.push(read_choice(node, text, edit household, inventory))
  }

  Need { choices }
}

fn read_choice(node: Node, text: Str, edit household: Home, inventory: Inventory) -> Choice {
  if text.is_empty() { fail node.mistake("Say what's needed.") }

  (amount, name) = split_choice(node, text, inventory)
  index = inventory.thing_by_key.get(names.key(name)) else fail unknown_thing(node, name, household)
  edit thing = household.things[index]
  if amount.count == 0 { fail node.mistake("An amount that's needed can't be 0.") }
  if not names.is_same_unit(amount.unit, thing.unit) {
    how = if thing.unit.is_empty() { "with no unit" } else { "in {thing.unit}" }
    fail node.mistake("Give the amount of {thing.name} {how}.")
  }

  note_unit_after_one(edit thing, amount)
  Choice { thing: index, amount: amount.count }
}

// Splits "towel", "6 wipes" or "20 ml of soap" into an amount and a name. A name can itself begin
// with a number, so the longest one that's known wins.
fn split_choice(node: Node, text: Str, inventory: Inventory) -> (Amount, Str) {
  one = Amount { count: 1, unit: "" }
  if inventory.has_thing(text) { return (one, text) }

  (count, rest) = details.split_count(node, text) else return (one, text)
  if inventory.has_thing(rest) { return (Amount { count, unit: "" }, rest) }
  if rest.cut_text(" of ") is (unit, some(name)) { return (Amount { count, unit }, name) }
  if rest.cut(' ') is (unit, some(name)) and inventory.has_thing(name) {
    return (Amount { count, unit }, name)
  }

  (Amount { count, unit: "" }, rest)
}

fn Inventory.has_thing(self, name: Str) -> Bool { @thing_by_key.has(names.key(name)) }

fn unknown_thing(node: Node, name: Str, household: Home) -> Mistake {
  advice = match search.Index.new(household).suggest(name) {
    some(thing) => "Did you mean \"{household.things[thing].name}\"?"
    none => "If you have none, list it in a room with the amount 0."
  }

  node.mistake("No room has \"{name}\". {advice}")
}
