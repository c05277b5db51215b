// Reads her file into a Home. It fails with the first Mistake, and never skips a line.
part home_file_activities

import ./details { Amount, set_once }
import ./home {
  Access, Activity, Choice, Home, Kind, Measure, Need, Person, Place, Room, Stash, Thing,
}
import ./measures
import ./names
import ./outline { Mistake, Node }
import ./reach
import ./search
import ./wording

// What has been read so far. The maps give a position in each list, by a name's key.
type Inventory {
  rooms: List<Room> = [],
  things: List<Thing> = [],
  room_by_key: Map<Text, Size> = Map(),
  thing_by_key: Map<Text, Size> = Map(),
}

pub fn read(text: Str) -> Home {
  nodes = outline.read(text)
  var person: Person? = none, inventory = Inventory {}
  for node in nodes {
    match node.keyword {
      "person" => set_once(edit person, read_person(node), node, "person")
      "room" => inventory.add_room(node)
      "activity" => {}  // These are read last, since they can name things that are further down.
      else => fail unexpected(node, "person, room or activity")
    }
  }

  var household = Home {
    person: person
      else fail Mistake { line: 1, message: "There's no line such as \"person Maya\"." },
    rooms: inventory.rooms,
    things: inventory.things,
  }

  for node in nodes {
    if node.keyword == "activity" {
      activity = read_activity(node, edit household, inventory)
      household.activities.push(activity)
    }
  }

  household
}

fn unexpected(node: Node, expected: Str) -> Mistake {
  node.mistake("Expected {expected} here, and not \"{node.keyword}\".")
}

fn name_of(node: Node) -> Text {
  if node.subject.is_empty() { fail node.mistake("This {node.keyword} needs a name.") }
  node.subject
}

fn refuse_details(node: Node) {
  if not node.details.is_empty() { fail node.mistake("This line can't have a colon.") }
}

fn refuse_children(node: Node) {
  if node.children.first() is some(child) {
    fail child.mistake("Nothing can be indented under line {node.line}.")
  }
}

fn read_person(node: Node) -> Person {
  refuse_details(node)
  var span: (Measure, Measure)? = none, heaviest: Measure? = none, opens = List<Text>()
  for child in node.children {
    refuse_details(child)
    match child.keyword {
      "reaches" => set_once(edit span, read_span(child), child, "reach")
      "lifts" =>
        set_once(edit heaviest, details.measure(child, :weight, child.subject), child, "weight")
      "opens" => opens += outline.split_at_commas(child.subject).map(name => names.key(name))
      else => fail unexpected(child, "reaches, lifts or opens")
    }

    refuse_children(child)
  }

  (lowest, highest) = span else fail node.mistake("Add a line such as \"reaches 40 cm to 130 cm\".")
  Person {
    name: name_of(node),
    lowest,
    highest,
    heaviest: heaviest else fail node.mistake("Add a line such as \"lifts 2 kg\"."),
    opens,
  }
}

fn read_span(node: Node) -> (Measure, Measure) {
  (low, some(high)) = node.subject.cut_text(" to ")
    else fail node.mistake("Give two heights, as in \"reaches 40 cm to 130 cm\".")
  lowest = details.measure(node, :height, low)
  highest = details.measure(node, :height, high)
  if lowest.value > highest.value { fail node.mistake("Put the lower height first.") }
  (lowest, highest)
}

fn Inventory.add_room(edit self, node: Node) {
  name = name_of(node)
  if @room_by_key.has(names.key(name)) {
    fail node.mistake("There's already a room called {name}.")
  }

  given = details.read(node)
  if given.amount is not none
      or given.is_surface
      or given.access.height is not none
      or given.access.weight is not none {
    fail node.mistake("A room can only be \"closed by\" or \"blocked by\" something.")
  }

  room = @rooms.size
  @room_by_key[names.key(name)] = room
  @rooms.push(Room { name, access: given.access })
  @add_contents(node, room, [Place { name, access: given.access }])
}

// `around` ends with the room or the place that the node describes.
fn Inventory.add_contents(edit self, node: Node, room: Size, around: [Place]) {
  for child in node.children {
    match child.keyword {
      "place" => @add_place(child, room, around)
      "thing" => @add_entry(child, :reusable, room, around)
      "supply" => @add_entry(child, :supply, room, around)
      else => fail unexpected(child, "place, thing or supply")
    }
  }
}

fn Inventory.add_place(edit self, node: Node, room: Size, around: [Place]) {
  given = details.read(node)
  if given.amount is not none {
    fail node.mistake(
      "A place has no amount. For a height write \"at\", and for a weight \"weighs\"."
    )
  }

  path = around + [Place { name: name_of(node), access: given.access }]
  if given.is_surface {
    require_height(node, around, given.access)
    @rooms[room].surfaces.push(path)
  }

  @add_contents(node, room, path)
}

// Without a height, something on top of a wardrobe would seem to be within reach.
fn require_height(node: Node, around: [Place], own: Access) {
  accesses = around.map(place => place.access) + [own]
  if accesses.all(access => access.height is none and access.blocked_by is none) {
    fail node.mistake("Say how high this is, or the place that it's in, as in \"at 90 cm\".")
  }
}

fn Inventory.add_entry(edit self, node: Node, kind: Kind, room: Size, around: [Place]) {
  given = details.read(node)
  if given.is_surface { fail node.mistake("Things can only be set out on a place.") }
  amount = amount_of(node, kind, given.amount)
  require_height(node, around, given.access)
  refuse_children(node)

  // A sack of 5 kg of rice weighs 5 kg, unless the file says otherwise.
  weight = given.access.weight else details.weight_of(node, amount)
  thing = @find_or_add_thing(node, kind, amount.unit)
  note_unit_after_one(edit @things[thing], amount)
  @things[thing].stashes.push(Stash {
    room,
    around,
    access: Access { ..given.access, weight },
    amount: amount.count,
    line: node.line,
  })
}

fn note_unit_after_one(edit thing: Thing, amount: Amount) {
  if amount.count == 1 and not amount.unit.is_empty() and thing.unit_after_one is none {
    thing.unit_after_one = names.key(amount.unit)
  }
}

fn amount_of(node: Node, kind: Kind, given: Amount?) -> Amount {
  match (kind, given) {
    (:reusable, none) => Amount { count: 1, unit: "" }
    (:reusable, some(amount)) if not amount.unit.is_empty() => fail node.mistake(
      "A thing's count has no unit. For a height write \"at\", and for a weight \"weighs\"."
    )
    (:supply, none) => fail node.mistake("Say how much there is, as in \"12\" or \"400 ml\".")
    (_, some(amount)) => amount
  }
}

fn Inventory.find_or_add_thing(edit self, node: Node, kind: Kind, unit: Str) -> Size {
  name = name_of(node)
  index = copy @thing_by_key.get_or_insert(names.key(name), @things.size)
  if index == @things.size { @things.push(Thing { name, kind, unit, stashes: [] }) }

  earlier = @things[index]
  if earlier.kind != kind {
    fail node.mistake("Further up, {name} is a {earlier.kind.keyword}.")
  }

  if not names.is_same_unit(earlier.unit, unit) {
    how = if earlier.unit.is_empty() { "has no unit" } else { "is in {earlier.unit}" }
    fail node.mistake("Further up, the amount of {name} {how}.")
  }

  index
}
