import ./fixtures

const file = """
  person A
    reaches 40 cm to 130 cm
    lifts 2 kg
  room Den
    place Desk: at 80 cm, set out here
  room Hall
  room Store
    place Shelf: at 2 m
      supply soap: 9 ml
      supply soap: 9 ml, closed by tape
      thing seat: weighs 4 kg
  activity Rest: in Store
  activity Wash: in Store
    needs seat or 1 ml of soap
  """

// Wash is planned three times. The first soap has some used up. The second has been got ready, and
// is out in the Den and the Hall, as is the seat.
fn saved() -> Text {
  household = fixtures.parse(file)
  var book = Ledger.new(household)
  book.move(Lot { thing: 0, entry: 0, whereabouts: :stored, amount: 3 }, :used_up)
  for room in 0..2 {
    book.move(
      Lot { thing: 0, entry: 1, whereabouts: :stored, amount: 2 },
      :out(room),
      gets_ready: true,
    )
  }

  book.move(book.lot(1, 0, :stored), :out(1))
  chosen: Map<Size, Times> = Map.of_pairs([(1, 3)])
  picks = demand.favorites(household, chosen)
  Record.new(household, Memory { ledger: book, chosen, earlier: EarlierPicks { picks } }).text()
}

// Returns what's remembered and what's forgotten, once she has made this edit.
fn after_edit(before: Str, after: Str) -> (List<Text>, List<Text>) {
  expect file.contains(before)
  household = fixtures.parse(file.replace(before, after))
  memory = (read(saved().bytes) else panic("it's whole")).recall(household)
  lots = memory.ledger.to_put_back(household).map(lot => {
    how = if lot.whereabouts is :out(room) {
      "out in {household.rooms[room].name}"
    } else {
      "used up"
    }

    "{household.things[lot.thing].name} ({how})"
  })

  (memory.chosen.keys().map(at => household.activities[at].name) + lots, memory.forgotten.keys())
}

const den_soap = "soap (out in Den)"
const hall_soap = "soap (out in Hall)"
const seat = "seat (out in Hall)"
const used_soap = "soap (used up)"
const everything: List<Text> = ["Wash", den_soap, hall_soap, seat, used_soap]

test "an edit that leaves things where they were forgets nothing" {
  (before, after) = each(
    ("person A", "# Ours\nroom Loft\n thing seat: at 1 m\nactivity Nap: in Loft\nperson A"),
    ("Shelf: at 2 m", "SHELF: at 1 m"),
    ("Desk: at 80 cm", "desk: at 90 cm"),
    ("40 cm to 130 cm", "0.4 m to 140 cm"),
    ("room Hall", "  place Stool: at 50 cm, set out here\nroom Hall"),
    ("needs seat or 1 ml of soap", "needs seat\n  needs seat"),
    ("closed by tape", "closed by clips"),
  )
  expect after_edit(before, after) == (everything, [])
}

test "an edit forgets just what it makes untrue, and that's named" {
  (before, after, lost): (Str, Str, List<Text>) = each(
    ("Wash", "Bathe", ["Wash"]),
    ("Shelf", "Rack", [used_soap, den_soap, hall_soap, seat]),
    ("9 ml\n", "10 ml\n", [used_soap]),
    ("9 ml,", "8 ml,", [den_soap, hall_soap]),
    (" ml", " cups", [used_soap, den_soap, hall_soap]),
    ("supply soap: 9 ml\n", "\n", [den_soap, hall_soap]),
    ("Desk", "Table", [den_soap]),
    ("80 cm", "150 cm", [den_soap]),
    (", set out here", "", [den_soap]),
    ("at 80 cm", "at 2 m, set out here\n  place Desk: at 80 cm", [den_soap]),
    ("room Den", "room Den\n  place Stool: at 50 cm, set out here", [den_soap]),
    ("room Hall", "room Porch", [hall_soap, seat]),
    ("room Hall", "room Hall: blocked by stairs", [hall_soap, seat]),
    ("130 cm", "120 cm", [hall_soap]),
    ("40 cm", "50 cm", [hall_soap]),
    ("lifts 2 kg", "lifts 4 kg", [seat]),
    ("weighs 4 kg", "weighs 4 kg, closed by tape", [seat]),
    ("closed by tape", "weighs 3 kg", [den_soap, hall_soap]),
  )
  expect after_edit(before, after) == (everything.filter(what => not lost.has(what)), lost)
}

test "a count stays with its activity, which is planned once if the record has none" {
  household = fixtures.parse(file.replace("activity Rest: in Store\n", ""))
  (text, times) = each((saved(), 3), (saved().replace(`,"times":3`, ""), 1))
  memory = (read(text.bytes) else panic("it's whole")).recall(household)
  expect memory.chosen.keys() == [0] and memory.chosen[0] == times
  expect memory.earlier.picks == demand.favorites(household, memory.chosen)
}

test "a record that's cut off anywhere is refused" {
  whole = saved().into_bytes()
  for size in 0..whole.size { expect read(whole[..size]) is none }
}

test "anything else that isn't a record is refused" {
  expect read(each(file, "\{}", "[]", "null", `{"chosen":[]}`, `{"name":"app"}`).bytes) is none
  expect read("{saved()}{saved()}".bytes) is none
}

test "a record whose amounts can't be true is refused" {
  (before, after) = each(
    (`"used_up":3`, `"used_up":10`),
    (`"used_up":3`, `"used_up":-1`),
    (`"amount":2`, `"amount":5`),
    (`"repeat":1`, `"repeat":0`),
    (`"used_up":3`, `"used_up":3,"lent":1`),
    (`"times":3`, `"times":0`),
    (`"times":3`, `"times":10`),
  )
  expect read(saved().replace(before, after).bytes) is none
}

test "a record with a damaged byte is refused, or can be recalled" (position: u16, byte: u8) {
  var bytes = saved().into_bytes()
  at = Int(position) % bytes.size
  bytes[at] = each(byte, '0' + byte % 10)
  if read(bytes) is some(found) { _ = found.recall(fixtures.parse(file)) }
}
