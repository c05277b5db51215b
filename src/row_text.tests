import ./fixtures
import ./ledger { Ledger, Lot }

// Returns the list for the Hall and the Den, each of which needs these many seats. One of those
// that she owns is out in the Den, and the mat is out in the Hall.
fn rows(owned: Int, needed: Int, chosen: [Size] = [0, 1]) -> List<Text> {
  text = fixtures.two_rooms.replace("seat:", "seat: {owned},")
  household = fixtures.parse(text.replace("needs seat", "needs {needed} seat"))
  var book = Ledger.new(household)
  for thing, room in [1, 0] {
    book.move(Lot { thing, entry: 0, whereabouts: :stored, amount: 1 }, :out(room))
  }

  now = book.present(household)
  fixtures.row_texts(now, checklist.make(now, fixtures.once(chosen)))
}

const mat = "mat; At Hall, between 0 m and 1 m high; For"
const warning = "It's also needed in Hall, and A can't move it."

test "what's out is already within reach, whether it's light or heavy" {
  expect rows(owned: 1, needed: 1, chosen: [1]) == ["{mat} Play", "seat; At Den; For Play"]
}

test "a two-room warning with no line to go on gets a row of its own" {
  expect rows(owned: 1, needed: 1)
    == ["seat; At Den; For Rest, Play; {warning}", "{mat} Rest, Play"]
}

test "a room that's left lacking is named even if the only line goes to that room" {
  [first, line, _] = rows(owned: 2, needed: 2) else panic("there are three rows")
  expect first == "seat; At Den; For Rest, Play; {warning}"
  expect line.contains("To Hall") and line.contains("It's also needed in Den,")
}
