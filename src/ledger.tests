import ./fixtures
import ./provision

// She can reach neither entry, and can't lift the second.
fn pantry() -> Home {
  fixtures.parse("""
    person A
      reaches 0 m to 1 m
      lifts 3 kg
    room Den
      supply rice: 3 kg, at 2 m, closed by tape
      supply rice: 5 kg, at 1 m
    room Hall
    """)
}

fn rice(entry: Size, amount: u32, whereabouts: Whereabouts = :stored) -> Lot {
  Lot { thing: 0, entry, whereabouts, amount }
}

fn within_reach(book: Ledger) -> Int {
  now = book.present(pantry())
  provision.amount_within_reach(now.person, now.things[0])
}

test "an entry holds its amount, less what's out or used up" {
  var book = Ledger.new(pantry())
  for room in [1, 0, 1] { book.move(rice(1, 1), :out(room)) }

  book.move(rice(0, 1), :used_up)
  expect book.present(pantry()).things[0].stashes
      .map(stash => (stash.out_of, stash.room, stash.amount))
    == [(none, 0, 2), (none, 0, 2), (some(1), 0, 1), (some(1), 1, 2)]
}

test "what's out and light is within reach, until it's used up or put back" {
  var book = Ledger.new(pantry())
  book.move(rice(0, 3), :out(1))
  expect within_reach(book) == 3

  book.move(rice(0, 2, :out(1)), each(:used_up, :stored))
  expect within_reach(book) == 1
}

test "weights stay as written, for what's left and for what's out" {
  var book = Ledger.new(pantry())
  book.move(rice(1, 3), :out(0))
  expect within_reach(book) == 0
}

test "moving it all back leaves no trace" {
  var book = Ledger.new(pantry())
  book.move(rice(0, 2), :out(1))
  book.move(rice(0, 2, :out(1)), :stored)
  expect book.present(pantry()) == pantry()
}
