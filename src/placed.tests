import ./fixtures
import ./ledger { Ledger, Lot }
import ./plan

// She can reach `light` pads, and can't lift 5 more, of which `out` are set out in each room. Each
// room has an activity that needs some. Returns what each room is brought, from each stash.
fn brought(kind: Kind, light: Int, out: [u32], needs: [Int]) -> List<(Size, List<Int>)> {
  var text = copy fixtures.person_a
  for room, amount in needs {
    text += "room R{room}\nactivity Job {room}: in R{room}\n needs {amount} pads\n"
  }

  text += "room Store\n {kind.keyword} pads: {light}, at 1 m\n"
  household = fixtures.parse("{text} {kind.keyword} pads: 5, at 1 m, weighs 2 kg")
  var book = Ledger.new(household)
  for room, amount in out {
    book.move(Lot { thing: 0, entry: 1, whereabouts: :stored, amount }, :out(room))
  }

  made = plan.make(book.present(household), fixtures.once([0, 1]))
  made.provisions[0].heavy.map(share => (share.lack.room, share.taken))
}

test "what's out and heavy counts only in its own room" {
  expect brought(each(Kind.all), light: 0, out: [0, 2], needs: [1, 2]) == [(0, [0, 1, 0])]
}

test "a room counts it first, which leaves the light ones for the others" {
  expect brought(each(Kind.all), light: 2, out: [2, 0], needs: [2, 2]).is_empty()
  expect brought(:supply, light: 2, out: [2, 0], needs: [3, 2]) == [(1, [0, 1, 0])]
}

test "other rooms take what a room doesn't want, once the entries have run out" {
  kind = each(Kind.all)
  expect brought(kind, light: 0, out: [0, 4], needs: [1, 1]) == [(0, [0, 1, 0])]
  expect brought(kind, light: 0, out: [0, 4], needs: [2, 1]) == [(0, [0, 1, 1])]
  expect brought(kind, light: 0, out: [0, 4], needs: [5, 1]) == [(0, [0, 1, 3])]
}
