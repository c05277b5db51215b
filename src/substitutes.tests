import ./home { Need }

// Each need is its activity and its (thing, amount) choices. Returns the thing that each ends with.
fn settled(needs: [(Size, List<(Size, u32)>)], stocks: [Stock]) -> List<Size> {
  var picks = needs.map(((activity, pairs)) => {
    choices = pairs.map(((thing, amount)) => Choice { thing, amount })
    Pick { activity, need: Need { choices }, choice: choices[0] }
  })

  settle(edit picks, stocks)
  picks.map(pick => pick.choice.thing)
}

fn stock(within_reach: Int, owned: Int, kind: Kind = :supply) -> Stock {
  Stock { kind, within_reach, portable: owned, owned }
}

test "a substitute within reach comes before help, and help before going short" {
  (favorite, substitute, expected) = each(
    (stock(2, 2), stock(9, 9), 0),
    (stock(1, 9), stock(3, 3), 1),
    (stock(1, 9), stock(2, 9), 0),
    (stock(1, 1), stock(0, 3), 1),
    (stock(1, 1), stock(2, 2), 0),
  )
  expect settled([(0, [(0, 2), (1, 3)])], [favorite, substitute]) == [expected]
}

test "a substitute isn't counted on when another activity will use it up" {
  needs: List<(Size, List<(Size, u32)>)> = [(0, [(0, 1), (1, 1)]), (1, [(1, 1)])]
  expect settled(needs, [stock(0, 9), stock(1, 1)]) == [0, 1]
  expect settled(needs, [stock(0, 9), stock(1, 1, :reusable)]) == [1, 1]
}

test "a need makes way for one that has no substitute" {
  needs: List<(Size, List<(Size, u32)>)> = [(0, [(0, 1), (1, 1)]), (1, [(0, 1)])]
  expect settled(needs, [stock(1, 9), stock(1, 1)]) == [1, 0]
}

test "a heavy substitute that's out in the room is taken, unless another room would go without" {
  (kind, owned) = (each(Kind.all), each(1, 2))
  out = Placed { amounts: [1, 0], rooms: [0, 1] }
  stocks = [stock(0, 1), Stock { kind, within_reach: 0, portable: 0, owned, placed: out }]
  expect settled([(0, [(0, 1), (1, 1)])], stocks) == [1]
  expect settled([(1, [(0, 1), (1, 1)])], stocks) == [0]
  expect settled([(0, [(0, 1), (1, 1)]), (1, [(1, 1)])], stocks)[0]
    == if owned == 2 { 1 } else { 0 }
}
