import ./fixtures

// Room 0 has 1 heavy seat, room 1 has 2, and room 2 has 3 beside a light one.
fn divided(lacked: [(Size, Int)]) -> List<List<Int>> {
  household = fixtures.parse(
    fixtures.person_a + """
      room Den
        thing seat: at 1 m, weighs 2 kg
      room Hall
        thing seat: 2, at 1 m, weighs 2 kg
      room Loft
        thing seat: 3, at 1 m, weighs 2 kg
        thing seat: at 2 m
      room Porch
      """
  )
  divide(household.person, household.things[0], lacked.map(((room, amount)) => Lack {
    room,
    amount,
  })).map(share => share.taken)
}

test "each room takes its own before an earlier room takes any" {
  expect divided([(3, 1), (0, 1), (1, 2)]) == [[0, 0, 1, 0], [1, 0, 0, 0], [0, 2, 0, 0]]
}

test "the rest comes from a place that has enough left" {
  expect divided([(3, 2), (1, 1)]) == [[0, 0, 2, 0], [0, 1, 0, 0]]
}

test "a later room gets what's left, even if it has more of its own" {
  expect divided([(3, 5), (1, 2), (0, 1)]) == [[1, 1, 3, 0], [0, 1, 0, 0], [0, 0, 0, 0]]
}
