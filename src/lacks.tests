import ./fixtures

// She can carry 2 pads. The Den is room 0, and the Hall is room 1.
fn lacked(kind: Kind) -> List<(Size, Int)> {
  household = fixtures.parse(
    fixtures.person_a + """
      room Den
        {kind.keyword} pads: 2, at 2 m
        {kind.keyword} pads: 9, at 1 m, weighs 2 kg
      room Hall
      activity Wake: in Den
        needs 1 pads
      activity Rest: in Hall
        needs 2 pads
        needs 2 pads
      activity Play: in Den
        needs 3 pads
      activity Nap: in Hall
        needs 3 pads
      """
  )
  picks = demand.favorites(household, fixtures.once([0, 1, 2, 3]))
  by_room(household, picks, 0, demand.wanted(picks, 0, kind)).map(lack => (lack.room, lack.amount))
}

test "a room lacks the sum of a supply, once the first activities have used what she can carry" {
  expect lacked(:supply) == [(1, 6), (0, 3)]
}

test "a room lacks as many of a reusable thing as the activity that lacks most" {
  expect lacked(:reusable) == [(1, 2), (0, 1)]
}
