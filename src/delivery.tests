import ./fixtures

test "nothing is set out where she can't reach it" {
  household = fixtures.parse(fixtures.two_rooms)
  expect surface(household, 0) is some([_, stool]) and stool.name == "Stool"
  expect surface(household, 1) is none
}

test "what she can't lift isn't left on a surface" {
  household = fixtures.parse(fixtures.two_rooms)
  (mat, seat) = (household.things[0].stashes[0], household.things[1].stashes[0])
  expect spot(household, mat, 0) is :surface([_, stool]) and stool.name == "Stool"
  expect spot(household, mat, 1) is :between_her_heights
  expect spot(household, seat, each(0, 1)) is :where_it_is_used
}
