import ./driver { after, down }
import ./fixtures

test "a word that follows 1 on any line about a thing is the one that's shown" (is_one: [Bool; 4]) {
  if not is_one.has(true) { return }

  (one, many) =
    each(("lens", "lens"), ("series", "series"), ("dose", "doses"), ("glass", "glasses"))
  amounts = is_one.map(is_single => if is_single { "1 {one}" } else { "11 {many}" })
  household = fixtures.parse(
    fixtures.person_a + """
      room Hall
        supply spare: {amounts[0]}, at 1 m
        supply spare: {amounts[1]}, at 2 m
      activity Job: in Hall
        needs {amounts[2]} of spare or {amounts[3]} spare
      """
  )
  expect quantity(household.things[0], 1) == "1 {one} of spare"
}

test "a unit that never follows 1 in the file loses its plural ending" {
  household = fixtures.sample()
  formula =
    household.things.first_where(thing => thing.name == "formula") else panic("it's in the sample")
  expect measured(formula, 1) == "1 scoop"
}

test "an amount of 1 is shown with the word that she wrote" {
  household = fixtures.parse(fixtures.sample_with([
    (29, ["supply sleepsuit: 4", "supply spare contact: 1 lens"]),
  ]))
  expect after("fcontact", household).spaced_panel().has("✓  1 lens of spare contact: within reach")

  feed = after("{down}{down} ", household).spaced_panel()
  expect feed.has("[ ] 1 dose of vitamin drops") and feed.has("[ ] 6 scoops of formula")
}
