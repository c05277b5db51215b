import ./fixtures

fn pick(activity: Size, thing: Size, amount: u32) -> Pick {
  choice = Choice { thing, amount }
  Pick { activity, need: Need { choices: [choice] }, choice }
}

test "supplies are added across activities, and reusable things aren't" {
  picks = [pick(0, 7, 2), pick(1, 7, 3), pick(1, 8, 50)]
  expect wanted(picks, 7, :supply) == 5 and wanted(picks, 7, :reusable) == 3
  expect wanted(picks, 9, each(Kind.all)) == 0
}

test "one towel can't meet two needs of the same activity" {
  expect wanted([pick(0, 7, 1), pick(1, 7, 1), pick(0, 7, 1)], 7, :reusable) == 2
}

// The wipes are thing 0, the tissues 1, and the bib 2.
fn kitchen() -> Home {
  fixtures.parse(
    fixtures.person_a + """
      room Kitchen
        supply wipes: 9, at 1 m
        supply tissues: 9, at 1 m
        thing bib: at 1 m
      activity Feed: in Kitchen
        needs 2 wipes or 3 tissues or 2 bib
      activity Play: in Kitchen
        needs bib
      activity Spill: in Kitchen
        needs 4294967295 wipes
      """
  )
}

test "only the chosen activities count" {
  expect favorites(kitchen(), fixtures.once([2, 0]))
      .map(found => (found.activity, found.choice.thing))
    == [(0, 0), (2, 0)]
}

test "a count multiplies each choice that's a supply, however large, and no reusable thing" {
  picks = favorites(kitchen(), Map.of_pairs([(0, 3), (1, 2), (2, 9)]))
  expect picks.map(found => found.need.choices.map(choice => Int(choice.amount)))
    == [[6, 9, 2], [1], [38_654_705_655]]
}

test "a substitute that was picked can be picked again for another count" {
  picks = picks_for(kitchen(), 0, 3, [1])
  expect picks_for(kitchen(), 0, 2, ranks_of(picks, 0)).map(found => found.choice)
    == [Choice { thing: 1, amount: 6 }]
}
