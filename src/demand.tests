fn pick(activity: Size, thing: Size, amount: u32) -> Pick {
  choice = Choice { thing, amount }
  Pick { activity, need: Need { choices: [choice] }, choice }
}

test "supplies are added across activities, and reusable things aren't" {
  picks = [pick(0, 7, 2), pick(1, 7, 3), pick(1, 8, 50)]
  expect wanted(picks, 7, :supply) == 5 and wanted(picks, 7, :reusable) == 3
  expect wanted(picks, 9, each(Kind.all)) == 0
}

test "one towel can't meet two needs of the same activity" {
  expect wanted([pick(0, 7, 1), pick(1, 7, 1), pick(0, 7, 1)], 7, :reusable) == 2
}

test "only the chosen activities count" {
  need = Need { choices: [Choice { thing: 4, amount: 1 }, Choice { thing: 5, amount: 1 }] }
  activities = ["a", "b", "c"].map(name => Activity { name, room: 0, needs: [need] })
  expect favorites(activities, Set.of([2, 0])).map(found => (found.activity, found.choice.thing))
    == [(0, 4), (2, 4)]
}
