import ./fixtures

fn lines(household: Home, chosen: [Size]) -> List<Text> {
  list = make(household, Set.of(chosen))
  List.filled_by(list.row_count(), at => match list.row(at) else panic("it's below the count") {
    :shortage(thing) => "short of {household.things[thing].name}"
    :ready(thing) => "has {household.things[thing].name}"
    :errand(errand) => {
      thing = household.things[errand.thing]
      source = household.rooms[thing.stashes[errand.stash].room].name
      "{errand.amount} {thing.name}: {source} to {household.rooms[errand.room].name}"
    }
  })
}

test "the list has what's missing, then each room's errands, then what she has" {
  expect lines(fixtures.sample(), [1, 2, 3]) == [
    "short of apple purée",
    "1 vitamin drops: Bathroom to Kitchen",
    "1 nappies: Nursery to Nursery",
    "6 formula: Kitchen to Kitchen",
    "1 clean bottle: Kitchen to Kitchen",
    "has washcloth",
    "has changing mat",
    "has wipes",
    "has bib",
    "has baby spoon",
  ]
}

test "a reusable thing is listed once, for the first room that needs it" {
  household = fixtures.parse(fixtures.two_rooms)
  expect lines(household, [0, 1]) == ["1 mat: Den to Hall", "1 seat: Den to Hall"]
  expect lines(household, [1]) == ["1 mat: Den to Den", "1 seat: Den to Den"]
}

test "a heavy thing that's needed in two rooms is noticed" {
  errands = make(fixtures.parse(fixtures.two_rooms), Set.of([0, 1])).errands
  expect errands[0].stranded_from.is_empty() and errands[1].stranded_from == [0]
}
