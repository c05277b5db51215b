import ./fixtures

fn lines(household: Home, chosen: [Size]) -> List<Text> {
  list = make(household, Set.of(chosen))
  List.filled_by(list.row_count(), at => match list.row(at) else panic("it's below the count") {
    :shortage(thing) => "short of {household.things[thing].name}"
    :ready(thing) => "has {household.things[thing].name}"
    :errand(errand) => {
      thing = household.things[errand.thing]
      source = household.rooms[thing.stashes[errand.stash].room].name
      "{errand.amount} {thing.name}: {source} to {household.rooms[errand.room].name}"
    }
  })
}

test "the list has what's missing, then each room's errands, then what she has" {
  expect lines(fixtures.sample(), [1, 2, 3]) == [
    "short of apple purée",
    "1 vitamin drops: Bathroom to Kitchen",
    "1 nappies: Nursery to Nursery",
    "6 formula: Kitchen to Kitchen",
    "1 clean bottle: Kitchen to Kitchen",
    "has washcloth",
    "has changing mat",
    "has wipes",
    "has bib",
    "has baby spoon",
  ]
}

const two_rooms = """
  person A
    reaches 0 m to 1 m
    lifts 1 kg
  room Den
    place Mantel: at 2 m, set out here
      thing mat
      thing seat: weighs 5 kg
    place Stool: at 1 m, set out here
  room Hall
  activity Rest: in Hall
    needs seat
    needs mat
  activity Play: in Den
    needs mat
    needs seat
  """

test "a reusable thing is listed once, for the first room that needs it" {
  household = fixtures.parse(two_rooms)
  expect lines(household, [0, 1]) == ["1 mat: Den to Hall", "1 seat: Den to Hall"]
  expect lines(household, [1]) == ["1 mat: Den to Den", "1 seat: Den to Den"]
}

test "a heavy thing that's needed in two rooms is noticed" {
  errands = make(fixtures.parse(two_rooms), Set.of([0, 1])).errands
  expect errands[0].stranded_from.is_empty() and errands[1].stranded_from == [0]
}

test "nothing is set out where she can't reach it" {
  household = fixtures.parse(two_rooms)
  expect surface(household, 0) is some([_, stool]) and stool.name == "Stool"
  expect surface(household, 1) is none
}
