import ./drawn_homes
import ./fixtures

// The room is one in which none is stored.
fn provide_in_one_room(person: Person, thing: Thing, wanted: Size) -> Provision {
  amount = wanted - amount_portable(person, thing)
  provide(person, thing, wanted, if amount > 0 { [Lack { room: 99, amount }] } else { [] })
}

// Provides nappies from stashes that have these details. She reaches 1 m, and lifts 1 kg.
fn from_stashes(stashes: [Str], wanted: Size) -> (List<Int>, Int) {
  household = fixtures.parse(
    fixtures.person_a
      + "room Hall\n"
      + stashes.map(details => " supply nappies: {details}\n").join("")
  )
  provision = provide_in_one_room(household.person, household.things[0], wanted)
  (fixtures.brought(provision), provision.missing)
}

test "the helper brings only what she can't reach" {
  stashes = ["9, at 2 m", "1, at 1 m", "2, at 1 m"]
  expect from_stashes(stashes, each(0, 3)) == ([0, 0, 0], 0)
  expect from_stashes(stashes, 5) == ([2, 0, 0], 0)
}

test "what the home doesn't have is missing, and the rest is still brought" {
  expect from_stashes(["2, at 2 m", "1, at 1 m", "3, at 2 m"], 10) == ([2, 0, 3], 4)
  expect from_stashes(["0, at 1 m"], 1) == ([0], 1)
}

test "one trip is preferred to two" {
  stashes = ["2, at 2 m", "5, at 2 m", "5, at 2 m"]
  expect from_stashes(stashes, 2) == ([2, 0, 0], 0)
  expect from_stashes(stashes, 3) == ([0, 3, 0], 0)
  expect from_stashes(stashes, 6) == ([2, 4, 0], 0)
}

test "the helper isn't sent to two more places when one has all that's left" {
  assorted = each(
    ["2, at 2 m", "1, at 2 m", "3, at 2 m"],
    ["2, at 2 m", "1, at 1 m, closed by tape", "3, at 1 m, closed by tape"],
  )
  expect from_stashes(assorted, 5) == ([2, 0, 3], 0)
}

test "some that she can lift and open is preferred" {
  awkward = each("9, at 1 m, weighs 2 kg", "9, at 1 m, closed by tape")
  expect from_stashes([awkward, "2, at 2 m"], 2) == ([0, 2], 0)
  expect from_stashes([awkward, "2, at 2 m"], 3) == ([1, 2], 0)
}

type Packing = loose | taped | heavy
type Count = Int where 0 <= it <= 4
type Packs = List<(Count, Packing)> where 1 <= it.size <= 6

table details_for(packing: Packing) -> Str {
  :loose => "at 2 m"
  :taped => "at 1 m, closed by tape"
  :heavy => "at 1 m, weighs 2 kg"
}

test "the last two places could never be replaced by one of them" (packs: Packs, wanted: u8) {
  stashes = packs.map(((count, packing)) => "{count}, {details_for(packing)}")
  (brought, _) = from_stashes(stashes.map(details => details[..]), wanted % 16)
  for packing in Packing.all {
    visited =
      List.filled_by(packs.size, at => at).filter(at => packs[at].1 == packing and brought[at] > 0)
    [before, last] = visited.last_items(2) else continue
    expect max(packs[before].0, packs[last].0) < brought[before] + brought[last]
  }
}

test "places are emptied in the order that NOTES.md gives" (seed: Int, extra: u8) {
  drawing = drawn_homes.draw(seed)
  household = fixtures.parse(drawing.text())
  for thing, stuff in drawing.stuffs() {
    all = drawing.stashes_of(stuff)
    lacking = Int(extra % 8)
    var left = lacking, taken_by_line = Map<Int, Int>()
    var unvisited = all.filter(stash => not stash.is_within_reach())
    while not unvisited.is_empty() {
      unvisited.sort_by(
        stash => (
          not stash.can_lift(),
          not (stash.can_lift() and stash.can_open()),
          stash.count < left,
          stash.line,
        )
      )
      next = unvisited.remove(0)
      taken_by_line[next.line] = min(left, next.count)
      left -= min(left, next.count)
    }

    provision = provide_in_one_room(
      household.person,
      household.things[thing],
      drawing.amount_within_reach(stuff) + lacking,
    )
    expect fixtures.brought(provision) == all.map(stash => taken_by_line.get(stash.line) else 0)
  }
}
