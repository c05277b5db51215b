import random
import ./drawn_homes { Drawing, Stuff }
import ./fixtures
import ./ledger { Ledger, Lot }

fn lines(household: Home, chosen: [Size]) -> List<Text> {
  list = make(household, fixtures.once(chosen))
  List.filled_by(list.row_count(), at => match list.row(at) else panic("it's below the count") {
    :shortage(thing) => "short of {household.things[thing].name}"
    :stranded(thing) => "can't move {household.things[thing].name}"
    :within_reach(thing) => "has {household.things[thing].name}"
    :errand(errand) => {
      thing = household.things[errand.thing]
      source = household.rooms[thing.stashes[errand.stash].room].name
      "{errand.amount} {thing.name}: {source} to {household.rooms[errand.room].name}"
    }
  })
}

test "the list has what's missing, then each room's errands, then what she has" {
  expect lines(fixtures.sample(), [1, 2, 3]) == [
    "short of apple purée",
    "1 vitamin drops: Bathroom to Kitchen",
    "1 nappies: Nursery to Nursery",
    "6 formula: Kitchen to Kitchen",
    "1 clean bottle: Kitchen to Kitchen",
    "has washcloth",
    "has changing mat",
    "has wipes",
    "has bib",
    "has baby spoon",
  ]
}

test "a reusable thing is listed once, for the first room that needs it" {
  household = fixtures.parse(fixtures.two_rooms)
  expect lines(household, [0, 1]) == ["1 mat: Den to Hall", "1 seat: Den to Hall"]
  expect lines(household, [1]) == ["1 mat: Den to Den", "1 seat: Den to Den"]
}

test "a heavy thing that's needed in two rooms is noticed" {
  errands = make(fixtures.parse(fixtures.two_rooms), fixtures.once([0, 1])).errands
  expect errands[0].stranded_from.is_empty() and errands[1].stranded_from == [0]
}

// Returns the list for Rest in the Hall and then Play in the Den, which has a seat that she can't
// lift, and one other thing. Nothing on it may be stranded.
fn beside_heavy_seat(other: Str, play_needs: Str) -> List<Text> {
  household = fixtures.parse(
    fixtures.person_a + """
      room Den
        thing seat: at 2 m, weighs 5 kg
        thing {other}
      room Hall
      activity Rest: in Hall
        needs seat
      activity Play: in Den
        needs {play_needs}
      """
  )
  expect make(household, fixtures.once([0, 1])).errands
    .all(errand => errand.stranded_from.is_empty())
  lines(household, [0, 1])
}

test "a heavy thing in another room doesn't stand in for one that could be brought" {
  expect beside_heavy_seat("cushion: at 2 m", each("cushion or seat", "seat or cushion"))
    == ["1 seat: Den to Hall", "1 cushion: Den to Den"]
}

test "one that she can carry is brought before one that she can't, even if it has to be opened" {
  expect beside_heavy_seat("seat: at 2 m, closed by strap", "seat") == ["1 seat: Den to Hall"]
}

test "a heavy one goes to the room where those that she can carry aren't enough" {
  expect beside_heavy_seat("seat: at 1 m", "2 seat") == ["1 seat: Den to Den"]
}

// One need of an activity, as it's met.
data Use { activity: Size, stuff: Stuff, amount: Int }

// Acts out the uses of one kind of stuff. She takes `carried` of it from room to room, and each
// room has its amount in `heavy`, which stays there.
fn gets_by(drawing: Drawing, uses: [Use], take carried: Int, take heavy: List<Int>) -> Bool {
  for activity, together in uses.group_by(use => use.activity) {
    edit there = heavy[drawing.activities[activity].room]
    amount = together.sum(use => use.amount)
    if amount > there + carried { return false }
    if together[0].stuff.is_supply {
      carried -= max(amount - there, 0)
      there -= min(amount, there)
    }
  }

  true
}

// Returns every way to meet the needs of the chosen activities.
fn every_way(drawing: Drawing, chosen: Map<Size, Times>) -> List<List<Use>> {
  var ways: List<List<Use>> = [[]]
  for activity in chosen.keys() {
    for choices in drawing.activities[activity].needs {
      ways = ways.flat_map(
        way => choices.map(((stuff, amount)) => way + [Use { activity, stuff, amount }])
      )
    }
  }

  ways
}

fn heavy_out(drawing: Drawing, stuff: Stuff) -> List<Int> {
  var by_room = List.filled(drawing.rooms.size, 0)
  for stash in drawing.stashes_of(stuff) {
    if stash.is_out and not stash.can_lift() { by_room[stash.room] += stash.count }
  }

  by_room
}

// With all that she can lift set out, gives each room as little of the rest as she can get by on.
// A room keeps those that are out in it, as far as it would use them with nothing to carry.
fn could_get_by(drawing: Drawing, way: [Use]) -> Bool {
  drawing.stuffs().all(stuff => {
    all = drawing.stashes_of(stuff)
    heavy = all.sum(stash => if stash.can_lift() { 0 } else { Int(stash.count) })
    carried = all.sum(stash => Int(stash.count)) - heavy
    uses = way.filter(use => use.stuff == stuff)
    var by_room = List.filled(drawing.rooms.size, heavy)
    if not gets_by(drawing, uses, carried, by_room) { return false }
    for room in 0..by_room.size {
      by_room[room] = 0
      here = uses.filter(use => drawing.activities[use.activity].room == room)
      while by_room[room] < heavy_out(drawing, stuff)[room]
          and not gets_by(drawing, here, 0, by_room) {
        by_room[room] += 1
      }

      while not gets_by(drawing, uses, carried, by_room) { by_room[room] += 1 }
    }

    by_room.sum() <= heavy
  })
}

test "if any list would get her through the afternoon, room by room, this one does" (
  seed: Int,
  is_mostly_heavy: Bool,
) {
  drawing = drawn_homes.draw(seed, is_mostly_heavy)
  chosen = drawn_homes.positions([true, true, each(false, true), each(false, true)])
  list = make(fixtures.parse(drawing.text()), chosen)
  is_fine =
    list.shortages.is_empty() and list.errands.all(errand => errand.stranded_from.is_empty())
  expect is_fine == every_way(drawing, chosen).any(way => could_get_by(drawing, way))
  if not is_fine { return }

  for thing, stuff in drawing.stuffs() {
    var carried = drawing.amount_within_reach(stuff), heavy = List.filled(drawing.rooms.size, 0)
    for errand in list.errands.filter(errand => errand.thing == thing) {
      if drawing.stashes_of(stuff)[errand.stash].can_lift() {
        carried += errand.amount
      } else {
        heavy[errand.room] += errand.amount
      }
    }

    uses = list.planned.picks
      .filter(pick => pick.choice.thing == thing)
      .map(pick => Use { activity: pick.activity, stuff, amount: pick.choice.amount })
    expect gets_by(drawing, uses, carried, heavy)
  }
}

test "a place's lines never add up to more than it holds, and rooms add nothing that she can carry" (
  seed: Int,
  is_chosen: [Bool; 4],
) {
  drawing = drawn_homes.draw(seed, is_mostly_heavy: each(false, true))
  list = make(fixtures.parse(drawing.text()), drawn_homes.positions(is_chosen))
  for thing, stuff in drawing.stuffs() {
    var light = 0
    for at, stash in drawing.stashes_of(stuff) {
      errands = list.errands.filter(errand => errand.thing == thing and errand.stash == at)
      taken = errands.sum(errand => errand.amount)
      expect taken <= stash.count
      if stash.can_lift() { light += taken }
    }

    var used = [0; 4]
    for pick in list.planned.picks {
      if pick.choice.thing == thing { used[pick.activity] += pick.choice.amount }
    }

    expect stuff.is_supply
      or light == 0
      or used.any(amount => amount >= drawing.amount_within_reach(stuff) + light)
  }
}

test "with things out, the list asks for help or warns only if there's no other way" (seed: Int) {
  var drawing = drawn_homes.draw(seed, is_mostly_heavy: true), rng = random.new(seed)
  household = fixtures.parse(drawing.text())
  var book = Ledger.new(household)
  for thing, stuff in drawing.stuffs() {
    for entry, stash in drawing.stashes_of(stuff) {
      for _ in 0..stash.count {
        room = drawing.activities.get(rng.below(6))?.room else continue
        drawing.set_out(stash, 1, room)
        book.move(Lot { thing, entry, whereabouts: :stored, amount: 1 }, :out(room))
      }
    }
  }

  chosen = drawn_homes.positions([true, each(false, true), each(false, true), each(false, true)])
  list = make(book.present(household), chosen)
  ways = every_way(drawing, chosen)
  is_fine = list.shortages.is_empty()
    and list.stranded.is_empty()
    and list.errands.all(errand => errand.stranded_from.is_empty())
  expect is_fine == ways.any(way => could_get_by(drawing, way))
  expect (is_fine and list.errands.is_empty()) == ways.any(way => drawing.stuffs().all(stuff => {
    uses = way.filter(use => use.stuff == stuff)
    gets_by(drawing, uses, drawing.amount_within_reach(stuff), heavy_out(drawing, stuff))
  }))
}

test "a count makes the same list as writing that many times the supplies in her file" (
  seed: Int,
  counts: [Times; 4],
) {
  drawing = drawn_homes.draw(seed, is_mostly_heavy: each(false, true))
  var text = drawing.text().cut_text("\nactivity").0 + "\n", chosen = Map<Size, Times>()
  for at, activity in drawing.activities {
    chosen[at] = counts[at]
    text += "activity {activity.name}: in Room {activity.room}\n"
    for choices in activity.needs {
      written = choices.map(((stuff, amount)) => {
        "{Int(amount) * if stuff.is_supply { chosen[at] } else { 1 }} {stuff.unit} {stuff.name}"
      })

      text += " needs {written.join(" or ")}\n"
    }
  }

  expect make(fixtures.parse(drawing.text()), chosen)
    == make(fixtures.parse(text), fixtures.once([0, 1, 2, 3]))
}
