import ./drawn_homes { Drawing, Stuff }
import ./fixtures

// Returns how much of each thing is brought, for these of the sample's activities.
fn brought_for(chosen: [Size]) -> List<Text> {
  household = fixtures.sample()
  var lines = List<Text>()
  for at, provided in make(household, fixtures.once(chosen)).provisions {
    if fixtures.brought(provided).sum() > 0 {
      lines.push("{fixtures.brought(provided).sum()} {household.things[at].name}")
    }
  }

  lines
}

test "the bath uses the hand towel that she can reach" {
  expect brought_for([0]) == ["1 rinsing jug", "1 bath thermometer", "1 baby tub"]
}

test "nappies are added up over the bath and the changes" {
  expect brought_for([1]) == ["1 nappies"]
  expect brought_for([0, 1]).has("2 nappies")
}

test "washcloths stand in for wipes once the snack needs some too" {
  expect brought_for([1, 3]) == ["1 nappies"]
}

test "nothing is brought for nothing" { expect brought_for([]).is_empty() }

// A small world, in which needs often compete. Things 0 and 1 are supplies, and 2 and 3 reusable.
type Few = Int where 0 <= it <= 3
type Dose = Int where 1 <= it <= 3
type Shelves { low: Few, high: Few }
type Want { thing: Few, amount: Dose }
type Wish { activity: Few, favorite: Want, substitutes: List<Want> } where substitutes.size <= 2
type Wishes = List<Wish> where it.size <= 6

fn small_world(shelves: [Shelves; 4], wishes: [Wish]) -> Home {
  var text = fixtures.person_a + "room Hall\n"
  for at, held in shelves {
    keyword = if at < 2 { "supply" } else { "thing" }
    text += " {keyword} t{at}: {held.low}, at 1 m\n {keyword} t{at}: {held.high}, at 2 m\n"
  }

  for activity in 0..4 {
    text += "activity a{activity}: in Hall\n"
    for wish in wishes.filter(wish => wish.activity == activity) {
      wants = [wish.favorite] + wish.substitutes
      text += " needs {wants.map(want => "{want.amount} t{want.thing}").join(" or ")}\n"
    }
  }

  fixtures.parse(text)
}

// Acts out the afternoon with these amounts at hand, trying every way to meet each need or to skip
// it. Returns the most needs that can be met. The wishes are in order of activity.
fn most_met(wishes: [Wish], at_hand: [Int], in_use: [Int] = [0, 0, 0, 0]) -> Int {
  [wish, ..] = wishes else return 0
  is_last = wishes.get(1)?.activity != wish.activity
  var most = most_met(wishes[1..], at_hand, if is_last { List.filled(4, 0) } else { copy in_use })
  for want in [wish.favorite] + wish.substitutes {
    if at_hand[want.thing] - in_use[want.thing] < want.amount { continue }
    var left = copy at_hand, busy = copy in_use
    if want.thing < 2 { left[want.thing] -= want.amount } else { busy[want.thing] += want.amount }
    if is_last { busy = List.filled(4, 0) }
    most = max(most, 1 + most_met(wishes[1..], left, busy))
  }

  most
}

test "a plan agrees with acting out the afternoon" (shelves: [Shelves; 4], drawn: Wishes) {
  wishes = drawn.sorted_by(wish => wish.activity)
  made = make(small_world(shelves, wishes), fixtures.once([0, 1, 2, 3]))
  expect made.is_best

  // Nothing is called missing, and no help is asked for, if there's any way to do without.
  is_complete = made.provisions.all(provided => provided.missing == 0)
  is_alone = is_complete and made.provisions.all(provided => fixtures.brought(provided).sum() == 0)
  expect is_complete == (most_met(wishes, shelves.map(held => held.low + held.high)) == wishes.size)
  expect is_alone == (most_met(wishes, shelves.map(held => Int(held.low))) == wishes.size)

  // Once the helper has left, she gets through the afternoon if what's missing has been bought.
  at_hand = List.filled_by(4, at => {
    shelves[at].low + fixtures.brought(made.provisions[at]).sum() + made.provisions[at].missing
  })

  expect most_met(wishes, at_hand) == wishes.size
}

// The four kinds of stuff are in the same order as the small world's things.
fn wishes_of(drawing: Drawing, chosen: Map<Size, Times>) -> List<Wish> {
  var wishes = List<Wish>()
  for activity, drawn in drawing.activities {
    if not chosen.has(activity) { continue }
    for choices in drawn.needs {
      wants = choices.map(((stuff, amount)) => Want { thing: Int(stuff), amount })
      wishes.push(Wish { activity, favorite: wants[0], substitutes: wants[1..] })
    }
  }

  wishes
}

test "in a drawn home too, a plan agrees with acting out the afternoon" (
  seed: Int,
  is_chosen: [Bool; 4],
) {
  drawing = drawn_homes.draw(seed)
  chosen = drawn_homes.positions(is_chosen)
  wishes = wishes_of(drawing, chosen)
  made = make(fixtures.parse(drawing.text()), chosen)
  expect made.is_best

  in_home = Stuff.all.map(stuff => drawing.stashes_of(stuff).sum(stash => Int(stash.count)))
  in_reach = Stuff.all.map(stuff => drawing.amount_within_reach(stuff))
  is_complete = made.provisions.all(provided => provided.missing == 0)
  is_alone = is_complete and made.provisions.all(provided => fixtures.brought(provided).sum() == 0)
  expect is_complete == (most_met(wishes, in_home) == wishes.size)
  expect is_alone == (most_met(wishes, in_reach) == wishes.size)

  // The helper finds what the plan says is there, and she then gets through the afternoon.
  var at_hand = in_reach
  for thing, stuff in drawing.stuffs() {
    provided = made.provisions[thing]
    for at, stash in drawing.stashes_of(stuff) {
      expect fixtures.brought(provided)[at] <= if stash.is_within_reach() { 0 } else { stash.count }
    }

    at_hand[Int(stuff)] += fixtures.brought(provided).sum() + provided.missing
  }

  expect most_met(wishes, at_hand) == wishes.size
}

test "she keeps her favorites if she can reach enough of them all" (
  shelves: [Shelves; 4],
  drawn: Wishes,
) {
  wishes = drawn.sorted_by(wish => wish.activity)
  favorites = wishes.map(wish => Wish { ..wish, substitutes: [] })
  if most_met(favorites, shelves.map(held => Int(held.low))) < wishes.size { return }

  made = make(small_world(shelves, wishes), fixtures.once([0, 1, 2, 3]))
  expect made.picks.all(pick => pick.choice == pick.need.choices[0])
}
