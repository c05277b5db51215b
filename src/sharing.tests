import random
import ./checklist
import ./drawn_homes
import ./fixtures
import ./home { Kind, Need }
import ./ledger { Ledger, Lot }
import ./placed { Placed }

// Each need is in an activity of its own, and takes `amount` of any of its things.
fn picks_for(needs: [List<Size>], amount: u32 = 1) -> List<Pick> {
  List.filled_by(needs.size, activity => {
    choices = needs[activity].map(thing => Choice { thing, amount })
    Pick { activity, need: Need { choices }, choice: choices[0] }
  })
}

fn stock(within_reach: Int, owned: Int, kind: Kind = :supply) -> Stock {
  Stock { kind, within_reach, portable: owned, owned }
}

fn proposed(picks: [Pick], stocks: [Stock]) -> List<Size> {
  proposal = propose(picks, stocks, List.filled(picks.size, 0))
  expect proposal.is_best
  proposal.choices.map(choice => choice.thing)
}

test "a chain of substitutes spares the helper" {
  expect proposed(picks_for([[0, 1], [1, 2], [0]]), List.filled(3, stock(1, 9))) == [1, 2, 0]
}

test "a reusable thing that's being brought anyway stands in for another" {
  expect proposed(picks_for([[0, 1], [1]]), List.filled(2, stock(0, 1, :reusable))) == [1, 1]
}

test "if the helper has to bring something either way, it's her favorite" {
  expect proposed(picks_for([[0], [0, 1]], 2), [stock(3, 9), stock(0, 9)]) == [0, 0]
}

test "too little of a substitute is better than none of her favorite" {
  expect proposed(picks_for([[0, 1]], 2), [stock(0, 0), stock(0, 1)]) == [1]
}

test "what's lacking is compared in whole percent, rounded up" {
  (owned, expected) = each((990, 0), (995, 0), (989, 1))
  expect proposed(picks_for([[0, 1]], 1000), [stock(0, owned), stock(0, 999)]) == [expected]
}

test "a need goes back to its favorite if she can reach plenty" {
  var picks = picks_for([[0, 1]])
  picks[0].choice = picks[0].need.choices[1]
  expect proposed(picks, [stock(1, 1), stock(0, 0)]) == [0]
}

test "a search that gives up says so, and keeps the choices that it had" {
  picks = picks_for([[0, 1], [1, 2], [0]])
  expect propose(picks, List.filled(3, stock(1, 9)), [0, 0, 0], effort: 10)
    == Proposal { choices: picks.map(pick => pick.choice), is_best: false }
}

test "many separate rivalries are all searched" {
  needs = List.filled_by(300, at => {
    first = at / 3 * 3
    things: List<Size> = if at % 3 == 2 { [first] } else { [at, at + 1] }
    things
  })

  expect Set.of(proposed(picks_for(needs), List.filled(300, stock(1, 9)))).size == 300
}

// Things 0 and 1 are supplies, and 2 and 3 reusable.
type Few = Int where 0 <= it <= 3
type Dose = Int where 1 <= it <= 3
type Shelves { low: Few, high: Few, heavy: Few }
type Wish { activity: Few, choices: List<(Few, Dose)> } where 1 <= choices.size <= 3
type Wishes = List<Wish> where it.size <= 5

const activity_rooms: List<Size> = [0, 1, 0, 2, 0, 1, 3]

fn out_in(held: Stock, room: Size) -> Int { held.placed.amounts.get(room) else 0 }

// Sets out one of the heavy ones in each of these rooms, as far as they go.
fn placed_in(rooms: [Few], heavy: Size) -> Placed {
  served = rooms.first_items(heavy)
  if served.is_empty() { return Placed {} }
  Placed {
    amounts: List.filled_by(4, at => served.count(room => room == at)),
    rooms: activity_rooms,
  }
}

type Score = (Int, Int, Int, Int, Int, Int, Int)

// Hands out each thing, smallest amounts first, and counts what NOTES.md says matters, in its
// order.
fn score(picks: [Pick], stocks: [Stock]) -> Score {
  var handed_out = Map<(Size, Size), Int>()
  var in_room = Map<(Size, Size, Size), Int>(), carried = Map<(Size, Size), Int>()
  var unmet = 0, with_nothing = 0, lacking_percent = 0, helped = 0
  for pick in picks.sorted_by(pick => pick.choice.amount) {
    held = stocks[pick.choice.thing]
    user = if held.kind is :supply { 0 } else { pick.activity }
    room = activity_rooms[pick.activity]
    edit there = in_room.get_or_insert((pick.choice.thing, user, room), out_in(held, room))
    to_carry = max(pick.choice.amount - there, 0)
    there = max(there - pick.choice.amount, 0)
    edit all_carried = carried.get_or_insert((pick.choice.thing, user), 0)
    all_carried += to_carry
    is_out_of_reach = to_carry > 0 and all_carried > held.within_reach

    edit total = handed_out.get_or_insert((pick.choice.thing, user), 0)
    if total >= held.owned { with_nothing += 1 }
    gets = (held.owned - total).clamp(0, pick.choice.amount)
    lacking_percent += 100 - 100 * gets / pick.choice.amount
    total += pick.choice.amount
    if total > held.owned { unmet += 1 } else if is_out_of_reach { helped += 1 }
  }

  // There's a line if she still wants more than she can reach, and the helper can find some that
  // no room is using.
  var to_bring = 0
  for thing, held in stocks {
    var to_find = held.owned - held.within_reach
    for room in 0..4 {
      unused = in_room.filter_map(((of, _, at), left) => if (of, at) == (thing, room) {
        left
      } else {
        none
      })

      to_find -= out_in(held, room) - (unused.min() else out_in(held, room))
    }

    is_wanting = carried.any(((of, _), amount) => of == thing and amount > held.within_reach)
    if is_wanting and to_find > 0 { to_bring += 1 }
  }

  var stranded_rooms = 0
  for thing, held in stocks {
    if held.kind is :supply { continue }
    var shares = Map<Size, Int>(), kept = Map<Size, Int>()
    for activity, room in activity_rooms {
      used = handed_out.get((thing, activity)) else 0
      own = min(used, out_in(held, room))
      if own > 0 { kept[room] = max(own, kept.get(room) else 0) }
      lacked = used - own - held.portable
      if lacked > 0 { shares[room] = max(lacked, shares.get(room) else 0) }
    }

    var left = held.owned - held.portable - kept.values().sum()
    var served = kept.keys(), lacking = List<Size>()
    for room, share in shares {
      if left > 0 { served.push(room) }
      if left < share { lacking.push(room) }
      left -= min(left, share)
    }

    stranded_rooms += lacking.count(room => served.any(other => other != room))
  }

  ranks = picks.sum(pick => pick.need.choices.find(pick.choice) else panic("she listed it"))
  (unmet, stranded_rooms, with_nothing, lacking_percent, helped, to_bring, ranks)
}

// Tries every choice for each pick from `at` on.
fn best_score(take picks: List<Pick>, stocks: [Stock], at: Size = 0) -> Score {
  var best = score(picks, stocks)
  if at == picks.size { return best }
  for choice in copy picks[at].need.choices {
    picks[at].choice = choice
    best = min(best, best_score(picks, stocks, at + 1))
  }

  best
}

test "no combination of substitutes beats the one that's proposed" (
  shelves: [Shelves; 4],
  wishes: Wishes,
  starts_with_last: Bool,
  out: [List<Few>; 4],
) {
  is_any_out = each(false, true)
  stocks = List.filled_by(4, at => {
    held = shelves[at]
    Stock {
      kind: if at < 2 { :supply } else { :reusable },
      within_reach: held.low,
      portable: held.low + held.high,
      owned: held.low + held.high + held.heavy,
      placed: placed_in(out[at], if is_any_out { held.heavy } else { 0 }),
    }
  })

  var picks = wishes.map(wish => {
    choices = wish.choices.map(((thing, amount)) => Choice { thing, amount: u32(amount) })
    choice = choices[if starts_with_last { choices.size - 1 } else { 0 }]
    Pick { activity: wish.activity, need: Need { choices }, choice }
  })

  best = best_score(picks, stocks)
  proposal = propose(picks, stocks, activity_rooms)
  for at, choice in proposal.choices { picks[at].choice = choice }
  expect proposal.is_best and score(picks, stocks) == best
}

test "she doesn't lose a favorite because a need for as much has fewer substitutes" {
  var picks = picks_for([[0, 0], [0]], 2)
  picks[0].need.choices[1].amount = 1
  stocks = [
    Stock { kind: :supply, within_reach: 1, portable: 2, owned: 4, placed: placed_in([0], 2) },
  ]
  expect propose(picks, stocks, activity_rooms).choices.map(choice => choice.amount) == [2, 2]
}

test "a heavy one in her room is used, if moving it would still leave another room lacking" {
  // Rooms 0 and 2 have a seat each, and room 1 needs two. She can reach a cushion.
  var picks = picks_for([[0, 1], [1], [0], [1]])
  picks[1] = picks_for([[1], [1]], 2)[1]
  seats = Stock { ..stock(0, 2, :reusable), portable: 0, placed: placed_in([0, 2], 2) }
  expect propose(picks, [stock(1, 1, :reusable), seats], activity_rooms).choices[0].thing == 1
}

// Each activity has one need, unless it has no choices. She can lift none of the things.
fn expect_best_of_heavy(owned: [Int], needs: [List<(Size, u32)>], out: [Few] = []) {
  stocks = owned.map(count => Stock {
    kind: :reusable,
    within_reach: 0,
    portable: 0,
    owned: count,
    placed: placed_in(out, count),
  })

  var picks = List<Pick>()
  for activity, pairs in needs {
    choices = pairs.map(((thing, amount)) => Choice { thing, amount })
    choice = choices.first() else continue
    picks.push(Pick { activity, need: Need { choices }, choice })
  }

  best = best_score(picks, stocks)
  proposal = propose(picks, stocks, activity_rooms)
  for at, choice in proposal.choices { picks[at].choice = choice }
  expect proposal.is_best and score(picks, stocks) == best
}

test "a choice isn't skipped if it leaves fewer rooms without by changing their order" {
  // Room 2 would take all 3, unless the first two activities put rooms 0 and 1 before it.
  expect_best_of_heavy(
    [3, 9],
    [[(1, 1), (0, 1)], [(1, 1), (0, 1)], [(1, 1)], [(0, 3)], [(0, 1)], [(0, 1)]],
  )
}

type HeavyChoices = List<(Bool, Dose)> where it.size <= 2

test "no combination leaves fewer rooms without something heavy" (
  owned: [Few; 2],
  needs: [HeavyChoices; 7],
  out: List<Few>,
) {
  expect_best_of_heavy(
    [owned[0] + 1, owned[1] + 3],
    needs.map(
      choices => choices.map(
        ((is_second, amount)) => (Size(if is_second { 1 } else { 0 }), u32(amount))
      )
    ),
    out.first_items(each(0, 2, 6)),
  )
}

test "the things that count as ones to bring are those that the list has a line for" (seed: Int) {
  var rng = random.new(seed)
  household = fixtures.parse(drawn_homes.draw(seed, is_mostly_heavy: each(false, true)).text())
  rooms = household.activities.map(activity => activity.room)
  var book = Ledger.new(household)
  for thing, found in household.things {
    for entry, stash in found.stashes {
      for _ in 0..stash.amount {
        room = rooms.get(rng.below(5)) else continue
        book.move(Lot { thing, entry, whereabouts: :stored, amount: 1 }, :out(room))
      }
    }
  }

  list = checklist.make(each(household, book.present(household)), fixtures.once([0, 1, 2, 3]))
  (picks, stocks) = (list.planned.picks, list.planned.stocks)
  cost = costs.least_cost(contenders(picks, stocks, rooms), picks.map(pick => pick.choice), stocks)
  expect cost.things_to_bring == Set.of(list.errands.map(errand => errand.thing)).size
}
