// Works out what a combination of substitutes costs her and the helper, for the search in sharing.
import ./home { Choice }
import ./lacks { Lack }
import ./substitutes { Stock }

// A need, with the choices that are worth trying, and its position among all the picks.
pub data Contender { at: Size, activity: Size, room: Size, choices: List<Choice> }

// Less is better, and each field matters more than all of those after it.
pub data Cost {
  unmet: Int = 0,
  // For each reusable thing that she can't lift, the rooms that its warning would name.
  stranded: Int = 0,
  left_with_nothing: Int = 0,
  // The part of each need that isn't met, in whole percent rounded up.
  lacking: Int = 0,
  helped: Int = 0,
  // The things that the list would have a line for.
  things_to_bring: Int = 0,
  // How far down her lists of substitutes the choices are.
  ranks: Int = 0,
}

pub Cost is Ordered

fn Cost.plus(self, other: Cost) -> Cost {
  Cost {
    unmet: @unmet + other.unmet,
    stranded: @stranded + other.stranded,
    left_with_nothing: @left_with_nothing + other.left_with_nothing,
    lacking: @lacking + other.lacking,
    helped: @helped + other.helped,
    things_to_bring: @things_to_bring + other.things_to_bring,
    ranks: @ranks + other.ranks,
  }
}

// A group of needs, of which the first have been given a choice.
type Draft { group: [Contender], decided: [Choice], stocks: [Stock] }

// Returns a cost that no way of deciding the rest can beat. It's exact once all are decided.
pub fn least_cost(group: [Contender], decided: [Choice], stocks: [Stock]) -> Cost {
  draft = Draft { group, decided, stocks }
  var total = Cost {}, beyond_reach = List<Size>()
  for at in 0..group.size {
    if decided.get(at) is some(choice) {
      cost = draft.cost_of(at, choice)
      if cost.helped + cost.unmet > 0 { beyond_reach.push_unique(choice.thing) }
      total = total.plus(cost)
    } else {
      total = total.plus(draft.cheapest_for(at))
    }
  }

  uses = draft.heavy_uses()
  Cost {
    ..total,
    stranded: draft.stranded(uses),
    things_to_bring: beyond_reach.count(thing => draft.has_any_to_fetch(thing, uses)),
  }
}

fn Draft.is_final(self) -> Bool { @decided.size == @group.size }

// What some needs take of one thing. `by_room` is only for a supply of which heavy ones are out.
type Taken { total: Int, by_room: List<Int> }

// Adds up what the decided needs take of a thing. `counts` is given each one's place in the group.
inline fn Draft.taken(self, thing: Size, counts: fn(Size) -> Bool) -> Taken {
  stock = @stocks[thing]
  is_by_room = stock.kind is :supply and stock.placed.is_any_out()
  var total = 0
  var by_room = if is_by_room { List.filled(stock.placed.amounts.size, 0) } else { List<Int>() }
  for at, choice in @decided {
    if choice.thing != thing or not counts(at) { continue }
    total += choice.amount
    if is_by_room { by_room[@group[at].room] += choice.amount }
  }

  Taken { total, by_room }
}

// Returns what's taken by the needs that are served before this one, if it has this choice. Small
// amounts are served first, since that meets the most needs.
inline fn Draft.taken_before(self, at: Size, choice: Choice) -> Taken {
  (stock, activity) = (@stocks[choice.thing], @group[at].activity)
  place_in_line = (choice.amount, @turn(stock, at))
  @taken(choice.thing, other => {
    (stock.kind is :supply or @group[other].activity == activity)
      and (@decided[other].amount, @turn(stock, other)) < place_in_line
  })
}

// Orders needs for equal amounts. That only changes the cost if rooms have heavy ones of their own,
// and then it goes by the file. Otherwise the group's order lets the search skip more.
fn Draft.turn(self, stock: Stock, member: Size) -> Size {
  if stock.placed.is_any_out() { @group[member].at } else { member }
}

// The search spends nearly all of its time here, so this and what it calls are inline.
inline fn Draft.cost_of(self, at: Size, choice: Choice) -> Cost {
  (member, stock) = (@group[at], @stocks[choice.thing])
  before = @taken_before(at, choice)

  // The choice that a need came with may be further down than any that's worth trying.
  ranks = member.choices.find(choice) else member.choices.size
  if before.total + choice.amount <= stock.within_reach { return Cost { ranks } }
  if before.total + choice.amount > stock.owned {
    left = max(stock.owned - before.total, 0)
    return Cost {
      unmet: 1,
      left_with_nothing: if left == 0 { 1 } else { 0 },
      lacking: (100 * (choice.amount - left)).ceil_div(choice.amount),
      ranks,
    }
  }

  is_covered = stock.placed.is_any_out() and is_met_by_placed(stock, member, choice.amount, before)
  Cost { helped: if is_covered { 0 } else { 1 }, ranks }
}

inline fn Draft.cheapest_for(self, at: Size) -> Cost {
  choices = @group[at].choices
  var least = @cost_of(at, choices[0])
  for choice in choices[1..] { least = min(least, @cost_of(at, choice)) }
  least
}

// Returns true if the heavy ones that are out spare a need from help, once others have been served.
fn is_met_by_placed(stock: Stock, need: Contender, amount: Size, before: Taken) -> Bool {
  own = stock.placed.for_activity(need.activity)
  if stock.kind is :reusable { return before.total + amount - own <= stock.within_reach }

  rest = amount - max(own - before.by_room[need.room], 0)
  if rest <= 0 { return true }

  var carried = 0
  for room, taken in before.by_room { carried += max(taken - stock.placed.amounts[room], 0) }
  carried + rest <= stock.within_reach
}

// All that one activity uses of a reusable thing.
type Use { thing: Size, activity: Size, room: Size, load: Int }

// Returns the uses that call for heavy ones, or have some in their room, in order of thing and then
// of activity.
fn Draft.heavy_uses(self) -> List<Use> {
  var uses = List<Use>()
  for at, choice in @decided {
    stock = @stocks[choice.thing]
    if stock.kind is :supply or stock.portable == stock.owned { continue }

    (activity, room) = (@group[at].activity, @group[at].room)
    load = @taken(choice.thing, other => @group[other].activity == activity).total
    if load > stock.portable or stock.placed.for_activity(activity) > 0 {
      uses.push(Use { thing: choice.thing, activity, room, load })
    }
  }

  uses.sort_by(use => (use.thing, use.activity))
  uses
}

// Returns how many heavy ones of a reusable thing each room keeps.
fn kept_for(uses: [Use], thing: Size, stock: Stock) -> List<Int> {
  var kept = List.filled(stock.placed.amounts.size, 0)
  for use in uses {
    if use.thing != thing { continue }
    own = stock.placed.for_activity(use.activity)
    if own > 0 {
      kept[use.room] = max(kept[use.room], min(Int(own), use.load))
    }
  }

  kept
}

// Returns true if the home has some that she can't reach and no room keeps, however the rest are
// decided.
fn Draft.has_any_to_fetch(self, thing: Size, uses: [Use]) -> Bool {
  stock = @stocks[thing]
  elsewhere = stock.owned - stock.within_reach
  if elsewhere > stock.placed.amounts.sum() { return true }
  if elsewhere == 0 or not @is_final() { return false }

  kept = match stock.kind {
    :supply => stock.placed.kept(@taken(thing, _ => true).by_room)
    :reusable => kept_for(uses, thing, stock)
  }

  elsewhere > kept.sum()
}

fn Draft.stranded(self, uses: [Use]) -> Int {
  var count = 0
  for of_one_thing in uses.chunks_by(use => use.thing) {
    count += @left_without(of_one_thing[0].thing, of_one_thing)
  }

  count
}

// A room that has all the heavy ones isn't counted, since what it lacks is missing from the home.
fn Draft.left_without(self, thing: Size, uses: [Use]) -> Int {
  (stock, is_final) = (@stocks[thing], @is_final())
  kept = kept_for(uses, thing, stock)
  var rooms = List<Lack>()
  for use in uses {
    lacked = use.load - stock.placed.for_activity(use.activity) - stock.portable
    if lacked > 0 { lacks.add(edit rooms, :reusable, use.room, lacked) }
  }

  // A later choice can move a room up the queue, and so leave fewer without. No order beats
  // serving the smallest first, and supposing that the first has them all.
  if not is_final { rooms.sort_by(lack => lack.amount) }
  heavy = stock.owned - stock.portable
  var count = 0, spare = heavy - kept.sum()
  for at, lack in rooms {
    given = min(lack.amount, spare)
    spare -= given
    has_all = if is_final { given + (kept.get(lack.room) else 0) == heavy } else { at == 0 }
    if given < lack.amount and not has_all { count += 1 }
  }

  count
}
