// Shares out scarce things among the needs that compete for them.
//
// Switching one need at a time misses chains: the bath could have the hand towel if the feed took a
// muslin. So this tries the combinations, and skips those that can't beat the best so far. It only
// proposes choices, so a mistake here could lengthen the list, but couldn't leave a need off it.
import ./demand { Pick }
import ./home { Choice, Kind }
import ./lacks { Lack }
import ./substitutes { Stock }

pub data Proposal {
  // There's one for each pick.
  choices: List<Choice>,
  // False if there were too many combinations to try, so that a better one may exist.
  is_best: Bool,
}

// The plan is made again at each key, and the problem is NP-hard, so the search has to give up at
// some point. This many comparisons of two needs take about a tenth of a second.
pub const usual_effort = 30_000_000

// Less is better, and each field matters more than all of those after it.
type Cost {
  unmet: Int = 0,
  // For each reusable thing that she can't lift, the rooms that its warning would name.
  stranded: Int = 0,
  left_with_nothing: Int = 0,
  // The part of each need that isn't met, in whole percent rounded up.
  lacking: Int = 0,
  helped: Int = 0,
  // The things that the list would have a line for.
  things_to_bring: Int = 0,
  // How far down her lists of substitutes the choices are.
  ranks: Int = 0,
}

Cost is Ordered

fn Cost.plus(self, other: Cost) -> Cost {
  Cost {
    unmet: @unmet + other.unmet,
    stranded: @stranded + other.stranded,
    left_with_nothing: @left_with_nothing + other.left_with_nothing,
    lacking: @lacking + other.lacking,
    helped: @helped + other.helped,
    things_to_bring: @things_to_bring + other.things_to_bring,
    ranks: @ranks + other.ranks,
  }
}

// A need, with the choices that are worth trying, and its position among all the picks.
type Contender { at: Size, activity: Size, room: Size, choices: List<Choice> }

// Proposes choices that are at least as good as the ones that the picks have. `rooms` has each
// activity's room.
pub fn propose(
  picks: [Pick],
  stocks: [Stock],
  rooms: [Size],
  effort: Int = usual_effort,
) -> Proposal {
  var choices = picks.map(pick => pick.choice), effort_left = effort
  for group in take rival_groups(contenders(picks, stocks, rooms), stocks.size) {
    if group.all(member => member.choices.size == 1) {
      for member in group { choices[member.at] = member.choices[0] }
      continue
    }

    best = group.map(member => choices[member.at])
    var search = Search { group, best, effort_left }
    search.run(stocks)
    for position, member in search.group { choices[member.at] = search.best[position] }
    effort_left = search.effort_left
  }

  Proposal { choices, is_best: effort_left >= 0 }
}

// If she can reach enough of a choice for every need that might want it, it's pointless to try any
// that she likes less. But a heavy one in her room is different. If she doesn't use it, another
// room can have it, and if she does, the helper may be spared moving it.
fn contenders(picks: [Pick], stocks: [Stock], rooms: [Size]) -> List<Contender> {
  var most_wanted = Map<(Size, Size?), Int>()
  for pick in picks {
    for choice in pick.need.choices {
      most_wanted.get_or_insert(pool(stocks, pick.activity, choice), 0) += choice.amount
    }
  }

  List.filled_by(picks.size, at => {
    pick = picks[at]
    last_in_room = pick.need.choices.find_last_where(
      choice => stocks[choice.thing].placed.for_activity(pick.activity) > 0
    )
    var choices = List<Choice>()
    for rank, choice in pick.need.choices {
      choices.push(choice)
      most = most_wanted.get(pool(stocks, pick.activity, choice)) else panic("it was counted above")
      if most <= stocks[choice.thing].within_reach and rank > (last_in_room else -1) { break }
    }

    Contender { at, activity: pick.activity, room: rooms[pick.activity], choices }
  })
}

// Choices in the same pool can't use the same items. Each activity has a reusable thing to itself.
fn pool(stocks: [Stock], activity: Size, choice: Choice) -> (Size, Size?) {
  (choice.thing, if stocks[choice.thing].kind is :reusable { activity } else { none })
}

// Splits the needs into groups that have no thing in common, and so can be searched separately. The
// smallest group is first, and within each, so are the needs that have the fewest choices.
fn rival_groups(take all: List<Contender>, thing_count: Size) -> List<List<Contender>> {
  var leaders: List<Size> = List.filled_by(thing_count, thing => thing)
  for member in all {
    for choice in member.choices {
      joined = leader(leaders, choice.thing)
      leaders[joined] = leader(leaders, member.choices[0].thing)
    }
  }

  all.sort_by(member => member.choices.size)
  all
    .group_by(member => leader(leaders, member.choices[0].thing))
    .values()
    .sorted_by(group => group.size)
}

fn leader(leaders: [Size], thing: Size) -> Size {
  var at = thing
  while leaders[at] != at { at = leaders[at] }
  at
}

type Search {
  group: List<Contender>,
  best: List<Choice>,
  best_cost: Cost = Cost {},
  // This goes below 0 if the search gives up.
  effort_left: Int,
}

fn Search.run(edit self, stocks: [Stock]) {
  if not @spend_effort() { return }
  @best_cost = least_cost(@group, @best, stocks)
  var decided = @group.filter(member => member.choices.size == 1).map(member => member.choices[0])
  @try_after(edit decided, stocks)
}

// Pays for one call of `least_cost`.
fn Search.spend_effort(edit self) -> Bool {
  @effort_left -= @group.size * @group.sum(member => member.choices.size)
  @effort_left >= 0
}

// Tries each way to go on from the choices of the group's first members.
fn Search.try_after(edit self, edit decided: List<Choice>, stocks: [Stock]) {
  if @effort_left < 0 or not @spend_effort() { return }
  cost = least_cost(@group, decided, stocks)
  if cost >= @best_cost { return }
  if decided.size == @group.size {
    (@best, @best_cost) = (decided, cost)
    return
  }

  for choice in copy @group[decided.size].choices {
    decided.push(choice)
    @try_after(edit decided, stocks)
    _ = decided.pop()
  }
}

// Returns a cost that no way of deciding the rest can beat. It's exact once all are decided.
fn least_cost(group: [Contender], decided: [Choice], stocks: [Stock]) -> Cost {
  var total = Cost {}, beyond_reach = List<Size>()
  for at, member in group {
    if decided.get(at) is some(choice) {
      cost = cost_of(group, decided, stocks, at, choice)
      if cost.helped + cost.unmet > 0 { beyond_reach.push_unique(choice.thing) }
      total = total.plus(cost)
    } else {
      costs = member.choices.map(choice => cost_of(group, decided, stocks, at, choice))
      total = total.plus(costs.min() else panic("a need has a choice"))
    }
  }

  Cost {
    ..total,
    stranded: stranded(group, decided, stocks),
    things_to_bring: beyond_reach.count(thing => has_any_to_fetch(group, decided, stocks, thing)),
  }
}

// Returns true if the home has some that she can't reach and no room keeps, however the rest are
// decided.
fn has_any_to_fetch(group: [Contender], decided: [Choice], stocks: [Stock], thing: Size) -> Bool {
  stock = stocks[thing]
  elsewhere = stock.owned - stock.within_reach
  if elsewhere > stock.placed.amounts.sum() { return true }
  if elsewhere == 0 or decided.size < group.size { return false }

  var loads = Map<Size, Int>(), uses = List.filled(stock.placed.amounts.size, 0)
  for at, choice in decided {
    if choice.thing != thing { continue }
    edit load = loads.get_or_insert(group[at].activity, 0)
    load += choice.amount
    edit used = uses[group[at].room]
    used = if stock.kind is :supply { used + choice.amount } else { max(used, load) }
  }

  elsewhere > stock.placed.kept(uses).sum()
}

// All that one activity uses of a reusable thing.
type Use { thing: Size, activity: Size, room: Size, load: Int }

fn stranded(group: [Contender], decided: [Choice], stocks: [Stock]) -> Int {
  var uses = List<Use>()
  for at, choice in decided {
    stock = stocks[choice.thing]
    if stock.kind is :supply or stock.portable == stock.owned { continue }

    var load = 0
    for other, rival in decided {
      if rival.thing == choice.thing and group[other].activity == group[at].activity {
        load += rival.amount
      }
    }

    if load > stock.portable or stock.placed.for_activity(group[at].activity) > 0 {
      uses.push(Use {
        thing: choice.thing,
        activity: group[at].activity,
        room: group[at].room,
        load,
      })
    }
  }

  uses.sort_by(use => (use.thing, use.activity))
  var count = 0
  for of_one_thing in uses.chunks_by(use => use.thing) {
    count += left_without(
      of_one_thing,
      stocks[of_one_thing[0].thing],
      is_final: decided.size == group.size,
    )
  }

  count
}

// A room that has all the heavy ones isn't counted, since what it lacks is missing from the home.
fn left_without(uses: [Use], stock: Stock, is_final: Bool) -> Int {
  var rooms = List<Lack>(), kept = List.filled(stock.placed.amounts.size, 0)
  for use in uses {
    own = stock.placed.for_activity(use.activity)
    if own > 0 {
      kept[use.room] = max(kept[use.room], min(Int(own), use.load))
    }

    lacked = use.load - own - stock.portable
    if lacked > 0 { lacks.add(edit rooms, :reusable, use.room, lacked) }
  }

  // A later choice can move a room up the queue, and so leave fewer without. No order beats
  // serving the smallest first, and supposing that the first has them all.
  if not is_final { rooms.sort_by(lack => lack.amount) }
  heavy = stock.owned - stock.portable
  var count = 0, spare = heavy - kept.sum()
  for at, lack in rooms {
    given = min(lack.amount, spare)
    spare -= given
    has_all = if is_final { given + (kept.get(lack.room) else 0) == heavy } else { at == 0 }
    if given < lack.amount and not has_all { count += 1 }
  }

  count
}

// Orders needs for equal amounts. That only changes the cost if rooms have heavy ones of their own,
// and then it goes by the file. Otherwise the group's order lets the search skip more.
fn turn(group: [Contender], stock: Stock, member: Size) -> Size {
  if stock.placed.is_any_out() { group[member].at } else { member }
}

// Small amounts are served first, since that meets the most needs.
fn cost_of(
  group: [Contender],
  decided: [Choice],
  stocks: [Stock],
  at: Size,
  choice: Choice,
) -> Cost {
  stock = stocks[choice.thing]
  var taken = 0
  for other, rival in decided {
    if rival.thing == choice.thing
        and (stock.kind is :supply or group[other].activity == group[at].activity)
        and (rival.amount, turn(group, stock, other)) < (choice.amount, turn(group, stock, at)) {
      taken += rival.amount
    }
  }

  // The choice that a need came with may be further down than any that's worth trying.
  ranks = group[at].choices.find(choice) else group[at].choices.size
  if taken + choice.amount <= stock.within_reach { return Cost { ranks } }
  if taken + choice.amount > stock.owned {
    left = max(stock.owned - taken, 0)
    return Cost {
      unmet: 1,
      left_with_nothing: if left == 0 { 1 } else { 0 },
      lacking: (100 * (choice.amount - left)).ceil_div(choice.amount),
      ranks,
    }
  }

  is_covered = stock.placed.is_any_out()
    and is_met_by_placed(group, decided, stock, at, choice, taken + choice.amount)
  Cost { helped: if is_covered { 0 } else { 1 }, ranks }
}

// Returns true if the heavy ones that are out spare this need from help. `load` is what it takes,
// together with those that are served before it.
fn is_met_by_placed(
  group: [Contender],
  decided: [Choice],
  stock: Stock,
  at: Size,
  choice: Choice,
  load: Int,
) -> Bool {
  out = stock.placed
  if stock.kind is :reusable {
    return load - out.for_activity(group[at].activity) <= stock.within_reach
  }

  var kept = List.filled(out.amounts.size, 0), carried = 0
  for other, rival in decided {
    if rival.thing == choice.thing
        and (rival.amount, turn(group, stock, other)) < (choice.amount, turn(group, stock, at)) {
      carried += out.keep_for(edit kept, group[other].activity, rival.amount)
    }
  }

  rest = out.keep_for(edit kept, group[at].activity, choice.amount)
  rest == 0 or carried + rest <= stock.within_reach
}
