// Works out what a combination of substitutes costs her and the helper, for the search in sharing.
import ./home { Choice }
import ./lacks { Lack }
import ./substitutes { Stock }

// A need, with the choices that are worth trying, and its position among all the picks.
pub data Contender { at: Size, activity: Size, room: Size, choices: List<Choice> }

// Less is better, and each field matters more than all of those after it.
pub data Cost {
  unmet: Int = 0,
  // For each reusable thing that she can't lift, the rooms that its warning would name.
  stranded: Int = 0,
  left_with_nothing: Int = 0,
  // The part of each need that isn't met, in whole percent rounded up.
  lacking: Int = 0,
  helped: Int = 0,
  // The things that the list would have a line for.
  things_to_bring: Int = 0,
  // How far down her lists of substitutes the choices are.
  ranks: Int = 0,
}

pub Cost is Ordered

fn Cost.plus(self, other: Cost) -> Cost {
  Cost {
    unmet: @unmet + other.unmet,
    stranded: @stranded + other.stranded,
    left_with_nothing: @left_with_nothing + other.left_with_nothing,
    lacking: @lacking + other.lacking,
    helped: @helped + other.helped,
    things_to_bring: @things_to_bring + other.things_to_bring,
    ranks: @ranks + other.ranks,
  }
}

// Returns a cost that no way of deciding the rest can beat. It's exact once all are decided.
pub fn least_cost(group: [Contender], decided: [Choice], stocks: [Stock]) -> Cost {
  var total = Cost {}, beyond_reach = List<Size>()
  for at, member in group {
    if decided.get(at) is some(choice) {
      cost = cost_of(group, decided, stocks, at, choice)
      if cost.helped + cost.unmet > 0 { beyond_reach.push_unique(choice.thing) }
      total = total.plus(cost)
    } else {
      costs = member.choices.map(choice => cost_of(group, decided, stocks, at, choice))
      total = total.plus(costs.min() else panic("a need has a choice"))
    }
  }

  Cost {
    ..total,
    stranded: stranded(group, decided, stocks),
    things_to_bring: beyond_reach.count(thing => has_any_to_fetch(group, decided, stocks, thing)),
  }
}

// Returns true if the home has some that she can't reach and no room keeps, however the rest are
// decided.
fn has_any_to_fetch(group: [Contender], decided: [Choice], stocks: [Stock], thing: Size) -> Bool {
  stock = stocks[thing]
  elsewhere = stock.owned - stock.within_reach
  if elsewhere > stock.placed.amounts.sum() { return true }
  if elsewhere == 0 or decided.size < group.size { return false }

  var loads = Map<Size, Int>(), uses = List.filled(stock.placed.amounts.size, 0)
  for at, choice in decided {
    if choice.thing != thing { continue }
    edit load = loads.get_or_insert(group[at].activity, 0)
    load += choice.amount
    edit used = uses[group[at].room]
    used = if stock.kind is :supply { used + choice.amount } else { max(used, load) }
  }

  elsewhere > stock.placed.kept(uses).sum()
}

// All that one activity uses of a reusable thing.
type Use { thing: Size, activity: Size, room: Size, load: Int }

fn stranded(group: [Contender], decided: [Choice], stocks: [Stock]) -> Int {
  var uses = List<Use>()
  for at, choice in decided {
    stock = stocks[choice.thing]
    if stock.kind is :supply or stock.portable == stock.owned { continue }

    var load = 0
    for other, rival in decided {
      if rival.thing == choice.thing and group[other].activity == group[at].activity {
        load += rival.amount
      }
    }

    if load > stock.portable or stock.placed.for_activity(group[at].activity) > 0 {
      uses.push(Use {
        thing: choice.thing,
        activity: group[at].activity,
        room: group[at].room,
        load,
      })
    }
  }

  uses.sort_by(use => (use.thing, use.activity))
  var count = 0
  for of_one_thing in uses.chunks_by(use => use.thing) {
    count += left_without(
      of_one_thing,
      stocks[of_one_thing[0].thing],
      is_final: decided.size == group.size,
    )
  }

  count
}

// A room that has all the heavy ones isn't counted, since what it lacks is missing from the home.
fn left_without(uses: [Use], stock: Stock, is_final: Bool) -> Int {
  var rooms = List<Lack>(), kept = List.filled(stock.placed.amounts.size, 0)
  for use in uses {
    own = stock.placed.for_activity(use.activity)
    if own > 0 {
      kept[use.room] = max(kept[use.room], min(Int(own), use.load))
    }

    lacked = use.load - own - stock.portable
    if lacked > 0 { lacks.add(edit rooms, :reusable, use.room, lacked) }
  }

  // A later choice can move a room up the queue, and so leave fewer without. No order beats
  // serving the smallest first, and supposing that the first has them all.
  if not is_final { rooms.sort_by(lack => lack.amount) }
  heavy = stock.owned - stock.portable
  var count = 0, spare = heavy - kept.sum()
  for at, lack in rooms {
    given = min(lack.amount, spare)
    spare -= given
    has_all = if is_final { given + (kept.get(lack.room) else 0) == heavy } else { at == 0 }
    if given < lack.amount and not has_all { count += 1 }
  }

  count
}

// Orders needs for equal amounts. That only changes the cost if rooms have heavy ones of their own,
// and then it goes by the file. Otherwise the group's order lets the search skip more.
fn turn(group: [Contender], stock: Stock, member: Size) -> Size {
  if stock.placed.is_any_out() { group[member].at } else { member }
}

// Small amounts are served first, since that meets the most needs.
fn cost_of(
  group: [Contender],
  decided: [Choice],
  stocks: [Stock],
  at: Size,
  choice: Choice,
) -> Cost {
  stock = stocks[choice.thing]
  var taken = 0
  for other, rival in decided {
    if rival.thing == choice.thing
        and (stock.kind is :supply or group[other].activity == group[at].activity)
        and (rival.amount, turn(group, stock, other)) < (choice.amount, turn(group, stock, at)) {
      taken += rival.amount
    }
  }

  // The choice that a need came with may be further down than any that's worth trying.
  ranks = group[at].choices.find(choice) else group[at].choices.size
  if taken + choice.amount <= stock.within_reach { return Cost { ranks } }
  if taken + choice.amount > stock.owned {
    left = max(stock.owned - taken, 0)
    return Cost {
      unmet: 1,
      left_with_nothing: if left == 0 { 1 } else { 0 },
      lacking: (100 * (choice.amount - left)).ceil_div(choice.amount),
      ranks,
    }
  }

  is_covered = stock.placed.is_any_out()
    and is_met_by_placed(group, decided, stock, at, choice, taken + choice.amount)
  Cost { helped: if is_covered { 0 } else { 1 }, ranks }
}

// Returns true if the heavy ones that are out spare this need from help. `load` is what it takes,
// together with those that are served before it.
fn is_met_by_placed(
  group: [Contender],
  decided: [Choice],
  stock: Stock,
  at: Size,
  choice: Choice,
  load: Int,
) -> Bool {
  out = stock.placed
  if stock.kind is :reusable {
    return load - out.for_activity(group[at].activity) <= stock.within_reach
  }

  var kept = List.filled(out.amounts.size, 0), carried = 0
  for other, rival in decided {
    if rival.thing == choice.thing
        and (rival.amount, turn(group, stock, other)) < (choice.amount, turn(group, stock, at)) {
      carried += out.keep_for(edit kept, group[other].activity, rival.amount)
    }
  }

  rest = out.keep_for(edit kept, group[at].activity, choice.amount)
  rest == 0 or carried + rest <= stock.within_reach
}
