// Shares out scarce things among the needs that compete for them.
//
// Switching one need at a time misses chains: the bath could have the hand towel if the feed took a
// muslin. So this tries the combinations, and skips those that can't beat the best so far. It only
// proposes choices, so a mistake here could lengthen the list, but couldn't leave a need off it.
import ./costs { Contender, Cost }
import ./demand { Pick }
import ./home { Choice }
import ./substitutes { Stock }

pub data Proposal {
  // There's one for each pick.
  choices: List<Choice>,
  // False if there were too many combinations to try, so that a better one may exist.
  is_best: Bool,
}

// The plan is made again at each key, and the problem is NP-hard, so the search has to give up at
// some point. This many comparisons of two needs take about a tenth of a second.
pub const usual_effort = 30_000_000

// Proposes choices that are at least as good as the ones that the picks have. `rooms` has each
// activity's room.
pub fn propose(
  picks: [Pick],
  stocks: [Stock],
  rooms: [Size],
  effort: Int = usual_effort,
) -> Proposal {
  var choices = picks.map(pick => pick.choice), effort_left = effort
  for group in take rival_groups(contenders(picks, stocks, rooms), stocks.size) {
    if group.all(member => member.choices.size == 1) {
      for member in group { choices[member.at] = member.choices[0] }
      continue
    }

    best = group.map(member => choices[member.at])
    var search = Search { group, best, effort_left }
    search.run(stocks)
    for position, member in search.group { choices[member.at] = search.best[position] }
    effort_left = search.effort_left
  }

  Proposal { choices, is_best: effort_left >= 0 }
}

// If she can reach enough of a choice for every need that might want it, it's pointless to try any
// that she likes less. But a heavy one in her room is different. If she doesn't use it, another
// room can have it, and if she does, the helper may be spared moving it.
fn contenders(picks: [Pick], stocks: [Stock], rooms: [Size]) -> List<Contender> {
  var most_wanted = Map<(Size, Size?), Int>()
  for pick in picks {
    for choice in pick.need.choices {
      most_wanted.get_or_insert(pool(stocks, pick.activity, choice), 0) += choice.amount
    }
  }

  List.filled_by(picks.size, at => {
    pick = picks[at]
    last_in_room = pick.need.choices.find_last_where(
      choice => stocks[choice.thing].placed.for_activity(pick.activity) > 0
    )
    var choices = List<Choice>()
    for rank, choice in pick.need.choices {
      choices.push(choice)
      most = most_wanted.get(pool(stocks, pick.activity, choice)) else panic("it was counted above")
      if most <= stocks[choice.thing].within_reach and rank > (last_in_room else -1) { break }
    }

    Contender { at, activity: pick.activity, room: rooms[pick.activity], choices }
  })
}

// Choices in the same pool can't use the same items. Each activity has a reusable thing to itself.
fn pool(stocks: [Stock], activity: Size, choice: Choice) -> (Size, Size?) {
  (choice.thing, if stocks[choice.thing].kind is :reusable { activity } else { none })
}

// Splits the needs into groups that have no thing in common, and so can be searched separately. The
// smallest group is first, and within each, so are the needs that have the fewest choices.
fn rival_groups(take all: List<Contender>, thing_count: Size) -> List<List<Contender>> {
  var leaders: List<Size> = List.filled_by(thing_count, thing => thing)
  for member in all {
    for choice in member.choices {
      joined = leader(leaders, choice.thing)
      leaders[joined] = leader(leaders, member.choices[0].thing)
    }
  }

  all.sort_by(member => member.choices.size)
  all
    .group_by(member => leader(leaders, member.choices[0].thing))
    .values()
    .sorted_by(group => group.size)
}

fn leader(leaders: [Size], thing: Size) -> Size {
  var at = thing
  while leaders[at] != at { at = leaders[at] }
  at
}

type Search {
  group: List<Contender>,
  best: List<Choice>,
  best_cost: Cost = Cost {},
  // This goes below 0 if the search gives up.
  effort_left: Int,
}

fn Search.run(edit self, stocks: [Stock]) {
  if not @spend_effort() { return }
  @best_cost = costs.least_cost(@group, @best, stocks)
  var decided = @group.filter(member => member.choices.size == 1).map(member => member.choices[0])
  @try_after(edit decided, stocks)
}

// Pays for one call of `least_cost`.
fn Search.spend_effort(edit self) -> Bool {
  @effort_left -= @group.size * @group.sum(member => member.choices.size)
  @effort_left >= 0
}

// Tries each way to go on from the choices of the group's first members.
fn Search.try_after(edit self, edit decided: List<Choice>, stocks: [Stock]) {
  if @effort_left < 0 or not @spend_effort() { return }
  cost = costs.least_cost(@group, decided, stocks)
  if cost >= @best_cost { return }
  if decided.size == @group.size {
    (@best, @best_cost) = (decided, cost)
    return
  }

  for choice in copy @group[decided.size].choices {
    decided.push(choice)
    @try_after(edit decided, stocks)
    _ = decided.pop()
  }
}
