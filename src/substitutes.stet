// Switches a need to a substitute when that spares her from asking for help, or from going short.
import ./demand { Pick, has_same_needs, required_with }
import ./home { Choice, Kind }

// How much there is of a thing. A list of these is in the order of `Home.things`.
pub data Stock { kind: Kind, within_reach: Int, portable: Int, owned: Int }

// The best is first.
type Standing = within_reach | with_help | short

pub spec fn is_reachable(picks: [Pick], stocks: [Stock], pick: Pick, choice: Choice) -> Bool {
  stocks.get(choice.thing) is some(stock)
    and required_with(picks, pick, choice, stock.kind) <= stock.within_reach
}

pub spec fn is_available(picks: [Pick], stocks: [Stock], pick: Pick, choice: Choice) -> Bool {
  stocks.get(choice.thing) is some(stock)
    and required_with(picks, pick, choice, stock.kind) <= max(stock.within_reach, stock.owned)
}

// If this choice is within reach, so is the one that the pick has. The same goes for being in the
// home at all.
pub spec fn is_no_better(picks: [Pick], stocks: [Stock], pick: Pick, choice: Choice) -> Bool {
  (if is_reachable(picks, stocks, pick, choice) { is_reachable(picks, stocks, pick, pick.choice) })
    and (if is_available(picks, stocks, pick, choice) {
      is_available(picks, stocks, pick, pick.choice)
    })
}

pub spec fn is_settled(picks: [Pick], stocks: [Stock], pick: Pick) -> Bool {
  every choice in pick.need.choices { is_no_better(picks, stocks, pick, choice) }
}

// Returns how a need would fare with this choice, if all the others kept theirs.
fn standing(picks: [Pick], stocks: [Stock], at: Size, choice: Choice) -> Standing {
  claim at < picks.size
  claim (result is :within_reach) == is_reachable(picks, stocks, picks[at], choice)
  claim (result is not :short) == is_available(picks, stocks, picks[at], choice)

  pick = picks[at]
  stock = stocks[choice.thing]
  given_up = if pick.choice.thing == choice.thing { Int(pick.choice.amount) } else { 0 }
  load = demand.load(picks, choice.thing, stock.kind, pick.activity) - given_up + choice.amount
  if load <= stock.within_reach {
    :within_reach
  } else if load <= stock.owned {
    :with_help
  } else {
    :short
  }
}

// Returns the first of the need's best choices, unless the one that it has is as good.
fn better_choice(picks: [Pick], stocks: [Stock], at: Size) -> Choice? {
  claim at < picks.size and if result is none { is_settled(picks, stocks, picks[at]) }

  var best: Choice? = none, best_standing = standing(picks, stocks, at, picks[at].choice)
  for choice in picks[at].need.choices {
    invariant best is not none or best_standing == standing(picks, stocks, at, picks[at].choice)

    fares = standing(picks, stocks, at, choice)
    if Int(fares) < Int(best_standing) { (best, best_standing) = (choice, fares) }
  }

  best
}

// Switches one need at a time, until no need would be better off with another choice.
//
// This ends. A switch leaves those that share the new thing no worse off than the need that moved
// now is, so there's one fewer at its old standing, and no more at any that's worse.
pub fn settle(edit picks: List<Pick>, stocks: [Stock]) {
  claim has_same_needs(picks, old picks)
  claim every pick in picks { is_settled(picks, stocks, pick) }

  loop {
    var has_switched = false
    for at in 0..picks.size {
      invariant has_switched or every done in 0..at { is_settled(picks, stocks, picks[done]) }

      if better_choice(picks, stocks, at) is some(choice) {
        picks[at].choice = choice
        has_switched = true
      }
    }

    if not has_switched { return }
  }
}
