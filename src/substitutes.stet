// Switches a need to a substitute when that spares her from asking for help, or from going short.
import ./demand { Pick }
import ./home { Choice, Kind }

// How much there is of a thing. A list of these is in the order of `Home.things`.
pub data Stock { kind: Kind, within_reach: Int, owned: Int }

// The best is first.
pub type Standing = within_reach | with_help | short

// Returns how a need would fare with this choice, if all the others kept theirs.
pub fn standing(picks: [Pick], stocks: [Stock], at: Size, choice: Choice) -> Standing {
  pick = picks[at]
  stock = stocks[choice.thing]
  given_up = if pick.choice.thing == choice.thing { Int(pick.choice.amount) } else { 0 }
  load = demand.load(picks, choice.thing, stock.kind, pick.activity) - given_up + choice.amount
  if load <= stock.within_reach {
    :within_reach
  } else if load <= stock.owned {
    :with_help
  } else {
    :short
  }
}

// Returns the first of the need's best choices, unless the one that it has is as good.
fn better_choice(picks: [Pick], stocks: [Stock], at: Size) -> Choice? {
  var best: Choice? = none, best_standing = standing(picks, stocks, at, picks[at].choice)
  for choice in picks[at].need.choices {
    fares = standing(picks, stocks, at, choice)
    if Int(fares) < Int(best_standing) { (best, best_standing) = (choice, fares) }
  }

  best
}

// Switches one need at a time, until no need would be better off with another choice.
//
// This ends. A switch leaves those that share the new thing no worse off than the need that moved
// now is, so there's one fewer at its old standing, and no more at any that's worse.
pub fn settle(edit picks: List<Pick>, stocks: [Stock]) {
  loop {
    var has_switched = false
    for at in 0..picks.size {
      if better_choice(picks, stocks, at) is some(choice) {
        picks[at].choice = choice
        has_switched = true
      }
    }

    if not has_switched { return }
  }
}
