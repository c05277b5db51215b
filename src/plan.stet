// Turns a choice of activities into what will be used for them, and where it will come from.
import ./demand { Pick }
import ./home { Home }
import ./provision { Provision }
import ./sharing
import ./substitutes { Stock }

pub data Plan {
  picks: List<Pick>,
  // There's one for each of `Home.things`, so nothing can be asked for twice.
  provisions: List<Provision>,
  // False if there were too many combinations of substitutes to try them all.
  is_best: Bool,
}

// `chosen` holds positions in `Home.activities`.
pub fn make(household: Home, chosen: Set<Size>) -> Plan {
  stocks = household.things.map(thing => Stock {
    kind: thing.kind,
    within_reach: provision.amount_within_reach(household.person, thing),
    owned: thing.stashes.sum(stash => Int(stash.amount)),
  })

  var picks = demand.favorites(household.activities, chosen)

  // The first settling gives the search a good start, and the second holds even if it gives up.
  substitutes.settle(edit picks, stocks)
  proposal = sharing.propose(picks, stocks)
  for at in 0..picks.size { picks[at].choice = proposal.choices[at] }
  substitutes.settle(edit picks, stocks)

  var provisions = List<Provision>()
  for at, thing in household.things {
    provisions.push(
      provision.provide(household.person, thing, demand.wanted(picks, at, thing.kind))
    )
  }

  Plan { picks, provisions, is_best: proposal.is_best }
}
