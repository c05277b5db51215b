// Decides when a new plan goes back to what was picked before, in place of what the search found.
import ./demand { Pick, has_same_needs }
import ./home { Home }
import ./plan
import ./provision { Provision }
import ./substitutes { Stock, need_no_help }

pub data EarlierPicks {
  // What the last list picked, in the amounts for the counts as they now are.
  picks: List<Pick> = [],
  // True if all that those called for was set out, nothing has been put back or refilled since, and
  // her file is the same. It's saved in the record, and a plan is only told so at a restart.
  is_finished: Bool = false,
}

// The picks that won, and where their things come from.
pub data Outcome {
  picks: List<Pick>,
  provisions: List<Provision>,
  repeats_finished_list: Bool = false,
}

// The earlier picks win in two cases, and only if they're for the same needs as those found.
pub fn EarlierPicks.weigh_against(
  self,
  take found: List<Pick>,
  household: Home,
  stocks: [Stock],
) -> Outcome {
  proved require plan.are_stocks(stocks, household)
  claim plan.are_provisions(result.provisions, household, result.picks, stocks)
  claim has_same_needs(result.picks, old found)
  claim if result.repeats_finished_list {
    @is_finished and result.picks == @picks and plan.brings_nothing(result.provisions)
  } else {
    result.picks == old found or need_no_help(result.picks, stocks)
  }

  claim if has_same_needs(@picks, old found) and need_no_help(@picks, stocks) {
    need_no_help(result.picks, stocks)
  }

  if not demand.are_for_same_needs(@picks, found) { return outcome_of(found, household, stocks) }

  // They need no help, and the others do. A search that gives up can miss the very choices that the
  // helper has set out.
  if not substitutes.are_within_reach(found, stocks)
      and substitutes.are_within_reach(@picks, stocks) {
    return outcome_of(@picks, household, stocks)
  }

  // They're a finished list's, and only the others would need a line. What's been set out can tip
  // the search toward other choices, but the helper may have left.
  fresh = outcome_of(found, household, stocks)
  if @is_finished and not plan.brings_nothing(fresh.provisions) {
    as_before = outcome_of(@picks, household, stocks)
    if plan.brings_nothing(as_before.provisions) {
      return Outcome { ..as_before, repeats_finished_list: true }
    }
  }

  fresh
}

fn outcome_of(take picks: List<Pick>, household: Home, stocks: [Stock]) -> Outcome {
  proved require plan.are_stocks(stocks, household)

  provisions = plan.provisions_for(household, picks, stocks)
  Outcome { picks, provisions }
}
