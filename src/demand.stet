// Works out how much of each thing the chosen activities call for.
import ./home { Choice, Home, Kind, Need, Thing }

// One need of a chosen activity, for all of its times, and the choice that will meet it.
pub data Pick { activity: Size, need: Need, choice: Choice } where need.choices.has(choice)

pub const max_times = 9

// How many times a chosen activity is planned.
pub type Times = Int where 1 <= it <= max_times

// Each time takes its own supplies, and uses the same reusable things again.
spec fn is_repeated(choice: Choice, written: Choice, things: [Thing], times: Int) -> Bool {
  is_supply = things.get(written.thing)?.kind == Kind.supply
  choice.thing == written.thing
    and choice.amount == if is_supply { written.amount * times } else { written.amount }
}

// These are the needs that she wrote, with every choice's amount for this many times.
pub spec fn are_repeated(needs: [Need], written: [Need], things: [Thing], times: Int) -> Bool {
  needs.size == written.size and every at, need in needs {
    need.choices.size == written[at].choices.size and every rank, choice in need.choices {
      is_repeated(choice, written[at].choices[rank], things, times)
    }
  }
}

fn repeated(written: [Need], things: [Thing], times: Times) -> List<Need> {
  claim are_repeated(result, written, things, times)
  claim if times == 1 { result == written }

  written.map(need => Need {
    choices: need.choices.map(choice => match things[choice.thing].kind {
      :supply => Choice { ..choice, amount: choice.amount * times }
      :reusable => choice
    }),
  })
}

// The picks have just this activity's needs, for the times that it's planned.
pub spec fn follow_count(
  picks: [Pick],
  household: Home,
  chosen: Map<Size, Times>,
  at: Int,
) -> Bool {
  activity = household.activities.get(at) else return false
  times = chosen.get(at) else return needs_of(picks, at).is_empty()
  are_repeated(needs_of(picks, at), activity.needs, household.things, times)
}

// Returns a pick for each need of the chosen activities, with her favorite as its choice.
pub fn favorites(household: Home, chosen: Map<Size, Times>) -> List<Pick> {
  claim every pick in result { chosen.has(pick.activity) }
  claim is_in_file_order(result)
  claim every at in 0..household.activities.size { follow_count(result, household, chosen, at) }

  var picks = List<Pick>()
  for at in 0..household.activities.size {
    invariant is_in_file_order(picks) and every pick in picks { pick.activity < at }
    invariant every done in 0..at { follow_count(picks, household, chosen, done) }

    times = chosen.get(at) else continue
    picks += picks_for(household, at, times, [])
  }

  picks
}

// Returns a pick for each of an activity's needs. `ranks` has the position of each one's choice,
// and her favorite stands in for any that isn't there.
pub fn picks_for(household: Home, activity: Size, times: Times, ranks: [Size]) -> List<Pick> {
  claim every pick in result { pick.activity == activity }
  claim household.activities.get(activity) is some(found)
    and are_repeated(needs_of(result, activity), found.needs, household.things, times)

  needs = repeated(household.activities[activity].needs, household.things, times)
  var picks = List<Pick>()
  for at, need in needs {
    choice = need.choices.get(ranks.get(at) else 0) else need.choices[0]
    picks.push(Pick { activity, need, choice })
  }

  picks
}

// Returns the position of the choice that was picked for each of an activity's needs.
pub fn ranks_of(picks: [Pick], activity: Size) -> List<Size> {
  picks
    .filter(pick => pick.activity == activity)
    .map(pick => pick.need.choices.find(pick.choice) else panic("a pick is one of the choices"))
}

pub spec fn is_in_file_order(picks: [Pick]) -> Bool {
  every later in 0..picks.size {
    every earlier in 0..later { picks[earlier].activity <= picks[later].activity }
  }
}

pub spec fn needs_of(picks: [Pick], activity: Int) -> [Need] {
  picks.filter(pick => pick.activity == activity).map(pick => pick.need)
}

pub spec fn used_by_all(picks: [Pick], thing: Int) -> Int {
  picks.sum(pick => if pick.choice.thing == thing { Int(pick.choice.amount) } else { 0 })
}

pub spec fn used_by(picks: [Pick], thing: Int, activity: Int) -> Int {
  picks.sum(pick => if pick.choice.thing == thing and pick.activity == activity {
    Int(pick.choice.amount)
  } else {
    0
  })
}

// How much of a thing there has to be for this activity to be sure of its share. Any activity might
// come last, so for a supply that's what they all use.
pub spec fn required(picks: [Pick], thing: Int, kind: Kind, activity: Int) -> Int {
  if kind is :supply { used_by_all(picks, thing) } else { used_by(picks, thing, activity) }
}

// The same, if `pick`, which is one of the picks, had this choice in place of its own.
pub spec fn required_with(picks: [Pick], pick: Pick, choice: Choice, kind: Kind) -> Int {
  given_up = if pick.choice.thing == choice.thing { Int(pick.choice.amount) } else { 0 }
  required(picks, choice.thing, kind, pick.activity) - given_up + choice.amount
}

// Only the choices differ.
pub spec fn has_same_needs(a: [Pick], b: [Pick]) -> Bool {
  a.size == b.size and every at in 0..a.size {
    a[at].activity == b[at].activity and a[at].need == b[at].need
  }
}

pub fn are_for_same_needs(a: [Pick], b: [Pick]) -> Bool {
  claim result == has_same_needs(a, b)

  if a.size != b.size { return false }
  for at, pick in a {
    if pick.activity != b[at].activity or pick.need != b[at].need { return false }
  }

  true
}

pub fn load(picks: [Pick], thing: Size, kind: Kind, activity: Size) -> Int {
  claim result == required(picks, thing, kind, activity)

  match kind {
    :supply =>
      picks.sum(pick => if pick.choice.thing == thing { Int(pick.choice.amount) } else { 0 })
    :reusable => picks.sum(pick => if pick.choice.thing == thing and pick.activity == activity {
      Int(pick.choice.amount)
    } else {
      0
    })
  }
}

// Supplies are added up. A reusable thing is wanted only as many times as one activity uses it.
pub spec fn is_wanted(amount: Int, picks: [Pick], thing: Int, kind: Kind) -> Bool {
  match kind {
    :supply => amount == used_by_all(picks, thing)
    :reusable => (every pick in picks {
      if pick.choice.thing == thing { used_by(picks, thing, pick.activity) <= amount }
    })
      and (amount == 0 or any pick in picks {
        pick.choice.thing == thing and used_by(picks, thing, pick.activity) == amount
      })
  }
}

pub fn wanted(picks: [Pick], thing: Size, kind: Kind) -> Size {
  claim is_wanted(result, picks, thing, kind)

  if kind is :supply { return load(picks, thing, kind, 0) }

  var most = 0
  for pick in picks {
    if pick.choice.thing == thing { most = max(most, load(picks, thing, kind, pick.activity)) }
  }

  most
}

pub proof fn needs_stay(a: [Pick], b: [Pick], activity: Int) {
  require has_same_needs(a, b)
  claim needs_of(a, activity) == needs_of(b, activity)

  if a.size > 0 { needs_stay(a[..a.size - 1], b[..b.size - 1], activity) }
}
