// Works out how much of each thing the chosen activities call for.
import ./home { Activity, Choice, Kind, Need }

// One need of a chosen activity, and the choice that will meet it.
pub data Pick { activity: Size, need: Need, choice: Choice } where need.choices.has(choice)

// Returns a pick for each need of the chosen activities, with her favorite as its choice.
pub fn favorites(activities: [Activity], chosen: Set<Size>) -> List<Pick> {
  claim every pick in result { chosen.has(pick.activity) }
  claim is_in_file_order(result)
  claim every at, activity in activities {
    needs_of(result, at) == if chosen.has(at) { activity.needs } else { [] }
  }

  var picks = List<Pick>()
  for at, activity in activities {
    if not chosen.has(at) { continue }
    for done, need in activity.needs {
      invariant is_in_file_order(picks) and every pick in picks { pick.activity <= at }
      invariant needs_of(picks, at) == activity.needs[..done]
      invariant every other in 0..activities.size {
        if other != at {
          needs_of(picks, other)
            == if other < at and chosen.has(other) { activities[other].needs } else { [] }
        }
      }

      picks.push(Pick { activity: at, need, choice: need.choices[0] })
    }
  }

  picks
}

pub spec fn is_in_file_order(picks: [Pick]) -> Bool {
  every later in 0..picks.size {
    every earlier in 0..later { picks[earlier].activity <= picks[later].activity }
  }
}

pub spec fn needs_of(picks: [Pick], activity: Int) -> [Need] {
  picks.filter(pick => pick.activity == activity).map(pick => pick.need)
}

pub spec fn used_by_all(picks: [Pick], thing: Int) -> Int {
  picks.sum(pick => if pick.choice.thing == thing { Int(pick.choice.amount) } else { 0 })
}

pub spec fn used_by(picks: [Pick], thing: Int, activity: Int) -> Int {
  picks.sum(pick => if pick.choice.thing == thing and pick.activity == activity {
    Int(pick.choice.amount)
  } else {
    0
  })
}

// How much of a thing there has to be for this activity to be sure of its share. Any activity might
// come last, so for a supply that's what they all use.
pub spec fn required(picks: [Pick], thing: Int, kind: Kind, activity: Int) -> Int {
  if kind is :supply { used_by_all(picks, thing) } else { used_by(picks, thing, activity) }
}

// The same, if `pick`, which is one of the picks, had this choice in place of its own.
pub spec fn required_with(picks: [Pick], pick: Pick, choice: Choice, kind: Kind) -> Int {
  given_up = if pick.choice.thing == choice.thing { Int(pick.choice.amount) } else { 0 }
  required(picks, choice.thing, kind, pick.activity) - given_up + choice.amount
}

// Only the choices differ.
pub spec fn has_same_needs(a: [Pick], b: [Pick]) -> Bool {
  a.size == b.size and every at in 0..a.size {
    a[at].activity == b[at].activity and a[at].need == b[at].need
  }
}

pub fn are_for_same_needs(a: [Pick], b: [Pick]) -> Bool {
  claim result == has_same_needs(a, b)

  if a.size != b.size { return false }
  for at, pick in a {
    if pick.activity != b[at].activity or pick.need != b[at].need { return false }
  }

  true
}

pub fn load(picks: [Pick], thing: Size, kind: Kind, activity: Size) -> Int {
  claim result == required(picks, thing, kind, activity)

  match kind {
    :supply =>
      picks.sum(pick => if pick.choice.thing == thing { Int(pick.choice.amount) } else { 0 })
    :reusable => picks.sum(pick => if pick.choice.thing == thing and pick.activity == activity {
      Int(pick.choice.amount)
    } else {
      0
    })
  }
}

// Supplies are added up. A reusable thing is wanted only as many times as one activity uses it.
pub spec fn is_wanted(amount: Int, picks: [Pick], thing: Int, kind: Kind) -> Bool {
  match kind {
    :supply => amount == used_by_all(picks, thing)
    :reusable => (every pick in picks {
      if pick.choice.thing == thing { used_by(picks, thing, pick.activity) <= amount }
    })
      and (amount == 0 or any pick in picks {
        pick.choice.thing == thing and used_by(picks, thing, pick.activity) == amount
      })
  }
}

pub fn wanted(picks: [Pick], thing: Size, kind: Kind) -> Size {
  claim is_wanted(result, picks, thing, kind)

  if kind is :supply { return load(picks, thing, kind, 0) }

  var most = 0
  for pick in picks {
    if pick.choice.thing == thing { most = max(most, load(picks, thing, kind, pick.activity)) }
  }

  most
}

pub proof fn needs_stay(a: [Pick], b: [Pick], activity: Int) {
  require has_same_needs(a, b)
  claim needs_of(a, activity) == needs_of(b, activity)

  if a.size > 0 { needs_stay(a[..a.size - 1], b[..b.size - 1], activity) }
}
