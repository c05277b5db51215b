// Works out where an amount of one thing will come from.
import ./home { Person, Stash, Thing }
import ./lacks { Lack }
import ./placed { Cover }
import ./reach { gets_at, lifts }
import ./shares { Share }

pub data Provision {
  wanted: Size,
  // What's met by heavy ones that are already out.
  cover: Cover,
  // All the others that she can get by herself, which may be more than is wanted.
  within_reach: Int,
  // How much that she can lift the helper takes from each of the thing's stashes.
  light: List<Int>,
  // What each room gets of those that she can't lift, in the order in which they're served.
  heavy: List<Share>,
  // How much more is wanted than the home has.
  missing: Int,
}

pub spec fn reachable(person: Person, thing: Thing) -> Int {
  thing.stashes.sum(stash => if gets_at(person, stash) { Int(stash.amount) } else { 0 })
}

pub spec fn owned(thing: Thing) -> Int { thing.stashes.sum(stash => Int(stash.amount)) }

// How much she could take from room to room, once it had been set out.
pub spec fn portable(person: Person, thing: Thing) -> Int {
  thing.stashes.sum(stash => if lifts(person, stash.access) { Int(stash.amount) } else { 0 })
}

pub fn amount_portable(person: Person, thing: Thing) -> Int {
  claim result == portable(person, thing)

  thing.stashes.sum(stash => if reach.can_lift(person, stash.access) {
    Int(stash.amount)
  } else {
    0
  })
}

pub fn amount_within_reach(person: Person, thing: Thing) -> Int {
  claim result == reachable(person, thing)

  thing.stashes.sum(stash => if reach.is_within_reach(person, stash) {
    Int(stash.amount)
  } else {
    0
  })
}

// Returns the places where she can find some by herself.
pub fn stashes_within_reach(person: Person, thing: Thing) -> List<Stash> {
  claim every stash in result {
    thing.stashes.has(stash) and stash.amount > 0 and gets_at(person, stash)
  }

  claim result.sum(stash => Int(stash.amount)) == reachable(person, thing)

  thing.stashes.filter(stash => stash.amount > 0 and reach.is_within_reach(person, stash))
}

// How much the helper brings in all.
pub spec fn all_brought(provision: Provision) -> Int {
  provision.light.sum() + provision.heavy.sum(share => share.given)
}

// The helper brings just what she can't reach, as far as the home has some that she can lift. The
// heavy ones are shared out, and what's wanted beyond both is missing.
pub spec fn is_right(provision: Provision, person: Person, thing: Thing) -> Bool {
  (rest, kept) = (provision.wanted - provision.cover.amount, provision.cover.kept)
  provision.within_reach == reachable(person, thing)
    and provision.missing == max(provision.wanted - owned(thing), 0)
    and provision.light.sum()
      == max(min(rest, portable(person, thing)) - reachable(person, thing), 0)
    and provision.light.size == thing.stashes.size
    and (every at, stash in thing.stashes {
      is_fetched = lifts(person, stash.access) and not gets_at(person, stash)
      0 <= provision.light[at] <= if is_fetched { Int(stash.amount) } else { 0 }
    })
    and takes_easiest_first(provision.light, person, thing)
    and shares.are_given_in_turn(
      provision.heavy,
      owned(thing) - portable(person, thing) - kept.sum(),
    )
    and shares.are_taken(provision.heavy, person, thing, kept)
    and (provision.heavy.is_empty() or leaves_none_light(provision.light, person, thing))
}

// She isn't brought one that she can't open, while one that she can is left behind.
spec fn takes_easiest_first(light: [Int], person: Person, thing: Thing) -> Bool {
  light.size == thing.stashes.size and every from, taken in thing.stashes {
    every at, left in thing.stashes {
      if light[from] > 0 and light[at] < left.amount and not gets_at(person, left) {
        if handles(person, left) { handles(person, taken) }
      }
    }
  }
}

// She has all that she could carry.
spec fn leaves_none_light(light: [Int], person: Person, thing: Thing) -> Bool {
  light.size == thing.stashes.size and every at, stash in thing.stashes {
    if lifts(person, stash.access) { gets_at(person, stash) or light[at] == stash.amount }
  }
}

// She could lift and open it, if it were put within her reach.
pub spec fn handles(person: Person, stash: Stash) -> Bool {
  lifts(person, stash.access)
    and if stash.access.fastening is some(fastening) { person.opens.has(fastening) }
}

// `lacked` is what each room lacks, beyond its cover and all that she could carry.
pub fn provide(
  person: Person,
  thing: Thing,
  wanted: Size,
  lacked: [Lack],
  cover: Cover = Cover {},
) -> Provision {
  proved require shares.are_there(cover.kept, person, thing.stashes)
  proved require every lack in lacked { lack.amount > 0 }
  proved require lacked.is_empty() or wanted - cover.amount > portable(person, thing)
  claim result.wanted == wanted
    and result.cover == cover
    and shares.lacks_of(result.heavy) == lacked
  claim is_right(result, person, thing)

  within_reach = amount_within_reach(person, thing)
  var spare = thing.stashes.map(stash => {
    is_fetched = reach.can_lift(person, stash.access) and not reach.is_within_reach(person, stash)
    if is_fetched { Int(stash.amount) } else { 0 }
  })

  prove within_reach + spare.sum() == portable(person, thing)

  // It's best to fetch some that she can open.
  is_handy = thing.stashes.map(stash => can_handle(person, stash))
  var light = List.filled(spare.size, 0), left = max(wanted - cover.amount - within_reach, 0)
  take_from(edit spare, is_handy, edit light, edit left)
  take_from(edit spare, List.filled(is_handy.size, true), edit light, edit left)
  Provision {
    wanted,
    cover,
    within_reach,
    light,
    heavy: shares.divide(person, thing, lacked, cover.kept),
    missing: max(wanted - thing.stashes.sum(stash => Int(stash.amount)), 0),
  }
}

fn can_handle(person: Person, stash: Stash) -> Bool {
  claim result == handles(person, stash)

  reach.can_lift(person, stash.access) and reach.can_open(person, stash.access)
}

// Takes as much of what's left to find as the allowed stashes can spare.
pub fn take_from(
  edit spare: List<Int>,
  is_allowed: [Bool],
  edit brought: List<Int>,
  edit left: Int,
) {
  proved require left >= 0 and is_allowed.size == spare.size == brought.size
  proved require every amount in spare { amount >= 0 }
  claim 0 <= left <= old left and is_allowed.size == spare.size == brought.size
  claim brought.sum() + left == (old brought).sum() + old left
  claim spare.sum() - left == (old spare).sum() - old left
  claim every at in 0..spare.size {
    0 <= spare[at] <= (old spare)[at]
      and spare[at] + brought[at] == (old spare)[at] + (old brought)[at]
      and ((is_allowed[at] and old left > 0) or spare[at] == (old spare)[at])
  }

  claim left == 0 or every at in 0..spare.size {
    if is_allowed[at] { spare[at] == 0 }
  }

  for at in 0..spare.size {
    if left == 0 { return }
    if not is_allowed[at] or spare[at] == 0 { continue }

    // One that has all the rest saves the helper any more trips.
    for source in at..spare.size {
      if is_allowed[source] and spare[source] >= left {
        brought[source] += left
        spare[source] -= left
        left = 0
        return
      }
    }

    brought[at] += spare[at]
    left -= spare[at]
    spare[at] = 0
  }
}
