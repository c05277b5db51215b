// Gives each room its share of a thing that she can't lift.
import ./home { Person, Stash, Thing }
import ./lacks { Lack }
import ./placed { is_placed, placed_in }
import ./provision { owned, portable, take_from }
import ./reach { lifts }

pub data Share {
  lack: Lack,
  // This is less than is lacked if the home doesn't have enough to go round.
  given: Int,
  // How much of what's given comes from each of the thing's stashes.
  taken: List<Int>,
}

pub spec fn lacks_of(shares: [Share]) -> [Lack] { shares.map(share => share.lack) }

pub spec fn taken_from(shares: [Share], stash: Int) -> Int {
  shares.sum(share => share.taken.get(stash) else 0)
}

// How many heavy ones a stash can spare. A room keeps the first of those that are placed in it, up
// to its amount in `kept`.
spec fn spare_in(person: Person, stashes: [Stash], kept: [Int], at: Int) -> Int {
  stash = stashes.get(at) else return 0
  if lifts(person, stash.access) { return 0 }
  if not is_placed(person, stash) { return stash.amount }
  to_keep = max((kept.get(stash.room) else 0) - placed_in(person, stashes[..at], stash.room), 0)
  max(stash.amount - to_keep, 0)
}

spec fn heavy_of(person: Person, stashes: [Stash]) -> Int {
  stashes.sum(stash => if lifts(person, stash.access) { 0 } else { Int(stash.amount) })
}

// No room keeps more than is placed in it.
pub spec fn are_there(kept: [Int], person: Person, stashes: [Stash]) -> Bool {
  every room, amount in kept { 0 <= amount <= placed_in(person, stashes, room) }
}

// Each room in turn gets what it lacks, as far as the total goes.
pub spec fn are_given_in_turn(shares: [Share], total: Int) -> Bool {
  lacked = lacks_of(shares)
  shares.sum(share => share.given) == min(lacked.sum(lack => lack.amount), total)
    and every at, share in shares {
      share.given == min(share.lack.amount, max(total - lacked[..at].sum(lack => lack.amount), 0))
    }
}

// All that's given comes from heavy stashes, and none gives more than it can spare.
pub spec fn are_taken(shares: [Share], person: Person, thing: Thing, kept: [Int]) -> Bool {
  (every share in shares {
    share.taken.size == thing.stashes.size
      and share.taken.sum() == share.given
      and every at in 0..thing.stashes.size {
        0 <= share.taken[at] <= spare_in(person, thing.stashes, kept, at)
      }
  })
    and every at in 0..thing.stashes.size {
      taken_from(shares, at) <= spare_in(person, thing.stashes, kept, at)
    }
}

// `kept` is how much each room keeps of what's placed in it.
pub fn divide(person: Person, thing: Thing, lacked: [Lack], kept: [Int] = []) -> List<Share> {
  proved require are_there(kept, person, thing.stashes)
  proved require every lack in lacked { lack.amount > 0 }
  claim lacks_of(result) == lacked
  claim are_given_in_turn(result, owned(thing) - portable(person, thing) - kept.sum())
  claim are_taken(result, person, thing, kept)

  proof kept_are_heavy(kept, person, thing.stashes)
  prove heavy_of(person, thing.stashes) == owned(thing) - portable(person, thing)
  if lacked.is_empty() { return [] }

  var spare = heavy_to_spare(person, thing, kept)
  spec at_first = spare
  var shares = give_in_turn(lacked, spare.sum(), spare.size)

  // Every room takes its own first, so that an earlier room doesn't carry them off.
  take_shares(edit shares, edit spare, thing.stashes, :own_entries)
  take_shares(edit shares, edit spare, thing.stashes, :entries)
  take_shares(edit shares, edit spare, thing.stashes, :anywhere)
  prove every at in 0..spare.size { taken_from(shares, at) <= at_first[at] }
  prove every share in shares {
    every at in 0..spare.size { 0 <= share.taken[at] <= taken_from(shares, at) }
  }

  shares
}

fn heavy_to_spare(person: Person, thing: Thing, kept: [Int]) -> List<Int> {
  proved require are_there(kept, person, thing.stashes)
  claim result.size == thing.stashes.size
  claim every at, amount in result { amount == spare_in(person, thing.stashes, kept, at) }
  claim result.sum() == owned(thing) - portable(person, thing) - kept.sum()

  var spare = List<Int>(), to_keep = copy kept
  for at, stash in thing.stashes {
    invariant to_keep.size == kept.size and spare.size == at
    invariant every room, amount in to_keep {
      amount == max(kept[room] - placed_in(person, thing.stashes[..at], room), 0)
    }

    invariant spare.sum() + kept.sum() - to_keep.sum() == heavy_of(person, thing.stashes[..at])

    heavy = if reach.can_lift(person, stash.access) { 0 } else { Int(stash.amount) }
    var staying = 0
    if stash.out_of is not none and edit to_keep.get(stash.room) is some(wanted) {
      staying = min(heavy, wanted)
      wanted -= staying
    }

    spare.push(heavy - staying)
  }

  prove every amount in to_keep { amount == 0 }
  prove heavy_of(person, thing.stashes) == owned(thing) - portable(person, thing)
  spare
}

// Returns shares of which nothing has been taken yet.
fn give_in_turn(lacked: [Lack], total: Int, stash_count: Size) -> List<Share> {
  proved require total >= 0 and every lack in lacked { lack.amount > 0 }
  claim lacks_of(result) == lacked and are_given_in_turn(result, total)
  claim every share in result { is_begun(share, stash_count) }
  claim owed(result) <= total and every at in 0..stash_count { taken_from(result, at) == 0 }

  var shares = List<Share>(), left = total
  for at, lack in lacked {
    invariant left == max(total - lacked[..at].sum(each => each.amount), 0)
    invariant shares.sum(share => share.given) == total - left == owed(shares)

    given = min(lack.amount, left)
    left -= given
    shares.push(Share { lack, given, taken: List.filled(stash_count, 0) })
  }

  shares
}

spec fn is_begun(share: Share, stash_count: Int) -> Bool {
  share.taken.size == stash_count
    and share.taken.sum() <= share.given
    and every amount in share.taken { amount >= 0 }
}

// How much has been given, and not yet taken from any stash.
spec fn owed(shares: [Share]) -> Int { shares.sum(share => share.given - share.taken.sum()) }

type Sources = own_entries | entries | anywhere

fn Sources.has(self, stash: Stash, room: Size) -> Bool {
  match self {
    :own_entries => stash.out_of is none and stash.room == room
    :entries => stash.out_of is none
    :anywhere => true
  }
}

// Takes what's still owed, room by room.
fn take_shares(
  edit shares: List<Share>,
  edit spare: List<Int>,
  stashes: [Stash],
  sources: Sources,
) {
  proved require spare.size == stashes.size and can_finish(shares, spare)
  claim can_finish(shares, spare) and is_moved(old shares, old spare, shares, spare)
  claim sources is not :anywhere or every share in shares { share.taken.sum() == share.given }

  for at in 0..shares.size {
    invariant can_finish(shares, spare) and is_moved(old shares, old spare, shares, spare)
    invariant sources is not :anywhere
      or every done in 0..at { shares[done].taken.sum() == shares[done].given }

    var left = shares[at].given - shares[at].taken.sum()
    if left == 0 { continue }
    is_allowed = stashes.map(stash => sources.has(stash, shares[at].lack.room))
    prove left <= owed(shares)
    take_from(edit spare, is_allowed, edit shares[at].taken, edit left)
  }
}

spec fn can_finish(shares: [Share], spare: [Int]) -> Bool {
  (every share in shares { is_begun(share, spare.size) })
    and (every amount in spare { amount >= 0 })
    and owed(shares) <= spare.sum()
}

// Amounts have moved from what's spare to what's taken, and nothing else has changed.
spec fn is_moved(before: [Share], spare_before: [Int], shares: [Share], spare: [Int]) -> Bool {
  shares.size == before.size
    and spare.size == spare_before.size
    and shares.sum(share => share.given) == before.sum(share => share.given)
    and (every at in 0..spare.size {
      taken_from(shares, at) + spare[at] == taken_from(before, at) + spare_before[at]
    })
    and every at, share in shares {
      share.lack == before[at].lack and share.given == before[at].given
    }
}

proof fn kept_are_heavy(kept: [Int], person: Person, stashes: [Stash]) {
  require are_there(kept, person, stashes)
  claim kept.sum() <= heavy_of(person, stashes)
  decreases stashes.size

  last = stashes.last() else return
  rest = if is_placed(person, last) and last.room < kept.size {
    kept.with_item_at(last.room, max(kept[last.room] - last.amount, 0))
  } else {
    kept
  }

  kept_are_heavy(rest, person, stashes[..stashes.size - 1])
}
