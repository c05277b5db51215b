// Keeps track of what's out and what's used up, and works out the home as it now is.
import ./home { Access, Choice, Home, Person, Stash, Thing }
import ./placed { placed_in }
import ./provision { owned, reachable }
import ./reach { gets_at, lifts }
import ./search { Hit }
import ./tally { Tally, Whereabouts }

// An amount of one entry, which is a position in a thing's stashes.
pub data Lot { thing: Size, entry: Size, whereabouts: Whereabouts, amount: u32 }

// There's a tally for each entry of each thing.
pub type Ledger { pub readonly tallies: List<List<Tally>> }

// Each tally adds up to its entry's amount in this home's file.
pub spec fn accounts_for(book: Ledger, household: Home) -> Bool {
  book.tallies.size == household.things.size and every at, thing in household.things {
    book.tallies[at].size == thing.stashes.size
      and every entry, stash in thing.stashes { book.tallies[at][entry].written == stash.amount }
  }
}

// She can open all that's out, apart from what the helper was told to get ready.
pub spec fn leaves_nothing_shut(book: Ledger, household: Home) -> Bool {
  every at, tallies in book.tallies {
    every entry, tally in tallies { tally.unready.is_empty() or opens(household, at, entry) }
  }
}

pub spec fn opens(household: Home, thing: Int, entry: Int) -> Bool {
  found = household.things.get(thing) else return false
  stash = found.stashes.get(entry) else return false
  if stash.access.fastening is some(fastening) { household.person.opens.has(fastening) }
}

// Nothing is out or used up.
pub fn Ledger.new(household: Home) -> Ledger {
  claim accounts_for(result, household) and leaves_nothing_shut(result, household)

  Ledger {
    tallies: household.things.map(thing => thing.stashes.map(stash => Tally.new(stash.amount))),
  }
}

pub spec fn has_same_entries(a: Ledger, b: Ledger) -> Bool {
  a.tallies.size == b.tallies.size and every at, tallies in a.tallies {
    tallies.size == b.tallies[at].size
      and every entry, tally in tallies { tally.written == b.tallies[at][entry].written }
  }
}

pub fn Ledger.move(edit self, lot: Lot, to: Whereabouts, gets_ready: Bool = false) {
  claim has_same_entries(self, old self)
  claim every household: Home {
    if leaves_nothing_shut(old self, household)
        and (gets_ready or to is not :out(_) or opens(household, lot.thing, lot.entry)) {
      leaves_nothing_shut(self, household)
    }
  }

  @tallies[lot.thing][lot.entry].move(lot.amount, lot.whereabouts, to, gets_ready)
}

// Uses up a supply for an activity in this room, as far as she has it.
pub fn Ledger.use_up(edit self, household: Home, choice: Choice, room: Size) {
  claim has_same_entries(self, old self)
  claim if leaves_nothing_shut(old self, household) { leaves_nothing_shut(self, household) }

  if household.things[choice.thing].kind is :reusable { return }

  var left = choice.amount
  for lot in @at_hand(household, choice.thing, room) {
    amount = u32(min(left, lot.amount))
    @move(Lot { ..lot, amount }, :used_up)
    left -= amount
  }
}

// Returns what she can use of a thing in this room, in the order in which she uses it.
fn Ledger.at_hand(self, household: Home, thing: Size, room: Size) -> List<Lot> {
  var heavy = List<Lot>(), light = List<Lot>(), stored = List<Lot>()
  for entry, stash in household.things[thing].stashes {
    if reach.can_lift(household.person, stash.access) {
      light += @lots_out(thing, entry)
    } else if @tallies[thing][entry].out.has(room) {
      heavy.push(@lot(thing, entry, :out(room)))
    }

    if reach.is_within_reach(household.person, stash) { stored.push(@lot(thing, entry, :stored)) }
  }

  heavy + light + stored
}

// Returns all of an entry that's there.
pub fn Ledger.lot(self, thing: Size, entry: Size, whereabouts: Whereabouts) -> Lot {
  Lot { thing, entry, whereabouts, amount: @tallies[thing][entry].amount(whereabouts) }
}

// Returns what's out of an entry, in the file's order of rooms.
pub fn Ledger.lots_out(self, thing: Size, entry: Size) -> List<Lot> {
  @tallies[thing][entry].rooms().map(room => @lot(thing, entry, :out(room)))
}

// Returns what's out, by the room where it's lying, and then what's used up.
pub fn Ledger.to_put_back(self, household: Home) -> List<Lot> {
  var lots = List<Lot>()
  for thing, tallies in @tallies {
    for entry, tally in tallies {
      lots += @lots_out(thing, entry)
      if tally.used_up > 0 { lots.push(@lot(thing, entry, :used_up)) }
    }
  }

  lots.sorted_by(lot => {
    group = if lot.whereabouts is :out(room) { room } else { household.rooms.size }
    (group, household.things[lot.thing].stashes[lot.entry].line)
  })
}

pub fn Ledger.emptied(self) -> Set<Hit> {
  var entries = Set<Hit>()
  for thing, tallies in @tallies {
    for entry, tally in tallies {
      if tally.stored == 0 { _ = entries.add(Hit { thing, entry }) }
    }
  }

  entries
}

// What she can get of an entry in any room: what it holds, if she can reach that, and what's out,
// if she can lift it.
spec fn reachable_of(person: Person, stash: Stash, tally: Tally) -> Int {
  (if gets_at(person, stash) { Int(tally.stored) } else { 0 })
    + if lifts(person, stash.access) { tally.out.values().sum() } else { 0 }
}

// This thing has just what the tallies say is left of the one in her file.
spec fn is_left(now: Thing, person: Person, thing: Thing, tallies: [Tally]) -> Bool {
  tallies.size == thing.stashes.size
    and now == Thing { ..thing, stashes: now.stashes }
    and begins_with_entries(now.stashes, thing.stashes)
    and owned(now) == tallies.sum(tally => tally.written - tally.used_up)
    and reachable(person, now) == reachable_of_first(person, thing.stashes, tallies, tallies.size)
    and every room: Size {
      placed_in(person, now.stashes, room)
        == heavy_out_of_first(person, thing.stashes, tallies, room, tallies.size)
    }
}

// Each entry is at the position that it has in her file, and is as hard to get at.
spec fn begins_with_entries(stashes: [Stash], entries: [Stash]) -> Bool {
  stashes.size >= entries.size
    and every entry, stash in entries { stashes[entry].access == stash.access }
}

spec fn reachable_of_first(person: Person, entries: [Stash], tallies: [Tally], count: Int) -> Int {
  stash = entries.get(count - 1) else return 0
  tally = tallies.get(count - 1) else return 0
  reachable_of_first(person, entries, tallies, count - 1) + reachable_of(person, stash, tally)
}

spec fn heavy_out_of_first(
  person: Person,
  entries: [Stash],
  tallies: [Tally],
  room: Size,
  count: Int,
) -> Int {
  stash = entries.get(count - 1) else return 0
  tally = tallies.get(count - 1) else return 0
  last = if lifts(person, stash.access) { 0 } else { Int(tally.out.get(room) else 0) }
  heavy_out_of_first(person, entries, tallies, room, count - 1) + last
}

pub spec fn is_present(now: Home, household: Home, book: Ledger) -> Bool {
  identical(now, Home { ..household, things: now.things })
    and now.things.size == household.things.size == book.tallies.size
    and every at, thing in household.things {
      is_left(now.things[at], household.person, thing, book.tallies[at])
    }
}

// Each entry has what it holds now, and what's out follows as stashes of its own.
pub fn Ledger.present(self, household: Home) -> Home {
  proved require accounts_for(self, household)
  claim is_present(result, household, self)

  var things = List<Thing>()
  for at, thing in household.things { things.push(left_of(thing, @tallies[at])) }

  Home { ..household, things }
}

fn left_of(thing: Thing, tallies: [Tally]) -> Thing {
  proved require tallies.size == thing.stashes.size
  claim every person: Person { is_left(result, person, thing, tallies) }

  var entries = List<Stash>(), out = List<Stash>()
  for entry, stash in thing.stashes {
    invariant entries.size == entry and begins_with_entries(entries, thing.stashes[..entry])
    invariant total(entries) + total(out)
      == tallies[..entry].sum(tally => tally.written - tally.used_up)
    invariant every person: Person {
      in_reach(person, entries) + in_reach(person, out)
        == reachable_of_first(person, thing.stashes, tallies, entry)
    }

    invariant every person: Person {
      every room: Size {
        placed_in(person, entries, room) + placed_in(person, out, room)
          == heavy_out_of_first(person, thing.stashes, tallies, room, entry)
      }
    }

    entries.push(Stash { ..stash, amount: tallies[entry].stored, out_of: none })
    out += stashes_out(stash, entry, tallies[entry])
  }

  Thing { ..thing, stashes: entries + out }
}

spec fn total(stashes: [Stash]) -> Int { stashes.sum(stash => Int(stash.amount)) }

spec fn in_reach(person: Person, stashes: [Stash]) -> Int {
  stashes.sum(stash => if gets_at(person, stash) { Int(stash.amount) } else { 0 })
}

fn stashes_out(stash: Stash, entry: Size, tally: Tally) -> List<Stash> {
  claim total(result) == tally.out.values().sum()
  claim every person: Person {
    in_reach(person, result) == if lifts(person, stash.access) { total(result) } else { 0 }
  }

  claim every person: Person {
    every room: Size {
      placed_in(person, result, room)
        == if lifts(person, stash.access) { 0 } else { Int(tally.out.get(room) else 0) }
    }
  }

  var out = List<Stash>()
  for room, amount in tally.out {
    // She can open it, or the helper has got it ready, so only its weight can still be in her way.
    access = Access { weight: stash.access.weight }
    out.push(Stash { room, around: [], access, amount, line: stash.line, out_of: entry })
  }

  out.sort_by(each => each.room)
  out
}

// `now` is a home that `present` returned.
pub fn lot_of(now: Home, thing: Size, stash: Size, amount: u32) -> Lot {
  found = now.things[thing].stashes[stash]
  match found.out_of {
    some(entry) => Lot { thing, entry, whereabouts: :out(found.room), amount }
    none => Lot { thing, entry: stash, whereabouts: :stored, amount }
  }
}
