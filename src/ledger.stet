// Keeps track of what's out and what's used up, and works out the home as it now is.
import ./home { Access, Choice, Home, Stash, Thing }
import ./reach
import ./search { Hit }
import ./tally { Tally, Whereabouts }

// An amount of one entry, which is a position in a thing's stashes.
pub data Lot { thing: Size, entry: Size, whereabouts: Whereabouts, amount: u32 }

// There's a tally for each entry of each thing.
pub type Ledger { pub readonly tallies: List<List<Tally>> }

// Nothing is out or used up.
pub fn Ledger.new(household: Home) -> Ledger {
  Ledger {
    tallies: household.things.map(thing => thing.stashes.map(stash => Tally.new(stash.amount))),
  }
}

pub fn Ledger.move(edit self, lot: Lot, to: Whereabouts) {
  @tallies[lot.thing][lot.entry].move(lot.amount, lot.whereabouts, to)
}

// Uses up a supply for an activity in this room, as far as she has it.
pub fn Ledger.use_up(edit self, household: Home, choice: Choice, room: Size) {
  if household.things[choice.thing].kind is :reusable { return }

  var left = choice.amount
  for lot in @at_hand(household, choice.thing, room) {
    amount = min(left, lot.amount)
    @move(Lot { ..lot, amount }, :used_up)
    left -= amount
  }
}

// Returns what she can use of a thing in this room, in the order in which she uses it.
fn Ledger.at_hand(self, household: Home, thing: Size, room: Size) -> List<Lot> {
  var heavy = List<Lot>(), light = List<Lot>(), kept = List<Lot>()
  for entry, stash in household.things[thing].stashes {
    if reach.can_lift(household.person, stash.access) {
      light += @lots_out(thing, entry)
    } else if @tallies[thing][entry].out.has(room) {
      heavy.push(@lot(thing, entry, :out(room)))
    }

    if reach.is_within_reach(household.person, stash) { kept.push(@lot(thing, entry, :kept)) }
  }

  heavy + light + kept
}

// Returns all of an entry that's there.
pub fn Ledger.lot(self, thing: Size, entry: Size, whereabouts: Whereabouts) -> Lot {
  Lot { thing, entry, whereabouts, amount: @tallies[thing][entry].amount(whereabouts) }
}

// Returns what's out of an entry, in the file's order of rooms.
pub fn Ledger.lots_out(self, thing: Size, entry: Size) -> List<Lot> {
  @tallies[thing][entry].rooms().map(room => @lot(thing, entry, :out(room)))
}

// Returns what's out, by the room where it's lying, and then what's used up.
pub fn Ledger.to_put_back(self, household: Home) -> List<Lot> {
  var lots = List<Lot>()
  for thing, tallies in @tallies {
    for entry, counted in tallies {
      lots += @lots_out(thing, entry)
      if counted.used_up > 0 { lots.push(@lot(thing, entry, :used_up)) }
    }
  }

  lots.sorted_by(lot => {
    group = if lot.whereabouts is :out(room) { room } else { household.rooms.size }
    (group, household.things[lot.thing].stashes[lot.entry].line)
  })
}

pub fn Ledger.emptied(self) -> Set<Hit> {
  var entries = Set<Hit>()
  for thing, tallies in @tallies {
    for stash, counted in tallies {
      if counted.kept == 0 { _ = entries.add(Hit { thing, stash }) }
    }
  }

  entries
}

// Each entry has what it holds now, and what's out follows as stashes of its own.
pub fn Ledger.present(self, take household: Home) -> Home {
  for at in 0..household.things.size { bring_up_to_date(edit household.things[at], @tallies[at]) }

  household
}

fn bring_up_to_date(edit thing: Thing, tallies: [Tally]) {
  for entry, counted in tallies {
    thing.stashes[entry].amount = counted.kept
    for room in counted.rooms() {
      // The helper has got it ready to use, so only its weight can still be in her way.
      access = Access { weight: thing.stashes[entry].access.weight }
      (amount, line) = (counted.amount(:out(room)), thing.stashes[entry].line)
      thing.stashes.push(Stash { room, around: [], access, amount, line, out_of: entry })
    }
  }
}

// `now` is a home that `present` returned.
pub fn lot_of(now: Home, thing: Size, stash: Size, amount: u32) -> Lot {
  found = now.things[thing].stashes[stash]
  match found.out_of {
    some(entry) => Lot { thing, entry, whereabouts: :out(found.room), amount }
    none => Lot { thing, entry: stash, whereabouts: :kept, amount }
  }
}
