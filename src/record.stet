// What's saved between runs. It goes by names, since she may edit her file in the meantime.
import json { Json }
import ./delivery
import ./demand { Pick, Times }
import ./earlier_picks { EarlierPicks }
import ./home { Home, Place, Stash, Thing }
import ./ledger { Ledger, Lot }
import ./names
import ./reach

// `finished_in` is the home's fingerprint, if nothing was left to set out.
pub type Record { chosen: List<Chosen>, entries: List<SavedTally>, finished_in: Text? = none }

Record is Json { is_saved = true }

// `picks` has the position of the choice that was picked for each of the activity's needs. A record
// from before there were counts has no `times`.
data Chosen { name: Text, picks: List<Size>, times: Times = 1 }

// The keys of the names from the room inward, and how many earlier lines have the same ones.
data Address { names: List<Text>, repeat: Size }

// The tally of an entry of which some is out or used up.
data SavedTally {
  thing: Text,
  place: Address,
  amount: u32,
  unit: Text,
  out: List<Out>,
  used_up: u32,
}

// `is_ready` is true if the helper was told to get all of it ready to use. An older record doesn't
// say.
data Out { room: Text, spot: Spot, amount: u32, is_ready: Bool = false }

// Heights are the values of Measures.
type Spot = where_it_is_used | surface(Address) | between(lowest: Int, highest: Int)

// A record, in terms of her file as it is now.
pub data Memory {
  ledger: Ledger,
  chosen: Map<Size, Times> = Map(),
  earlier: EarlierPicks = EarlierPicks {},
  // Names what the record has, and the file no longer allows.
  forgotten: Set<Text> = Set(),
}

pub fn Record.empty() -> Record { Record { chosen: [], entries: [] } }

pub fn Record.text(self) -> Text { json.encode(self) }

// Returns none for anything that isn't a whole record.
pub fn read(bytes: [u8]) -> Record? {
  found = json.decode_saved<Record>(bytes) catch _ { return none }
  var seen = Set<(Text, Address)>()
  for saved in found.entries {
    if not seen.add((names.key(saved.thing), saved.place)) { return none }
    if saved.out.sum(out => Int(out.amount)) + saved.used_up > saved.amount { return none }
  }

  found
}

// `seen` counts the paths that have come before this one.
fn next_address(edit seen: Map<List<Text>, Size>, path: [Place]) -> Address {
  keys = path.map(place => names.key(place.name))
  edit count = seen.get_or_insert(keys, 0)
  count += 1
  Address { names: keys, repeat: count - 1 }
}

fn addresses(thing: Thing) -> List<Address> {
  var seen = Map<List<Text>, Size>()
  thing.stashes.map(stash => next_address(edit seen, stash.around))
}

// Where the list leaves some of this stash, in this room.
fn spot_for(household: Home, stash: Stash, room: Size) -> Spot {
  match delivery.spot(household, stash, room) {
    :where_it_is_used => :where_it_is_used
    :between_her_heights => :between(household.person.lowest.value, household.person.highest.value)
    :surface(path) => :surface(surface_address(household.rooms[room].surfaces, path))
  }
}

fn surface_address(surfaces: [List<Place>], path: [Place]) -> Address {
  var seen = Map<List<Text>, Size>()
  for surface in surfaces {
    address = next_address(edit seen, surface)
    if surface == path { return address }
  }

  panic("it's one of the room's surfaces")
}

pub fn Record.new(household: Home, memory: Memory) -> Record {
  chosen = memory.chosen.keys().sorted().map(activity => Chosen {
    name: household.activities[activity].name,
    picks: demand.ranks_of(memory.earlier.picks, activity),
    times: memory.chosen[activity],
  })

  var entries = List<SavedTally>()
  for at, thing in household.things {
    tallies = memory.ledger.tallies[at]
    if tallies.all(tally => tally.stored == tally.written) { continue }
    for entry, place in take addresses(thing) {
      (stash, tally) = (thing.stashes[entry], tallies[entry])
      if tally.stored == tally.written { continue }
      out = tally.rooms().map(room => Out {
        room: household.rooms[room].name,
        spot: spot_for(household, stash, room),
        amount: tally.amount(:out(room)),
        is_ready: not tally.unready.has(room),
      })

      entries.push(SavedTally {
        thing: thing.name,
        place,
        amount: stash.amount,
        unit: thing.unit,
        out,
        used_up: tally.used_up,
      })
    }
  }

  finished_in = if memory.earlier.is_finished { household.fingerprint() } else { none }
  Record { chosen, entries, finished_in }
}

pub fn Record.recall(self, household: Home) -> Memory {
  claim ledger.accounts_for(result.ledger, household)
  claim ledger.leaves_nothing_shut(result.ledger, household)

  is_finished = @finished_in is some(fingerprint) and fingerprint == household.fingerprint()
  var memory = Memory { ledger: Ledger.new(household), earlier: EarlierPicks { is_finished } }
  for chosen in @chosen { memory.recall_activity(household, chosen) }

  memory.earlier.picks.sort_by(pick => pick.activity)

  things = Set.of(@entries.map(saved => names.key(saved.thing)))
  var positions = Map<(Text, Address), (Size, Size)>()
  for at, thing in household.things {
    key = names.key(thing.name)
    if not things.has(key) { continue }
    for entry, place in take addresses(thing) { positions[(key, place)] = (at, entry) }
  }

  rooms = open_rooms(household)
  for saved in @entries {
    if positions.get((names.key(saved.thing), copy saved.place)) is some((thing, entry))
        and household.things[thing].stashes[entry].amount == saved.amount
        and names.is_same_unit(household.things[thing].unit, saved.unit) {
      memory.recall_tally(household, rooms, saved, thing, entry)
    } else {
      for out in saved.out { memory.forget(saved, "out in {out.room}") }
      if saved.used_up > 0 { memory.forget(saved, "used up") }
    }
  }

  memory
}

// Returns the positions of the rooms that she can get into, by their names' keys.
fn open_rooms(household: Home) -> Map<Text, Size> {
  var rooms = Map<Text, Size>()
  for at, room in household.rooms {
    if reach.barrier(household.person, room.access) is none { rooms[names.key(room.name)] = at }
  }

  rooms
}

// The picks are only a suggestion, so it does no harm if she has changed the needs since.
fn Memory.recall_activity(edit self, household: Home, saved: Chosen) {
  key = names.key(saved.name)
  activity = household.activities.find_where(found => names.key(found.name) == key) else {
    _ = @forgotten.add(saved.name)
    return
  }

  @chosen[activity] = saved.times
  @earlier.picks += demand.picks_for(household, activity, saved.times, saved.picks)
}

fn Memory.recall_tally(
  edit self,
  household: Home,
  rooms: Map<Text, Size>,
  saved: SavedTally,
  thing: Size,
  entry: Size,
) {
  claim ledger.has_same_entries(@ledger, old @ledger)
  claim if ledger.leaves_nothing_shut(old @ledger, household) {
    ledger.leaves_nothing_shut(@ledger, household)
  }

  used = Lot { thing, entry, whereabouts: :stored, amount: saved.used_up }
  @ledger.move(used, :used_up)
  stash = household.things[thing].stashes[entry]
  for out in saved.out {
    if rooms.get(names.key(out.room)) is some(room)
        and spot_for(household, stash, room).includes(out.spot)
        and (out.is_ready or reach.can_open(household.person, stash.access)) {
      @ledger.move(Lot { ..used, amount: out.amount }, :out(room), gets_ready: out.is_ready)
    } else {
      @forget(saved, "out in {out.room}")
    }
  }
}

fn Spot.includes(self, other: Spot) -> Bool {
  if self is :between(lowest, highest) and other is :between(low, high) {
    return lowest <= low and high <= highest
  }

  self == other
}

fn Memory.forget(edit self, saved: SavedTally, how: Str) {
  _ = @forgotten.add("{saved.thing} ({how})")
}
