// Counts the heavy things that have been set out. Each is within reach only for the activities of
// the room that it's been placed in, and they count it before anything else.
import ./demand { Pick, is_wanted, used_by, used_by_all }
import ./home { Home, Kind, Person, Stash, Thing }
import ./reach { lifts }

// Both lists are empty if none of the thing has been placed.
pub data Placed {
  // How much is in each room.
  amounts: List<Size> = [],
  // Each activity's room.
  rooms: List<Size> = [],
}

// What the placed ones do for the afternoon.
pub data Cover {
  placed: Placed = Placed {},
  // How much each room keeps of its own. Other rooms may take the rest.
  kept: List<Int> = [],
  // How much less has to come from anywhere else.
  amount: Int = 0,
}

pub spec fn has_none_out(placed: Placed) -> Bool { placed.amounts.is_empty() }

// Returns true if any of the thing is both heavy and out.
pub fn Placed.is_any_out(self) -> Bool {
  claim result == not has_none_out(self)

  not @amounts.is_empty()
}

pub spec fn is_placed(person: Person, stash: Stash) -> Bool {
  stash.out_of is not none and not lifts(person, stash.access)
}

pub spec fn placed_in(person: Person, stashes: [Stash], room: Int) -> Int {
  stashes.sum(stash => if is_placed(person, stash) and stash.room == room {
    Int(stash.amount)
  } else {
    0
  })
}

pub spec fn describes(placed: Placed, household: Home, thing: Thing) -> Bool {
  (has_none_out(placed) or placed.rooms == household.activities.map(activity => activity.room))
    and every room: Size {
      (placed.amounts.get(room) else 0) == placed_in(household.person, thing.stashes, room)
    }
}

pub fn Placed.new(household: Home, thing: Thing) -> Placed {
  claim describes(result, household, thing)

  var amounts = List<Size>()
  for at, stash in thing.stashes {
    invariant every room: Size {
      (amounts.get(room) else 0) == placed_in(household.person, thing.stashes[..at], room)
    }

    if stash.out_of is none or reach.can_lift(household.person, stash.access) { continue }
    amounts.grow_to(household.rooms.size, 0)
    amounts[stash.room] += stash.amount
  }

  if amounts.is_empty() { return Placed {} }
  Placed { amounts, rooms: household.activities.map(activity => activity.room) }
}

// How much is in this activity's room.
pub spec fn beside(placed: Placed, activity: Int) -> Int {
  room = placed.rooms.get(activity) else return 0
  placed.amounts.get(room) else 0
}

pub fn Placed.for_activity(self, activity: Size) -> Size {
  claim result == beside(self, activity)

  if @is_any_out() { @amounts[@rooms[activity]] } else { 0 }
}

spec fn used_in(placed: Placed, picks: [Pick], thing: Int, room: Int) -> Int {
  picks.sum(pick => if pick.choice.thing == thing and placed.rooms.get(pick.activity) == room {
    Int(pick.choice.amount)
  } else {
    0
  })
}

// The most that any of the first `count` activities uses in this room.
spec fn most_in(placed: Placed, picks: [Pick], thing: Int, room: Int, count: Int) -> Int {
  claim result >= 0
  claim every at in 0..count {
    placed.rooms.get(at) != room or used_by(picks, thing, at) <= result
  }

  if count <= 0 { return 0 }
  last = if placed.rooms.get(count - 1) == room { used_by(picks, thing, count - 1) } else { 0 }
  max(most_in(placed, picks, thing, room, count - 1), last)
}

// What a room's activities use: the sum for a supply, and otherwise the largest.
pub spec fn room_use(placed: Placed, picks: [Pick], thing: Int, kind: Kind, room: Int) -> Int {
  match kind {
    :supply => used_in(placed, picks, thing, room)
    :reusable => most_in(placed, picks, thing, room, placed.rooms.size)
  }
}

pub spec fn uses_by_room(placed: Placed, picks: [Pick], thing: Int, kind: Kind) -> [Int] {
  range_list(0, placed.amounts.size).map(room => room_use(placed, picks, thing, kind, room))
}

pub fn Placed.room_uses(self, picks: [Pick], thing: Size, kind: Kind) -> List<Int> {
  claim result == uses_by_room(self, picks, thing, kind)

  var sums = List.filled(@amounts.size, 0), loads = List.filled(@rooms.size, 0)
  for at, pick in picks {
    invariant every activity, amount in loads { amount == used_by(picks[..at], thing, activity) }

    if pick.choice.thing != thing { continue }
    sums[@rooms[pick.activity]] += pick.choice.amount
    loads[pick.activity] += pick.choice.amount
  }

  if kind is :supply { return sums }

  var most = List.filled(@amounts.size, 0)
  for activity, room in @rooms {
    invariant every at, amount in most { amount == most_in(self, picks, thing, at, activity) }

    most[room] = max(most[room], loads[activity])
  }

  most
}

// How much each room keeps of its own, if they use these amounts.
pub spec fn kept_of(placed: Placed, uses: [Int]) -> [Int] {
  range_list(0, placed.amounts.size)
    .map(room => min(placed.amounts.get(room) else 0, uses.get(room) else 0))
}

pub fn Placed.kept(self, uses: [Int]) -> List<Int> {
  claim result == kept_of(self, uses)

  List.filled_by(@amounts.size, room => min(Int(@amounts[room]), uses[room]))
}

pub spec fn kept_by(placed: Placed, picks: [Pick], thing: Int, kind: Kind) -> [Int] {
  kept_of(placed, uses_by_room(placed, picks, thing, kind))
}

// How much has to come from anywhere else, for this activity to be sure of its share.
pub spec fn uncovered(placed: Placed, picks: [Pick], thing: Int, kind: Kind, activity: Int) -> Int {
  match kind {
    :supply => used_by_all(picks, thing) - kept_by(placed, picks, thing, kind).sum()
    :reusable => used_by(picks, thing, activity) - beside(placed, activity)
  }
}

// What's still wanted is the most that's uncovered for any activity.
pub spec fn is_cover(cover: Cover, picks: [Pick], thing: Int, kind: Kind, wanted: Int) -> Bool {
  rest = wanted - cover.amount
  cover.kept == kept_by(cover.placed, picks, thing, kind)
    and 0 <= cover.amount <= cover.kept.sum()
    and match kind {
      :supply => cover.amount == cover.kept.sum()
      :reusable => (every pick in picks {
        pick.choice.thing != thing
          or uncovered(cover.placed, picks, thing, kind, pick.activity) <= rest
      })
        and (rest == 0 or any pick in picks {
          pick.choice.thing == thing
            and uncovered(cover.placed, picks, thing, kind, pick.activity) == rest
        })
    }
}

pub fn Placed.cover(self, picks: [Pick], thing: Size, kind: Kind, wanted: Size) -> Cover {
  proved require is_wanted(wanted, picks, thing, kind)
  claim result.placed == self and is_cover(result, picks, thing, kind, wanted)

  if not @is_any_out() { return Cover { placed: self } }
  kept = @kept(@room_uses(picks, thing, kind))
  if kind is :supply { return Cover { placed: self, amount: kept.sum(), kept } }

  var rest = 0
  for at, pick in picks {
    invariant 0 <= rest <= wanted
    invariant every done in picks[..at] {
      done.choice.thing != thing or uncovered(self, picks, thing, kind, done.activity) <= rest
    }

    if pick.choice.thing != thing { continue }
    rest = max(rest, demand.load(picks, thing, kind, pick.activity) - @for_activity(pick.activity))
  }

  prove every amount in kept { 0 <= amount <= kept.sum() }
  prove every pick in picks {
    min(used_by(picks, thing, pick.activity), beside(self, pick.activity)) <= kept.sum()
  } by {
    own_is_kept(self, picks, thing, pick.activity)
  }

  Cover { placed: self, kept, amount: wanted - rest }
}

// Keeps as much of a supply as this activity's room still has, and returns the rest of the amount.
pub fn Placed.keep_for(self, edit kept: List<Int>, activity: Size, amount: Size) -> Int {
  claim kept.sum() + result == (old kept).sum() + amount

  if not @is_any_out() { return amount }
  room = @rooms[activity]
  here = min(Int(amount), @amounts[room] - kept[room])
  kept[room] += here
  amount - here
}

// A room keeps at least as many of a reusable thing as any one of its activities uses there.
pub proof fn own_is_kept(placed: Placed, picks: [Pick], thing: Int, activity: Int) {
  claim if placed.rooms.get(activity) is some(room) {
    min(used_by(picks, thing, activity), beside(placed, activity))
      <= (kept_by(placed, picks, thing, :reusable).get(room) else 0)
  }
}

// How much of a supply is uncovered for the first `count` picks.
pub spec fn uncovered_before(placed: Placed, picks: [Pick], thing: Int, count: Int) -> Int {
  opaque

  if 0 <= count <= picks.size { uncovered(placed, picks[..count], thing, :supply, 0) } else { 0 }
}

pub proof fn uncovered_grows(placed: Placed, picks: [Pick], thing: Int, count: Int) {
  require 0 <= count <= picks.size
  claim uncovered_before(placed, picks, thing, count) <= uncovered(placed, picks, thing, :supply, 0)
  decreases picks.size - count

  pick = picks.get(count) else return
  uncovered_grows(placed, picks, thing, count + 1)
  before = kept_by(placed, picks[..count], thing, :supply)
  after = kept_by(placed, picks[..count + 1], thing, :supply)
  if pick.choice.thing == thing
      and placed.rooms.get(pick.activity) is some(room)
      and room < before.size {
    prove after == before.with_item_at(room, after[room])
    prove after.sum() <= before.sum() + pick.choice.amount
  } else {
    prove after == before
  }
}

// If each room that uses a supply has enough of its own, none has to come from anywhere else.
pub proof fn own_are_enough(placed: Placed, picks: [Pick], thing: Int, count: Int) {
  require 0 <= count <= picks.size
  require every pick in picks {
    pick.choice.thing != thing
      or (placed.rooms.get(pick.activity) is some(room)
        and placed.amounts.get(room) is some(own)
        and used_in(placed, picks, thing, room) <= own)
  }

  claim uncovered(placed, picks[..count], thing, :supply, 0) <= 0
  decreases count

  pick = picks.get(count - 1) else return
  own_are_enough(placed, picks, thing, count - 1)
  before = kept_by(placed, picks[..count - 1], thing, :supply)
  after = kept_by(placed, picks[..count], thing, :supply)
  if pick.choice.thing == thing and placed.rooms.get(pick.activity) is some(room) {
    prove used_in(placed, picks[..count], thing, room) <= used_in(placed, picks, thing, room)
    prove after == before.with_item_at(room, before[room] + pick.choice.amount)
  }
}
