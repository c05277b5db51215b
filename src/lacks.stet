// Works out what each room lacks of a thing, once those that are placed in it and those that she
// can carry have been counted.
import ./demand { Pick, is_wanted }
import ./home { Home, Kind }
import ./placed { Cover, Placed, is_cover, uncovered, uncovered_before }
import ./provision { portable }

pub data Lack { room: Size, amount: Int }

// What the pick at this position lacks, if it's in this room. A supply that she can carry counts
// toward the picks in order, and a reusable thing counts toward every activity.
pub spec fn pick_lacks(
  household: Home,
  out: Placed,
  picks: [Pick],
  thing: Int,
  room: Int,
  at: Int,
) -> Int {
  pick = picks.get(at) else return 0
  found = household.things.get(thing) else return 0
  if pick.choice.thing != thing or not is_in_room(household, pick, room) { return 0 }
  carried = portable(household.person, found)
  if found.kind is :reusable {
    return max(uncovered(out, picks, thing, :reusable, pick.activity) - carried, 0)
  }

  earlier = uncovered_before(out, picks, thing, at)
  max(uncovered_before(out, picks, thing, at + 1) - max(earlier, carried), 0)
}

pub spec fn is_in_room(household: Home, pick: Pick, room: Int) -> Bool {
  household.activities.get(pick.activity) is some(activity) and activity.room == room
}

// What the first `count` picks lack in this room: the sum for a supply, and otherwise the largest.
pub spec fn room_lacks(
  household: Home,
  out: Placed,
  picks: [Pick],
  thing: Int,
  room: Int,
  count: Int,
) -> Int {
  claim result >= 0
  claim result == 0 or any at in 0..count {
    0 < pick_lacks(household, out, picks, thing, room, at)
      and (household.things[thing].kind is :supply
        or pick_lacks(household, out, picks, thing, room, at) == result)
  }

  claim every at in 0..count { pick_lacks(household, out, picks, thing, room, at) <= result }

  found = household.things.get(thing) else return 0
  if count <= 0 { return 0 }
  earlier = room_lacks(household, out, picks, thing, room, count - 1)
  last = pick_lacks(household, out, picks, thing, room, count - 1)
  if found.kind is :supply { earlier + last } else { max(earlier, last) }
}

// These are just the rooms in which the first `count` picks lack some, in the order in which they
// begin to.
pub spec fn are_lacks(
  lacks: [Lack],
  household: Home,
  out: Placed,
  picks: [Pick],
  thing: Int,
  count: Int,
) -> Bool {
  (every lack in lacks {
    0 < lack.amount == room_lacks(household, out, picks, thing, lack.room, count)
  })
    and (every room: Size {
      room_lacks(household, out, picks, thing, room, count) == 0
        or any lack in lacks { lack.room == room }
    })
    and every later in 0..lacks.size {
      every earlier in 0..later {
        lacks[earlier].room != lacks[later].room and every first in 0..=count {
          if room_lacks(household, out, picks, thing, lacks[later].room, first) > 0 {
            room_lacks(household, out, picks, thing, lacks[earlier].room, first) > 0
          }
        }
      }
    }
}

// A supply's lacks add up to the excess of what's wanted over what she can carry. For a reusable
// thing, that's the largest of them.
pub spec fn add_up(lacks: [Lack], kind: Kind, excess: Int) -> Bool {
  total = lacks.sum(lack => lack.amount)
  (every lack in lacks { 0 < lack.amount <= excess })
    and if kind is :supply { total == max(excess, 0) } else { total >= max(excess, 0) }
}

pub fn by_room(
  household: Home,
  picks: [Pick],
  thing: Size,
  wanted: Size,
  cover: Cover = Cover {},
) -> List<Lack> {
  proved require household.things.get(thing) is some(found)
    and is_wanted(wanted, picks, thing, found.kind)
    and is_cover(cover, picks, thing, found.kind, wanted)
  claim are_lacks(result, household, cover.placed, picks, thing, picks.size)
  claim add_up(
    result,
    household.things[thing].kind,
    wanted - cover.amount - portable(household.person, household.things[thing]),
  )

  kind = household.things[thing].kind
  carried = provision.amount_portable(household.person, household.things[thing])
  out = cover.placed
  prove every count in 0..=picks.size {
    uncovered_before(out, picks, thing, count) <= uncovered(out, picks, thing, :supply, 0)
  } by {
    placed.uncovered_grows(out, picks, thing, count)
  }

  if wanted - cover.amount <= carried { return [] }

  var lacks = List<Lack>(), used = 0, kept = List.filled(out.amounts.size, 0)
  for at, pick in picks {
    invariant kept == placed.kept_by(out, picks[..at], thing, :supply)
    invariant used == uncovered_before(out, picks, thing, at)
    invariant are_lacks(lacks, household, out, picks, thing, at)
    invariant if kind is :reusable {
      every done in 0..at {
        picks[done].choice.thing != thing
          or uncovered(out, picks, thing, kind, picks[done].activity) - carried
            <= lacks.sum(lack => lack.amount)
      }
    }

    invariant if kind is :supply { lacks.sum(lack => lack.amount) == max(used - carried, 0) }

    if pick.choice.thing != thing {
      prove kept == placed.kept_by(out, picks[..at + 1], thing, :supply)
      continue
    }

    rest = out.keep_for(edit kept, pick.activity, pick.choice.amount)
    used += rest
    prove kept == placed.kept_by(out, picks[..at + 1], thing, :supply)
    prove rest >= 0 and used == uncovered_before(out, picks, thing, at + 1)
    amount = match kind {
      :supply => min(used - carried, rest)
      :reusable =>
        demand.load(picks, thing, kind, pick.activity) - out.for_activity(pick.activity) - carried
    }

    if amount > 0 {
      add(edit lacks, kind, household.activities[pick.activity].room, amount)
    }
  }

  lacks
}

// Counts what one more need lacks in this room.
pub fn add(edit lacks: List<Lack>, kind: Kind, room: Size, amount: Int) {
  if lacks.find_where(lack => lack.room == room) is some(at) {
    earlier = lacks[at].amount
    lacks[at].amount = if kind is :supply { earlier + amount } else { max(earlier, amount) }
  } else {
    lacks.push(Lack { room, amount })
  }
}
