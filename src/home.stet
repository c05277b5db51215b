// What the household's file describes: a person, her rooms, the things in them, and what she does.
import bytes { Bytes }
import xxh

// A height or a weight. `value` is exact and in a unit that's common to all measures of its kind,
// and `text` is how she wrote it.
pub data Measure { value: Int, text: Text }

pub data Person {
  name: Text,
  lowest: Measure,
  highest: Measure,
  heaviest: Measure,
  // The fastenings that she can open, such as "door" or "zip".
  opens: List<Text>,
}

// What it takes to get at a room, a container or a thing. Whatever is none is no obstacle.
pub data Access {
  height: Measure? = none,
  weight: Measure? = none,
  fastening: Text? = none,
  blocked_by: Text? = none,
}

// A room, or a container in one, such as a cupboard, a shelf or a box.
pub data Place { name: Text, access: Access = Access {} }

// Some of a thing, in one place. It's either an entry, which is a `thing` or `supply` line in her
// file, or what's been set out of one. A thing's entries come first among its stashes, so a
// position that's called `entry` is the same in her file and in the home as it now is.
pub data Stash {
  // Its room's position in `Home.rooms`.
  room: Size,
  // Everything that's around it, from the room inward.
  around: List<Place>,
  access: Access = Access {},
  amount: u32 = 1,
  // Its line in the file, which puts things that are stored together next to each other.
  line: Int = 0,
  // If it's been set out, this is its entry's position among the thing's stashes.
  out_of: Size? = none,
}

// A reusable thing is still there after an activity, and a supply is used up.
pub table Kind | keyword: Str {
  reusable     | "thing"
  supply       | "supply"
}

// A kind of thing, with all the places where she has some.
pub data Thing {
  name: Text,
  kind: Kind,
  // Such as "ml". It's empty for something that's counted.
  unit: Text = "",
  // The unit as her file has it after the number 1, if it ever does.
  unit_after_one: Text? = none,
  stashes: List<Stash>,
}

pub data Room {
  name: Text,
  access: Access = Access {},
  // Where she likes things to be set out, each with everything around it from the room inward.
  surfaces: List<List<Place>> = [],
}

// An amount of the thing that has this position in `Home.things`.
pub data Choice { thing: Size, amount: Size }

// Any one of the choices will do. The first is her favorite, and the rest are substitutes.
pub data Need { choices: List<Choice> } where choices.size > 0

pub data Activity { name: Text, room: Size, needs: List<Need> }

pub data Home {
  person: Person,
  rooms: List<Room>,
  things: List<Thing>,
  activities: List<Activity> = [],
}

Home is Bytes

// Tells whether her file has been edited between runs. Records hold this, and it depends on the
// names of the fields above, so renaming one would make every saved list look unfinished.
pub fn Home.fingerprint(self) -> Text { "{xxh.xxh64(bytes.encode(self))}" }
