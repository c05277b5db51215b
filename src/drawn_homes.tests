// Draws random homes, and writes out their files. A drawing says by itself what she can get at,
// with no help from the program, so that tests can judge the program by it.
import random { Rng }
import ./demand { Times }

const person = ["person Maya", " reaches 40 cm to 130 cm", " lifts 2.5 kg", " opens door, lid"]

// Most heights and weights are at one of her limits, or just past it.
pub table Height | text: Str | suits_her: Bool {
  too_low        | "39.9 cm" | false
  lowest         | "0.4 m"   | true
  middle         | "36 in"   | true
  highest        | "130cm"   | true
  too_high       | "51.2 in" | false
}

pub table Weight | text: Str | suits_her: Bool {
  light          | "12 oz"   | true
  heaviest       | "2500 g"  | true
  too_heavy      | "5.52 lb" | false
}

pub table Fastening | suits_her: Bool {
  door              | true
  lid               | true
  clips             | false
}

// There are few kinds of thing, so that needs often compete.
pub table Stuff | is_supply: Bool | unit: Str {
  wipes         | true            | ""
  rice          | true            | "kg"
  towel         | false           | ""
  tub           | false           | ""
}

// A room, a place or a thing, with what its own line says about getting at it.
pub data Level {
  name: Text,
  height: Height? = none,
  weight: Weight? = none,
  fastening: Fastening? = none,
  is_blocked: Bool = false,
}

// An entry, or what's been set out of one. `around` begins with its room.
pub data DrawnStash {
  stuff: Stuff,
  count: u32,
  own: Level,
  room: Size,
  around: List<Level>,
  line: Int,
  // The count in the file.
  written: u32,
  // If so, this is the part of that line's amount that's lying in `room`.
  is_out: Bool = false,
}

pub data DrawnRoom { level: Level, surfaces: List<List<Level>> = [] }

// Each need is a list of choices, with her favorite first.
pub data DrawnActivity { name: Text, room: Size, needs: List<List<(Stuff, u32)>> }

pub data Drawing {
  lines: List<Text>,
  is_mostly_heavy: Bool,
  rooms: List<DrawnRoom> = [],
  stashes: List<DrawnStash> = [],
  activities: List<DrawnActivity> = [],
}

pub fn Level.suits_her(self) -> Bool {
  not @is_blocked
    and (@height?.suits_her else true)
    and (@weight?.suits_her else true)
    and (@fastening?.suits_her else true)
}

pub fn DrawnStash.can_lift(self) -> Bool {
  @own.weight?.suits_her else (@stuff is not :rice or @written < 3)
}

pub fn DrawnStash.can_open(self) -> Bool { @own.fastening?.suits_her else true }

pub fn DrawnStash.is_within_reach(self) -> Bool {
  @can_lift() and (@is_out or (@own.suits_her() and @around.all(level => level.suits_her())))
}

pub fn Drawing.text(self) -> Text { @lines.join("\n") }

// The kinds of thing that the home has, in the order in which the file first lists them.
pub fn Drawing.stuffs(self) -> List<Stuff> { Set.of(@stashes.map(stash => stash.stuff)).keys() }

pub fn Drawing.stashes_of(self, stuff: Stuff) -> List<DrawnStash> {
  @stashes.filter(stash => stash.stuff == stuff)
}

pub fn Drawing.amount_within_reach(self, stuff: Stuff) -> Int {
  @stashes_of(stuff).sum(stash => if stash.is_within_reach() { Int(stash.count) } else { 0 })
}

pub fn Drawing.take_away(edit self, from: DrawnStash, amount: Int) {
  for edit stash in @stashes {
    if (stash.line, stash.is_out, stash.room) == (from.line, from.is_out, from.room) {
      stash.count -= u32(amount)
    }
  }

  @stashes.retain(stash => stash.count > 0 or not stash.is_out)
}

// What's out comes after all the lines of the file.
pub fn Drawing.set_out(edit self, from: DrawnStash, amount: Int, room: Size) {
  @take_away(from, amount)
  if edit @stashes.first_where(
    stash => stash.is_out and stash.line == from.line and stash.room == room
  ) is some(there) {
    there.count += u32(amount)
  } else {
    @stashes.push(DrawnStash { ..from, count: u32(amount), room, is_out: true })
    @stashes.sort_by(stash => (stash.is_out, stash.line, stash.room))
  }
}

pub fn Drawing.refill(edit self, line: Int, amount: Int) {
  for edit stash in @stashes {
    if stash.line == line and not stash.is_out { stash.count += u32(amount) }
  }
}

// The position of one of a drawing's four activities.
pub type Job = Int where 0 <= it <= 3

// Plans those that are chosen once each.
pub fn positions(is_chosen: [Bool; 4]) -> Map<Size, Times> {
  all: List<Size> = [0, 1, 2, 3]
  Map.of(all.filter(at => is_chosen[at]), at => (at, 1))
}

// If most things are heavy, rooms often compete for them.
pub fn draw(seed: Int, is_mostly_heavy: Bool = false) -> Drawing {
  var rng = random.new(seed)
  var drawing = Drawing { lines: person.map(line => Text(line)), is_mostly_heavy }
  while drawing.rooms.size < 3 or drawing.stashes.is_empty() { drawing.add_room(edit rng) }
  for _ in 0..4 { drawing.add_activity(edit rng) }
  drawing
}

fn one_of<T: Copy>(edit rng: Rng, items: [T]) -> T {
  rng.choice(items) else panic("there are none")
}

fn maybe<T: Copy>(edit rng: Rng, probability: F64, items: [T]) -> T? {
  if rng.chance(probability) { one_of(edit rng, items) } else { none }
}

// She can always get into the first room.
fn Drawing.add_room(edit self, edit rng: Rng) {
  var level = Level { name: "Room {@rooms.size}" }
  if not @rooms.is_empty() {
    level.fastening = maybe(edit rng, 0.3, Fastening.all)
    level.is_blocked = rng.chance(0.1)
  }

  @rooms.push(DrawnRoom { level })
  @write(edit rng, "", "room", level, [])
  @add_contents(edit rng, "", [level])
}

// Places and things are mixed, so that a line often comes after a place that it isn't in.
fn Drawing.add_contents(edit self, edit rng: Rng, outer_indent: Str, around: [Level]) {
  indent = outer_indent + one_of(edit rng, [" ", "  ", "    ", "\t"])
  for _ in 0..rng.between(if around.size == 1 { 2 } else { 0 }, 3) {
    if around.size < 6 and rng.chance(0.5) {
      @add_place(edit rng, indent, around)
    } else {
      @add_entry(edit rng, indent, around)
    }
  }
}

fn Drawing.add_place(edit self, edit rng: Rng, indent: Str, around: [Level]) {
  // Names repeat, as they do in a real home.
  name = one_of(edit rng, ["Cupboard", "Shelf", "Blue box", "Bag"])
  is_surface = rng.chance(0.4)
  path = around + [draw_level(edit rng, name, around, needs_height: is_surface)]
  if is_surface { @rooms[@rooms.size - 1].surfaces.push(path) }
  @write(
    edit rng,
    indent,
    "place",
    path[around.size],
    if is_surface { ["set out here"] } else { [] },
  )
  @add_contents(edit rng, indent, path)
}

fn Drawing.add_entry(edit self, edit rng: Rng, indent: Str, around: [Level]) {
  stuff = one_of(edit rng, Stuff.all)
  count = u32(rng.between(0, 3))
  var own = draw_level(edit rng, stuff.name, around, needs_height: true)
  if @is_mostly_heavy and rng.chance(0.7) { own.weight = :too_heavy }
  amount: List<Text> = if stuff.is_supply or count != 1 { ["{count} {stuff.unit}"] } else { [] }
  @write(edit rng, indent, if stuff.is_supply { "supply" } else { "thing" }, own, amount)
  @stashes.push(DrawnStash {
    stuff,
    count,
    own,
    room: @rooms.size - 1,
    around,
    line: @lines.size,
    written: count,
  })
}

fn draw_level(edit rng: Rng, name: Str, around: [Level], needs_height: Bool) -> Level {
  has_height = around.any(level => level.height is not none or level.is_blocked)
  Level {
    name,
    height: maybe(edit rng, if needs_height and not has_height { 1.0 } else { 0.3 }, Height.all),
    weight: maybe(edit rng, 0.3, Weight.all),
    fastening: maybe(edit rng, 0.3, Fastening.all),
    is_blocked: rng.chance(0.04),
  }
}

// Writes a line with its details in any order, sometimes after a blank line or a comment.
fn Drawing.write(
  edit self,
  edit rng: Rng,
  indent: Str,
  keyword: Str,
  level: Level,
  take details: List<Text>,
) {
  if level.height is some(height) { details.push("at {height.text}") }
  if level.weight is some(weight) { details.push("weighs {weight.text}") }
  if level.fastening is some(fastening) { details.push("closed by {fastening.name}") }
  if level.is_blocked { details.push("blocked by a cot") }
  rng.shuffle(edit details)

  if maybe(edit rng, 0.15, ["", "   ", "# place Loft", "         # thing tub"]) is some(filler) {
    @lines.push(filler)
  }

  colon = if details.is_empty() { "" } else { ": " }
  @lines.push("{indent}{keyword} {level.name}{colon}{details.join(", ")}")
}

fn Drawing.add_activity(edit self, edit rng: Rng) {
  open_rooms = List.filled_by(@rooms.size, at => at).filter(at => @rooms[at].level.suits_her())
  var activity = DrawnActivity {
    name: "Job {@activities.size}",
    room: one_of(edit rng, open_rooms),
    needs: [],
  }

  @lines.push("activity {activity.name}: in {@rooms[activity.room].level.name}")
  for _ in 0..rng.between(1, 2) {
    var choices = List<(Stuff, u32)>()
    for _ in 0..rng.between(1, 3) {
      choices.push((one_of(edit rng, @stuffs()), u32(rng.between(1, 3))))
    }

    written = choices.map(((stuff, amount)) => "{amount} {stuff.unit} {stuff.name}")
    @lines.push("  needs {written.join(" or ")}")
    activity.needs.push(choices)
  }

  @activities.push(activity)
}
