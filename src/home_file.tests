import unicode
import ./drawn_homes { Drawing, DrawnStash, Level, Stuff }
import ./driver { after, down }
import ./fixtures

const maya = "person Maya\n  reaches 40 cm to 1.3 m\n  lifts 2 kg\n  opens Door, zip\n"

// Returns the mistake in a file, as "LINE: message".
fn mistake_in(text: Str) -> Text {
  _ = read(text) catch mistake { return "{mistake.line}: {mistake.message}" }
  "no mistake"
}

// The first of `contents` is line 7.
fn on_shelf(contents: [Str]) -> Text {
  maya + "room Hall\n  place Shelf: at 1 m\n" + contents.map(line => "    {line}\n").join("")
}

test "her limits are read" {
  person = read(maya).person
  expect (person.name, person.lowest.text, person.highest.text) == ("Maya", "40 cm", "1.3 m")
  expect person.heaviest.text == "2 kg" and person.opens == ["door", "zip"]
}

test "a thing knows everything that's around it, in each place where it's stored" {
  found = read(
    maya + """
      room Hall: closed by Door
        place Cupboard: at 90 cm, closed by latch
          place Box: weighs 3 kg
            supply Soap: 400ml, closed by cap
        place Table: At 70 cm, set out here
          thing keys
      room Loft: blocked by a ladder
        supply soap: 0 ML
      """
  )
  expect found.things.map(thing => (thing.name, thing.kind, thing.unit))
    == [("Soap", :supply, "ml"), ("keys", :reusable, "")]

  [boxed, spare] = found.things[0].stashes else panic("soap is stored in two places")
  expect boxed.around.map(place => place.name) == ["Hall", "Cupboard", "Box"]
  expect boxed.around.map(place => place.access.fastening else "-") == ["door", "latch", "-"]
  expect boxed.around[1].access.height?.text == "90 cm"
  expect boxed.around[2].access.weight?.text == "3 kg"
  expect boxed.room == 0 and boxed.amount == 400 and boxed.access.fastening == "cap"
  expect spare.room == 1 and spare.amount == 0 and spare.around[0].access.blocked_by == "a ladder"

  keys = found.things[1].stashes[0]
  expect keys.amount == 1 and keys.around.map(place => place.name) == ["Hall", "Table"]
  expect found.rooms[0].surfaces == [keys.around]
}

test "a supply that's measured by weight weighs that much, unless the file says otherwise" {
  rice = read(on_shelf(["supply rice: 5 kg", "supply rice: 5 kg, weighs 1 kg"])).things[0]
  expect rice.stashes.map(stash => stash.access.weight?.text else "-") == ["5 kg", "1 kg"]
}

test "an amount is a weight however its unit is spelled" {
  (amount, weight) = each(
    ("5 kgs", "5 kg"),
    ("5 Kilos", "5 kg"),
    ("5kilograms", "5 kg"),
    ("5000 grams", "5000 g"),
    ("5000 grammes", "5000 g"),
    ("11 lbs.", "11 lb"),
    ("11 pounds", "11 lb"),
    ("80 ounces", "80 oz"),
    ("5 gallons", "none"),
  )
  stash = read(on_shelf(["supply rice: {amount}"])).things[0].stashes[0]
  expect stash.access.weight == measures.read(:weight, weight)
}

test "a weight that can't be read isn't taken to be light" {
  expect mistake_in(on_shelf(["supply rice: 10000 kg"]))
    .starts_with("7: \"10000 kg\" isn't a weight")
  expect mistake_in(on_shelf(["supply rice: 10000 kg, weighs 1 kg"])) == "no mistake"
}

test "a weight inside a longer unit isn't taken to be light" {
  amount = each("5 kg bag", "2 bags of 5 kg", "5 kg (basmati)")
  expect mistake_in(on_shelf(["supply rice: {amount}"]))
    .starts_with("7: Say how much has to be lifted")
}

type Sack = Int where 5 <= it <= 99

test "an amount that names more than she can lift is never within reach, unless she weighs it" (
  size: Sack,
  is_tight: Bool,
) {
  weight = "{size}{if is_tight { "" } else { " " }}{each("kg", "Kilos", "lbs.", "pound")}"
  before = each("", "2 bags of ", "2 x ", "1 sack (")
  behind = each("", " bag", "-sack", ")", " × 3", " 4 oz")
  line = "supply rice: {before}{weight}{behind}"
  if before.is_empty() and behind.is_empty() {
    found = read(on_shelf([line]))
    expect not reach.is_within_reach(found.person, found.things[0].stashes[0])
  } else {
    expect mistake_in(on_shelf([line])).starts_with("7: ")
  }

  text = on_shelf(["{line}, weighs 1 kg"])
  if before is "2 x " | "1 sack (" or behind is " × 3" | " 4 oz" {
    expect mistake_in(text).starts_with("7: \"{before}{weight}{behind}\" isn't one whole number")
    return
  }

  weighed = read(text)
  expect reach.is_within_reach(weighed.person, weighed.things[0].stashes[0])
}

test "fluid ounces aren't a weight" {
  amount = each("20 fl oz", "20 Fl. Oz.", "20 fluid ounces")
  expect read(on_shelf(["supply milk: {amount}"])).things[0].stashes[0].access.weight is none
}

test "the rest of a number isn't taken for its unit" {
  amount = each(
    "2 1/2 cups",
    "2½ cups",
    "2 and a half cups",
    "1 000 ml",
    "2-3",
    "5 000 g",
    "2 ½ kg",
    "6 400 g tins",
  )
  expect mistake_in(on_shelf(["supply oats: {amount}"]))
    .starts_with("7: \"{amount}\" isn't one whole number")
}

test "an amount in two units isn't counted by the first alone" {
  (line, amount) = each(
    ("supply milk: 2 l 500 ml", "2 l 500 ml"),
    ("supply wipes: 3 packs of 60 and 5 loose", "3 packs of 60 and 5 loose"),
    ("supply rice: 11 lb 4 oz", "11 lb 4 oz"),
    ("supply flour: 11 lb 4 oz, weighs 5 kg", "11 lb 4 oz"),
  )
  expect mistake_in(on_shelf([line]))
    == "7: \"{amount}\" isn't one whole number and its unit, such as \"1000 ml\"."
}

test "a second amount is never taken for part of a unit, in a supply or in a need" (
  first: u8,
  second: u16,
) {
  (large, small) = each(("l", " ml"), ("lb", "oz"), ("packs of 60 wipes", " loose"), ("proof", ""))
  amount = "{Int(first) + 1} {large}{each(" ", "\u{a0}", " and ", "+", " (", ". ")}{second}{small}"
  expect mistake_in(on_shelf(["supply milk: {amount}, weighs 1 kg"])).starts_with("7: ")

  stocked = on_shelf(["supply milk: 9 {large}, weighs 1 kg"])
  expect mistake_in("{stocked}activity Feed: in Hall\n needs {amount} of milk").starts_with("9: ")
}

test "a unit can have a number straight after \"of\", or inside a word" {
  (unit, more) = each(
    ("packs of 60", ""),
    ("Packs OF 60", ""),
    ("bags of 5 kg", ", weighs 5 kg"),
    ("bottles of 1.5l", ""),
    ("bottles of 1/2 l", ""),
    ("packs of 60+12 free", ""),
    ("boxes of 4 packs of 60", ""),
    ("B12 tablets", ""),
  )
  thing = read(on_shelf(["supply stuff: 3 {unit}{more}"])).things[0]
  expect thing.stashes[0].amount == 3 and thing.unit == unit.lower_ascii()
}

const max_kilograms = 9223

test "the largest weight is read, and the next is refused" {
  expect mistake_in(on_shelf(["supply oats: {max_kilograms} kg"])) == "no mistake"
  expect mistake_in(on_shelf(["supply oats: 9224 kg"])).starts_with("7: \"9224 kg\" isn't a weight")
}

// What people put between the groups of a number's digits, or before its fraction.
const number_joints: List<Text> = [
  "",
  " ",
  "\u{a0}",
  "\u{202f}",
  ",",
  ".",
  "'",
  "’",
  "_",
  "·",
  "-",
  " + ",
  " and ",
]

test "an amount is read as all of its number, or is refused" (
  first: u8,
  last: u8,
  has_weight: Bool,
) {
  joint = each(number_joints)
  number = "{first % 10}{joint}{each("{last.zero_pad(3)}", "1/2", "½")}"
  unit = each("", "ml", "kg", "level scoops")
  text = on_shelf(["supply oats: {number} {unit}{if has_weight { ", weighs 1 kg" } else { "" }}"])
  if number.parse_digits(10) is some(count) {
    if unit == "kg" and not has_weight and count > max_kilograms {
      expect mistake_in(text).starts_with("7: \"{count} kg\" isn't a weight")
      return
    }

    oats = read(text).things[0]
    expect Int(oats.stashes[0].amount) == count and oats.unit == unit
  } else {
    expect mistake_in(text).starts_with("7: ")
  }
}

test "a mistake about her is pointed out" {
  (text, start) = each(
    ("", "1: There's no line such as"),
    (maya + maya, "5: The person is given twice."),
    ("person A\n lifts 1 kg", "1: Add a line such as \"reaches"),
    ("person A\n reaches 1 m to 2 m", "1: Add a line such as \"lifts"),
    ("person A\n reaches 2 m to 1 m", "2: Put the lower height first."),
    ("person A\n reaches 1 m", "2: Give two heights"),
    ("person A\n reaches 1 to 2 m", "2: \"1\" isn't a height"),
    ("person A\n opens: door", "2: This line can't have a colon."),
    ("person A\n flies", "2: Expected reaches, lifts or opens here"),
  )
  expect mistake_in(text).starts_with(start)
}

test "a mistake about a room is pointed out" {
  (text, start) = each(
    ("thing keys", "5: Expected person, room or activity here"),
    ("room", "5: This room needs a name."),
    ("room Hall\nroom HALL", "6: There's already a room called HALL."),
    ("room Hall: at 3 m", "5: A room can only be"),
    ("room Hall\n place Box\n  thing keys", "7: Say how high this is"),
    ("room Hall\n place Table: set out here", "6: Say how high this is"),
  )
  expect mistake_in(maya + text).starts_with(start)
}

test "a mistake about a place or a thing is pointed out" {
  (line, start) = each(
    ("box Tin", "Expected place, thing or supply here"),
    ("supply rice: 5 kg # basmati", "A comment needs a line of its own."),
    ("place Tin: locked", "\"locked\" isn't an amount"),
    ("place Tin: 180 cm", "A place has no amount."),
    ("place Tin: at 1 m, at 2 m", "The height is given twice."),
    ("thing tub: 4 kg", "A thing's count has no unit."),
    ("thing tub: weighs 2,5 kg", "\"2\" isn't a weight"),
    ("thing tub: set out here", "Things can only be set out on a place."),
    ("supply soap", "Say how much there is"),
    ("supply soap: 1,000 ml", "The amount is given twice."),
    ("supply soap: 1.5 l", "1.5 isn't a whole number."),
    ("supply soap: 4294967296", "4294967296 is too large."),
  )
  expect mistake_in(on_shelf([line])).starts_with("7: {start}")
}

test "a comment doesn't swallow the place after a stray line break" {
  line = "# Spares{each("\r", "\u{2028}")}    place Top shelf: at 180 cm"
  expect mistake_in(on_shelf([line, "  supply nappies: 44"]))
    .starts_with("7: This line has an unusual line break in it.")
}

test "a # can come before a digit, and anywhere in a comment" {
  found = read(on_shelf(["place Box #2: closed by clips", "  # spares # and more", "  thing key"]))
  box = found.things[0].stashes[0].around[2]
  expect box.name == "Box #2" and box.access.fastening == "clips"
}

test "a phrase counts wherever it is, whatever punctuation is around it or in it" {
  (line, phrase) = each(
    ("place at 180 cm", "at 180"),
    ("place Shelf at (180 cm)", "at 180"),
    ("place Shelf at ~1.8 m", "at 1.8"),
    ("place Shelf at ½ m", "at ½"),
    ("place Shelf ⬆\u{fe0f}at 180 cm", "at 180"),
    ("place Shelf: (at 180 cm)", "at 180"),
    ("place Box Closed-By clips", "Closed By"),
    ("place Box closed by: 2", "closed by"),
    ("place Box: blocked by a cot closed by clips", "closed by"),
    ("supply nappies: 44at 180 cm", "at 180"),
    ("supply nappies at: 180 cm", "at 180"),
    ("supply nappies: closed by tape at, 180 cm", "at 180"),
  )
  expect mistake_in(on_shelf([line]))
    == "7: A colon or a comma seems to be missing before \"{phrase}\"."
}

test "a colon after \"at\" or \"weighs\" doesn't turn the measure into a count" {
  (line, phrase) = each(
    ("thing baby tub weighs: 4", "weighs 4"),
    ("thing jug at: 180", "at 180"),
    ("thing book to look at: 2", "at 2"),
  )
  expect mistake_in(on_shelf([line]))
    == "7: A colon or a comma seems to be missing before \"{phrase}\"."
}

test "wherever the colon slips to, a measure is never read as a name or a count" (
  number: u16,
  is_upper: Bool,
  has_more: Bool,
) {
  (word, unit) = each(("at", ""), ("at", "cm"), ("weighs", ""), ("weighs", " kg"))
  phrase = if is_upper { word.upper_ascii() } else { copy word }
  slipped = each(
    "{phrase}: {number}{unit}",
    "{phrase} :{number}{unit}",
    "({phrase}): {number}{unit}",
    "{phrase} {number}:{unit}",
  )
  line = "{each(Kind.all).keyword} tub {slipped}{if has_more { ", closed by lid" } else { "" }}"
  expect mistake_in(on_shelf([line]))
    == "7: A colon or a comma seems to be missing before \"{phrase} {number}\"."
}

test "a name can end in \"at\" if no number follows the colon" {
  (line, name, count) = each(
    ("thing sun hat: 2", "sun hat", 2),
    ("thing book to look at", "book to look at", 1),
    ("thing book to look at: at 80 cm", "book to look at", 1),
    ("thing book to look at: at 80 cm, 2", "book to look at", 2),
    ("thing book: blocked by post to look at, 2", "book", 2),
  )
  thing = read(on_shelf([line])).things[0]
  expect thing.name == name and thing.stashes[0].amount == count
}

test "a name with no whole phrase in it is read as it's written" {
  name = each(
    "Top shelf 180 cm",
    "hat 2",
    "e\u{301}at 2",
    "AT2020 microphone",
    "book to look at again",
    "scale that weighs flour",
    "pen enclosed by netting",
    "closed bypass valve",
    "sunset out here",
    "set out",
    "cups, blue",
  )
  expect read(on_shelf(["thing {name}: 2, at 1 m"])).things[0].name == name
}

test "a place's name can have \"at\" in it, with no number" {
  household = fixtures.parse(fixtures.sample_with([(32, ["place Shelf at the back: at 180 cm"])]))
  expect after("{down} ", household).spaced_panel().first_items(3)
    == ["Nursery", "[ ] 1 × nappies", "From Nursery › Wardrobe › Shelf at the back"]
}

test "a thing's name can have a number in it, and an activity's can have a time" {
  household = fixtures.parse(fixtures.sample_with([
    (29, ["supply sleepsuit: 4", "thing Flat 2 key", "thing 30 cm ruler"]),
    (79, ["activity Feed at 3 pm: in Kitchen"]),
  ]))
  expect after("", household).text().contains("[ ] Feed at 3 pm")

  name = each("Flat 2 key", "30 cm ruler")
  expect after("f{name}", household).spaced_panel()
    == [name, "✓  {name}: within reach", "Nursery › Dresser"]
}

test "other lines can have the phrases" {
  found = read("""
    # Top shelf at 180 cm
    person Maya at 42
      reaches 0 m to 1 m
      lifts 1 kg
    room Hall
      # place Box closed by clips
    activity Toys set out here at 3: in Hall
    """)
  expect found.person.name == "Maya at 42" and found.activities[0].name == "Toys set out here at 3"
}

// What can follow a name, as its phrase and the rest of it.
table Fact | phrase: Str    | rest: Str {
  height   | "at 180"       | " cm"
  weight   | "weighs 3.2"   | "kg"
  closed   | "closed by"    | " clips"
  blocked  | "blocked by"   | " stairs"
  surface  | "set out here" | ""
}

// The start of a line, and the facts that it can go on to give.
table Head | start: Str              | facts: [Fact] {
  room     | "room Loft"             | [:closed, :blocked]
  place    | "place Flat 2 box"      | [:height, :weight, :closed, :blocked, :surface]
  thing    | "thing sun hat"         | [:height, :weight, :closed, :blocked]
  counted  | "supply wipes: 12"      | [:height, :weight, :closed, :blocked]
  measured | "supply calpol: 100 ml" | [:height, :weight, :closed, :blocked]
}

// What she types before a fact. It should be a colon the first time, and then a comma.
table Joint | after_name: Str | after_detail: Str {
  right     | ": "            | ", "
  tight     | ":"             | " ,"
  swapped   | ", "            | ": "
  space     | " "             | " "
  no_break  | "\u{a0}"        | "\u{a0}"
  semicolon | "; "            | ";"
  bracket   | " ("            | " ("
  dash      | "—"             | " - "
}

data Typed { joint: Joint, fact: Fact, is_upper: Bool, is_spread: Bool }

// Returns the facts that a household with one room, place or thing in it has taken from its line.
fn facts_in(found: Home, head: Head) -> Set<Fact> {
  stash = found.things[0].stashes[0]
  access = match head {
    :room => found.rooms[1].access
    :place => stash.around[2].access
    else => stash.access
  }

  Set.of(Fact.all.filter(fact => match fact {
    :height => access.height?.value == measures.read(:height, "180 cm")?.value
    :weight => access.weight?.value == measures.read(:weight, "3.2 kg")?.value
    :closed => access.fastening == "clips"
    :blocked => access.blocked_by == "stairs"
    :surface => not found.rooms[0].surfaces.is_empty()
  }))
}

test "every fact on a line is obeyed, or the line is refused at its first slip" (
  typed: List<Typed>,
) {
  head = each(Head.all)
  var line: Text = head.start, written = Set<Fact>(), slip: Text? = none
  for Typed { joint, fact, is_upper, is_spread } in typed {
    if not head.facts.has(fact) or not written.add(fact) { continue }
    phrase = if is_upper { fact.phrase.upper_ascii() } else { copy fact.phrase }
    line += if line.contains(":") { joint.after_detail } else { joint.after_name }
    line += (if is_spread { phrase.replace(" ", " \t") } else { phrase }) + fact.rest
    if slip is none and joint is not :right | :tight { slip = phrase }
  }

  // Either way it's line 8.
  text = match head {
    :room => on_shelf(["thing key"]) + line
    :place => on_shelf(["", line, "  thing key"])
    else => on_shelf(["", line])
  }

  if slip is some(phrase) {
    expect mistake_in(text) == "8: A colon or a comma seems to be missing before \"{phrase}\"."
  } else {
    expect facts_in(read(text), head) == written
  }
}

test "lines about one thing have to agree, and it can't hold another" {
  (line, message) = each(
    ("thing soap", "Further up, soap is a supply."),
    ("supply soap: 2", "Further up, the amount of soap is in ml."),
    ("  thing cap", "Nothing can be indented under line 7."),
  )
  expect mistake_in(on_shelf(["supply soap: 9 ml", line])) == "8: {message}"
}

// The activity is line 12.
fn with_activity(activity: Str) -> Text {
  on_shelf(["supply soap: 9 ml", "supply wipes: 9", "thing towel", "thing 2 in 1 comb"])
    + "room Loft: blocked by a ladder\nactivity {activity}"
}

test "a supply that had no unit can't be given one further down" {
  expect mistake_in(on_shelf(["supply soap: 2", "supply soap: 400 ml"]))
    == "8: Further up, the amount of soap has no unit."
}

test "a need has its choices in order, each with its own amount" {
  (need, choices): (Str, List<Choice>) = each(
    ("Towel", [Choice { thing: 2, amount: 1 }]),
    ("6 wipes or 2 towel", [Choice { thing: 1, amount: 6 }, Choice { thing: 2, amount: 2 }]),
    (
      "20 ml of soap or 5ML soap",
      [Choice { thing: 0, amount: 20 }, Choice { thing: 0, amount: 5 }],
    ),
    (
      "2 in 1 comb or 3 2 in 1 comb",
      [Choice { thing: 3, amount: 1 }, Choice { thing: 3, amount: 3 }],
    ),
  )
  expect read(with_activity("Wash: in hall\n needs {need}")).activities
    == [Activity { name: "Wash", room: 0, needs: [Need { choices }] }]
}

test "an activity can come before the things that it needs" {
  text = "activity Wash: in Hall\n needs towel\n" + on_shelf(["thing towel"])
  expect read(text).activities[0].needs.size == 1
}

test "a mistake in an activity is pointed out" {
  (activity, start) = each(
    ("Wash", "12: Say where this happens"),
    ("Wash: in Shed", "12: There's no room called Shed."),
    ("Wash: in Loft", "12: Maya can't get in: Loft is blocked by a ladder."),
    ("Wash: in Hall\nactivity wash: in Hall", "13: There's already an activity called wash."),
    ("Wash: in Hall\n wants towel", "13: Expected needs here"),
    ("Wash: in Hall\n needs", "13: Say what's needed."),
    ("Wash: in Hall\n needs towel: 2", "13: This line can't have a colon."),
    ("Wash: in Hall\n needs towel\n  needs soap", "14: Nothing can be indented"),
    ("Wash: in Hall\n needs 0 wipes", "13: An amount that's needed can't be 0."),
    ("Wash: in Hall\n needs soap", "13: Give the amount of soap in ml."),
    ("Wash: in Hall\n needs 1 l of soap", "13: Give the amount of soap in ml."),
    ("Wash: in Hall\n needs 2 packs of wipes", "13: Give the amount of wipes with no unit."),
    ("Wash: in Hall\n needs towel or jug", "13: No room has \"jug\". If you have none"),
    ("Wash: in Hall\n needs soup", "13: No room has \"soup\". If you have none"),
    ("Wash: in Hall\n needs 2 towels", "13: No room has \"towels\". Did you mean \"towel\"?"),
  )
  expect mistake_in(with_activity(activity)).starts_with(start)
}

test "any text is read or refused" (line: Str, detail: Str) {
  _ = mistake_in(on_shelf([line]))
  _ = mistake_in(on_shelf(["supply soap: {detail}"]))
  _ = mistake_in(with_activity("Wash: in Hall\n needs {detail}"))
}

fn access_of(level: Level) -> Access {
  Access {
    height: measures.read(:height, level.height?.text else ""),
    weight: measures.read(:weight, level.weight?.text else ""),
    fastening: level.fastening.map(fastening => Text(fastening.name)),
    blocked_by: if level.is_blocked { "a cot" } else { none },
  }
}

fn places_of(levels: [Level]) -> List<Place> {
  levels.map(level => Place { name: level.name, access: access_of(level) })
}

fn as_read(stash: DrawnStash) -> Stash {
  var access = access_of(stash.own)
  if stash.stuff is :rice and access.weight is none {
    access.weight = measures.read(:weight, "{stash.count} kg")
  }

  Stash {
    room: stash.room,
    around: places_of(stash.around),
    access,
    amount: stash.count,
    line: stash.line,
  }
}

fn activities_of(drawing: Drawing) -> List<Activity> {
  drawing.activities.map(activity => Activity {
    name: activity.name,
    room: activity.room,
    needs: activity.needs.map(choices => Need {
      choices: choices.map(((stuff, amount)) => Choice {
        thing: drawing.stuffs().find(stuff) else panic("only what's listed is needed"),
        amount,
      }),
    }),
  })
}

fn writes_one(drawing: Drawing, stuff: Stuff) -> Bool {
  drawing.stashes_of(stuff).any(stash => stash.count == 1)
    or drawing.activities.any(activity => activity.needs.any(choices => choices.has((stuff, 1))))
}

test "a whole drawn home is read back as it was drawn" (seed: Int) {
  drawing = drawn_homes.draw(seed)
  found = read(drawing.lines.join(each("\n", "\r\n")))
  expect found.rooms == drawing.rooms.map(room => Room {
    name: room.level.name,
    access: access_of(room.level),
    surfaces: room.surfaces.map(path => places_of(path)),
  })

  expect found.things == drawing.stuffs().map(stuff => Thing {
    name: stuff.name,
    kind: if stuff.is_supply { :supply } else { :reusable },
    unit: stuff.unit,
    unit_after_one: if stuff is :rice and writes_one(drawing, stuff) { "kg" } else { none },
    stashes: drawing.stashes_of(stuff).map(stash => as_read(stash)),
  })

  expect found.activities == activities_of(drawing)
}

test "what's within reach in a drawn home's file is just what she can get at" (seed: Int) {
  drawing = drawn_homes.draw(seed)
  found = read(drawing.text())
  for at, stuff in drawing.stuffs() {
    expect found.things[at].stashes.map(stash => reach.is_within_reach(found.person, stash))
      == drawing.stashes_of(stuff).map(stash => stash.is_within_reach())
  }
}

test "a slip on any line of a drawn home is pointed out with that line" (seed: Int, position: u8) {
  lines = drawn_homes.draw(seed).lines
  at = position % lines.size
  (indent, content) = unicode.split_prefix_where(lines[at], char => char.is_space())
  if content.is_empty() or content.starts_with("#") { return }

  joint = if content.contains(":") { "," } else { ":" }
  slip = each("{indent}x{content}", "{indent}{content}{joint} locked")
  expect mistake_in((lines[..at] + [slip] + lines[at + 1..]).join("\n")).starts_with("{at + 1}: ")
}

// Unicode's line breaks, apart from LF and CR LF.
const stray_breaks: List<Text> = ["\r", "\u{b}", "\u{c}", "\u{85}", "\u{2028}", "\u{2029}"]

test "no line of a drawn home is lost in the one above, however that ends" (
  seed: Int,
  position: u8,
) {
  lines = drawn_homes.draw(seed).lines
  at = position % (lines.size - 1)
  joined = lines[at] + each(stray_breaks) + lines[at + 1]
  text = (lines[..at] + [joined, ""] + lines[at + 2..]).join("\n")
  if lines[at + 1].is_blank() {
    expect read(text) == read(lines.join("\n"))
  } else {
    expect mistake_in(text).starts_with("{at + 1}: ")
  }
}

test "a # anywhere on a line of a drawn home is refused, unless it's a comment or a number's" (
  seed: Int,
  position: u8,
  column: u8,
) {
  lines = drawn_homes.draw(seed).lines
  at = each(position % 4, position % lines.size)  // The first four are about her.
  line = lines[at]
  split = each(line.size, column % (line.size + 1))
  remark = each("#", " # no, clips", "#clips", " # 2", " #2 #", "##2", "#½", " #2", "#0")
  changed = "{line[..split]}{remark}{line[split..]}"
  is_refused = not changed.trim().starts_with("#")
    and changed.split('#').list()[1..].any(rest => rest.bytes.first() is not some('0'..='9'))

  found = mistake_in((lines[..at] + [changed] + lines[at + 1..]).join("\n"))
  expect found.starts_with("{at + 1}: A comment needs a line of its own.") == is_refused
}
