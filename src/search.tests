import ./fixtures

fn found(query: Str) -> List<Text> {
  household = fixtures.sample()
  Index.new(household).find(query).map(hit => household.things[hit.thing].name)
}

test "any part of a name finds it, whatever its case and accents" {
  expect found("TOW") == ["hand towel", "hooded towel"]
  expect found(" towel  hood") == ["hooded towel"]
  expect found("puree") == ["apple purée", "pear purée"]
  expect found("xylophone").is_empty()
}

test "plurals and slips are forgiven" {
  expect found("nappy") == ["nappies", "nappies"] and found("bibs") == ["bib"]
  expect found(each("thermomiter", "thermmometer", "termometer", "themrometer"))
    == ["bath thermometer"]
}

test "a slip is forgiven in a short word, in a plural, and in a space" {
  (query, things): (Str, List<Text>) = each(
    ("playmat", ["play mat"]),
    ("sunhat", ["sun hat"]),
    ("towles", ["hand towel", "hooded towel"]),
    ("botles", ["clean bottle"]),
    ("baby tbu", ["baby tub"]),
    ("bth thermometer", ["bath thermometer"]),
    ("hat", ["sun hat"]),
    ("piano", []),
  )
  expect found(query) == things
}

test "a place's name finds what's in it, after the things that have that name" {
  expect found("blue box") == ["baby sling", "sun hat"]
  expect found("changing") == ["changing mat", "nappies", "wipes"]
}

test "plurals and slips are forgiven in a place's name too" {
  expect found(each("cupboards", "cupbaord")) == ["clean bottle", "formula"]
  expect found("top shelves") == ["hooded towel", "nappies", "wipes"]
}

test "things that have the name come before those in a place that has it" {
  expect found("bath") == [
    "bath thermometer",
    "baby tub",
    "baby wash",
    "hand towel",
    "rinsing jug",
    "vitamin drops",
    "washcloth",
  ]
  expect found("wardrobe box") == ["baby sling", "sun hat"]
  expect found("tabel") == ["changing mat", "nappies", "wipes"]
}

const nouns: List<(Text, Text)> = [
  ("basket", "baskets"),
  ("box", "boxes"),
  ("pantry", "pantries"),
  ("shelf", "shelves"),
  ("knife", "knives"),
  ("loaf", "loaves"),
]

// Checks that the query finds a name, whether it's a thing's, a place's or a room's.
fn expect_found(query: Str, name: Str) {
  household = fixtures.parse(
    fixtures.person_a + """
      room Hall
        thing {name}: at 1 m
        place {name}: at 1 m
          thing 1
        thing 2: at 1 m
      room {name}
        thing 3: at 1 m
      """
  )
  expect Index.new(household).find(query).map(hit => hit.thing) == [0, 1, 3]
}

test "a singular and its plural find each other, in any kind of name" {
  (one, many) = each(nouns)
  expect_found(one, many)
  expect_found(many, one)
}

test "any one slip in a long word is forgiven, in any kind of name" (position: u8) {
  name = each("basket", "wardrobe", "conservatory")
  at = position % (name.size - 1)
  (start, first, second, rest) =
    (name[..at], name[at..at + 1], name[at + 1..at + 2], name[at + 2..])
  slipped = each("x{second}", "x{first}{second}", "{second}", "{second}{first}")
  expect_found("{start}{slipped}{rest}", name)
}

test "the place that she can reach comes first" {
  household = fixtures.parse(
    fixtures.person_a + """
      room Hall
        thing keys: at 2 m
        thing keys: 0, at 1 m
        thing keys: at 1 m
      """
  )
  expect Index.new(household).find("keys").map(hit => hit.entry) == [2, 0, 1]
}

test "a blank query lists everything, and each thing is the first hit for its own name" {
  things = fixtures.sample().things
  expect found("").size == things.sum(thing => thing.stashes.size)
  for thing in things { expect found(thing.name).first() == thing.name }
}

test "anything can be typed" (query: Str) { _ = found(query) }

// Returns every way to type the word with one slip in its letters, with "q" as the stray one.
fn slips_of(word: Str) -> List<Text> {
  var slips: List<Text> = ["{word}q"]
  for at in 0..word.size {
    (start, letter, rest) = (word[..at], word[at..at + 1], word[at + 1..])
    slips += ["{start}q{rest}", "{start}q{letter}{rest}", "{start}{rest}"]
    if not rest.is_empty() { slips.push("{start}{rest[..1]}{letter}{rest[1..]}") }
  }

  slips.filter(slip => slip.size >= 3)
}

const short_nouns: List<(Text, Text)> = [
  ("tub", "tubs"),
  ("toy", "toys"),
  ("dish", "dishes"),
  ("glass", "glasses"),
  ("potato", "potatoes"),
  ("cookie", "cookies"),
  ("glove", "gloves"),
]

test "any one slip is forgiven in a singular or a plural, whichever the file has" {
  (one, many) = each(nouns + short_nouns)
  (name, typed) = (each(one, many), each(one, many))
  for slip in slips_of(typed) { expect_found(slip, name) }
}

test "each word can have a slip of its own, and punctuation doesn't hide one" {
  name = each("red mug", "Mugs (red)", "red-mug")
  for first in slips_of("red") {
    for second in slips_of("mug") { expect_found("{first} {second}", name) }
  }
}

test "a space can be left out between any two words of a name" {
  (one, many) = each(nouns + short_nouns)
  (name, typed) = ("big red {each(one, many)}", each(one, many))
  for query in ["bigred {typed}", "big red{typed}", "bgi red{typed}"] { expect_found(query, name) }
}

test "a word with a slip in it finds its thing before it's finished" {
  (query, thing) = each(("playma", "play mat"), ("sunh", "sun hat"), ("tehr", "bath thermometer"))
  expect found(query).has(thing)
}

test "no more is forgiven than one slip in a word of three letters" {
  query = each("tq", "baby tq", "tqq", "tqwqls", "pqaymat", "plyamat", "fridgebib", "kitchenfridge")
  expect found(query).is_empty()
}

test "a search that finds something doesn't also find what's a slip away" {
  expect found("mat") == ["changing mat", "play mat"] and found("pear") == ["pear purée"]
  expect found("hta") == ["sun hat"]
}
