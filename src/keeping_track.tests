// Follows things from being set out to being used up or put back, by the keys and the screen.
import ./driver { Screen, down, escape }
import ./fixtures

test "a nappy that's already out isn't asked for again" {
  var screen = Screen.new()
  screen.choose("Nappy changes")
  screen.tick_first(1)
  expect screen.lines() == ["[x] 1 × nappies"]

  screen.choose("Baby's bath")
  expect screen.lines()
    == ["[ ] rinsing jug", "[ ] bath thermometer", "[ ] baby tub", "[ ] 1 × nappies"]
  expect screen.says("nappies; From Nursery › Wardrobe › Top shelf; To Bathroom › Counter")
  expect screen.says("4 in all, 3 within reach")
  expect screen.press("fnappies").panel() == [
    "nappies",
    "✓ 2 × nappies: within reach",
    "Nursery › Changing table › Basket",
    "✓ 1 × nappies: set out",
    "Nursery › Changing table",
    "✗ 43 × nappies: needs a helper",
    "Nursery › Wardrobe › Top shelf",
    "Top shelf is too high (180 cm)",
  ]
}

test "the finder follows a tick at once, and unticking undoes it" {
  var screen = Screen.new()
  screen.choose("Baby's bath")
  screen.tick_first(2)
  expect screen.find("thermometer")
    == ["✓ bath thermometer: set out", "! bath thermometer: none left here"]

  screen.tick_first(2)
  expect screen.find("thermometer") == ["✗ bath thermometer: needs a helper"]
}

const one_seat = """
  activity Feed: in Kitchen
    needs seat
  activity Play: in Nursery
    needs seat
  room Kitchen
  room Nursery
  room Store
    place Shelf: at 180 cm
      thing seat: weighs 4 kg
  """

test "a heavy seat stays in the room that wants it, and moves on when it doesn't" {
  var screen = Screen.in_mayas_home(one_seat)
  screen.choose("Play")
  screen.tick_first(1)
  screen.choose("Feed")
  expect screen.draw().panel() == [
    "Needed in two rooms",
    "! seat",
    "At Nursery",
    "For Feed, Play",
    "It's also needed in Kitchen, and Maya can't move it.",
  ]
  expect screen.status() == "All set out, but something heavy is needed in two rooms."

  screen.choose("Play")
  expect screen.lines() == ["[ ] seat"]
    and screen.says("Nursery; [ ] seat; From Nursery; To Kitchen")

  screen.tick_first(1)
  expect screen.press("p").panel() == ["Kitchen", "[ ] seat", "From Kitchen", "To Store › Shelf"]
}

test "a line that moves a heavy thing on still says that she can't open it" {
  var screen = Screen.in_mayas_home("{one_seat}, closed by strap")
  screen.carry_out("Play", lines: 1)
  screen.choose("Feed")
  expect screen.says("From Nursery") and screen.says("Maya can't open its strap")
}

test "a heavy seat that was left in the room stands in for a cushion" {
  story = "activity Story: in Nursery\n needs cushion or seat"
  var screen = Screen.in_mayas_home("{one_seat}\n    thing cushion\n{story}")
  screen.carry_out("Play", lines: 1)
  screen.choose("Story")
  expect screen.draw().panel()
    == ["Already within reach", "✓ seat", "At Nursery", "For Story (instead of cushion)"]
  expect screen.status() == "Everything is within reach."
}

test "supplies run out as activities are done, until they're refilled" {
  var screen = Screen.new()
  for _ in 0..4 { screen.carry_out("Bottle feed", lines: 3) }

  screen.choose("Bottle feed")
  expect screen.says("1 × clean bottle missing")
  expect screen.find("formula") == ["✗ 16 scoops of formula: needs a helper"]
  expect screen.find("vitamin") == ["✗ 56 doses of vitamin drops: needs a helper"]

  expect screen.press("p{down}{down} ").panel().has("[x] 4 × clean bottle")
  _ = screen.press(escape)
  expect not screen.says("missing") and screen.status() == "3 left to set out."
}

const from_basket = "From Nursery › Changing table › Basket"

test "an activity uses up only what she has, and nothing if it isn't chosen" {
  var screen = Screen.new()
  screen.choose("Nappy changes", key: " dd")
  expect screen.find("basket") == ["! nappies: none left here", "✓ 2 × wipes: within reach"]
  expect screen.press("p").panel()
    == ["Used up", "[ ] 2 × nappies", from_basket, "[ ] 10 × wipes", from_basket]
  _ = screen.press(escape)

  screen.choose("Nappy changes")
  screen.tick_first(1)
  screen.choose("Baby's bath", key: "d")
  expect screen.lines() == ["[x] 3 × nappies"]
  expect screen.says("2 × washcloth; At Bathroom › Vanity; For Nappy changes (instead of wipes)")
}

test "what's put back is asked for again, and what's left out isn't" {
  var screen = Screen.new()
  screen.carry_out("Baby's bath", lines: 3)
  expect screen.press("p").panel().join("\n") == """
    Bathroom
    [ ] rinsing jug
    From Bathroom › Counter
    To Bathroom › Vanity › Bottom shelf
    [ ] bath thermometer
    From Bathroom › Counter
    To Bathroom › Mirror cabinet
    [ ] baby tub
    From Bathroom
    To Bathroom › Wall hook
    Used up
    [ ] 20 ml of baby wash
    From Bathroom › Vanity
    [ ] 1 × nappies
    {from_basket}
    [ ] 1 × sleepsuit
    From Nursery › Dresser
    """

  _ = screen.press("  {down} {down.repeat(3)} {escape}")
  screen.choose("Baby's bath")
  expect screen.lines() == ["[ ] bath thermometer"]
  expect screen.find("baby wash") == ["✓ 380 ml of baby wash: within reach"]
  expect screen.find("nappies basket") == ["✓ 2 × nappies: within reach"]
}

test "leaving the put-back screen remakes the list only if a row is ticked" {
  var screen = Screen.new()
  expect screen.press("p ").panel() == ["There's nothing to put back or refill."]

  _ = screen.press(escape)
  screen.choose("Nappy changes")
  screen.tick_first(1)
  before = screen.draw().text()
  expect screen.press("p  {escape}").text() == before

  _ = screen.press("p {escape}")
  expect screen.lines() == ["[ ] 1 × nappies"] and screen.status() == "1 left to set out."
}

fn with_feeds() -> Screen { Screen.new(fixtures.parse(fixtures.feeds)) }

const all_is_well = "Everything is within reach."
const one_feed: List<Text> = ["[ ] 6 scoops of formula", "[ ] 1 × clean bottle"]

test "three feeds take three times the supplies, and Space drops them all" {
  var screen = with_feeds()
  screen.choose("Feed", key: "+=+")
  route = "From Kitchen › Cupboard; To Kitchen › Table; For Feed"
  expect screen.counts() == ["[3] Feed"]
  expect screen.draw().panel().join("; ")
    == "Kitchen; [ ] 18 scoops of formula; {route}; [ ] 3 × clean bottle; {route}"

  screen.choose("Feed")
  expect screen.counts().is_empty() and screen.lines().is_empty()

  screen.choose("Feed")
  expect screen.counts() == ["[x] Feed"] and screen.lines() == one_feed
}

test "d marks one time done, and uses up one time's worth" {
  var screen = with_feeds()
  screen.choose("Feed", key: "+++")
  screen.tick_first(2)
  screen.choose("Feed", key: "d")
  expect screen.counts() == ["[2] Feed"] and screen.status() == all_is_well
  expect screen.to_put_back()
    == ["Kitchen", "[ ] 12 scoops of formula", "[ ] 2 × clean bottle", "Used up"] + one_feed

  screen.choose("Feed", key: "dd")
  expect screen.counts().is_empty()
  expect screen.to_put_back() == ["Used up", "[ ] 18 scoops of formula", "[ ] 3 × clean bottle"]
}

test "a count can outrun the home, and + at 9 does nothing" {
  var screen = with_feeds()
  screen.choose("Feed", key: "+++++")
  expect screen.says("! 1 × clean bottle missing") and not screen.says("formula missing")
  expect screen.lines() == ["[ ] 30 scoops of formula", "[ ] 4 × clean bottle"]

  screen.choose("Feed", key: "++++")
  expect screen.says("! 14 scoops of formula missing") and screen.says("! 5 × clean bottle missing")
  expect screen.lines() == ["[ ] 40 scoops of formula", "[ ] 4 × clean bottle"]

  screen.tick_first(3)  // The first two rows are what's missing.
  screen.choose("Feed", key: "+")
  expect screen.counts() == ["[9] Feed"]
  expect screen.lines() == ["[x] 40 scoops of formula", "[ ] 4 × clean bottle"]
}

test "one more time asks only for the rest, and one less uses nothing up" {
  var screen = with_feeds()
  screen.choose("Feed")
  screen.tick_first(2)
  screen.choose("Feed", key: "+")
  expect screen.lines() == one_feed
  expect screen.says("For Feed: 12 scoops in all, 6 scoops within reach; [ ] 1 × clean bottle")

  screen.choose("Feed", key: "-")
  expect screen.counts() == ["[x] Feed"] and screen.status() == all_is_well

  screen.choose("Feed", key: "-")
  expect screen.counts().is_empty() and screen.to_put_back() == ["Kitchen"] + one_feed

  before = screen.draw().text()
  expect screen.press("-").text() == before
}

test "one choice meets a need for all of the times" {
  var screen = with_feeds()
  ten_wipes: List<Text> = [
    "Already within reach",
    "✓ 10 × wipes",
    "At Kitchen › Drawer",
    "For Wipe up",
  ]
  screen.choose("Wipe up", key: "++")
  expect screen.draw().panel() == ten_wipes

  screen.choose("Wipe up", key: "+")
  expect screen.says("✓ 18 × tissues; At Kitchen › Drawer; For Wipe up (instead of wipes)")
  expect screen.lines().is_empty()

  screen.choose("Wipe up", key: "d")
  expect screen.draw().panel() == ten_wipes
    and screen.to_put_back() == ["Used up", "[ ] 6 × tissues"]
}

test "each room's share of something heavy follows its counts" {
  var screen = with_feeds()
  screen.choose("Rinse", key: "++")
  screen.choose("Wash", key: "+++")
  expect screen.lines() == ["[ ] 2 l of water", "[ ] 6 l of water"]
  expect screen.says("2 l of water; From Kitchen › Cupboard; To Kitchen;")
  expect screen.says("6 l of water; From Kitchen › Cupboard; To Nursery;")

  screen.tick_first(2)
  screen.choose("Wash", key: "d")
  expect screen.status() == all_is_well
  expect screen.to_put_back().last_items(2) == ["Used up", "[ ] 2 l of water"]
}

test "a second bath uses the same jug, thermometer, tub and towel" {
  var screen = Screen.new()
  screen.choose("Baby's bath", key: "++")
  expect screen.lines() == ["[ ] rinsing jug", "[ ] bath thermometer", "[ ] baby tub"]
  expect screen.says("✓ hand towel") and screen.says("✓ 40 ml of baby wash")
  expect screen.status() == "3 left to set out."
}

test "+ and - change no count in the list or in putting back, and are typed in the finder" {
  var screen = with_feeds()
  screen.choose("Feed")
  key = each("+", "=", "-")
  expect screen.press("f{key}").panel().first() == key
  _ = screen.press(escape)
  for keys in ["", "p{key}{escape}", "\t{key}"] {
    _ = screen.press(keys)
    expect screen.counts() == ["[x] Feed"] and screen.lines() == one_feed
  }
}

const short_and_all_out = "Short of 1 thing. Nothing left to set out."

test "a need that's short either way keeps what was set out for it" {
  var screen = Screen.in_mayas_home("""
    room Kitchen
      place Shelf: at 180 cm
        supply pear: 1
        supply apple: 4
    activity Lunch: in Kitchen
      needs 2 apple
    activity Snack: in Kitchen
      needs 3 pear or 3 apple
    """)
  screen.choose("Lunch")
  screen.choose("Snack")
  expect screen.lines() == ["[ ] 4 × apple"]

  screen.tick_first(2)  // The first row is what's missing.
  expect screen.says("! 1 × apple missing") and screen.status() == short_and_all_out

  screen.restart()
  expect screen.says("! 1 × apple missing") and screen.status() == short_and_all_out

  screen.choose("Lunch", key: "d")
  expect screen.says("! 1 × apple missing") and screen.status() == short_and_all_out

  screen.choose("Snack", key: "d")
  expect screen.to_put_back() == ["Used up", "[ ] 4 × apple"]
}

test "the choice that goes furthest wins, and then the one that needs no fetching" {
  (pears, apples, missing, lines): (Str, Str, Str, List<Text>) = each(
    ("1, at 180 cm", "5, at 180 cm", "1 × apple", ["[ ] 5 × apple"]),
    ("5, at 180 cm", "1, at 80 cm", "1 × pear", ["[ ] 5 × pear"]),
    ("4, at 180 cm", "4, at 80 cm", "2 × apple", []),
    ("4, at 180 cm", "4, at 180 cm", "2 × pear", ["[ ] 4 × pear"]),
  )
  var screen = Screen.in_mayas_home("""
    room Kitchen
      supply pear: {pears}
      supply apple: {apples}
    activity Snack: in Kitchen
      needs 2 pear or 2 apple
    """)
  screen.choose("Snack", key: "+++")
  expect screen.says("! {missing} missing") and screen.lines() == lines
}

// Either way one need is short by a third, so only where things have been put can tip the balance.
const heavy_and_short = """
  room Den
    supply rice: 6 kg, at 1 m
    supply wipes: 3, at 1 m, weighs 3 kg
  room Hall
  room Porch
  activity Cook: in Den
    needs 2 kg of rice
  activity Clean: in Porch
    needs 3 wipes
  activity Feed: in Hall
    needs 2 kg of rice
    needs 1 wipes or 3 kg of rice
  """

fn with_heavy_things_set_out() -> Screen {
  var screen = Screen.in_mayas_home(heavy_and_short)
  for name in ["Cook", "Feed", "Clean"] { screen.choose(name) }
  screen.tick_first(4)
  expect screen.says("! 1 × wipes missing") and screen.status() == short_and_all_out
  screen
}

test "a restart doesn't send for the helper again because heavy things have moved" {
  var screen = with_heavy_things_set_out()
  for _ in 0..2 {
    screen.restart()
    expect screen.says("! 1 × wipes missing") and screen.status() == short_and_all_out
  }
}

test "a finished list gives way to a better one, once her file has more" {
  var screen = with_heavy_things_set_out()
  more = heavy_and_short.replace("room Porch", "room Porch\n  supply rice: 1 kg, at 2 m")
  screen.restart_with(fixtures.maya + more)
  expect not screen.says("missing") and screen.status() == "2 left to set out."
}

test "a finished list also gives way after a refill, even if that screen is never left" {
  var screen = Screen.in_mayas_home("""
    room Kitchen
      supply pear: 3, at 180 cm
      supply apple: 2, at 80 cm
    activity Snack: in Kitchen
      needs 3 pear or 3 apple
    """)
  screen.carry_out("Snack", lines: 1)
  screen.choose("Snack")
  expect screen.status() == short_and_all_out

  _ = screen.press("p ")
  screen.restart()
  expect screen.lines() == ["[ ] 3 × pear"] and not screen.says("missing")
}
