// Follows things from being set out to being used up or put back, by the keys and the screen.
import ./driver { Screen, down, escape }

test "a nappy that's already out isn't asked for again" {
  var screen = Screen.new()
  screen.choose("Nappy changes")
  screen.tick_first(1)
  expect screen.lines() == ["[x] 1 × nappies"]

  screen.choose("Baby's bath")
  expect screen.lines()
    == ["[ ] rinsing jug", "[ ] bath thermometer", "[ ] baby tub", "[ ] 1 × nappies"]
  expect screen.says("nappies; From Nursery › Wardrobe › Top shelf; To Bathroom › Counter")
  expect screen.says("4 in all, 3 within reach")
  expect screen.press("fnappies").panel() == [
    "nappies",
    "✓ 2 × nappies: within reach",
    "Nursery › Changing table › Basket",
    "✓ 1 × nappies: set out",
    "Nursery › Changing table",
    "✗ 43 × nappies: needs a helper",
    "Nursery › Wardrobe › Top shelf",
    "Top shelf is too high (180 cm)",
  ]
}

test "the finder follows a tick at once, and unticking undoes it" {
  var screen = Screen.new()
  screen.choose("Baby's bath")
  screen.tick_first(2)
  expect screen.find("thermometer")
    == ["✓ bath thermometer: set out", "! bath thermometer: none left here"]

  screen.tick_first(2)
  expect screen.find("thermometer") == ["✗ bath thermometer: needs a helper"]
}

test "supplies run out as activities are done, until they're refilled" {
  var screen = Screen.new()
  for _ in 0..4 { screen.carry_out("Bottle feed", lines: 3) }

  screen.choose("Bottle feed")
  expect screen.says("1 × clean bottle missing")
  expect screen.find("formula") == ["✗ 16 scoops of formula: needs a helper"]
  expect screen.find("vitamin") == ["✗ 56 doses of vitamin drops: needs a helper"]

  expect screen.press("p{down}{down} ").panel().has("[x] 4 × clean bottle")
  _ = screen.press(escape)
  expect not screen.says("missing") and screen.status() == "3 left to set out."
}

const from_basket = "From Nursery › Changing table › Basket"

test "an activity uses up only what she has, and nothing if it isn't chosen" {
  var screen = Screen.new()
  screen.choose("Nappy changes", key: " dd")
  expect screen.find("basket") == ["! nappies: none left here", "✓ 2 × wipes: within reach"]
  expect screen.press("p").panel()
    == ["Used up", "[ ] 2 × nappies", from_basket, "[ ] 10 × wipes", from_basket]
  _ = screen.press(escape)

  screen.choose("Nappy changes")
  screen.tick_first(1)
  screen.choose("Baby's bath", key: "d")
  expect screen.lines() == ["[x] 3 × nappies"]
  expect screen.says("2 × washcloth; At Bathroom › Vanity; For Nappy changes (instead of wipes)")
}

test "what's put back is asked for again, and what's left out isn't" {
  var screen = Screen.new()
  screen.carry_out("Baby's bath", lines: 3)
  expect screen.press("p").panel().join("\n") == """
    Bathroom
    [ ] rinsing jug
    From Bathroom › Counter
    To Bathroom › Vanity › Bottom shelf
    [ ] bath thermometer
    From Bathroom › Counter
    To Bathroom › Mirror cabinet
    [ ] baby tub
    From Bathroom
    To Bathroom › Wall hook
    Used up
    [ ] 20 ml of baby wash
    From Bathroom › Vanity
    [ ] 1 × nappies
    {from_basket}
    [ ] 1 × sleepsuit
    From Nursery › Dresser
    """

  _ = screen.press("  {down} {down.repeat(3)} {escape}")
  screen.choose("Baby's bath")
  expect screen.lines() == ["[ ] bath thermometer"]
  expect screen.find("baby wash") == ["✓ 380 ml of baby wash: within reach"]
  expect screen.find("nappies basket") == ["✓ 2 × nappies: within reach"]
}

test "leaving the put-back screen remakes the list only if a row is ticked" {
  var screen = Screen.new()
  expect screen.press("p ").panel() == ["There's nothing to put back or refill."]

  _ = screen.press(escape)
  screen.choose("Nappy changes")
  screen.tick_first(1)
  before = screen.draw().text()
  expect screen.press("p  {escape}").text() == before

  _ = screen.press("p {escape}")
  expect screen.lines() == ["[ ] 1 × nappies"] and screen.status() == "1 left to set out."
}

test "what's used up has its own heading, even after a room of that name" {
  var screen = Screen.in_mayas_home("""
    room Used up
      supply soap: 2, at 2 m
    activity Wash: in Used up
      needs 1 soap
    """)
  screen.choose("Wash", key: "++")
  screen.tick_first(1)
  screen.choose("Wash", key: "d")
  expect screen.to_put_back() == ["Used up", "[ ] 1 × soap", "Used up", "[ ] 1 × soap"]
}
