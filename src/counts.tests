// Plans activities more than once, by the keys and the screen.
import ./driver { Screen, all_is_well, escape }
import ./fixtures

fn with_feeds() -> Screen { Screen.new(fixtures.parse(fixtures.feeds)) }

const one_feed: List<Text> = ["[ ] 6 scoops of formula", "[ ] 1 × clean bottle"]

test "three feeds take three times the supplies, and Space drops them all" {
  var screen = with_feeds()
  screen.choose("Feed", key: "+=+")
  route = "From Kitchen › Cupboard; To Kitchen › Table; For Feed"
  expect screen.counts() == ["[3] Feed"]
  expect screen.draw().panel().join("; ")
    == "Kitchen; [ ] 18 scoops of formula; {route}; [ ] 3 × clean bottle; {route}"

  screen.choose("Feed")
  expect screen.counts().is_empty() and screen.lines().is_empty()

  screen.choose("Feed")
  expect screen.counts() == ["[x] Feed"] and screen.lines() == one_feed
}

test "d marks one time done, and uses up one time's worth" {
  var screen = with_feeds()
  screen.choose("Feed", key: "+++")
  screen.tick_first(2)
  screen.choose("Feed", key: "d")
  expect screen.counts() == ["[2] Feed"] and screen.status() == all_is_well
  expect screen.to_put_back()
    == ["Kitchen", "[ ] 12 scoops of formula", "[ ] 2 × clean bottle", "Used up"] + one_feed

  screen.choose("Feed", key: "dd")
  expect screen.counts().is_empty()
  expect screen.to_put_back() == ["Used up", "[ ] 18 scoops of formula", "[ ] 3 × clean bottle"]
}

test "a count can outrun the home, and + at 9 does nothing" {
  var screen = with_feeds()
  screen.choose("Feed", key: "+++++")
  expect screen.says("! 1 × clean bottle missing") and not screen.says("formula missing")
  expect screen.lines() == ["[ ] 30 scoops of formula", "[ ] 4 × clean bottle"]

  screen.choose("Feed", key: "++++")
  expect screen.says("! 14 scoops of formula missing") and screen.says("! 5 × clean bottle missing")
  expect screen.lines() == ["[ ] 40 scoops of formula", "[ ] 4 × clean bottle"]

  screen.tick_first(3)  // The first two rows are what's missing.
  screen.choose("Feed", key: "+")
  expect screen.counts() == ["[9] Feed"]
  expect screen.lines() == ["[x] 40 scoops of formula", "[ ] 4 × clean bottle"]
}

test "one more time asks only for the rest, and one less uses nothing up" {
  var screen = with_feeds()
  screen.choose("Feed")
  screen.tick_first(2)
  screen.choose("Feed", key: "+")
  expect screen.lines() == one_feed
  expect screen.says("For Feed: 12 scoops in all, 6 scoops within reach; [ ] 1 × clean bottle")

  screen.choose("Feed", key: "-")
  expect screen.counts() == ["[x] Feed"] and screen.status() == all_is_well

  screen.choose("Feed", key: "-")
  expect screen.counts().is_empty() and screen.to_put_back() == ["Kitchen"] + one_feed

  before = screen.draw().text()
  expect screen.press("-").text() == before
}

test "one choice meets a need for all of the times" {
  var screen = with_feeds()
  ten_wipes: List<Text> = [
    "Already within reach",
    "✓ 10 × wipes",
    "At Kitchen › Drawer",
    "For Wipe up",
  ]
  screen.choose("Wipe up", key: "++")
  expect screen.draw().panel() == ten_wipes

  screen.choose("Wipe up", key: "+")
  expect screen.says("✓ 18 × tissues; At Kitchen › Drawer; For Wipe up (instead of wipes)")
  expect screen.lines().is_empty()

  screen.choose("Wipe up", key: "d")
  expect screen.draw().panel() == ten_wipes
    and screen.to_put_back() == ["Used up", "[ ] 6 × tissues"]
}

test "after d, the time that's left goes back to her favorite if there's now enough" {
  var screen = Screen.new()
  screen.choose("Nappy changes", key: "++")
  screen.choose("Sitting outside")
  expect screen.lines().size == 3 and screen.says("✓ 2 × washcloth")

  screen.tick_first(3)
  screen.choose("Nappy changes", key: "d")
  expect screen.status() == all_is_well
  expect screen.says("✓ 10 × wipes") and not screen.says("washcloth")
  expect screen.to_put_back() == [
    "Nursery",
    "[ ] 1 × nappies",
    "Living room",
    "[ ] sun hat",
    "[ ] baby sling",
    "Used up",
    "[ ] 3 × nappies",
  ]
  expect screen.press("p").panel().last() == "From Nursery › Wardrobe › Top shelf"
}

test "each room's share of something heavy follows its counts" {
  var screen = with_feeds()
  screen.choose("Rinse", key: "++")
  screen.choose("Wash", key: "+++")
  expect screen.lines() == ["[ ] 2 l of water", "[ ] 6 l of water"]
  expect screen.says("2 l of water; From Kitchen › Cupboard; To Kitchen;")
  expect screen.says("6 l of water; From Kitchen › Cupboard; To Nursery;")

  screen.tick_first(2)
  screen.choose("Wash", key: "d")
  expect screen.status() == all_is_well
  expect screen.to_put_back().last_items(2) == ["Used up", "[ ] 2 l of water"]
}

test "a second bath uses the same jug, thermometer, tub and towel" {
  var screen = Screen.new()
  screen.choose("Baby's bath", key: "++")
  expect screen.lines() == ["[ ] rinsing jug", "[ ] bath thermometer", "[ ] baby tub"]
  expect screen.says("✓ hand towel") and screen.says("✓ 40 ml of baby wash")
  expect screen.status() == "3 left to set out."
}

test "+ and - change no count in the list or in putting back, and are typed in the finder" {
  var screen = with_feeds()
  screen.choose("Feed")
  key = each("+", "=", "-")
  expect screen.press("f{key}").panel().first() == key
  _ = screen.press(escape)
  for keys in ["", "p{key}{escape}", "\t{key}"] {
    _ = screen.press(keys)
    expect screen.counts() == ["[x] Feed"] and screen.lines() == one_feed
  }
}
