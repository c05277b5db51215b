// Reads the list for a need that's short whichever choice it takes.
import ./driver { Screen, short_and_all_out }

test "a need that's short either way keeps what was set out for it" {
  var screen = Screen.in_mayas_home("""
    room Kitchen
      place Shelf: at 180 cm
        supply pear: 1
        supply apple: 4
    activity Lunch: in Kitchen
      needs 2 apple
    activity Snack: in Kitchen
      needs 3 pear or 3 apple
    """)
  screen.choose("Lunch")
  screen.choose("Snack")
  expect screen.lines() == ["[ ] 4 × apple"]

  screen.tick_first(2)  // The first row is what's missing.
  expect screen.says("! 1 × apple missing") and screen.status() == short_and_all_out

  screen.restart()
  expect screen.says("! 1 × apple missing") and screen.status() == short_and_all_out

  screen.choose("Lunch", key: "d")
  expect screen.says("! 1 × apple missing") and screen.status() == short_and_all_out

  screen.choose("Snack", key: "d")
  expect screen.to_put_back() == ["Used up", "[ ] 4 × apple"]
}

test "the choice that goes furthest wins, and then the one that needs no fetching" {
  (pears, apples, missing, lines): (Str, Str, Str, List<Text>) = each(
    ("1, at 180 cm", "5, at 180 cm", "1 × apple", ["[ ] 5 × apple"]),
    ("5, at 180 cm", "1, at 80 cm", "1 × pear", ["[ ] 5 × pear"]),
    ("4, at 180 cm", "4, at 80 cm", "2 × apple", []),
    ("4, at 180 cm", "4, at 180 cm", "2 × pear", ["[ ] 4 × pear"]),
  )
  var screen = Screen.in_mayas_home("""
    room Kitchen
      supply pear: {pears}
      supply apple: {apples}
    activity Snack: in Kitchen
      needs 2 pear or 2 apple
    """)
  screen.choose("Snack", key: "+++")
  expect screen.says("! {missing} missing") and screen.lines() == lines
}
