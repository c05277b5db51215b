// Checks that everything can be read on a screen whose panels are shorter than their rows.
import random
import ./app { App }
import ./drawn_homes
import ./driver { Picture, Screen, down, escape, to_end, to_top, up }
import ./fixtures
import ./home { Home }

const to_bottle_feed_list = "{down}{down} \t"
const cap_warning = "Maya can't open its childproof cap, so get it ready to use."

test "Down shows a warning at the end of a tall row, and Space still ticks that row" {
  var screen = Screen.new(size: (40, 14)), picture = screen.press(to_bottle_feed_list)
  for _ in 0..14 {
    if picture.list_lines().join(" ").contains(cap_warning) { break }
    picture = screen.press(down)
    expect not picture.highlighted().contains("formula")
  }

  expect screen.press(" ").list_lines().join(" ").contains(cap_warning)
  expect screen.press(up.repeat(14)).list_lines().has("[x] 1 dose of vitamin drops")
  expect screen.state.ticked.size == 1
}

test "a scrolled row is back at its top after Home, a new choice or a larger screen" {
  var screen = Screen.new(size: (40, 14))
  expect screen.press(to_bottle_feed_list + down).list_lines().first() != "Bathroom"
  keys = each(to_top, "\t  \t", "")
  if keys.is_empty() { screen.session.resize((40, 30)) }
  expect screen.press(keys).list_lines().first() == "Bathroom"
}

test "a row that fits takes one key, and a tall row doesn't take the activities' keys" {
  var screen = Screen.new(size: (40, 20))
  expect screen.press(to_bottle_feed_list + down).highlighted().contains("formula")
  expect screen.press(up).highlighted().contains("vitamin drops")

  screen.session.resize((40, 14))
  expect screen.press("\t{down}").highlighted().contains("Afternoon snack")
}

// Leaves out the spaces, so that it doesn't matter where lines wrap.
fn letters(picture: Picture, is_backward: Bool) -> List<u8> {
  found = picture.list_lines().join("").replace(" ", "").into_bytes()
  if is_backward { found.reversed() } else { found }
}

// Presses the key until all that `whole` shows has been seen, in order and with no gap.
fn expect_to_read(edit screen: Screen, whole: Picture, key: Str) {
  all = letters(whole, key == up)
  var seen = 0, picture = screen.draw()
  for _ in 0..2 * whole.list_lines().count(line => not line.is_empty()) {
    shown = letters(picture, key == up)
    for start in max(seen - shown.size, 0)..=seen {
      if all[start..].starts_with(shown) { seen = start + shown.size }
    }

    if seen == all.size { break }
    picture = screen.press(key)
  }

  expect seen == all.size
}

type Columns = Int where 30 <= it <= 90
type Rows = Int where 12 <= it <= 20

test "Down and Up each show all of the list, and all that the finder finds, on any small screen" (
  seed: Int,
  columns: Columns,
  rows: Rows,
) {
  household = fixtures.parse(drawn_homes.draw(seed).text())

  // The finder has the screen to itself, so it takes a shorter one to cut off its rows.
  (keys, height) = each((" {down} \t", Int(rows)), ("f{household.things[0].name}", rows - 5))
  var tall = Screen.new(household, (columns, 300)), small = Screen.new(household, (columns, height))
  whole = tall.press(keys)
  _ = small.press(keys)
  expect_to_read(edit small, whole, down)
  expect_to_read(edit small, whole, up)
}

test "Down and Up each show all that there is to put back, at 40 by 14" {
  name = each("Bottom shelf", "Shelf that's a long way down. ".repeat(12)[..])
  household = fixtures.parse(fixtures.sample_with([(14, ["place {name}: at 15 cm"])]))
  var tall = Screen.new(household, (40, 300)), small = Screen.new(household, (40, 14))
  small.state.toggle_activity(0)
  for row in 0..3 { small.state.toggle_tick(row) }

  small.state.mark_done(0)
  tall.state = small.state
  whole = tall.press("p")
  expect whole.list_lines().has("[ ] baby tub") and whole.list_lines().has("Used up")
  expect small.press("p").text().contains("Put back and refill")
  expect_to_read(edit small, whole, down)
  expect_to_read(edit small, whole, up)
}

test "all that was forgotten can be read at 40 by 14, even with nothing chosen" {
  var state = App.new(fixtures.sample())
  for activity in 0..6 { state.toggle_activity(activity) }
  fixtures.tick_all(edit state)

  var tall = Screen.new(size: (40, 300)), small = Screen.new(size: (40, 14))
  small.state = App.resume(fixtures.parse(fixtures.two_rooms), state.record())
  tall.state = small.state
  whole = tall.press("\t")
  expect whole.list_lines().has("Baby's bath")
    and whole.list_lines().has("formula (out in Kitchen)")
  _ = small.press("\t")
  expect_to_read(edit small, whole, down)
}

test "the help names the keys for counts, in one line of 80 columns or two of 40" {
  (columns, rows) = each((80, 1), (40, 2))
  var screen = Screen.new(size: (columns, 14))
  help = screen.draw().text().lines().last_items(rows).join(" ").words().list().join(" ")
  expect help == "space choose + = more - less d done tab to list f find p put back q quit"
}

test "the activities are above the list at 71 columns, and beside it at 72" {
  (columns, is_beside, in_sight) = each((71, false, 4), (72, true, 6))
  var screen = Screen.new(size: (columns, 24))
  picture = screen.draw()
  top = picture.text().lines()[1]
  expect top.contains("This afternoon") and top.contains("Before the helper leaves") == is_beside
  expect picture.activities().count(line => line.starts_with("[ ]")) == in_sight
}

test "a failed save hides none of the activities or the list at 40 by 14" {
  var screen = Screen.new(size: (40, 14))
  before = screen.press(" ").text()
  screen.state.save_failure = "no such file or folder"
  after = screen.draw().text()
  expect after.contains("Can't save the record") and after.cut('\n').1 == before.cut('\n').1
}

test "at 40 by 14, the selected activity and its count stay in sight under a long status" {
  var screen = Screen.new(size: (40, 14))
  chosen = screen.press("{down.repeat(3)} ").text()
  expect chosen.contains("[x] Afternoon snack")
  expect chosen.words().list().join(" ").contains("Short of 1 thing. Nothing left to set out.")
  expect screen.press("+").text().contains("[2] Afternoon snack")
  expect screen.press(down).text().contains("[ ] Floor play")
}

test "on a smaller screen, d doesn't use up supplies for an activity that's out of sight" {
  var screen = Screen.new(size: each((60, 12), (30, 14), (40, 6)))
  screen.state.toggle_activity(0)
  is_in_sight = screen.draw().text().contains("[x] Baby's bath")
  _ = screen.press("d")
  expect screen.state.chosen.is_empty() == is_in_sight
}

// Returns the selected activity's count and name, without their spaces.
fn selected(state: App) -> Text {
  at = state.selected_activity
  mark = " x23456789".char_list()[state.times(at)]
  "[{mark}]{state.household.activities[at].name}".replace(" ", "")
}

// Its activities' names take from one line to four, on a screen that's 40 wide.
fn with_long_names(take household: Home) -> Home {
  for at, edit activity in household.activities {
    activity.name += " and so on for a while yet".repeat(at % 4)
  }

  household
}

const changing_keys: List<Text> = [" ", "\r", "+", "=", "-", "d"]

// The last three turn the wheel over the activities, and visit the other screens.
const main_keys: List<Text> =
  changing_keys + [up, down, down, to_end, "\t", "\x1b[<65;5;3M", "f{escape}", "p{escape}"]

test "keys change an activity only while it's in sight, as it always is at 40 by 14 or more" (
  seed: Int,
) {
  var rng = random.new(seed)
  drawn = fixtures.parse(drawn_homes.draw(seed, is_mostly_heavy: true).text())
  var screen = Screen.new(each(fixtures.sample(), drawn, with_long_names(drawn)), (40, 14))
  for _ in 0..10 {
    (columns, rows) = match rng.below(3) {
      0 => (40, 14)
      1 => (rng.between(40, 90), rng.between(14, 18))
      else => (rng.between(1, 90), rng.between(1, 14))
    }

    screen.session.resize((columns, rows))
    var picture = screen.draw()
    for _ in 0..4 {
      is_in_sight = picture.activities().join("").replace(" ", "").contains(selected(screen.state))
      expect is_in_sight or columns < 40 or rows < 14

      (before, at) = (screen.state.chosen, screen.state.selected_activity)
      key = main_keys[rng.below(main_keys.size)]
      is_choosing = key is " " | "\r" and screen.session.focused_name() == "activities"
      picture = screen.press(key)
      for other in 0..screen.state.household.activities.size {
        is_changed = screen.state.chosen.get(other) != before.get(other)
        expect not is_changed or (other == at and is_in_sight)
      }

      if is_choosing and columns >= 40 and rows >= 14 { expect screen.state.chosen != before }
    }
  }
}

test "at 40 by 14, even the longest name and the longest notices leave both panels usable" {
  var household = fixtures.crowded(2)
  name = each("Job", "Job that goes on".repeat(30)[..])
  household.activities[1].name = name
  var tall = Screen.new(household, (40, 300)), small = Screen.new(household, (40, 14))
  for _ in 0..9 {
    for job in 0..4 { small.state.plan_more(job) }
  }

  tall.state = small.state
  expect small.press(down).text().contains("[9] Job") and small.state.selected_activity == 1
  expect small.press("-").text().contains("[8] Job")

  whole = tall.press("{down}-\t")
  expect small.press("\t").text().contains("[8] Job") and not small.state.list.planned.is_best
  expect small.draw().text().contains("There were too many substitutes")
  var seen = Set<Text>()
  for _ in 0..whole.list_lines().size { seen.extend(small.press(down).list_lines()) }
  expect whole.list_lines().filter(line => line.starts_with("[")).all(line => seen.has(line))
}

test "Down and Up each show all of the list at 40 by 14, however much a name takes" (seed: Int) {
  household = with_long_names(fixtures.parse(drawn_homes.draw(seed).text()))
  var tall = Screen.new(household, (40, 300)), small = Screen.new(household, (40, 14))
  keys = "{down.repeat(each(1..4))} \t"
  whole = tall.press(keys)
  _ = small.press(keys)
  expect_to_read(edit small, whole, down)
  expect_to_read(edit small, whole, up)
}

test "keys that are typed ahead of the screen change no more than if they're typed slowly" (
  seed: Int,
) {
  var rng = random.new(seed)
  size = (rng.between(20, 60), rng.between(5, 12))
  var fast = Screen.new(with_long_names(fixtures.sample()), size)
  var slow = Screen.new(fast.state.household, size)
  keys = List.filled_by(20, _ => main_keys[rng.below(main_keys.size)])
  for key in keys { _ = slow.press(key) }
  expect fast.press(keys.join("")).text() == slow.draw().text()
  expect fast.state.record() == slow.state.record()
}
