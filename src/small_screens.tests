// Checks that everything can be read on a screen whose panels are shorter than their rows.
import random
import extra/term_ui as ui
import extra/tui { Frame }
import ./app { App }
import ./drawn_homes
import ./fixtures
import ./home { Home }
import ./look
import ./view

const up = "\x1b[A"
const down = "\x1b[B"

type Screen { session: ui.Session, state: App }

fn Screen.new(size: (Int, Int), take household: Home = fixtures.sample()) -> Screen {
  Screen { session: ui.Session.new(size, look.theme), state: App.new(household) }
}

fn Screen.press(edit self, keys: Str) -> Frame {
  @session.send_keys(keys, uses_alt: false)
  @session.render((edit provider) => with ui.View = edit provider { view.show(edit @state) })
}

// Returns the words on each line of the last panel, without its border or its scrollbar.
fn panel_lines(frame: Frame) -> List<Text> {
  var lines = List<Text>()
  for line in frame.text().lines() {
    if line.starts_with("╭") or line.starts_with("│ ─") {
      lines.clear()
    } else if line.starts_with("│") {
      inside = line.trim_suffix("│").split_text("│").last() else panic("a split has a part")
      lines.push(inside.replace("┃", "").words().list().join(" "))
    }
  }

  lines
}

const to_bottle_feed_list = "{down}{down} \t"
const cap_warning = "Maya can't open its childproof cap, so get it ready to use."

test "Down shows a warning at the end of a tall row, and Space still ticks that row" {
  var screen = Screen.new((40, 14)), frame = screen.press(to_bottle_feed_list)
  for _ in 0..14 {
    if panel_lines(frame).join(" ").contains(cap_warning) { break }
    frame = screen.press(down)
    expect not ui.highlighted_text(frame).contains("formula")
  }

  expect panel_lines(screen.press(" ")).join(" ").contains(cap_warning)
  expect panel_lines(screen.press(up.repeat(14))).has("[x] 1 dose of vitamin drops")
  expect screen.state.ticked.size == 1
}

test "a scrolled row is back at its top after Home, a new choice or a larger screen" {
  var screen = Screen.new((40, 14))
  expect panel_lines(screen.press(to_bottle_feed_list + down)).first() != "Bathroom"
  keys = each("\x1b[H", "\t  \t", "")
  if keys.is_empty() { screen.session.resize((40, 30)) }
  expect panel_lines(screen.press(keys)).first() == "Bathroom"
}

test "a row that fits takes one key, and a tall row doesn't take the activities' keys" {
  var screen = Screen.new((40, 20))
  expect ui.highlighted_text(screen.press(to_bottle_feed_list + down)).contains("formula")
  expect ui.highlighted_text(screen.press(up)).contains("vitamin drops")

  screen.session.resize((40, 14))
  expect ui.highlighted_text(screen.press("\t{down}")).contains("Afternoon snack")
}

// Leaves out the spaces, so that it doesn't matter where lines wrap.
fn letters(frame: Frame, is_backward: Bool) -> List<u8> {
  found = panel_lines(frame).join("").replace(" ", "").into_bytes()
  if is_backward { found.reversed() } else { found }
}

// Presses the key until all that `whole` shows has been seen, in order and with no gap.
fn Screen.expect_to_read(edit self, whole: Frame, key: Str) {
  all = letters(whole, key == up)
  var seen = 0, frame = @press("")
  for _ in 0..2 * panel_lines(whole).count(line => not line.is_empty()) {
    shown = letters(frame, key == up)
    for start in max(seen - shown.size, 0)..=seen {
      if all[start..].starts_with(shown) { seen = start + shown.size }
    }

    if seen == all.size { break }
    frame = @press(key)
  }

  expect seen == all.size
}

type Columns = Int where 30 <= it <= 90
type Rows = Int where 12 <= it <= 20

test "Down and Up each show all of the list, and all that the finder finds, on any small screen" (
  seed: Int,
  columns: Columns,
  rows: Rows,
) {
  household = fixtures.parse(drawn_homes.draw(seed).text())

  // The finder has the screen to itself, so it takes a shorter one to cut off its rows.
  (keys, height) = each((" {down} \t", Int(rows)), ("f{household.things[0].name}", rows - 5))
  var tall = Screen.new((columns, 300), household), small = Screen.new((columns, height), household)
  whole = tall.press(keys)
  _ = small.press(keys)
  small.expect_to_read(whole, down)
  small.expect_to_read(whole, up)
}

test "Down and Up each show all that there is to put back, at 40 by 14" {
  name = each("Bottom shelf", "Shelf that's a long way down. ".repeat(12)[..])
  household = fixtures.parse(fixtures.sample_with([(14, ["place {name}: at 15 cm"])]))
  var tall = Screen.new((40, 300), household), small = Screen.new((40, 14), household)
  small.state.toggle_activity(0)
  for row in 0..3 { small.state.toggle_tick(row) }

  small.state.mark_done(0)
  tall.state = small.state
  whole = tall.press("p")
  expect panel_lines(whole).has("[ ] baby tub") and panel_lines(whole).has("Used up")
  expect small.press("p").text().contains("Put back and refill")
  small.expect_to_read(whole, down)
  small.expect_to_read(whole, up)
}

test "all that was forgotten can be read at 40 by 14, even with nothing chosen" {
  var state = App.new(fixtures.sample())
  for activity in 0..6 { state.toggle_activity(activity) }
  for row in 0..state.list.row_count() { state.toggle_tick(row) }

  var tall = Screen.new((40, 300)), small = Screen.new((40, 14))
  small.state = App.resume(fixtures.parse(fixtures.two_rooms), state.record())
  tall.state = small.state
  whole = tall.press("\t")
  expect panel_lines(whole).has("Baby's bath")
    and panel_lines(whole).has("formula (out in Kitchen)")
  _ = small.press("\t")
  small.expect_to_read(whole, down)
}

test "the help names the keys for counts, in one line of 80 columns or two of 40" {
  (columns, rows) = each((80, 1), (40, 2))
  var screen = Screen.new((columns, 14))
  help = screen.press("").text().lines().last_items(rows).join(" ").words().list().join(" ")
  expect help == "space choose + = more - less d done tab to list f find p put back q quit"
}

test "a failed save hides none of the activities or the list at 40 by 14" {
  var screen = Screen.new((40, 14))
  before = screen.press(" ").text()
  screen.state.save_failure = "no such file or folder"
  after = screen.press("").text()
  expect after.contains("Can't save the record") and after.cut('\n').1 == before.cut('\n').1
}

test "at 40 by 14, the selected activity and its count stay in sight under a long status" {
  var screen = Screen.new((40, 14))
  chosen = screen.press("{down.repeat(3)} ").text()
  expect chosen.contains("[x] Afternoon snack")
  expect chosen.words().list().join(" ").contains("Short of 1 thing. Nothing left to set out.")
  expect screen.press("+").text().contains("[2] Afternoon snack")
  expect screen.press(down).text().contains("[ ] Floor play")
}

test "on a smaller screen, d doesn't use up supplies for an activity that's out of sight" {
  var screen = Screen.new(each((60, 12), (30, 14), (40, 6)))
  screen.state.toggle_activity(0)
  is_in_sight = screen.press("").text().contains("[x] Baby's bath")
  _ = screen.press("d")
  expect screen.state.chosen.is_empty() == is_in_sight
}

// Returns what the panel of activities shows, without its spaces.
fn activity_letters(frame: Frame) -> Text {
  var found = ""
  for line in frame.text().lines() {
    if line.starts_with("╰") { break }
    found += (line.split_text("│").get(1) else "").replace("┃", "").replace(" ", "")
  }

  found
}

// Returns the selected activity's count and name, without their spaces.
fn Screen.selected(self) -> Text {
  at = @state.selected_activity
  mark = " x23456789".char_list()[@state.times(at)]
  "[{mark}]{@state.household.activities[at].name}".replace(" ", "")
}

// Its activities' names take from one line to four, on a screen that's 40 wide.
fn with_long_names(take household: Home) -> Home {
  for at, edit activity in household.activities {
    activity.name += " and so on for a while yet".repeat(at % 4)
  }

  household
}

const changing_keys: List<Text> = [" ", "\r", "+", "=", "-", "d"]

// The last three turn the wheel over the activities, and visit the other screens.
const main_keys: List<Text> =
  changing_keys + [up, down, down, "\x1b[F", "\t", "\x1b[<65;5;3M", "f\x1b", "p\x1b"]

test "keys change an activity only while it's in sight, as it always is at 40 by 14 or more" (
  seed: Int,
) {
  var rng = random.new(seed)
  drawn = fixtures.parse(drawn_homes.draw(seed, is_mostly_heavy: true).text())
  var screen = Screen.new((40, 14), each(fixtures.sample(), drawn, with_long_names(drawn)))
  for _ in 0..10 {
    (columns, rows) = match rng.below(3) {
      0 => (40, 14)
      1 => (rng.between(40, 90), rng.between(14, 18))
      else => (rng.between(1, 90), rng.between(1, 14))
    }

    screen.session.resize((columns, rows))
    var frame = screen.press("")
    for _ in 0..4 {
      is_in_sight = activity_letters(frame).contains(screen.selected())
      expect is_in_sight or columns < 40 or rows < 14

      (before, at) = (screen.state.chosen, screen.state.selected_activity)
      key = main_keys[rng.below(main_keys.size)]
      is_choosing = key is " " | "\r" and screen.session.focused_name() == "activities"
      frame = screen.press(key)
      for other in 0..screen.state.household.activities.size {
        is_changed = screen.state.chosen.get(other) != before.get(other)
        expect not is_changed or (other == at and is_in_sight)
      }

      if is_choosing and columns >= 40 and rows >= 14 { expect screen.state.chosen != before }
    }
  }
}

test "at 40 by 14, even the longest name and the longest notices leave both panels usable" {
  var household = fixtures.crowded(2)
  name = each("Job", "Job that goes on".repeat(30)[..])
  household.activities[1].name = name
  var tall = Screen.new((40, 300), household), small = Screen.new((40, 14), household)
  for _ in 0..9 {
    for job in 0..4 { small.state.plan_more(job) }
  }

  tall.state = small.state
  expect small.press(down).text().contains("[9] Job") and small.state.selected_activity == 1
  expect small.press("-").text().contains("[8] Job")

  whole = tall.press("{down}-\t")
  expect small.press("\t").text().contains("[8] Job") and not small.state.list.planned.is_best
  expect small.press("").text().contains("There were too many substitutes")
  var seen = Set<Text>()
  for _ in 0..panel_lines(whole).size { seen.extend(panel_lines(small.press(down))) }
  expect panel_lines(whole).filter(line => line.starts_with("[")).all(line => seen.has(line))
}

test "Down and Up each show all of the list at 40 by 14, however much a name takes" (seed: Int) {
  household = with_long_names(fixtures.parse(drawn_homes.draw(seed).text()))
  var tall = Screen.new((40, 300), household), small = Screen.new((40, 14), household)
  keys = "{down.repeat(each(1..4))} \t"
  whole = tall.press(keys)
  _ = small.press(keys)
  small.expect_to_read(whole, down)
  small.expect_to_read(whole, up)
}

test "keys that are typed ahead of the screen change no more than if they're typed slowly" (
  seed: Int,
) {
  var rng = random.new(seed)
  size = (rng.between(20, 60), rng.between(5, 12))
  var fast = Screen.new(size, with_long_names(fixtures.sample()))
  var slow = Screen.new(size, fast.state.household)
  keys = List.filled_by(20, _ => main_keys[rng.below(main_keys.size)])
  for key in keys { _ = slow.press(key) }
  expect fast.press(keys.join("")).text() == slow.press("").text()
  expect fast.state.record() == slow.state.record()
}
