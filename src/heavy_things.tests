// Reads the helper's list in homes where several rooms need something that she can't lift.
import ./app { App }
import ./driver { Screen, all_is_well }
import ./fixtures

// The lines under each place, and what each activity needs. Either can have several, split by ";".
data Case {
  on_table: Text = "",
  on_mat: Text = "",
  on_counter: Text = "",
  on_shelf: Text = "",
  feed: Text = "",
  play: Text = "",
  bath: Text = "",
  snack: Text = "",
}

fn under(start: Str, lines: Str) -> Text {
  lines.split(';')
    .filter(line => not line.is_empty())
    .map(line => "\n    {start}{line.trim()}")
    .join("")
}

// Starts the program, and chooses each activity that needs something.
fn start(case: Case) -> App {
  var state = App.new(
    fixtures.parse(
      fixtures.maya + """
        room Kitchen
          place Table: at 70 cm, set out here{under("", case.on_table)}
        room Nursery
          place Mat: at 70 cm, set out here{under("", case.on_mat)}
        room Bathroom
          place Counter: at 70 cm, set out here{under("", case.on_counter)}
        room Store
          place Shelf: at 180 cm{under("", case.on_shelf)}
        activity Feed: in Kitchen{under("needs ", case.feed)}
        activity Play: in Nursery{under("needs ", case.play)}
        activity Bath: in Bathroom{under("needs ", case.bath)}
        activity Snack: in Kitchen{under("needs ", case.snack)}
        """
    )
  )
  for at, needs in [case.feed, case.play, case.bath, case.snack] {
    if not needs.is_empty() { state.toggle_activity(at) }
  }

  state
}

fn rows(state: App) -> List<Text> { fixtures.row_texts(state.listed_home, state.list) }

fn status(take state: App) -> Text {
  var screen = Screen.of(state)
  screen.draw().status()
}

const nappy_box = "supply nappies: 80, weighs 3 kg"
const two_seats = "thing seat: 2, weighs 4 kg"
const from_shelf = "From Store › Shelf"
const put_down = "Maya can't lift it, so put it right where it's used."

test "a heavy supply is divided between the rooms that use it" {
  var state = start(Case { on_shelf: nappy_box, feed: "1 nappies", play: "2 nappies" })
  expect rows(state) == [
    "1 × nappies; {from_shelf}; To Kitchen; For Feed; {put_down}",
    "2 × nappies; {from_shelf}; To Nursery; For Play; {put_down}",
  ]

  state.toggle_tick(0)
  expect status(state) == "1 left to set out."
  state.toggle_tick(1)
  expect status(state) == all_is_well
}

test "what she can carry counts toward the first activities, and the last room goes short" {
  case = Case {
    on_table: "supply nappies: 2",
    on_shelf: nappy_box,
    feed: "1 nappies",
    play: "3 nappies",
    bath: "2 nappies",
  }

  rest = "6 in all, 2 within reach"
  expect rows(start(case)) == [
    "2 × nappies; {from_shelf}; To Nursery; For Play: {rest}; {put_down}",
    "2 × nappies; {from_shelf}; To Bathroom; For Bath: {rest}; {put_down}",
  ]

  expect rows(start(Case { ..case, on_shelf: "supply nappies: 3, weighs 3 kg" })) == [
    "1 × nappies missing; For Feed, Play, Bath: {rest}",
    "2 × nappies; {from_shelf}; To Nursery; For Play: {rest}; {put_down}",
    "1 × nappies; {from_shelf}; To Bathroom; For Bath: {rest}; {put_down}",
  ]
}

test "each room keeps the heavy one that it has, and it isn't asked for again" {
  bouncer = "thing bouncer: weighs 4 kg"
  var state = start(Case { on_table: bouncer, on_mat: bouncer, feed: "bouncer", play: "bouncer" })
  for_feed = "bouncer; From Kitchen › Table; To Kitchen; For Feed; {put_down}"
  for_play = "bouncer; From Nursery › Mat; To Nursery; For Play; {put_down}"
  expect rows(state) == [for_feed, for_play]

  state.toggle_activity(0)
  expect rows(state) == [for_play]

  state.toggle_tick(0)
  state.toggle_activity(0)
  expect rows(state) == [for_feed]
  expect state.ticked.is_empty()
}

test "with too few to go round, the warning names just the room that's left without" {
  var state = start(Case { on_shelf: two_seats, feed: "seat", play: "seat", bath: "seat" })
  warnings = "{put_down}; It's also needed in Bathroom, and Maya can't move it."
  expect rows(state) == [
    "seat; {from_shelf}; To Kitchen; For Feed; {warnings}",
    "seat; {from_shelf}; To Nursery; For Play; {warnings}",
  ]

  for row in 0..2 { state.toggle_tick(row) }
  expect status(state) == "All set out, but something heavy is needed in two rooms."
}

test "a reusable thing that she can carry counts in every room" {
  var state = start(Case {
    on_table: "thing seat",
    on_shelf: two_seats,
    feed: "2 seat",
    play: "2 seat",
    bath: "seat",
  })

  expect rows(state) == [
    "seat; {from_shelf}; To Kitchen; For Feed: 2 in all, 1 within reach; {put_down}",
    "seat; {from_shelf}; To Nursery; For Play: 2 in all, 1 within reach; {put_down}",
  ]

  for row in 0..2 { state.toggle_tick(row) }
  expect status(state) == all_is_well
}

test "an entry's lines are in the order of the rooms, whichever is served first" {
  expect rows(start(Case { on_shelf: two_seats, play: "seat", snack: "2 seat" })) == [
    "seat; {from_shelf}; To Kitchen; For Snack; {put_down}",
    "seat; {from_shelf}; To Nursery; For Play; {put_down}; "
      + "It's also needed in Kitchen, and Maya can't move it.",
  ]
}

test "an earlier room doesn't take a later room's own, unless there's no other" {
  case = Case { on_mat: "thing seat: weighs 4 kg", feed: "seat", play: "seat" }
  expect rows(start(Case { ..case, on_counter: case.on_mat })) == [
    "seat; From Nursery › Mat; To Nursery; For Play; {put_down}",
    "seat; From Bathroom › Counter; To Kitchen; For Feed; {put_down}",
  ]

  expect rows(start(case)) == [
    "seat; From Nursery › Mat; To Kitchen; For Feed; {put_down}; "
      + "It's also needed in Nursery, and Maya can't move it.",
  ]
}

test "she keeps a heavy favorite if there's one for each room" {
  case = Case { on_shelf: "{two_seats}; thing cushion", feed: "seat", play: "seat or cushion" }
  expect rows(start(case)) == [
    "seat; {from_shelf}; To Kitchen; For Feed; {put_down}",
    "seat; {from_shelf}; To Nursery; For Play; {put_down}",
  ]
}

const one_seat = """
  activity Feed: in Kitchen
    needs seat
  activity Play: in Nursery
    needs seat
  room Kitchen
  room Nursery
  room Store
    place Shelf: at 180 cm
      thing seat: weighs 4 kg
  """

test "a heavy seat stays in the room that wants it, and moves on when it doesn't" {
  var screen = Screen.in_mayas_home(one_seat)
  screen.choose("Play")
  screen.tick_first(1)
  screen.choose("Feed")
  expect screen.draw().panel() == [
    "Needed in two rooms",
    "! seat",
    "At Nursery",
    "For Feed, Play",
    "It's also needed in Kitchen, and Maya can't move it.",
  ]
  expect screen.status() == "All set out, but something heavy is needed in two rooms."

  screen.choose("Play")
  expect screen.lines() == ["[ ] seat"]
    and screen.says("Nursery; [ ] seat; From Nursery; To Kitchen")

  screen.tick_first(1)
  expect screen.press("p").panel() == ["Kitchen", "[ ] seat", "From Kitchen", "To Store › Shelf"]
}

test "a line that moves a heavy thing on still says that she can't open it" {
  var screen = Screen.in_mayas_home("{one_seat}, closed by strap")
  screen.carry_out("Play", lines: 1)
  screen.choose("Feed")
  expect screen.says("From Nursery") and screen.says("Maya can't open its strap")
}

test "a heavy seat that was left in the room stands in for a cushion" {
  story = "activity Story: in Nursery\n needs cushion or seat"
  var screen = Screen.in_mayas_home("{one_seat}\n    thing cushion\n{story}")
  screen.carry_out("Play", lines: 1)
  screen.choose("Story")
  expect screen.draw().panel()
    == ["Already within reach", "✓ seat", "At Nursery", "For Story (instead of cushion)"]
  expect screen.status() == all_is_well
}

test "a seat that's been moved on is still in its new room after a restart" {
  var screen = Screen.in_mayas_home("""
    room Kitchen
    room Nursery
    room Store
      thing seat: at 180 cm, weighs 4 kg, closed by strap
    activity Feed: in Kitchen
      needs seat
    activity Play: in Nursery
      needs seat
    """)
  screen.carry_out("Play", lines: 1)
  screen.choose("Feed")
  expect screen.says("[ ] seat; From Nursery; To Kitchen")

  screen.tick_first(1)
  screen.restart()
  expect screen.draw().panel() == ["Already within reach", "✓ seat", "At Kitchen", "For Feed"]
  expect screen.status() == all_is_well
  expect screen.press("p").panel() == ["Kitchen", "[ ] seat", "From Kitchen", "To Store"]
}
