import ./checklist
import ./driver { Screen, after, down, escape, up }
import ./fixtures

test "choosing activities makes the helper's list" {
  expect after("{down} {down}{down} ").spaced_panel().first_items(8) == [
    "Not enough in the home",
    "!  1 × apple purée missing",
    "For  Afternoon snack (instead of pear purée): 2 in all, 1",
    "within reach",
    "Nursery",
    "[ ] 1 × nappies",
    "From Nursery › Wardrobe › Top shelf",
    "To   Nursery › Changing table",
  ]
}

test "a substitute that she can reach is named, with where it is" {
  expect after("{down.repeat(4)} ").spaced_panel().first_items(4) == [
    "Already within reach",
    "✓  blanket",
    "At   Living room › Sofa",
    "For  Floor play (instead of play mat)",
  ]
}

test "the helper is warned about what she can't lift or open" {
  expect after(" ").spaced_panel().has("Maya can't lift it, so put it right where it's used.")
  expect after("{down}{down} ")
    .spaced_panel()
    .has("Maya can't open its childproof cap, so get it ready to use.")
}

test "the status counts down as errands are ticked, and never hides a shortage" {
  expect after("").status() == "Choose the afternoon's activities."
  expect after(" ").status() == "3 left to set out."
  expect after(" \t {down}\r").status() == "1 left to set out."
  expect after(" \t  ").status() == "3 left to set out."
  expect after(" \t {down} {down} {down} ").status() == "Everything is within reach."
  expect after("{down.repeat(3)} \t ").status() == "Short of 1 thing. Nothing left to set out."
}

test "a new list has no ticks, and doesn't ask again for what was ticked" {
  nappies_ticked = "{down} \t \t"
  expect after("{nappies_ticked}{down} ").spaced_panel().has("✓  3 × nappies")
  expect after("{nappies_ticked}{up} ").spaced_panel().has("[ ] 1 × nappies")
  expect after("{nappies_ticked}\t \t{up} ").spaced_panel().has("[ ] 2 × nappies")
}

test "after a search, the helper is back on the same row" {
  expect after(" \t{down}fjug{escape} ").spaced_panel().has("[x] bath thermometer")
}

test "a room with no surface gives her reach, and a stranded thing isn't called fine" {
  var screen = Screen.new(fixtures.parse(fixtures.two_rooms), (120, 30))
  text = screen.press(" {down} \t {down} ").text()
  expect text.contains("To   Hall, between 0 m and 1 m high")
  expect text.contains("It's also needed in Den, and A can't move it.")
  expect text.contains("All set out, but something heavy is needed in two rooms.")
}

test "the list admits it when the search for substitutes gave up, and only then" {
  household = fixtures.sample()
  notice = "There were too many substitutes"
  expect not after(" {down}".repeat(household.activities.size), household).text().contains(notice)

  // Forty needs compete for five supplies, and she can reach only a few of each.
  var text = fixtures.person_a + "room Den\n"
  for at in 0..5 {
    text += " supply s{at}: 7, at 1 m\n supply s{at}: 99, at 2 m\n"
  }

  text += "activity Job: in Den\n"
  for need in 0..40 {
    text += " needs {[0, 1, 2].map(rank => "{1 + need % 3} s{(need + rank) % 5}").join(" or ")}\n"
  }

  expect after(" ", fixtures.parse(text)).text().contains(notice)
}

test "a home with nothing in it can be used" {
  var screen = Screen.new(fixtures.parse(fixtures.person_a), (160, 24))
  text = screen.press(" +=-d{down}\t \rfa{down}\r{escape}").text()
  expect text.contains("The file has no activities yet.")
  expect screen.state.chosen.is_empty()
}

test "any keys and clicks, on a screen of any size, leave the list matching the choice" (
  columns: u8,
  rows: u8,
  choices: List<u8>,
) {
  var screen = Screen.new(size: (columns / 2, rows / 6))
  _ = screen.draw()
  for choice in choices.first_items(40) {
    events = screen.session.active_events()
    screen.session.send_event(events[choice % events.size])
    _ = screen.draw()
    state = screen.state
    expect state.list.errands == checklist.make(state.listed_home, state.chosen).errands
    expect state.ticked.all(errand => state.list.errands.has(errand))
  }
}

const readme: [u8] = embed "../README.md"

test "the example in README.md runs as shown" {
  var screen = Screen.new(size: (80, 24))
  shown = screen.press(" ").text().lines().map(line => "    {line.trim_end()}\n").join("")
  expect readme.contains(shown)
  expect screen.press("\t {down} {down} ").status() == "Everything is within reach."
}
