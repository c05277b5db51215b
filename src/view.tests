// A Session runs the view with no terminal.
import extra/tui { Frame }
import ./checklist
import ./fixtures
import ./home { Home }

const down = "\x1b[B"
const escape = "\x1b"

fn render(edit session: ui.Session, edit state: App) -> Frame {
  session.render((edit provider) => with ui.View = edit provider { show(edit state) })
}

// Returns the screen after these keys are typed.
fn frame_after(keys: Str, household: Home = fixtures.sample()) -> Frame {
  var state = App.new(household), session = ui.Session.new((100, 50), look.theme)
  session.send_keys(keys, uses_alt: false)
  render(edit session, edit state)
}

// Returns the rows of the panel that's furthest right, without its border or its blank rows.
fn rows_after(keys: Str, household: Home = fixtures.sample()) -> List<Text> {
  frame_after(keys, household)
    .text()
    .lines()
    .filter_map(line => Text((try line.strip_suffix("│")).split_text("│").last()?.trim() else ""))
    .filter(row => not row.is_empty() and not row.starts_with("─"))
}

test "typing an item shows where it lives, and what's in her way" {
  expect rows_after("fnappy") == [
    "nappy",
    "✓  2 × nappies: within reach",
    "Nursery › Changing table › Basket",
    "✗  44 × nappies: needs a helper",
    "Nursery › Wardrobe › Top shelf",
    "Top shelf is too high (180 cm)",
  ]
}

test "each kind of obstacle is explained" {
  (query, reason) = each(
    ("jug", "Bottom shelf is too low (15 cm)"),
    ("tub", "It is too heavy (3.2 kg)"),
    ("sling", "Blue box is hard to open (clips)"),
    ("rain", "Basement is blocked by stairs"),
  )
  expect rows_after("/{query}").last() == reason
}

test "something that has run out isn't called within reach" {
  expect rows_after("fpear") == ["pear", "!  pear purée: none left here", "Kitchen › Fridge"]
}

test "q is only a letter in the finder, and Esc leaves it" {
  expect rows_after("fq") == ["q", "Nothing in the file has a name like that."]
  expect frame_after("fq{escape}").text() == frame_after("").text()
}

test "the arrows move through the hits, and typing goes back to the first" {
  expect ui.highlighted_text(frame_after("ftowe{down}")).contains("hooded towel")
  expect ui.highlighted_text(frame_after("ftowe{down}l")).contains("hand towel")
}

// Returns the line under the panels.
fn status_after(keys: Str) -> Text {
  lines = frame_after(keys).text().lines().map(line => Text(line.trim()))
  lines[lines.size - 2]
}

test "choosing activities makes the helper's list" {
  expect rows_after("{down} {down}{down} ").first_items(8) == [
    "Not enough in the home",
    "!  1 × apple purée missing",
    "For  Afternoon snack (instead of pear purée): 2 in all, 1",
    "within reach",
    "Nursery",
    "[ ] 1 × nappies",
    "From Nursery › Wardrobe › Top shelf",
    "To   Nursery › Changing table",
  ]
}

test "a substitute that she can reach is named, with where it is" {
  expect rows_after("{down.repeat(4)} ").first_items(4) == [
    "Already within reach",
    "✓  blanket",
    "At   Living room › Sofa",
    "For  Floor play (instead of play mat)",
  ]
}

test "the helper is warned about what she can't lift or open" {
  expect rows_after(" ").has("Maya can't lift it, so put it right where it's used.")
  expect rows_after("{down}{down} ")
    .has("Maya can't open its childproof cap, so get it ready to use.")
}

test "the status counts down as errands are ticked, and never hides a shortage" {
  expect status_after("") == "Choose the afternoon's activities."
  expect status_after(" ") == "3 left to set out."
  expect status_after(" \t {down}\r") == "1 left to set out."
  expect status_after(" \t  ") == "3 left to set out."
  expect status_after(" \t {down} {down} {down} ") == "Everything is within reach."
  expect status_after("{down.repeat(3)} \t ") == "Short of 1 thing. Nothing left to set out."
}

test "a new list has no ticks, and doesn't ask again for what was ticked" {
  nappies_ticked = "{down} \t \t"
  expect rows_after("{nappies_ticked}{down} ").has("✓  3 × nappies")
  expect rows_after("{nappies_ticked}\x1b[A ").has("[ ] 1 × nappies")
  expect rows_after("{nappies_ticked}\t \t\x1b[A ").has("[ ] 2 × nappies")
}

test "after a search, the helper is back on the same row" {
  expect rows_after(" \t{down}fjug{escape} ").has("[x] bath thermometer")
}

test "a room with no surface gives her reach, and a stranded thing isn't called fine" {
  var state = App.new(fixtures.parse(fixtures.two_rooms)), session = ui.Session.new((120, 30))
  session.send_keys(" {down} \t {down} ")
  text = render(edit session, edit state).text()
  expect text.contains("To   Hall, between 0 m and 1 m high")
  expect text.contains("It's also needed in Den, and A can't move it.")
  expect text.contains("All set out, but something heavy is needed in two rooms.")
}

test "the list admits it when the search for substitutes gave up, and only then" {
  household = fixtures.sample()
  notice = "There were too many substitutes"
  expect not frame_after(" {down}".repeat(household.activities.size), household)
    .text()
    .contains(notice)

  // Forty needs compete for five supplies, and she can reach only a few of each.
  var text = "person A\n reaches 0 m to 1 m\n lifts 1 kg\nroom Den\n"
  for at in 0..5 {
    text += " supply s{at}: 7, at 1 m\n supply s{at}: 99, at 2 m\n"
  }

  text += "activity Job: in Den\n"
  for need in 0..40 {
    text += " needs {[0, 1, 2].map(rank => "{1 + need % 3} s{(need + rank) % 5}").join(" or ")}\n"
  }

  expect frame_after(" ", fixtures.parse(text)).text().contains(notice)
}

test "a place's name can have \"at\" in it, with no number" {
  household = fixtures.parse(fixtures.sample_with([(32, ["place Shelf at the back: at 180 cm"])]))
  expect rows_after("{down} ", household).first_items(3)
    == ["Nursery", "[ ] 1 × nappies", "From Nursery › Wardrobe › Shelf at the back"]
}

test "a thing's name can have a number in it, and an activity's can have a time" {
  household = fixtures.parse(fixtures.sample_with([
    (29, ["supply sleepsuit: 4", "thing Flat 2 key", "thing 30 cm ruler"]),
    (79, ["activity Feed at 3 pm: in Kitchen"]),
  ]))
  expect frame_after("", household).text().contains("[ ] Feed at 3 pm")

  name = each("Flat 2 key", "30 cm ruler")
  expect rows_after("f{name}", household) == [name, "✓  {name}: within reach", "Nursery › Dresser"]
}

test "an amount of 1 is shown with the word that she wrote" {
  household = fixtures.parse(fixtures.sample_with([
    (29, ["supply sleepsuit: 4", "supply spare contact: 1 lens"]),
  ]))
  expect rows_after("fcontact", household).has("✓  1 lens of spare contact: within reach")

  feed = rows_after("{down}{down} ", household)
  expect feed.has("[ ] 1 dose of vitamin drops") and feed.has("[ ] 6 scoops of formula")
}

test "a home with nothing in it can be used" {
  var state = App.new(fixtures.parse("person A\n reaches 0 m to 1 m\n lifts 1 kg"))
  var session = ui.Session.new((160, 24))
  session.send_keys(" +=-d{down}\t \rfa{down}\r{escape}")
  expect render(edit session, edit state).text().contains("The file has no activities yet.")
  expect state.chosen.is_empty()
}

test "any keys and clicks, on a screen of any size, leave the list matching the choice" (
  columns: u8,
  rows: u8,
  choices: List<u8>,
) {
  var state = App.new(fixtures.sample()), session = ui.Session.new((columns / 2, rows / 6))
  _ = render(edit session, edit state)
  for choice in choices.first_items(40) {
    events = session.active_events()
    session.send_event(events[choice % events.size])
    _ = render(edit session, edit state)
    expect state.list.errands == checklist.make(state.listed_home, state.chosen).errands
    expect state.ticked.all(errand => state.list.errands.has(errand))
  }
}
