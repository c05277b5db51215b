// A Session runs the view with no terminal.
import extra/tui { Frame }
import ./fixtures

const down = "\x1b[B"
const escape = "\x1b"

fn render(edit session: ui.Session, edit state: App) -> Frame {
  session.render((edit provider) => with ui.View = edit provider { show(edit state) })
}

// Returns the screen after these keys are typed into the sample household.
fn frame_after(keys: Str, size: (Int, Int) = (100, 50)) -> Frame {
  var state = App.new(fixtures.sample()), session = ui.Session.new(size, look.theme)
  session.send_keys(keys, uses_alt: false)
  render(edit session, edit state)
}

// Returns the rows of the panel that's furthest right, without its border or its blank rows.
fn rows_after(keys: Str) -> List<Text> {
  frame_after(keys)
    .text()
    .lines()
    .filter_map(line => Text((try line.strip_suffix("│")).split_text("│").last()?.trim() else ""))
    .filter(row => not row.is_empty() and not row.starts_with("─"))
}

test "typing an item shows where it lives, and what's in her way" {
  expect rows_after("fnappy") == [
    "nappy",
    "✓  2 × nappies: within reach",
    "Nursery › Changing table › Basket",
    "✗  44 × nappies: needs a helper",
    "Nursery › Wardrobe › Top shelf",
    "Top shelf is too high (180 cm)",
  ]
}

test "each kind of obstacle is explained" {
  (query, reason) = each(
    ("jug", "Bottom shelf is too low (15 cm)"),
    ("tub", "It is too heavy (3.2 kg)"),
    ("sling", "Blue box is hard to open (clips)"),
    ("rain", "Basement is blocked by stairs"),
  )
  expect rows_after("/{query}").last() == reason
}

test "something that has run out isn't called within reach" {
  expect rows_after("fpear") == ["pear", "!  pear purée: none left here", "Kitchen › Fridge"]
}

test "q is only a letter in the finder, and Esc leaves it" {
  expect rows_after("fq") == ["q", "Nothing in the file has a name like that."]
  expect frame_after("fq{escape}").text() == frame_after("").text()
}

test "the arrows move through the hits, and typing goes back to the first" {
  expect ui.highlighted_text(frame_after("ftowe{down}")).contains("hooded towel")
  expect ui.highlighted_text(frame_after("ftowe{down}l")).contains("hand towel")
}
