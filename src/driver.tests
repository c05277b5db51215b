// Runs the screens with no terminal, for all the tests that press keys or read what's drawn.
import extra/term_ui as ui
import extra/tui { Frame }
import ./app { App }
import ./fixtures
import ./home { Home }
import ./look
import ./view

pub const up = "\x1b[A"
pub const down = "\x1b[B"
pub const right = "\x1b[C"
pub const left = "\x1b[D"
pub const to_top = "\x1b[H"
pub const to_end = "\x1b[F"
pub const escape = "\x1b"
pub const control_c = "\x03"

pub const all_is_well = "Everything is within reach."
pub const short_and_all_out = "Short of 1 thing. Nothing left to set out."

pub data Screen { session: ui.Session, state: App }

// The size is in columns and rows. Unless it's given, no line of a test's list wraps or scrolls.
pub fn Screen.new(
  take household: Home = fixtures.sample(),
  size: (Int, Int) = (120, 70),
) -> Screen {
  Screen.of(App.new(household), size)
}

// The text is all of her file that comes after her own lines.
pub fn Screen.in_mayas_home(text: Str) -> Screen {
  Screen.new(fixtures.parse(fixtures.maya + text))
}

pub fn Screen.of(take state: App, size: (Int, Int) = (120, 70)) -> Screen {
  Screen { session: ui.Session.new(size, look.theme), state }
}

// The keys take effect when the screen is next drawn.
pub fn Screen.type_ahead(edit self, keys: Str) { @session.send_keys(keys, uses_alt: false) }

pub fn Screen.draw(edit self) -> Picture {
  frame =
    @session.render((edit provider) => with ui.View = edit provider { view.show(edit @state) })
  Picture { frame }
}

pub fn Screen.press(edit self, keys: Str) -> Picture {
  @type_ahead(keys)
  @draw()
}

// Returns what a new run shows after these keys, at 100 by 50.
pub fn after(keys: Str, take household: Home = fixtures.sample()) -> Picture {
  var screen = Screen.new(household, (100, 50))
  screen.press(keys)
}

// Returns the keys that go to an activity, and then press this one.
pub fn on_activity(at: Int, key: Str) -> Text { "{left}{to_top}{down.repeat(at)}{key}" }

// The same, for a row of the helper's list.
pub fn on_row(row: Int, key: Str) -> Text { "{right}{to_top}{down.repeat(row)}{key}" }

pub fn Screen.choose(edit self, name: Str, key: Str = " ") {
  at = @state.household.activities.find_where(activity => activity.name == name)
    else panic("it's in the file")
  _ = @press(on_activity(at, key))
}

pub fn Screen.tick_first(edit self, rows: Size) { _ = @press(on_row(0, " {down}".repeat(rows))) }

// Chooses an activity, ticks its lines, and marks it done.
pub fn Screen.carry_out(edit self, name: Str, lines: Size) {
  @choose(name)
  expect @lines().size == lines
  @tick_first(lines)
  @choose(name, key: "d")
  expect @status() == "Choose the afternoon's activities."
}

pub fn Screen.restart(edit self) { @state = fixtures.restarted(@state) }

// Restarts once her file has been edited to this.
pub fn Screen.restart_with(edit self, file: Str) {
  @state = App.resume(fixtures.parse(file), @state.record())
}

pub fn Screen.status(edit self) -> Text { @draw().status() }

// Returns true if the panel has this text, with "; " between its lines.
pub fn Screen.says(edit self, text: Str) -> Bool { @draw().panel().join("; ").contains(text) }

// Returns the panel's lines that can be ticked.
pub fn Screen.lines(edit self) -> List<Text> { @draw().panel().filter(row => row.starts_with("[")) }

// Returns the activities that are chosen, each with its mark.
pub fn Screen.counts(edit self) -> List<Text> {
  @draw().activities().filter(row => row.starts_with("[") and not row.starts_with("[ ]"))
}

// Visits the finder, and returns its headlines.
pub fn Screen.find(edit self, query: Str) -> List<Text> {
  found = @press("f{query}").panel().filter(row => row.contains(":"))
  _ = @press(escape)
  found
}

// Visits "Put back and refill", and returns its headings and its headlines.
pub fn Screen.to_put_back(edit self) -> List<Text> {
  rows = @press("p").panel()
  _ = @press(escape)
  rows.filter(row => not row.starts_with("From ") and not row.starts_with("To "))
}

// What's on the screen at one moment.
pub data Picture { frame: Frame }

pub fn Picture.text(self) -> Text { @frame.text() }

pub fn Picture.highlighted(self) -> Text { ui.highlighted_text(@frame) }

// Returns the line under the panels, if the help takes only one.
pub fn Picture.status(self) -> Text { @text().lines().last_items(2)[0].trim() }

// Returns every line inside the panel that's last, or furthest right.
fn Picture.last_panel(self) -> List<Text> {
  var lines = List<Text>()
  for line in @text().lines() {
    if line.starts_with("╭") { lines.clear() }
    if not line.starts_with("│") { continue }
    inside = line.trim_suffix("│").split_text("│").last() else panic("a split has a part")
    lines.push(without_scrollbar(inside))
  }

  lines
}

// Returns that panel's lines as they're spaced, without the blank ones or the finder's rule.
pub fn Picture.spaced_panel(self) -> List<Text> {
  @last_panel().filter(line => not line.is_empty() and not is_rule(line))
}

pub fn Picture.panel(self) -> List<Text> { @spaced_panel().map(line => single_spaced(line)) }

// This is the same wherever the lines wrap.
pub fn Picture.panel_words(self) -> Text { @panel().join(" ") }

// Returns the part of the panel that scrolls, with its blank lines.
pub fn Picture.list_lines(self) -> List<Text> {
  lines = @last_panel()
  start = if lines.find_where(line => is_rule(line)) is some(rule) { rule + 1 } else { 0 }
  lines[start..].map(line => single_spaced(line))
}

// Returns the lines inside the first panel.
pub fn Picture.activities(self) -> List<Text> {
  var lines = List<Text>()
  for line in @text().lines() {
    if line.starts_with("╰") { break }
    if line.split_text("│").get(1) is some(inside) { lines.push(without_scrollbar(inside)) }
  }

  lines
}

fn without_scrollbar(line: Str) -> Text { line.replace("┃", "").trim() }

fn is_rule(line: Str) -> Bool { line.starts_with("─") }

fn single_spaced(line: Str) -> Text { line.words().list().join(" ") }
