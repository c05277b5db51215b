// Runs the screens with no terminal, for all the tests that press keys or read what's drawn.
import extra/term_ui as ui
import extra/tui { Frame }
import ./app { App }
import ./fixtures
import ./home { Home }
import ./look
import ./view

pub const up = "\x1b[A"
pub const down = "\x1b[B"
pub const right = "\x1b[C"
pub const left = "\x1b[D"
pub const to_top = "\x1b[H"
pub const to_end = "\x1b[F"
pub const escape = "\x1b"
pub const control_c = "\x03"

pub data Screen { session: ui.Session, state: App }

// The size is in columns and rows. Unless it's given, no line of a test's list wraps or scrolls.
pub fn Screen.new(
  take household: Home = fixtures.sample(),
  size: (Int, Int) = (120, 70),
) -> Screen {
  Screen.of(App.new(household), size)
}

pub fn Screen.of(take state: App, size: (Int, Int) = (120, 70)) -> Screen {
  Screen { session: ui.Session.new(size, look.theme), state }
}

// The keys take effect when the screen is next drawn.
pub fn Screen.type_ahead(edit self, keys: Str) { @session.send_keys(keys, uses_alt: false) }

pub fn Screen.draw(edit self) -> Picture {
  frame =
    @session.render((edit provider) => with ui.View = edit provider { view.show(edit @state) })
  Picture { frame }
}

pub fn Screen.press(edit self, keys: Str) -> Picture {
  @type_ahead(keys)
  @draw()
}

// What's on the screen at one moment.
pub data Picture { frame: Frame }

pub fn Picture.text(self) -> Text { @frame.text() }

pub fn Picture.highlighted(self) -> Text { ui.highlighted_text(@frame) }

// Returns the line under the panels, if the help takes only one.
pub fn Picture.status(self) -> Text { @text().lines().last_items(2)[0].trim() }

// Returns every line inside the panel that's last, or furthest right.
fn Picture.last_panel(self) -> List<Text> {
  var lines = List<Text>()
  for line in @text().lines() {
    if line.starts_with("╭") { lines.clear() }
    if not line.starts_with("│") { continue }
    inside = line.trim_suffix("│").split_text("│").last() else panic("a split has a part")
    lines.push(without_scrollbar(inside))
  }

  lines
}

// Returns that panel's lines as they're spaced, without the blank ones or the finder's rule.
pub fn Picture.spaced_panel(self) -> List<Text> {
  @last_panel().filter(line => not line.is_empty() and not is_rule(line))
}

pub fn Picture.panel(self) -> List<Text> { @spaced_panel().map(line => single_spaced(line)) }

// This is the same wherever the lines wrap.
pub fn Picture.panel_words(self) -> Text { @panel().join(" ") }

fn without_scrollbar(line: Str) -> Text { line.replace("┃", "").trim() }

fn is_rule(line: Str) -> Bool { line.starts_with("─") }

fn single_spaced(line: Str) -> Text { line.words().list().join(" ") }
