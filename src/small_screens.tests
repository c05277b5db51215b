// Checks that everything can be read on a screen whose panels are shorter than their rows.
import extra/term_ui as ui
import extra/tui { Frame }
import ./app { App }
import ./fixtures
import ./home { Home }
import ./look
import ./view

const up = "\x1b[A"
const down = "\x1b[B"

type Screen { session: ui.Session, state: App }

fn Screen.new(size: (Int, Int), take household: Home = fixtures.sample()) -> Screen {
  Screen { session: ui.Session.new(size, look.theme), state: App.new(household) }
}

fn Screen.press(edit self, keys: Str) -> Frame {
  @session.send_keys(keys, uses_alt: false)
  @session.render((edit provider) => with ui.View = edit provider { view.show(edit @state) })
}

// Returns the words on each line of the lowest panel, without its border or its scrollbar.
fn panel_lines(frame: Frame) -> List<Text> {
  var lines = List<Text>()
  for line in frame.text().lines() {
    if line.starts_with("╭") or line.starts_with("│ ─") {
      lines.clear()
    } else if line.starts_with("│") {
      lines.push(line.replace("│", "").replace("┃", "").words().list().join(" "))
    }
  }

  lines
}

const to_bottle_feed_list = "{down}{down} \t"
const cap_warning = "Maya can't open its childproof cap, so get it ready to use."

test "Down shows a warning at the end of a tall row, and Space still ticks that row" {
  var screen = Screen.new((40, 14)), frame = screen.press(to_bottle_feed_list)
  for _ in 0..14 {
    if panel_lines(frame).join(" ").contains(cap_warning) { break }
    frame = screen.press(down)
    expect not ui.highlighted_text(frame).contains("formula")
  }

  expect panel_lines(screen.press(" ")).join(" ").contains(cap_warning)
  expect panel_lines(screen.press(up.repeat(14))).has("[x] 1 dose of vitamin drops")
  expect screen.state.ticked.size == 1
}
