// What the lists with boxes to tick have in common.
import extra/term_ui as ui
import ./look { Line }

pub fn is_toggled(help: Str) -> Bool {
  ui.is_pressed(:char(' '), help: help) or ui.is_pressed(:enter)
}

pub fn box_line(text: Str, is_ticked: Bool, is_selected: Bool) -> Line {
  (mark, style) = if is_ticked { ("[x]", look.good) } else { ("[ ]", look.strong) }
  look.headline(mark, text, style, is_selected)
}

// Returns the lines that go above a row. It has none unless it's the first of its group.
pub fn heading_lines<G: Equal>(
  row: Size,
  group_of: fn(Size) -> G,
  title_of: fn(G) -> Text,
) -> List<Line> {
  group = group_of(row)
  if row > 0 and group_of(row - 1) == group { return [] }
  title = look.unindented(title_of(group), look.heading)
  if row == 0 { [title] } else { [look.unindented(""), title] }
}
