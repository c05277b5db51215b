// What the lists with boxes to tick have in common.
import extra/term_ui as ui
import ./look { Line }

pub fn is_toggled(help: Str) -> Bool {
  ui.is_pressed(:char(' '), help: help) or ui.is_pressed(:enter)
}

pub fn box_line(text: Str, is_ticked: Bool, is_selected: Bool) -> Line {
  (mark, style) = if is_ticked { ("[x]", look.good) } else { ("[ ]", look.strong) }
  look.headline(mark, text, style, is_selected)
}

// Returns the lines that go above a row. It has none unless it's the first of its group.
pub fn heading_lines<G: Equal>(row: Size, heading: Str, group_of: fn(Size) -> G) -> List<Line> {
  if row == 0 { return [look.unindented(heading, look.heading)] }
  if group_of(row - 1) == group_of(row) { return [] }
  [look.unindented(""), look.unindented(heading, look.heading)]
}
