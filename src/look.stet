// The styles and rows that the screens share. Color never says anything that words don't.
import extra/term_ui as ui
import extra/tui { Run, Style }

pub const plain = Style {}
pub const strong = Style { bold: true }
pub const heading = Style { bold: true, underline: true }
pub const good = Style { color: :green }
pub const caution = Style { color: :yellow }
pub const bad = Style { color: :red, bold: true }

// A list would highlight all of an item, with its heading and notes. `headline` marks one row.
pub const theme = ui.Theme { selection: plain, inactive_selection: plain }

// One line of a list's item. The text wraps, and stays clear of its label.
pub type Line { label: Run, indent: Size, text: Text, style: Style = plain }

// The first line of an item.
pub fn headline(mark: Str, text: Str, style: Style, is_selected: Bool) -> Line {
  Line {
    label: Run { text: mark },
    indent: 4,
    text,
    style: Style { ..style, reverse: is_selected },
  }
}

// A line that goes under a headline.
pub fn note(text: Str, style: Style = plain) -> Line { headline("", text, style, false) }

pub fn labeled_note(label: Str, text: Str) -> Line {
  Line { label: Run { text: "    {label}", style: theme.muted }, indent: 9, text }
}

pub fn unindented(text: Str, style: Style = plain) -> Line {
  Line { label: Run { text: "" }, indent: 0, text, style }
}

pub fn show(lines: [Line]) {
  for line in lines {
    if line.indent == 0 {
      ui.text(line.text, line.style)
      continue
    }

    ui.row(style: line.style, () => {
      ui.label(line.label.text, line.label.style, width: :fixed(line.indent))
      ui.text(line.text, width: :fill)
    })
  }
}

// Splits the lines where `show` would wrap them, so that each takes one row of the screen.
pub fn wrap(lines: [Line], columns: Int) -> List<Line> {
  var wrapped = List<Line>()
  for line in lines {
    if line.text.is_empty() {
      wrapped.push(line)
      continue
    }

    for at, runs in tui.wrap([Run { text: line.text }], max(columns - line.indent, 1)) {
      label = if at == 0 { line.label } else { Run { text: "" } }
      text = runs.map(run => run.text).join("")
      wrapped.push(Line { label, indent: line.indent, text: text.trim_end(), style: line.style })
    }
  }

  wrapped
}

// Returns how many rows it takes in this many columns, or none if those leave no room for its text.
pub fn Line.height(self, columns: Int) -> Size? {
  if columns > @indent { wrap([self], columns).size } else { none }
}
