// The styles and rows that the screens share. Color never says anything that words don't.
import extra/term_ui as ui
import extra/tui { Style }

pub const plain = Style {}
pub const strong = Style { bold: true }
pub const heading = Style { bold: true, underline: true }
pub const good = Style { color: :green }
pub const caution = Style { color: :yellow }
pub const bad = Style { color: :red, bold: true }

// A list would highlight all of an item, with its heading and notes. `headline` marks one row.
pub const theme = ui.Theme { selection: plain, inactive_selection: plain }

// The first row of a list's item. The text wraps, and stays clear of its mark.
pub fn headline(mark: Str, text: Str, style: Style, is_selected: Bool) {
  ui.row(style: Style { ..style, reverse: is_selected }, () => {
    ui.label(mark, width: :fixed(4))
    ui.text(text, width: :fill)
  })
}

// A row that goes under a headline.
pub fn note(text: Str, style: Style = plain) { headline("", text, style, false) }

pub fn labeled_note(label: Str, text: Str) {
  ui.row(() => {
    ui.label("    {label}", style: ui.theme().muted, width: :fixed(9))
    ui.text(text, width: :fill)
  })
}
