// A list whose rows may be taller than its panel. Up and Down scroll through such a row a line at a
// time, and only then go on to the next.
import extra/term_ui as ui
import extra/tui { Event }
import ./look { Line }

// The selected row, and how many of its lines have been scrolled off the top.
pub data Cursor { row: Size = 0, scrolled: Size = 0 }

// The list always has a scrollbar if one of its rows is too tall.
pub const scrollbar_columns = 1

pub fn show(
  name: Str,
  count: Size,
  take cursor: Cursor,
  takes_focus: Bool = true,
  lines_of: fn(Size) -> List<Line>,
) -> Cursor {
  ui.with_size((panel_columns, rows) => {
    columns = panel_columns - scrollbar_columns
    if count > 0 and (not takes_focus or ui.has_focus(name)) {
      ui.intercept_keys(
        event => cursor.handle(event, at => overflow(look.wrap(lines_of(at), columns), rows))
      )
    }

    row = ui.list(name, count, cursor.row, takes_focus, at => {
      if at == cursor.row and cursor.scrolled > 0 {
        lines = look.wrap(lines_of(at), columns)
        cursor.scrolled = min(cursor.scrolled, overflow(lines, rows))  // The panel may have grown.
        look.show(lines[cursor.scrolled..])
      } else {
        look.show(lines_of(at))
      }
    })

    if row != cursor.row { cursor = Cursor { row } }
  })

  cursor
}

// The same, under a preface. That scrolls with the first row, or by itself if there are no rows, so
// it can be read however long it is.
pub fn show_with_preface(
  name: Str,
  count: Size,
  take cursor: Cursor,
  preface: fn() -> List<Line>,
  lines_of: fn(Size) -> List<Line>,
) -> Cursor {
  if count == 0 {
    lines = preface()
    return show(name, if lines.is_empty() { 0 } else { 1 }, cursor, _ => lines)
  }

  show(name, count, cursor, at => if at == 0 { preface() + lines_of(at) } else { lines_of(at) })
}

fn overflow(wrapped: [Line], rows: Size) -> Size { max(wrapped.size - rows, 0) }

// Returns false to leave the event to the list.
fn Cursor.handle(edit self, event: Event, overflow_of: fn(Size) -> Size) -> Bool {
  :key(key, :plain) = event else return false
  match key {
    :down if @scrolled < overflow_of(@row) => @scrolled += 1
    :up if @scrolled > 0 => @scrolled -= 1
    :up if @row > 0 => {
      @row -= 1
      @scrolled = overflow_of(@row)
    }
    :home | :page_up => {
      @scrolled = 0
      return false
    }
    else => return false
  }

  true
}
