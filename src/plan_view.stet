// The main screen: the activities to choose from, and the helper's list for those that are chosen.
import extra/term_ui as ui
import ./app { App }
import ./checklist { Row }
import ./look { Line }
import ./row_text
import ./tall_list
import ./tick_list { is_toggled }

// On a narrower screen, the activities go above the list.
const min_columns_side_by_side = 72

// A screen of 40 by 14 leaves this much for the panels, under the longest status.
const ample_columns = 40
const ample_rows = 9

// What a panel takes for its border and its padding.
const frame_columns = 4
const frame_rows = 2

const too_many_substitutes =
  "There were too many substitutes to compare, so a better list may exist."

pub fn show(edit app: App) {
  ui.autofocus(if app.is_in_list { "rows" } else { "activities" })
  ui.with_size((columns, rows) => {
    is_side_by_side = columns >= min_columns_side_by_side
    width = if is_side_by_side { max(28, columns / 4) } else { columns }
    wanted = rows_for_selected(app, width)
    height = if is_side_by_side { rows } else { rows_above_list(app, columns, rows, wanted) }

    // On an ample screen, only a name of several lines can lose its end.
    is_ample = columns >= ample_columns and rows >= ample_rows
    is_in_sight = is_ample or (wanted is some(needed) and needed <= height)
    if is_side_by_side {
      ui.row(() => {
        activities(edit app, :fixed(width), :fill, is_in_sight)
        helpers_list(edit app)
      })
    } else {
      activities(edit app, :fill, :fixed(height), is_in_sight)
      helpers_list(edit app)
    }
  })

  status(app)
}

// Returns how tall a panel of this width has to be to show all of the selected activity. That's
// none if it's too narrow, or there are no activities.
fn rows_for_selected(app: App, width: Size) -> Size? {
  if app.household.activities.is_empty() { return none }
  line = activity_line(app, app.selected_activity, is_selected: false)
  frame_rows + try line.height(width - frame_columns - tall_list.scrollbar_columns)
}

// The activities get a third, or more if the selected one needs it. But while the helper is in the
// list, that keeps a row to scroll through.
fn rows_above_list(app: App, columns: Size, rows: Size, wanted: Size?) -> Size {
  var spare: Int = rows
  if ui.has_focus("rows") {
    spare -= frame_rows + 1
    if not app.list.planned.is_best {
      spare -= look.wrap([look.unindented(too_many_substitutes)], columns - frame_columns).size
    }
  }

  max(rows * 33 / 100, min(wanted else frame_rows + 1, spare))
}

fn activities(edit app: App, width: ui.Length, height: ui.Length, is_in_sight: Bool) {
  ui.panel("This afternoon", width, height, padding: (1, 0), () => {
    count = app.household.activities.size
    if count == 0 { ui.text("The file has no activities yet.") }

    has_focus = ui.has_focus("activities")
    app.selected_activity = ui.list("activities", count, app.selected_activity, at => {
      look.show([activity_line(app, at, has_focus and at == app.selected_activity)])
    })

    // The keys are asked for even out of sight. Otherwise the help would shrink, and make room.
    at = app.selected_activity
    if count > 0 and is_toggled("choose") and is_in_sight { app.toggle_activity(at) }
    if count > 0 and is_more_pressed() and is_in_sight { app.plan_more(at) }
    if ui.is_pressed(:char('-'), help: "less") and is_in_sight { app.plan_less(at) }
    if ui.is_pressed(:char('d'), help: "done") and is_in_sight { app.mark_done(at) }
    if ui.is_pressed(:tab, help: "to list") or ui.is_pressed(:right) { ui.focus("rows") }
  })
}

fn activity_line(app: App, at: Size, is_selected: Bool) -> Line {
  name = app.household.activities[at].name
  look.headline(count_mark(app.times(at)), name, look.plain, is_selected)
}

fn count_mark(times: Int) -> Text {
  match times {
    0 => "[ ]"
    1 => "[x]"
    else => "[{times}]"
  }
}

fn is_more_pressed() -> Bool {
  ui.is_pressed(:char('+'), help: "= more") or ui.is_pressed(:char('='))
}

fn helpers_list(edit app: App) {
  ui.panel("Before the helper leaves", width: :fill, height: :fill, padding: (1, 0), () => {
    if app.chosen.is_empty() and app.forgotten.is_empty() {
      ui.text("What to set out will be listed here, room by room.")
    }

    if not app.list.planned.is_best { ui.text(too_many_substitutes) }

    has_focus = ui.has_focus("rows")
    app.cursor = tall_list.show_with_preface(
      "rows",
      app.list.row_count(),
      app.cursor,
      () => forgotten_lines(app.forgotten),
      at => row_lines(app, at, has_focus and at == app.cursor.row),
    )

    if is_toggled("tick") { app.toggle_tick(app.cursor.row) }
    if ui.is_pressed(:tab, help: "to the activities") or ui.is_pressed(:left) {
      ui.focus("activities")
    }
  })
}

fn forgotten_lines(forgotten: [Text]) -> List<Line> {
  if forgotten.is_empty() { return [] }
  [look.unindented("Forgotten, since the file changed", look.heading)]
    + forgotten.map(what => look.note(what, look.caution))
    + [look.unindented("")]
}

fn row_at(app: App, at: Size) -> Row {
  app.list.row(at) else panic("the list only asks for rows that it has")
}

fn heading(app: App, at: Size) -> Text { row_text.heading(app.listed_home, row_at(app, at)) }

fn row_lines(app: App, at: Size, is_selected: Bool) -> List<Line> {
  row = row_at(app, at)
  text = row_text.describe(app.listed_home, app.list, row)
  var lines = tick_list.heading_lines(at, other => heading(app, other), title => title)
  lines.push(match row {
    :shortage(_) => look.headline(" ! ", text.headline, look.bad, is_selected)
    :stranded(_) => look.headline(" ! ", text.headline, look.caution, is_selected)
    :errand(errand) => tick_list.box_line(text.headline, app.ticked.has(errand), is_selected)
    :within_reach(_) => look.headline(" ✓ ", text.headline, look.good, is_selected)
  })

  for (label, note) in text.notes { lines.push(look.labeled_note(label, note)) }
  for warning in text.warnings { lines.push(look.note(warning, look.caution)) }
  lines
}

// This stays in sight however long the list is, and never says that all is well if it isn't.
fn status(app: App) {
  (message, style) = match app.status() {
    :nothing_chosen => ("Choose the afternoon's activities.", look.plain)
    :short(things, left) =>
      ("Short of {things.with_noun("thing", "things")}. {to_do(left)}", look.bad)
    :to_do(left) => (to_do(left), look.caution)
    :stranded => ("All set out, but something heavy is needed in two rooms.", look.caution)
    :all_within_reach => ("Everything is within reach.", look.good)
  }

  ui.row(padding: (1, 0), () => ui.text(message, style, width: :fill))
}

fn to_do(left: Size) -> Text {
  if left == 0 { "Nothing left to set out." } else { "{left} left to set out." }
}
