// The main screen: the activities to choose from, and the helper's list for those that are chosen.
import extra/term_ui as ui
import ./app { App }
import ./look { Line }
import ./row_text
import ./tall_list

// On a narrower screen, the activities go above the list.
const min_columns_side_by_side = 72

pub fn show(edit app: App) {
  ui.autofocus(if app.is_in_list { "rows" } else { "activities" })
  ui.with_size((columns, _) => if columns >= min_columns_side_by_side {
    ui.row(() => {
      activities(edit app, width: :fixed(max(28, columns / 4)), height: :fill)
      helpers_list(edit app)
    })
  } else {
    activities(edit app, width: :fill, height: :percent(33))
    helpers_list(edit app)
  })

  status(app)
}

fn activities(edit app: App, width: ui.Length, height: ui.Length) {
  ui.panel("This afternoon", width, height, padding: (1, 0), () => {
    count = app.household.activities.size
    if count == 0 { ui.text("The file has no activities yet.") }

    has_focus = ui.has_focus("activities")
    app.selected_activity = ui.list("activities", count, app.selected_activity, at => {
      mark = count_mark(app.times(at))
      is_selected = has_focus and at == app.selected_activity
      look.show([look.headline(mark, app.household.activities[at].name, look.plain, is_selected)])
    })

    if count > 0 and is_toggled("choose") { app.toggle_activity(app.selected_activity) }
    if count > 0 and (ui.is_pressed(:char('+'), help: "= more") or ui.is_pressed(:char('='))) {
      app.plan_more(app.selected_activity)
    }

    if ui.is_pressed(:char('-'), help: "less") { app.plan_less(app.selected_activity) }
    if ui.is_pressed(:char('d'), help: "done") { app.mark_done(app.selected_activity) }
    if ui.is_pressed(:tab, help: "to list") or ui.is_pressed(:right) { ui.focus("rows") }
  })
}

fn count_mark(times: Int) -> Text {
  match times {
    0 => "[ ]"
    1 => "[x]"
    else => "[{times}]"
  }
}

fn is_toggled(help: Str) -> Bool {
  ui.is_pressed(:char(' '), help: help) or ui.is_pressed(:enter)
}

fn helpers_list(edit app: App) {
  ui.panel("Before the helper leaves", width: :fill, height: :fill, padding: (1, 0), () => {
    if app.chosen.is_empty() and app.forgotten.is_empty() {
      ui.text("What to set out will be listed here, room by room.")
    }

    if not app.list.planned.is_best {
      ui.text("There were too many substitutes to compare, so a better list may exist.")
    }

    has_focus = ui.has_focus("rows")
    count = max(app.list.row_count(), if app.forgotten.is_empty() { 0 } else { 1 })
    app.cursor = tall_list.show("rows", count, app.cursor, at => {
      // This is part of the first row, so that it can be scrolled through however long it is.
      var lines = if at == 0 { forgotten_lines(app.forgotten) } else { List<Line>() }
      if app.list.row_count() > 0 {
        lines += row_lines(app, at, has_focus and at == app.cursor.row)
      }

      lines
    })

    if is_toggled("tick") { app.toggle_tick(app.cursor.row) }
    if ui.is_pressed(:tab, help: "to the activities") or ui.is_pressed(:left) {
      ui.focus("activities")
    }
  })
}

fn forgotten_lines(forgotten: [Text]) -> List<Line> {
  if forgotten.is_empty() { return [] }
  [look.unindented("Forgotten, since the file changed", look.heading)]
    + forgotten.map(what => look.note(what, look.caution))
    + [look.unindented("")]
}

fn row_lines(app: App, at: Size, is_selected: Bool) -> List<Line> {
  var lines = List<Line>()
  row = app.list.row(at) else panic("the list only asks for rows that it has")
  heading = row_text.heading(app.listed_home, row)
  if at == 0
      or app.list.row(at - 1).map(above => row_text.heading(app.listed_home, above)) != heading {
    if at > 0 { lines.push(look.unindented("")) }
    lines.push(look.unindented(heading, look.heading))
  }

  (mark, style) = match row {
    :shortage(_) => (" ! ", look.bad)
    :stranded(_) => (" ! ", look.caution)
    :errand(errand) if app.ticked.has(errand) => ("[x]", look.good)
    :errand(_) => ("[ ]", look.strong)
    :ready(_) => (" ✓ ", look.good)
  }

  text = row_text.describe(app.listed_home, app.list, row)
  lines.push(look.headline(mark, text.headline, style, is_selected))
  for (label, note) in text.notes { lines.push(look.labeled_note(label, note)) }
  for warning in text.warnings { lines.push(look.note(warning, look.caution)) }
  lines
}

// This stays in sight however long the list is, and never says that all is well if it isn't.
fn status(app: App) {
  (message, style) = match app.status() {
    :nothing_chosen => ("Choose the afternoon's activities.", look.plain)
    :short(things, left) =>
      ("Short of {things.with_noun("thing", "things")}. {to_do(left)}", look.bad)
    :to_do(left) => (to_do(left), look.caution)
    :stranded => ("All set out, but something heavy is needed in two rooms.", look.caution)
    :all_within_reach => ("Everything is within reach.", look.good)
  }

  ui.row(padding: (1, 0), () => ui.text(message, style, width: :fill))
}

fn to_do(left: Size) -> Text {
  if left == 0 { "Nothing left to set out." } else { "{left} left to set out." }
}
