// The screen that lists what's out and what's used up, for the helper to put back and refill.
import extra/term_ui as ui
import ./app { App, PutBack }
import ./home { Home }
import ./look { Line }
import ./row_text
import ./tall_list
import ./tally { Whereabouts }
import ./tick_list
import ./wording

pub fn show(edit app: App, put_back: PutBack) {
  ui.panel("Put back and refill", height: :fill, padding: (1, 0), () => {
    if put_back.lots.is_empty() { ui.text("There's nothing to put back or refill.") }

    cursor = tall_list.show("lots", put_back.lots.size, put_back.cursor, row => {
      row_lines(app.household, put_back, row)
    })

    app.select_lot(cursor)
    if tick_list.is_toggled("tick") { app.toggle_lot(cursor.row) }
  })

  if ui.is_pressed(:escape, help: "back") { app.close_put_back() }
}

fn heading(household: Home, whereabouts: Whereabouts) -> Text {
  if whereabouts is :out(room) { household.rooms[room].name } else { "Used up" }
}

fn row_lines(household: Home, put_back: PutBack, row: Size) -> List<Line> {
  lot = put_back.lots[row]
  thing = household.things[lot.thing]
  what = wording.quantity(thing, lot.amount)
  var lines = tick_list.heading_lines(
    row,
    at => put_back.lots[at].whereabouts,
    group => heading(household, group),
  )
  lines.push(tick_list.box_line(what, put_back.ticked.has(row), row == put_back.cursor.row))

  stash = thing.stashes[lot.entry]
  if lot.whereabouts is :out(room) {
    lines.push(look.labeled_note("From", row_text.spot(household, stash, room)))
    lines.push(look.labeled_note("To", wording.path(stash.around)))
  } else {
    lines.push(look.labeled_note("From", wording.path(stash.around)))
  }

  lines
}
