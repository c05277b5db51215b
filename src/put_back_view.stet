// The screen that lists what's out and what's used up, for the helper to put back and refill.
import extra/term_ui as ui
import ./app { App, PutBack }
import ./home { Home }
import ./ledger { Lot }
import ./look { Line }
import ./row_text
import ./tall_list
import ./wording

pub fn show(edit app: App, put_back: PutBack) {
  ui.panel("Put back and refill", height: :fill, padding: (1, 0), () => {
    if put_back.lots.is_empty() { ui.text("There's nothing to put back or refill.") }

    cursor = tall_list.show("lots", put_back.lots.size, put_back.cursor, row => {
      row_lines(app.household, put_back, row)
    })

    app.select_lot(cursor)
    if ui.is_pressed(:char(' '), help: "tick") or ui.is_pressed(:enter) {
      app.toggle_lot(cursor.row)
    }
  })

  if ui.is_pressed(:escape, help: "back") { app.close_put_back() }
}

fn heading(household: Home, lot: Lot) -> Text {
  if lot.whereabouts is :out(room) { household.rooms[room].name } else { "Used up" }
}

fn row_lines(household: Home, put_back: PutBack, row: Size) -> List<Line> {
  var lines = List<Line>()
  lot = put_back.lots[row]
  if row == 0 or put_back.lots[row - 1].whereabouts != lot.whereabouts {
    if row > 0 { lines.push(look.unindented("")) }
    lines.push(look.unindented(heading(household, lot), look.heading))
  }

  thing = household.things[lot.thing]
  (mark, style) = if put_back.ticked.has(row) { ("[x]", look.good) } else { ("[ ]", look.strong) }
  is_selected = row == put_back.cursor.row
  lines.push(look.headline(mark, wording.quantity(thing, lot.amount), style, is_selected))

  stash = thing.stashes[lot.entry]
  if lot.whereabouts is :out(room) {
    lines.push(look.labeled_note("From", row_text.spot(household, stash, room)))
    lines.push(look.labeled_note("To", wording.path(stash.around)))
  } else {
    lines.push(look.labeled_note("From", wording.path(stash.around)))
  }

  lines
}
