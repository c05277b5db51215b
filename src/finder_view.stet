// The screen on which anyone can type an item to see where it lives.
import extra/term_ui as ui
import ./app { App, Finder }
import ./home { Home }
import ./ledger { Lot }
import ./look { Line }
import ./reach
import ./row_text
import ./tall_list
import ./wording

pub fn show(edit app: App, finder: Finder) {
  ui.panel("Where is it?", height: :fill, padding: (1, 0), () => {
    var query = finder.query
    _ = ui.text_input("query", edit query, placeholder: "Type a thing or a place")
    ui.separator()
    if finder.hits.is_empty() { ui.text("Nothing in the file has a name like that.") }

    cursor = tall_list.show("hits", finder.hits.size, finder.cursor, takes_focus: false, row => {
      hit_lines(app.household, finder.hits[row], row == finder.cursor.row)
    })

    app.select_hit(cursor)
    if query != finder.query { app.find(query) }
  })

  if ui.is_pressed(:escape, help: "back") { app.close_finder() }
}

fn hit_lines(household: Home, hit: Lot, is_selected: Bool) -> List<Line> {
  thing = household.things[hit.thing]
  stash = thing.stashes[hit.entry]
  what = wording.quantity(thing, hit.amount)
  if hit.whereabouts is :out(room) {
    return [
      look.headline(" ✓", "{what}: set out", look.good, is_selected),
      look.note(row_text.spot(household, stash, room)),
    ]
  }

  obstacle = reach.obstacle(household.person, stash)
  headline = if hit.amount == 0 {
    look.headline(" !", "{thing.name}: none left here", look.bad, is_selected)
  } else if obstacle is none {
    look.headline(" ✓", "{what}: within reach", look.good, is_selected)
  } else {
    look.headline(" ✗", "{what}: needs a helper", look.caution, is_selected)
  }

  var lines: List<Line> = [headline, look.note(wording.path(stash.around))]
  if obstacle is some(found) { lines.push(look.note(wording.obstacle(found))) }
  lines
}
