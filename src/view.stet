// Chooses the screen, and has the keys that lead from one to another.
import extra/term_ui as ui
import ./app { App }
import ./finder_view
import ./look
import ./plan_view
import ./put_back_view

pub fn show(edit app: App) {
  // A small screen has no line to spare, so this takes the title's.
  if app.save_failure is some(reason) {
    ui.label(" Can't save the record: {reason}", style: look.bad)
  } else {
    ui.label(" Within reach today, for {app.household.person.name}", style: look.strong)
  }

  if app.finder is some(finder) {
    finder_view.show(edit app, finder)
  } else if app.put_back is some(put_back) {
    put_back_view.show(edit app, put_back)
  } else {
    plan_view.show(edit app)
    if ui.is_pressed(:char('f'), help: "find") or ui.is_pressed(:char('/')) {
      app.is_in_list = ui.has_focus("rows")
      app.find("")
    }

    if ui.is_pressed(:char('p'), help: "put back") {
      app.is_in_list = ui.has_focus("rows")
      app.open_put_back()
    }
  }

  if app.finder is none and ui.is_pressed(:char('q'), help: "quit") { ui.quit() }

  ui.key_help()
}
