// reach FILE [RECORD]
//
// Reads the household's file, and shows it on the terminal until the user quits.
import cli
import io
import screen_io { ScreenIo }
import system
import terminal
import extra/term_ui as ui
import ./app { App }
import ./home_file
import ./look
import ./outline
import ./record { Record }
import ./view

// Finds things in the home that FILE describes, and lists what a helper should set out. What's
// chosen, out and used up is remembered in RECORD.
data Options { file: cli.File, record: cli.File? }

Options is cli.Cli { file as "FILE", record as "RECORD" }

// How long the program has to finish after a signal such as SIGTERM.
const time_to_stop = 5s

fn save(edit app: App, record_file: cli.File?) {
  file = record_file else return
  (app.has_changed, app.save_failure) = (false, none)
  io.save(file.path(), app.record().text()) catch e { app.save_failure = "{e.reason}" }
}

// Returns none if the file isn't a whole record.
fn load(file: cli.File) -> Record? {
  bytes = io.read(file.path()) catch io.Error { reason: :missing, .. } { return Record.empty() }
  record.read(bytes)
}

// Takes over the terminal, runs the view until it ends, and then puts the terminal back.
fn run_on_screen(edit app: App, record_file: cli.File?) -> ui.Ending {
  // Without Alt, a key that comes straight after Esc isn't lost.
  options = ui.Options { theme: look.theme, uses_alt: false }
  (ending, received) = terminal.full_screen(time_to_stop, screen => with ScreenIo = screen.io() {
    ui.run(edit app, options, (edit draft, edit provider) => with ui.View = edit provider {
      view.show(edit draft)
      if draft.has_changed { save(edit draft, record_file) }
    })
  })

  if app.save_failure is not none { save(edit app, record_file) }

  // If a signal stopped the program, it exits by that signal once main has returned.
  if received is some(signal) { Signals.exit_with_signal(signal) }
  ending
}

fn main() -> u8 {
  options = cli.read<Options>("reach") catch e { return cli.report(e) }
  file = io.read(options.file.path()) catch e { return io.report(1, "reach: {e}") }
  household = home_file.read(outline.decode(file)) catch mistake {
    message = system.unquoted_line(mistake.message)
    return io.report(1, "reach: {options.file}, line {mistake.line}: {message}")
  }

  var saved = Record.empty()
  if options.record is some(record_file) {
    found = load(record_file) catch e { return io.report(1, "reach: {e}") }
    saved = found else return io.report(1, "reach: {record_file} isn't a whole record")
  }

  var app = App.resume(household, saved)
  ending = run_on_screen(edit app, options.record) catch e {
    return io.report(1, "reach: can't use the terminal: {e}")
  }

  match ending {
    :quit => 0
    :interrupted => 130  // as a shell reports Ctrl-C
  }
}
