// Types into the built program, PROGRAM, on a terminal of its own, and checks what it draws.
import exec
import io
import net
import settings
import tasks
import extra/tui

const sample: [u8] = embed "../sample.txt"

const ada = "person Ada\n reaches 40 cm to 130 cm\n lifts 2 kg\n"

const down = "\x1b[B"
const escape = "\x1b"

// Plays the program's output on `screen`, which is a terminal emulator, until that shows `text`.
fn wait_for(terminal: net.Conn, edit screen: tui.Pane, text: Str) {
  while not screen.frame(0).text().contains(text) {
    output = tasks.limit_waits(10s, () => terminal.next()) catch _ { none }
    _ = screen.push(output else panic("it didn't show {text}, but {screen.frame(0).text()}"))
  }
}

const start: (Str, Str) = ("", "Choose the afternoon's activities.")

// Runs the program on this file. Each step is keys to type, and text that has to appear then. With
// a record, it's killed at the end.
fn play(file: [u8], steps: [(Str, Str)], has_record: Bool = false) {
  program = settings.program("PROGRAM") else panic("PROGRAM isn't set")
  options = exec.Start {
    input: :terminal,
    output: :terminal,
    rows: 24,
    columns: 80,
    input_permit: exec.any_input(),
  }

  io.save("home.txt", file)
  started = if has_record {
    exec.start("{program} home.txt record", options)
  } else {
    exec.start("{program} home.txt", options)
  }

  :started(child) = started else panic("it didn't start")
  terminal = Exec.stream(child, :input) else panic("it has no terminal")
  var screen = tui.Pane.new(80, 24, 0)
  for (keys, text) in steps {
    terminal.add(keys.bytes)
    wait_for(terminal, edit screen, text)
  }

  if io.read("home.txt") != file { panic("it changed her file") }
  if has_record { return }  // Dropping the child kills it.

  // Read to the end, since it can't end while the terminal's buffer is full.
  terminal.add("q".bytes)
  while tasks.limit_waits(10s, () => terminal.next()) is not none {}
  if not exec.wait_for_end(child) is :exited(0) { panic("it didn't end cleanly") }
  if io.read("home.txt") != file { panic("it changed her file") }
}

// A home with 20,000 things. Its activities have 1,000 needs in all, which compete for 20 scarce
// supplies in more ways than could ever be tried.
fn mansion() -> Text {
  var text = copy ada
  for room in 0..100 {
    text += "room Room {room}\n"
    for shelf in 0..20 {
      text += " place Shelf {shelf}: at {10 * shelf} cm\n"
      for item in 0..10 { text += "  thing gadget {room}-{shelf}-{item}\n" }
    }
  }

  text += "room Pantry\n"
  for at in 0..20 {
    text += " supply s{at}: 60, at 1 m\n supply s{at}: 9000, at 2 m\n"
  }

  for activity in 0..20 {
    text += "activity Job {activity}: in Pantry\n"
    for need in 0..50 {
      choices = [need, need * 7 + activity, need * 3 + 11].map(at => "{1 + need % 4} s{at % 20}")
      text += " needs {choices.join(" or ")}\n"
    }
  }

  text
}

// A home with 20,000 heavy seats and sacks, of which each of 100 rooms needs more than it has.
fn warehouse() -> Text {
  var text = copy ada
  pair = " thing seat: at 1 m, weighs 4 kg\n supply rice: 5 kg, at 1 m\n"
  for room in 0..100 {
    text += "room Room {room}\n{pair}"
    text += "activity Job {room}: in Room {room}\n"
    text += " needs seat\n needs 3 kg of rice or seat\n".repeat(5)
  }

  text + "room Store\n{pair.repeat(9900)}"
}

fn main() {
  play(sample, [
    start,
    (" ", "3 left to set out."),
    ("\t ", "[x] rinsing jug"),
    ("fsling", "Blue box is hard to open"),
    (escape, "2 left to set out."),
  ])
  play(mansion().bytes, [
    start,
    (" {down}".repeat(20)[..], "[x] Job 19"),
    ("", "There were too many substitutes"),
    ("+".repeat(9)[..], "[9] Job 19"),
    ("d", "[8] Job 19"),
    ("-", "[7] Job 19"),
    ("fgadgte 99-19-9", "Shelf 19 is too high (190 cm)"),
    (escape, "left to set out."),
    ("fgdaget99-19-9", "Nothing in the file has a name like that."),
    (escape, "left to set out."),
    ("fgadget99-19-9 rom", "Shelf 19 is too high (190 cm)"),
    (escape, "left to set out."),
  ])

  // Each key gets its own wait, since the screen isn't drawn while more are queued.
  chosen = List.filled_by(100, job => "[x] Job {job}")
  choose = " {down}"
  to_first_tick = [start] + chosen.map(text => (choose[..], text[..])) + [("\t ", "[x] seat")]
  play(warehouse().bytes, to_first_tick)
  play(warehouse().bytes, to_first_tick, has_record: true)
  play(
    warehouse().bytes,
    [
      ("", "[x] Job 0"),
      ("+", "[2] Job 0"),
      ("d", "[x] Job 0"),
      ("d", "[ ] Job 0"),
      ("fseat", "seat: set out"),
      ("{escape}p ", "[x] seat"),
      ("{escape}p", "nothing to put back"),
    ],
    has_record: true,
  )

  io.remove("record")
  play(sample, [start, (" \t {down} ", "1 left to set out.")], has_record: true)
  play(
    sample,
    [("", "[x] Baby's bath"), ("", "1 left to set out."), ("", "[ ] baby tub"), ("+", "[2] Baby")],
    has_record: true,
  )
  play(sample, [("", "[2] Baby's bath"), ("", "1 left to set out.")], has_record: true)
}
