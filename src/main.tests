// These tests run the real main on a fake terminal. Time is simulated, so waiting takes no time.
import sockets { FakeSignals }
import system { FakeDisk, FakeEnv, FakeLog, FakeStdin, FakeStdout }
import unix { FakeTerminal }
import extra/tui
import ./driver { Picture, control_c, down, escape, to_end }
import ./fixtures

fn disk_with_sample() -> FakeDisk {
  var disk = FakeDisk.new()
  disk.files["home.txt"] = copy fixtures.sample_text
  disk
}

with Env = FakeEnv { vars: Map(), arguments: ["home.txt"] },
  Fs, Disk, FileInfo, FileControl = disk_with_sample(),
  Log = FakeLog.new(),
  Signals = FakeSignals.new(),
  Stdin = FakeStdin { input: [], stays_open: true },
  Stdout, Console = FakeStdout.new(),
  Terminal = FakeTerminal.new()

test "q quits, and the terminal is put back" {
  // If the q were lost, the program would rightly keep running.
  run_as_written()
  Stdin.after(1s, "fsling")
  Stdin.after(2s, "{escape}q")
  expect main() == 0 and Terminal.mode is :normal
  expect Stdout.out.contains("Blue box")
}

test "Ctrl-C isn't a success" {
  run_as_written()
  Stdin.after(1s, control_c)
  expect main() == 130
}

test "the terminal is put back after SIGTERM" {
  run_as_written()  // If the signal were lost, the program would rightly keep running.
  Signals.after(1s, :term)
  _ = main()
  expect Terminal.mode is :normal and Signals.exit_signal == :term
}

test "it says so if there's no terminal" {
  Terminal.attached = false
  expect main() == 1 and Log.lines.any(line => line.contains("can't use the terminal"))
}

test "a mistake in the file is reported with its line" {
  run_as_written()
  Fs.files["home.txt"] = copy "# Ours\ncupboard Hall\n".bytes
  expect main() == 1
  expect Log.lines
    == [`reach: home.txt, line 2: Expected person, room or activity here, and not "cupboard".`]
}

test "a forgotten colon or comma is reported with its own line, and no screen is shown" {
  run_as_written()
  (replaced, lines, reported, phrase): (Int, List<Str>, Int, Str) = each(
    (32, ["place Top shelf at 180 cm"], 32, "at 180"),
    (32, ["place Top shelf; AT 180cm"], 32, "AT 180"),
    (32, ["place Top shelf (at 180 cm)"], 32, "at 180"),
    (37, ["place Blue box, closed by clips"], 37, "closed by"),
    (60, ["room Basement blocked by stairs"], 60, "blocked by"),
    (
      29,
      ["supply sleepsuit: 4", "supply calpol: 100 ml closed by childproof cap"],
      30,
      "closed by",
    ),
    (20, ["thing baby tub weighs 3.2 kg"], 20, "weighs 3.2"),
    (28, ["place Dresser: closed by drawer at 70 cm"], 28, "at 70"),
    (42, ["place Table set out here: at 72 cm"], 42, "set out here"),
  )
  Fs.files["home.txt"] = fixtures.sample_with([(replaced, lines)]).into_bytes()
  Stdin.after(1s, "q")  // So that the test ends even if the file is accepted.
  expect main() == 1 and Stdout.out.is_empty()

  message = "A colon or a comma seems to be missing before \"{phrase}\"."
  expect Log.lines == ["reach: home.txt, line {reported}: {message}"]
}

test "a comment at the end of a line is refused, and isn't read as part of it" {
  run_as_written()
  (line, text): (Int, Str) = each(
    (6, "opens door, drawer, lid, zip  # ask for help with caps, clips"),
    (32, "place Top shelf  # too high"),
  )
  Fs.files["home.txt"] = fixtures.sample_with([(line, [text])]).into_bytes()
  Stdin.after(1s, "q")  // So that the test ends even if the file is accepted.
  expect main() == 1 and Stdout.out.is_empty()

  message = "A comment needs a line of its own. Move it, or delete the #."
  expect Log.lines == ["reach: home.txt, line {line}: {message}"]
}

test "a need that no room has gets a suggestion, but not for a slip in a short word" {
  run_as_written()
  (line, name, advice): (Int, Str, Str) = each(
    (67, "bath thermomiter", `Did you mean "bath thermometer"?`),
    (66, "baby tbu", "If you have none, list it in a room with the amount 0."),
  )
  Fs.files["home.txt"] = fixtures.sample_with([(line, ["needs {name}"])]).into_bytes()
  Stdin.after(1s, "q")  // So that the test ends even if the file is accepted.
  expect main() == 1
  expect Log.lines == ["reach: home.txt, line {line}: No room has \"{name}\". {advice}"]
}

const not_utf8 = "This line has a character that can't be read. Save the file as UTF-8."

test "an accent that was saved as Latin-1 is reported with its line" {
  run_as_written()
  latin_e_acute: [u8; 1] = [0xe9]
  Fs.files["home.txt"] = fixtures.sample_text.replace("é", latin_e_acute)
  expect main() == 1 and Log.lines == ["reach: home.txt, line 50: {not_utf8}"]
}

type HighByte = Int where 0x80 <= it <= 0xff

test "a stray byte anywhere in the file is reported with its line" (position: u16, byte: HighByte) {
  run_as_written()
  var file = copy fixtures.sample_text
  at = Int(position) % (file.size + 1)
  line = 1 + file[..at].count(earlier => earlier == '\n')
  file.insert(at, u8(byte))
  Fs.files["home.txt"] = file
  expect main() == 1 and Log.lines == ["reach: home.txt, line {line}: {not_utf8}"]
}

test "it says so if the file is missing" {
  run_as_written()
  Fs.files.clear()
  expect main() == 1 and Log.lines == [`reach: "home.txt": no such file or folder`]
}

test "it says how to run it if no file is named" {
  run_as_written()
  Env.arguments.clear()
  expect main() == 2 and Log.lines.any(line => line.contains("FILE"))
}

// Runs main with a record, and returns the screen as it is just before Ctrl-C.
fn screen_after(keys: [Str]) -> Picture {
  Env.arguments = ["home.txt", "record"]
  Stdout.out.clear()
  for at, typed in keys { Stdin.after(1s * (at + 1), typed) }

  Stdin.after(1s * (keys.size + 1), control_c)
  expect main() == 130

  var pane = tui.Pane.new(80, 24, 0)
  leave_full_screen = "\x1b[?1049l"
  _ = pane.push(Stdout.out.cut_bytes(leave_full_screen).0)
  Picture { frame: pane.frame(0) }
}

const tick_jug_and_thermometer = " \t {down} "

test "the choices and what's out are remembered, even if her file has grown" {
  run_as_written()
  _ = screen_after([tick_jug_and_thermometer])
  added = each("", "# Ours\nroom Loft\n thing fan: at 1 m\n")
  Fs.files["home.txt"] = concat([added, fixtures.sample_text])
  screen = screen_after([])
  expect screen.text().contains("[x] Baby's bath") and screen.text().contains("[ ] baby tub")
  expect screen.text().contains("1 left to set out.") and not screen.text().contains("Forgotten")
}

test "what's on a counter that's been raised is named as forgotten, once" {
  run_as_written()
  _ = screen_after([tick_jug_and_thermometer])
  Fs.files["home.txt"] = fixtures.sample_text.replace("Counter: at 80", "Counter: at 150")
  screen = screen_after([])
  expect screen.text().contains("Forgotten")
    and screen.text().contains("rinsing jug (out in Bathroom)")
  expect screen.text().contains("bath thermometer (out in Bathroom)")
  expect screen.text().contains("[ ] rinsing jug")
    and screen.text().contains("[ ] bath thermometer")
  expect not screen_after([]).text().contains("Forgotten")
}

test "what's ticked as put back is saved, even if that screen is never left" {
  run_as_written()
  (keys, left) = each(("p ", 2), ("p  ", 1))
  _ = screen_after([tick_jug_and_thermometer, keys])
  expect screen_after([]).text().contains("{left} left to set out.")
}

test "half a record, an empty one and her own file are refused, and left as they are" {
  run_as_written()
  _ = screen_after([tick_jug_and_thermometer])
  whole = io.read("record")
  Fs.files["record"] = whole[..each(0, whole.size / 2)]
  name = each("record", "home.txt")
  Env.arguments = ["home.txt", name]
  before = copy Fs.files
  expect main() == 1 and Fs.files == before
  expect Log.lines == ["reach: {name} isn't a whole record"]
}

test "nothing is written without a record, or without a change" {
  run_as_written()
  Stdin.after(1s, "{tick_jug_and_thermometer}\tdp q")
  expect main() == 0
  _ = screen_after(["d-fjug"])
  expect Fs.files == disk_with_sample().files
}

test "the screen says that saving failed, until a save succeeds" {
  run_as_written()
  Fs.failing_changes = [0]
  (keys, is_shown) = each((" ", true), (" f", true), (" p", true), (" \t ", false))
  expect screen_after([keys]).text().contains("Can't save the record") == is_shown

  // It's tried again on the way out.
  expect screen_after([]).text().contains("[x] Baby's bath")
}

test "a power cut during a save leaves the record as it was before that tick, or after it" {
  run_as_written()
  _ = screen_after([" "])
  Disk.power_loss_after = each(1..8)  // With 0, it would be off before the start.
  _ = screen_after(["\t "])
  Disk.restart(each(0..4))
  screen = screen_after([])
  expect screen.text().contains("3 left to set out.")
    or screen.text().contains("2 left to set out.")
}

test "a count is remembered, with what was ticked for it" {
  run_as_written()
  Fs.files["home.txt"] = copy fixtures.feeds.bytes
  _ = screen_after(["+++\t "])
  screen = screen_after([])
  expect screen.text().contains("[3] Feed") and screen.text().contains("[ ] 3 × clean bottle")
  expect screen.text().contains("1 left to set out.")
}

test "a record from before there were counts opens with each activity planned once" {
  run_as_written()
  Fs.files["home.txt"] = copy fixtures.feeds.bytes
  Fs.files["record"] = concat([
    `{"chosen":[{"name":"Feed","picks":[0,0]}],"entries":[{"thing":"formula",`,
    `"place":{"names":["kitchen","cupboard"],"repeat":0},"amount":40,"unit":"scoops",`,
    `"out":[{"room":"Kitchen","spot":{"surface":{"names":["kitchen","table"],"repeat":0}},`,
    `"amount":6}],"used_up":0}]}`,
  ])
  screen = screen_after([])
  expect screen.text().contains("[x] Feed") and screen.text().contains("[ ] 1 × clean bottle")
  expect screen.text().contains("1 left to set out.")
}

fn edit_file(before: Str, after: Str) {
  text = io.read_text("home.txt")
  expect text.contains(before)
  Fs.files["home.txt"] = text.replace(before, after).into_bytes()
}

const to_bottle_feed = "{down}{down}"
const tick_three = "\t {down} {down} "

test "what's out and turns out to be hard to open is forgotten, unless it was got ready" {
  run_as_written()
  _ = screen_after([to_bottle_feed, " ", tick_three])
  edit_file("weighs 800 g", "weighs 800 g, closed by clips")
  screen = screen_after([])
  list = screen.panel_words()
  expect list.starts_with("Forgotten, since the file changed formula (out in Kitchen) Kitchen")
  expect list.contains("[ ] 6 scoops of formula") and screen.text().contains("1 left to set out.")
  expect list.contains("Maya can't open its clips, so get it ready to use.")
  expect list.contains("✓ 1 dose of vitamin drops")

  _ = screen_after(["\t "])
  expect screen_after([]).text().contains("Everything is within reach.")
}

test "what she can no longer open is forgotten, and what's used up of it stays so" {
  run_as_written()
  edit_file("weighs 800 g", "weighs 800 g, closed by lid")
  _ = screen_after([to_bottle_feed, "++", tick_three, "\td"])
  edit_file("drawer, lid, zip", "drawer, zip")
  screen = screen_after([])
  expect screen.panel_words().contains("[ ] 6 scoops of formula")
    and screen.text().contains("1 left to set")
  expect screen.panel_words().contains("Maya can't open its lid, so get it ready to use.")

  put_back = screen_after(["p"]).text()
  (out, some(used_up)) = put_back.cut_text("Used up") else panic("nothing is used up")
  expect used_up.contains("[ ] 6 scoops of formula") and not out.contains("formula")
}

test "if only some of what's out was got ready, all of it is forgotten once she can't open it" {
  run_as_written()
  edit_file("weighs 800 g", "weighs 800 g, closed by clips")
  _ = screen_after([to_bottle_feed, " ", tick_three])
  edit_file("lid, zip", "lid, zip, clips")
  _ = screen_after([to_bottle_feed, "+", tick_three])
  edit_file("lid, zip, clips", "lid, zip")
  screen = screen_after([])
  list = screen.panel_words()
  expect list.starts_with("Forgotten, since the file changed formula (out in Kitchen) Kitchen")
  expect list.contains("[ ] 12 scoops of formula") and screen.text().contains("1 left to set out.")
  expect list.contains("Maya can't open its clips, so get it ready to use.")
  expect list.contains("✓ 2 doses of vitamin drops")
}

test "a record that doesn't say what was got ready forgets what she can't open" {
  run_as_written()
  on_table = `"room":"Kitchen","spot":{"surface":{"names":["kitchen","table"],"repeat":0}}`
  Fs.files["record"] = concat([
    `{"chosen":[{"name":"Bottle feed","picks":[0,0,0,0],"times":1}],"entries":[`,
    `{"thing":"vitamin drops","place":{"names":["bathroom","mirror cabinet"],"repeat":0},`,
    `"amount":60,"unit":"doses","out":[{`,
    on_table,
    `,"amount":1}],"used_up":0},`,
    `{"thing":"formula","place":{"names":["kitchen","wall cupboard"],"repeat":0},`,
    `"amount":40,"unit":"scoops","out":[{`,
    on_table,
    `,"amount":6}],"used_up":0},`,
    `{"thing":"clean bottle","place":{"names":["kitchen","wall cupboard"],"repeat":0},`,
    `"amount":4,"unit":"","out":[{`,
    on_table,
    `,"amount":1}],"used_up":0}]}`,
  ])
  screen = screen_after([])
  list = screen.panel_words()
  expect list.starts_with("Forgotten, since the file changed vitamin drops (out in Kitchen) Bath")
  expect list.contains("[ ] 1 dose of vitamin drops")
    and screen.text().contains("1 left to set out.")
  expect list.contains("✓ 6 scoops of formula At Kitchen › Table")
  expect screen_after(["\t", to_end])
    .panel_words()
    .contains("✓ 1 × clean bottle At Kitchen › Table")
}
