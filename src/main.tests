// These tests run the real main on a fake terminal. Time is simulated, so waiting takes no time.
import sockets { FakeSignals }
import system { FakeDisk, FakeEnv, FakeLog, FakeStdin, FakeStdout }
import unix { FakeTerminal }
import ./fixtures

fn disk_with_sample() -> FakeDisk {
  var disk = FakeDisk.new()
  disk.files["home.txt"] = copy fixtures.sample_text
  disk
}

with Env = FakeEnv { vars: Map(), arguments: ["home.txt"] },
  Fs, Disk = disk_with_sample(),
  Log = FakeLog.new(),
  Signals = FakeSignals.new(),
  Stdin = FakeStdin { input: [], stays_open: true },
  Stdout, Console = FakeStdout.new(),
  Terminal = FakeTerminal.new()

test "q quits, and the terminal is put back" {
  // If the q were lost, the program would rightly keep running.
  run_as_written()
  Stdin.after(1s, "fsling")
  Stdin.after(2s, "\x1bq")
  expect main() == 0 and Terminal.mode is :normal
  expect Stdout.out.contains("Blue box")
}

test "Ctrl-C isn't a success" {
  run_as_written()
  Stdin.after(1s, "\x03")
  expect main() == 130
}

test "the terminal is put back after SIGTERM" {
  run_as_written()  // If the signal were lost, the program would rightly keep running.
  Signals.after(1s, :term)
  _ = main()
  expect Terminal.mode is :normal and Signals.exit_signal == :term
}

test "it says so if there's no terminal" {
  Terminal.attached = false
  expect main() == 1 and Log.lines.any(line => line.contains("can't use the terminal"))
}

test "a mistake in the file is reported with its line" {
  run_as_written()
  Fs.files["home.txt"] = copy "# Ours\ncupboard Hall\n".bytes
  expect main() == 1
  expect Log.lines
    == [`reach: home.txt, line 2: Expected person, room or activity here, and not "cupboard".`]
}

test "a forgotten colon or comma is reported with its own line, and no screen is shown" {
  run_as_written()
  (replaced, lines, reported, phrase): (Int, List<Str>, Int, Str) = each(
    (32, ["place Top shelf at 180 cm"], 32, "at 180"),
    (32, ["place Top shelf; AT 180cm"], 32, "AT 180"),
    (32, ["place Top shelf (at 180 cm)"], 32, "at 180"),
    (37, ["place Blue box, closed by clips"], 37, "closed by"),
    (60, ["room Basement blocked by stairs"], 60, "blocked by"),
    (
      29,
      ["supply sleepsuit: 4", "supply calpol: 100 ml closed by childproof cap"],
      30,
      "closed by",
    ),
    (20, ["thing baby tub weighs 3.2 kg"], 20, "weighs 3.2"),
    (28, ["place Dresser: closed by drawer at 70 cm"], 28, "at 70"),
    (42, ["place Table set out here: at 72 cm"], 42, "set out here"),
  )
  Fs.files["home.txt"] = fixtures.sample_with([(replaced, lines)]).into_bytes()
  Stdin.after(1s, "q")  // So that the test ends even if the file is accepted.
  expect main() == 1 and Stdout.out.is_empty()

  message = "A colon or a comma seems to be missing before \"{phrase}\"."
  expect Log.lines == ["reach: home.txt, line {reported}: {message}"]
}

const not_utf8 = "This line has a character that can't be read. Save the file as UTF-8."

test "an accent that was saved as Latin-1 is reported with its line" {
  run_as_written()
  latin_e_acute: [u8; 1] = [0xe9]
  Fs.files["home.txt"] = fixtures.sample_text.replace("é", latin_e_acute)
  expect main() == 1 and Log.lines == ["reach: home.txt, line 50: {not_utf8}"]
}

type HighByte = Int where 0x80 <= it <= 0xff

test "a stray byte anywhere in the file is reported with its line" (position: u16, byte: HighByte) {
  run_as_written()
  var file = copy fixtures.sample_text
  at = Int(position) % (file.size + 1)
  line = 1 + file[..at].count(earlier => earlier == '\n')
  file.insert(at, u8(byte))
  Fs.files["home.txt"] = file
  expect main() == 1 and Log.lines == ["reach: home.txt, line {line}: {not_utf8}"]
}

test "it says so if the file is missing" {
  run_as_written()
  Fs.files.clear()
  expect main() == 1 and Log.lines == [`reach: "home.txt": no such file or folder`]
}

test "it says how to run it if no file is named" {
  run_as_written()
  Env.arguments.clear()
  expect main() == 2 and Log.lines.any(line => line.contains("FILE"))
}
