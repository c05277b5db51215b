// Households for the tests of several modules.
import ./home { Home }
import ./home_file

pub const sample_text: [u8] = embed "../sample.txt"

pub fn parse(text: Str) -> Home {
  home_file.read(text) catch mistake { panic("line {mistake.line}: {mistake.message}") }
}

pub fn sample() -> Home { parse(sample_text.utf8_lossy()) }
