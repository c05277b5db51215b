// Reads what follows the colon on a line about a room, a place or a thing.
import unicode
import ./home { Access, Measure }
import ./measures { Dimension }
import ./names
import ./outline { Entry }
import ./phrases

pub data Amount { count: u32, unit: Text }

pub data Details { access: Access = Access {}, amount: Amount? = none, is_surface: Bool = false }

pub fn read(entry: Entry) -> Details {
  if phrases.first_misplaced(entry) is some(phrase) {
    fail entry.mistake("A colon or a comma seems to be missing before \"{phrase}\".")
  }

  var details = Details {}
  for detail in entry.details {
    if after(detail, "at") is some(text) {
      set_once(edit details.access.height, measure(entry, :height, text), entry, "height")
    } else if after(detail, "weighs") is some(text) {
      set_once(edit details.access.weight, measure(entry, :weight, text), entry, "weight")
    } else if after(detail, "closed by") is some(text) {
      set_once(edit details.access.fastening, names.key(text), entry, "fastening")
    } else if after(detail, "blocked by") is some(text) {
      set_once(edit details.access.blocked_by, copy text, entry, "obstacle")
    } else if detail.equals_no_case_ascii("set out here") {
      details.is_surface = true
    } else if read_amount(entry, detail) is some(amount) {
      set_once(edit details.amount, amount, entry, "amount")
    } else {
      fail entry.mistake(
        "\"{detail}\" isn't an amount, or one of: at, weighs, closed by, blocked by, set out here."
      )
    }
  }

  details
}

// Returns the rest of the text if it begins with these words, in any case, and a space.
pub fn after(text: Str, words: Str) -> Str? {
  start = text.first_bytes(words.size + 1)
  if start.equals_no_case_ascii("{words} ") { text.strip_prefix(start) } else { none }
}

pub fn set_once<T: Owned>(edit field: T?, take value: T, entry: Entry, what: Str) {
  if field is not none { fail entry.mistake("The {what} is given twice.") }
  field = value
}

pub fn measure(entry: Entry, dimension: Dimension, text: Str) -> Measure {
  measures.read(dimension, text) else fail entry.mistake("\"{text}\" isn't {dimension.example}.")
}

// Returns none unless the amount names a weight. Since whatever has no weight is light enough, one
// that can't be read, such as "10000 kg" or "2 bags of 5 kg", is a mistake.
pub fn weight_of(entry: Entry, amount: Amount) -> Measure? {
  if not names_weight(amount.unit) { return none }
  symbol = measures.weight_symbol(names.singular(amount.unit.trim_suffix(".")))
    else fail entry.mistake("Say how much has to be lifted to use this, as in \"weighs 5 kg\".")
  measure(entry, :weight, "{amount.count} {symbol}")
}

fn names_weight(unit: Str) -> Bool {
  var is_fluid = false
  for word in unicode.split_where(unit, char => not unicode.is_letter(char)) {
    if word.is_empty() { continue }
    if not is_fluid and measures.weight_symbol(names.singular(word)) is not none { return true }
    is_fluid = word is "fl" | "fluid"
  }

  false
}

// Returns none if the text doesn't begin with a number.
fn read_amount(entry: Entry, text: Str) -> Amount? {
  (count, unit) = try split_count(entry, text)
  if continues_number(unit) or phrases.has_second_amount(unit) {
    fail entry.mistake("\"{text}\" isn't one whole number and its unit, such as \"1000 ml\".")
  }

  Amount { count, unit: names.key(unit) }
}

// Such as the rest of "1 000 ml", "2½ cups" or "2 and a half cups".
fn continues_number(rest: Str) -> Bool {
  (start, _) = unicode.split_prefix_where(rest, char => not unicode.is_letter(char))
  start.chars.any(char => phrases.is_numeral(char)) or after(rest, "and") is not none
}

// Splits "20 ml" into its number and the rest. Returns none if it doesn't begin with a number.
pub fn split_count(entry: Entry, text: Str) -> (u32, Str)? {
  (digits, rest) = unicode.split_prefix_where(text, char => char is '0'..='9' | '.' | '/')
  if digits.is_empty() { return none }
  if not digits.bytes.all(byte => byte.is_digit()) {
    fail entry.mistake("{digits} isn't a whole number. Count in a smaller unit.")
  }

  number = digits.to_int() else fail entry.mistake("{digits} is too large.")
  (u32.of(number) else fail entry.mistake("{digits} is too large."), rest.trim())
}
