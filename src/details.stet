// Reads what follows the colon on a line about a room, a place or a thing.
import unicode
import ./home { Access, Measure }
import ./measures { Dimension }
import ./names
import ./outline { Node }
import ./phrases

pub data Amount { count: u32, unit: Text }

pub data Details { access: Access = Access {}, amount: Amount? = none, is_surface: Bool = false }

pub fn read(node: Node) -> Details {
  if phrases.first_misplaced(node) is some(phrase) {
    fail node.mistake("A colon or a comma seems to be missing before \"{phrase}\".")
  }

  var details = Details {}
  for detail in node.details {
    if after(detail, "at") is some(text) {
      set_once(edit details.access.height, measure(node, :height, text), node, "height")
    } else if after(detail, "weighs") is some(text) {
      set_once(edit details.access.weight, measure(node, :weight, text), node, "weight")
    } else if after(detail, "closed by") is some(text) {
      set_once(edit details.access.fastening, names.key(text), node, "fastening")
    } else if after(detail, "blocked by") is some(text) {
      set_once(edit details.access.blocked_by, copy text, node, "obstacle")
    } else if detail.equals_no_case_ascii("set out here") {
      details.is_surface = true
    } else if read_amount(node, detail) is some(amount) {
      set_once(edit details.amount, amount, node, "amount")
    } else {
      fail node.mistake(
        "\"{detail}\" isn't an amount, or one of: at, weighs, closed by, blocked by, set out here."
      )
    }
  }

  details
}

// Returns the rest of the text if it begins with these words, in any case, and a space.
pub fn after(text: Str, words: Str) -> Str? {
  start = text.first_bytes(words.size + 1)
  if start.equals_no_case_ascii("{words} ") { text.strip_prefix(start) } else { none }
}

pub fn set_once<T: Owned>(edit field: T?, take value: T, node: Node, what: Str) {
  if field is not none { fail node.mistake("The {what} is given twice.") }
  field = value
}

pub fn measure(node: Node, dimension: Dimension, text: Str) -> Measure {
  measures.read(dimension, text) else fail node.mistake("\"{text}\" isn't {dimension.example}.")
}

// Returns none unless the amount names a weight. Since whatever has no weight is light enough, one
// that can't be read, such as "10000 kg" or "2 bags of 5 kg", is a mistake.
pub fn weight_of(node: Node, amount: Amount) -> Measure? {
  if not names_weight(amount.unit) { return none }
  symbol = measures.weight_symbol(names.singular(amount.unit.trim_suffix(".")))
    else fail node.mistake("Say how much has to be lifted to use this, as in \"weighs 5 kg\".")
  measure(node, :weight, "{amount.count} {symbol}")
}

fn names_weight(unit: Str) -> Bool {
  var is_fluid = false
  for word in unicode.split_where(unit, char => not unicode.is_letter(char)) {
    if word.is_empty() { continue }
    if not is_fluid and measures.weight_symbol(names.singular(word)) is not none { return true }
    is_fluid = word is "fl" | "fluid"
  }

  false
}

// Returns none if the text doesn't begin with a number.
fn read_amount(node: Node, text: Str) -> Amount? {
  (count, unit) = try split_count(node, text)
  if continues_number(unit) or phrases.has_second_amount(unit) {
    fail node.mistake("\"{text}\" isn't one whole number and its unit, such as \"1000 ml\".")
  }

  Amount { count, unit: names.key(unit) }
}

// Such as the rest of "1 000 ml", "2½ cups" or "2 and a half cups".
fn continues_number(rest: Str) -> Bool {
  (start, _) = unicode.split_prefix_where(rest, char => not unicode.is_letter(char))
  start.chars.any(char => phrases.is_numeral(char)) or after(rest, "and") is not none
}

// Splits "20 ml" into its number and the rest. Returns none if it doesn't begin with a number.
pub fn split_count(node: Node, text: Str) -> (u32, Str)? {
  (digits, rest) = unicode.split_prefix_where(text, char => char is '0'..='9' | '.' | '/')
  if digits.is_empty() { return none }
  if not digits.bytes.all(byte => byte.is_digit()) {
    fail node.mistake("{digits} isn't a whole number. Count in a smaller unit.")
  }

  number = digits.to_int() else fail node.mistake("{digits} is too large.")
  (u32.of(number) else fail node.mistake("{digits} is too large."), rest.trim())
}
