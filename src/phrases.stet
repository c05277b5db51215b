// Finds a height, weight, fastening, obstacle, surface or amount that's in the wrong part of a
// line, where it would pass for some of a name, a unit or another detail.
import unicode
import ./outline { Node }

type Word { text: Str, begins_detail: Bool }

// Returns the first phrase on the line that doesn't begin a detail, such as "at 180".
pub fn first_misplaced(node: Node) -> Text? {
  var words = split_words(node.subject).map(text => Word { text, begins_detail: false })
  for position, detail in node.details {
    // A count after a comma is no height or weight, but one after the colon may be: "jug at: 180".
    if position > 0 and detail.bytes.all(byte => byte.is_digit()) { continue }
    for index, text in split_words(detail) {
      words.push(Word { text, begins_detail: index == 0 and detail.starts_with(text) })
    }
  }

  for index, word in words {
    if not word.begins_detail and phrase_size(words[index..]) is some(size) {
      return words[index..].first_items(size).map(each => each.text).join(" ")
    }
  }

  none
}

// Returns how many words the phrase has, if these begin with one.
fn phrase_size(words: [Word]) -> Size? {
  match words.first_items(3).map(word => word.text.lower_ascii()) {
    ["at" | "weighs", next, ..] if begins_with_number(next) => 2
    ["closed" | "blocked", "by", ..] => 2
    ["set", "out", "here"] => 3
    else => none
  }
}

// Such as the unit of "2 l 500 ml". A number may only come straight after "of", as in "packs of
// 60".
pub fn has_second_amount(unit: Str) -> Bool {
  var is_after_of = false
  for unspaced in unit.words() {
    for word in split_words(unspaced) {
      is_number = begins_with_number(word)
      if is_number and not is_after_of { return true }
      is_after_of = word.equals_no_case_ascii("of")
      if is_number { break }  // The rest of "1/2" or "10-12" is the same number.
    }
  }

  false
}

// Leaves out spaces and punctuation. As in an amount, a number ends where its unit begins.
fn split_words(text: Str) -> List<Str> {
  var words = List<Str>(), rest = text
  loop {
    (_, start) =
      unicode.split_prefix_where(rest, char => not (unicode.is_letter(char) or is_numeral(char)))
    if start.is_empty() { return words }

    (word, after) = if begins_with_number(start) {
      unicode.split_prefix_where(start, char => is_numeral(char) or char == '.')
    } else {
      unicode.split_prefix_where(
        start,
        char => unicode.is_letter(char) or is_numeral(char) or is_accent(char),
      )
    }

    words.push(word)
    rest = after
  }
}

fn begins_with_number(text: Str) -> Bool { text.chars.first() is some(char) and is_numeral(char) }

// Such as 7 or ½.
pub fn is_numeral(char: Char) -> Bool { unicode.category(char) is :decimal_number | :other_number }

fn is_accent(char: Char) -> Bool { unicode.category(char) is :nonspacing_mark | :spacing_mark }
