// Knows how singulars and plurals end, for the finder.

// What `stems` does with an ending.
type Stemming = dropped | swapped | left_alone

// A word's other form has `many` in place of `one`, or the reverse, if that comes after one of
// `follows`. `stems` doesn't look at what comes before.
table Ending | one: Str | many: Str | follows: [Str]                   | stemming: Stemming {
  s          | ""       | "s"       | [""]                             | :dropped
  es         | ""       | "es"      | ["s", "x", "z", "ch", "sh", "o"] | :dropped
  y_to_ies   | "y"      | "ies"     | [""]                             | :dropped
  f_to_ves   | "f"      | "ves"     | [""]                             | :swapped
  fe_to_ves  | "fe"     | "ves"     | [""]                             | :left_alone
}

const min_stem_bytes = 3

// A name that contains any of these has the word, in the singular or the plural. So "nappy" gives
// "napp", which finds "nappies", and "shelves" gives "shelv" and "shelf".
pub fn stems(word: Str) -> List<Text> {
  var shortest = word, swapped = List<Text>()
  for ending in Ending.all {
    for (from, to) in ending.both_ways() {
      start = word.strip_suffix(from) else continue
      match ending.stemming {
        :dropped => if min_stem_bytes <= start.size < shortest.size { shortest = start }
        :swapped => swapped.push("{start}{to}")
        :left_alone => {}
      }
    }
  }

  [Text(shortest)] + swapped
}

// Adds each singular or plural that the word might have. Most of them aren't real words.
pub fn add_other_forms(edit forms: List<Text>, word: Str) {
  for ending in Ending.all {
    for (from, to) in ending.both_ways() {
      start = word.strip_suffix(from) else continue
      if ending.follows.any(last => start.ends_with(last)) { forms.push("{start}{to}") }
    }
  }
}

fn Ending.both_ways(self) -> [(Str, Str); 2] { [(@one, @many), (@many, @one)] }

const ending_letters = ascii_set_where(
  letter => Ending.all.any(ending => ending.one.has(letter) or ending.many.has(letter))
)

// Returns true if a word's other forms can have this letter when the word doesn't.
pub fn can_be_in_ending(letter: Char) -> Bool {
  u8.of(Int(letter)) is some(byte) and ending_letters.has(byte)
}

test stems {
  "nappy"   => ["napp"]
  "nappies" => ["napp"]
  "ties"    => ["tie"]
  "shelves" => ["shelv", "shelf"]
  "shelf"   => ["shelf", "shelves"]
  "knife"   => ["knife"]
}
