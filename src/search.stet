// Finds things by what someone types, who may not know her names for them or how to spell those.
import unicode
import ./home { Home }
import ./names
import ./reach

// One place where a thing is kept, as positions in `Home.things` and in that thing's stashes.
pub data Hit { thing: Size, stash: Size }

type Record { hit: Hit, name: Text, places: Text, is_unavailable: Bool }

// Every stash, in order of its thing's name.
pub type Index { records: List<Record> }

// How well a record fits what was typed. The best is first.
type Fit = whole_name | in_name | near_name | in_places | near_places

// In a shorter word, one slip could stand for almost anything.
const min_letters_for_slip = 5

pub fn Index.new(household: Home) -> Index {
  var records = List<Record>()
  for thing_at, thing in household.things {
    for stash_at, stash in thing.stashes {
      records.push(Record {
        hit: Hit { thing: thing_at, stash: stash_at },
        name: simplified(thing.name),
        places: simplified(stash.around.map(place => place.name).join(" ")),
        is_unavailable: stash.amount == 0 or not reach.is_within_reach(household.person, stash),
      })
    }
  }

  records.sort_by(record => record.name[..])
  Index { records }
}

// Returns the best hits first, and of one thing's, those that have some within reach. A blank query
// finds everything. `emptied` has the entries that no longer hold any.
pub fn Index.find(self, query: Str, emptied: Set<Hit> = Set()) -> List<Hit> {
  words = unicode.words(simplified(query)).map(word => Text(word))
  whole = words.join(" ")
  var found = @records.filter_map(record => {
    rank = Int(try fit(record, whole, words))
    ((rank, record.name[..], record.is_unavailable or emptied.has(record.hit)), record.hit)
  })

  found.sort_by(((order, _)) => order)
  found.map(((_, hit)) => hit)
}

fn fit(record: Record, whole: Str, words: [Text]) -> Fit? {
  if record.name == whole { return :whole_name }
  if words.all(word => record.name.contains(word)) { return :in_name }
  if words.all(word => is_near(word, record.name)) { return :near_name }
  if words.all(word => is_near(word, record.name) or record.places.contains(word)) {
    return :in_places
  }

  if words.all(word => is_near(word, record.name) or is_near(word, record.places)) {
    return :near_places
  }

  none
}

// Drops case and accents.
fn simplified(text: Str) -> Text {
  var plain = ""
  for char in unicode.nfd(names.key(text)).chars {
    if char is not '\u{300}'..='\u{36f}' { plain.push_char(char) }
  }

  plain
}

fn is_near(typed: Str, name: Str) -> Bool {
  if name.contains(stem(typed)) { return true }
  if typed.strip_suffix("ves") is some(start) and name.contains("{start}f") { return true }
  if typed.strip_suffix("f") is some(start) and name.contains("{start}ves") { return true }
  typed.char_count() >= min_letters_for_slip
    and name.words().any(word => starts_with_one_slip(word.char_list(), typed.char_list()))
}

// Drops an ending, so that "nappy" and "nappies" find each other.
fn stem(word: Str) -> Str {
  for ending in ["ies", "es", "s", "y"] {
    if word.strip_suffix(ending) is some(rest) and rest.size >= 3 { return rest }
  }

  word
}

// A slip is a letter that's wrong, extra, left out or swapped with the next.
fn starts_with_one_slip(word: [Char], typed: [Char]) -> Bool {
  var same = 0
  while same < typed.size and word.get(same) == typed[same] { same += 1 }

  (rest, rest_typed) = (word[same..], typed[same..])
  if rest_typed.size <= 1 { return true }
  if rest.is_empty() { return false }
  starts_with(rest[1..], rest_typed[1..])
    or starts_with(rest, rest_typed[1..])
    or starts_with(rest[1..], rest_typed)
    or (starts_with(rest, [rest_typed[1], rest_typed[0]])
      and starts_with(rest[2..], rest_typed[2..]))
}

fn starts_with(word: [Char], start: [Char]) -> Bool { word.first_items(start.size) == start }
