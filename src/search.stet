// Finds things by what someone types, who may not know her names for them or how to spell those.
import unicode
import ./home { Home }
import ./names
import ./plurals
import ./reach

// One entry, as positions in `Home.things` and in that thing's stashes.
pub data Hit { thing: Size, entry: Size }

// An entry as the index has it. `places` has a line for each name around it.
type Listing { hit: Hit, name: Text, places: Text, is_unavailable: Bool }

// Every entry, in order of its thing's name.
pub type Index { listings: List<Listing> }

// How well a listing fits what was typed. The best is first.
type Fit = whole_name | in_name | near_name | in_places | near_places

// A slip in a short word can stand for many things. So each of these is tried only if the ones
// before it find nothing. `Typed.is_near` says what each forgives.
type Leniency = usual | slip_in_whole_word | slip_in_start_of_word

const min_letters_for_usual_slip = 5
const min_letters_for_slip = 3

// One word of a query.
type Typed { text: Text, letters: List<Char>, stems: List<Text> }

fn Typed.new(word: Str) -> Typed {
  Typed { text: word, letters: word.char_list(), stems: plurals.stems(word) }
}

pub fn Index.new(household: Home) -> Index {
  var listings = List<Listing>()
  for thing_at, thing in household.things {
    for entry, stash in thing.stashes {
      listings.push(Listing {
        hit: Hit { thing: thing_at, entry },
        name: simplified(thing.name),
        places: stash.around.map(place => simplified(place.name)).join("\n"),
        is_unavailable: stash.amount == 0 or not reach.is_within_reach(household.person, stash),
      })
    }
  }

  listings.sort_by(listing => listing.name[..])
  Index { listings }
}

// Returns the best hits first, and of one thing's, those that have some within reach. A blank query
// finds everything. `emptied` has the entries that no longer hold any.
pub fn Index.find(self, query: Str, emptied: Set<Hit> = Set()) -> List<Hit> {
  for leniency in Leniency.all {
    hits = @find_with(leniency, query, emptied)
    if not hits.is_empty() { return hits }
  }

  []
}

// Returns the thing that she probably meant by a name in her file. This doesn't guess as far as
// `find` does, since she may just have none.
pub fn Index.suggest(self, name: Str) -> Size? { @find_with(:usual, name, Set()).first()?.thing }

fn Index.find_with(self, leniency: Leniency, query: Str, emptied: Set<Hit>) -> List<Hit> {
  words = unicode.words(simplified(query)).map(word => Typed.new(word))
  whole = words.map(word => word.text).join(" ")
  var found = @listings.filter_map(listing => {
    rank = Int(try fit(listing, whole, words, leniency))
    ((rank, listing.name[..], listing.is_unavailable or emptied.has(listing.hit)), listing.hit)
  })

  found.sort_by(((order, _)) => order)
  found.map(((_, hit)) => hit)
}

fn fit(listing: Listing, whole: Str, words: [Typed], leniency: Leniency) -> Fit? {
  if listing.name == whole { return :whole_name }
  if words.all(word => listing.name.contains(word.text)) { return :in_name }
  if words.all(word => word.is_near(listing.name, leniency)) { return :near_name }
  if words.all(word => word.is_near(listing.name, leniency) or listing.places.contains(word.text)) {
    return :in_places
  }

  if words.all(
    word => word.is_near(listing.name, leniency) or word.is_near(listing.places, leniency)
  ) {
    return :near_places
  }

  none
}

// Drops case and accents.
fn simplified(text: Str) -> Text {
  var plain = ""
  for char in unicode.nfd(names.key(text)).chars {
    if char is not '\u{300}'..='\u{36f}' { plain.push_char(char) }
  }

  plain
}

fn Typed.is_near(self, name: Str, leniency: Leniency) -> Bool {
  match leniency {
    :usual => @is_usual_match(name)
    :slip_in_whole_word => @is_usual_match(name) or @is_slip_in(name, is_whole: true)
    :slip_in_start_of_word => @is_usual_match(name) or @is_slip_in(name, is_whole: false)
  }
}

// Forgives a plural, or else one slip in a long word.
fn Typed.is_usual_match(self, name: Str) -> Bool {
  if @stems.any(stem => name.contains(stem)) { return true }
  @letters.size >= min_letters_for_usual_slip
    and name.words().any(word => starts_with_one_slip(word.char_list(), @letters))
}

// Forgives a slip in a short word too, and one together with a plural. There's a name on each line.
fn Typed.is_slip_in(self, lines: Str, is_whole: Bool) -> Bool {
  @letters.size >= min_letters_for_slip and lines.lines().any(name => @is_slip_of(name, is_whole))
}

// Returns true if this is one of the name's words with a slip, or two of them run together. Unless
// `is_whole`, it can stop before the end.
fn Typed.is_slip_of(self, name: Str, is_whole: Bool) -> Bool {
  // For speed, this rules out most names by their letters. A slip can add only one that's new.
  if @letters.count(letter => not plurals.can_be_in_ending(letter) and not name.chars.has(letter))
      > 1 {
    return false
  }

  var previous = List<Text>()
  for word in name.words() {
    forms = forms_of(word)
    for form in forms {
      is_close = if is_whole {
        is_within_one_slip(form.char_list(), @letters)
      } else {
        starts_with_one_slip(form.char_list(), @letters)
      }

      is_joined = previous.any(
        first => @text.strip_prefix(first) is some(rest)
          and if is_whole { form == rest } else { form.starts_with(rest) }
      )
      if is_close or is_joined { return true }
    }

    previous = forms
  }

  false
}

// Returns a word and the parts between its punctuation, each as it is and as a singular or a
// plural.
fn forms_of(word: Str) -> List<Text> {
  var parts = unicode.split_where(word, char => not (unicode.is_letter(char) or char.is_digit()))
  parts.push_unique(word)

  var forms = List<Text>()
  for part in parts {
    if part.is_empty() { continue }
    forms.push(part)
    plurals.add_other_forms(edit forms, part)
  }

  forms
}

// A slip is a letter that's wrong, extra, left out or swapped with the next.
fn is_within_one_slip(word: [Char], typed: [Char]) -> Bool {
  var a = word, b = typed
  while a.first() is some(first) and b.first() == first { (a, b) = (a[1..], b[1..]) }
  while a.last() is some(last) and b.last() == last { (a, b) = (a[..a.size - 1], b[..b.size - 1]) }

  (a.size <= 1 and b.size <= 1) or (a is [x, y] and b == [y, x])
}

fn starts_with_one_slip(word: [Char], typed: [Char]) -> Bool {
  var same = 0
  while same < typed.size and word.get(same) == typed[same] { same += 1 }

  (rest, rest_typed) = (word[same..], typed[same..])
  if rest_typed.size <= 1 { return true }
  if rest.is_empty() { return false }
  starts_with(rest[1..], rest_typed[1..])
    or starts_with(rest, rest_typed[1..])
    or starts_with(rest[1..], rest_typed)
    or (starts_with(rest, [rest_typed[1], rest_typed[0]])
      and starts_with(rest[2..], rest_typed[2..]))
}

fn starts_with(word: [Char], start: [Char]) -> Bool { word.first_items(start.size) == start }
