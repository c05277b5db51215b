// Households and helpers for the tests of several modules.
import random
import ./app { App }
import ./checklist { Checklist }
import ./demand { Times }
import ./home { Home }
import ./home_file
import ./provision { Provision }
import ./record
import ./row_text

pub const sample_text: [u8] = embed "../sample.txt"

// A file can begin with either of these. Maya's lines are the sample's, and A's limits are round.
pub const maya =
  "person Maya\n reaches 40 cm to 130 cm\n lifts 2.5 kg\n opens door, drawer, lid, zip\n"

pub const person_a = "person A\n reaches 0 m to 1 m\n lifts 1 kg\n"

pub fn parse(text: Str) -> Home {
  home_file.read(text) catch mistake { panic("line {mistake.line}: {mistake.message}") }
}

pub fn sample() -> Home { parse(sample_text.utf8_lossy()) }

// Plans each of these activities once.
pub fn once(activities: [Size]) -> Map<Size, Times> { Map.of(activities, at => (at, 1)) }

// Returns the sample's text, with each numbered line replaced by some that are lined up as it was.
pub fn sample_with(changes: [(Int, List<Str>)]) -> Text {
  var text = ""
  for index, line in sample_text.utf8_lossy().lines() {
    indent = " ".repeat(line.size - line.trim_start().size)
    if changes.first_where(change => change.0 == index + 1) is some(change) {
      for content in change.1 { text += "{indent}{content}\n" }
    } else {
      text += "{line}\n"
    }
  }

  text
}

// Returns how much is taken from each stash, whatever room it goes to.
pub fn brought(provided: Provision) -> List<Int> {
  List.filled_by(
    provided.light.size,
    at => provided.light[at] + provided.heavy.sum(share => share.taken[at]),
  )
}

// Returns the words of each row.
pub fn row_texts(household: Home, list: Checklist) -> List<Text> {
  List.filled_by(list.row_count(), at => {
    text = row_text.describe(household, list, list.row(at) else panic("it's below the count"))
    notes = text.notes.map(((label, note)) => "{label} {note}")
    ([text.headline] + notes + text.warnings).join("; ")
  })
}

pub fn tick_all(edit state: App) {
  for row in 0..state.list.row_count() { state.toggle_tick(row) }
}

// Starts again from the text of the record.
pub fn restarted(state: App) -> App {
  App.resume(state.household, record.read(state.record().text().bytes) else panic("it's whole"))
}

// Both activities need a light mat and a heavy seat, and the Hall has nowhere to set things out.
pub const two_rooms = person_a + """
  room Den
    place Mantel: at 2 m, set out here
      thing mat
      thing seat: weighs 5 kg
    place Stool: at 1 m, set out here
  room Hall
  activity Rest: in Hall
    needs seat
    needs mat
  activity Play: in Den
    needs mat
    needs seat
  """

// Its activities use only supplies, of which the water is too heavy for her.
pub const feeds = maya + """
  room Kitchen
    place Table: at 72 cm, set out here
    place Drawer: at 55 cm
      supply wipes: 12
      supply tissues: 20
    place Cupboard: at 160 cm
      supply formula: 40 scoops
      supply clean bottle: 4
      supply water: 10 l, weighs 10 kg
  room Nursery
  activity Feed: in Kitchen
    needs 6 scoops of formula
    needs 1 clean bottle
  activity Wipe up: in Kitchen
    needs 5 wipes or 6 tissues
  activity Rinse: in Kitchen
    needs 1 l of water
  activity Wash: in Nursery
    needs 2 l of water
  """

// Four activities have forty needs, which compete for five supplies in more ways than can be tried.
// What she can reach grows with `times`, so that it's as scarce if each is planned that often.
pub fn crowded(seed: Int, times: Times = 1) -> Home {
  var rng = random.new(seed)
  var text = person_a + "room R0\nroom R1\n"
  for at in 0..5 {
    text += " supply s{at}: {30 * times}, at 1 m\n"
    text += " supply s{at}: {999 * times}, at 2 m, weighs {1 + at % 2} kg\n"
  }

  for job in 0..4 {
    text += "activity Job {job}: in R{job % 2}\n"
    for _ in 0..if job == 0 { 1 } else { 13 } {
      choices = List.filled_by(3, _ => "{rng.between(1, 9)} s{rng.below(5)}")
      text += " needs {choices.join(" or ")}\n"
    }
  }

  parse(text)
}
