// Puts amounts, places and obstacles into words.
import ./home { Place, Thing }
import ./names
import ./reach { Obstacle }

// Such as "20 ml of baby wash", "4 × nappies" or, for a single reusable thing, just its name.
pub fn quantity(thing: Thing, amount: Int) -> Text {
  if not thing.unit.is_empty() { return "{measured(thing, amount)} of {thing.name}" }
  if amount == 1 and thing.kind is :reusable { thing.name } else { "{amount} × {thing.name}" }
}

// Such as "20 ml", "1 dose" or "4".
pub fn measured(thing: Thing, amount: Int) -> Text {
  if thing.unit.is_empty() { return "{amount}" }
  if amount != 1 { return "{amount} {thing.unit}" }
  "1 {thing.unit_after_one else names.singular(thing.unit)}"
}

pub fn path(places: [Place]) -> Text { places.map(place => place.name).join(" › ") }

pub fn obstacle(found: Obstacle) -> Text {
  subject = found.place else "It"
  match found.barrier {
    :blocked(what) => "{subject} is blocked by {what}"
    :too_high(height) => "{subject} is too high ({height.text})"
    :too_low(height) => "{subject} is too low ({height.text})"
    :too_heavy(weight) => "{subject} is too heavy ({weight.text})"
    :cannot_open(fastening) => "{subject} is hard to open ({fastening})"
  }
}
