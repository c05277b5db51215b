// Compares the names that people type.
import unicode

// Two names are the same if they have the same key.
pub fn key(name: Str) -> Text { unicode.name_key(name).replace("’", "'") }

expect key("Baby’s Bath") == key("baby's bath")

// Turns a unit such as "scoops" or "pouches" into the form that follows 1.
pub fn singular(unit: Str) -> Str {
  if ["xes", "ches", "shes", "sses"].any(ending => unit.ends_with(ending)) {
    return unit.trim_suffix("es")
  }

  if unit.ends_with("ss") or unit == "s" { unit } else { unit.trim_suffix("s") }
}

pub fn is_same_unit(a: Str, b: Str) -> Bool { singular(key(a)) == singular(key(b)) }

expect is_same_unit("dose", "Doses") and is_same_unit("glasses", "glass")
expect not is_same_unit("ml", "l")
