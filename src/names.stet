// Compares the names that people type.
import unicode

// Two names are the same if they have the same key.
pub fn key(name: Str) -> Text { unicode.name_key(name).replace("’", "'") }

expect key("Baby’s Bath") == key("baby's bath")
