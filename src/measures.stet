// Reads heights and weights, in metric or imperial units, without rounding.
import unicode
import ./home { Measure }

pub table Dimension | example: Str {
  height            | "a height such as 90 cm, 1.2 m or 36 in"
  weight            | "a weight such as 500 g, 2.5 kg, 12 oz or 4 lb"
}

// A scale is in tenths of a millimeter or in nanograms, so that each one is a whole number.
table unit_scale(dimension: Dimension, unit: Str) -> Int? {
  :height | "cm"          => 100
  :height | "m"           => 10_000
  :height | "in"          => 254
  :weight | "g"           => 1_000_000_000
  :weight | "kg"          => 1_000_000_000_000
  :weight | "oz"          => 28_349_523_125
  :weight | "lb" or "lbs" => 453_592_370_000
  _       | _             => none
}

// The unit of an amount can be any word, so one that means a weight has to be recognized.
pub table weight_symbol(singular: Str) -> Str? {
  "g" or "gram" or "gramme" => "g"
  "kg" or "kilo" or "kilogram" or "kilogramme" => "kg"
  "oz" or "ounce"           => "oz"
  "lb" or "pound"           => "lb"
  _                         => none
}

type Number = Decimal(3)

// Returns none unless the text is a number and a unit of this dimension.
pub fn read(dimension: Dimension, text: Str) -> Measure? {
  (digits, unit) = unicode.split_prefix_where(text, char => char is '0'..='9' | '.')
  number = try Number.read(digits)
  scale = try unit_scale(dimension, unit.trim().lower_ascii())
  Measure { value: try number.units.checked_mul(scale), text }
}

test "units are converted exactly" {
  expect read(:height, "50 in")?.value == read(:height, "1.27m")?.value
  expect read(:height, "127 CM")?.value == 12_700_000
  expect read(:weight, "16 oz")?.value == read(:weight, "1 lb")?.value
  expect read(:weight, "2.5 kg")?.value == read(:weight, "2500 g")?.value
  expect read(:weight, "453.592 g") is some(less)
    and read(:weight, "1 lb") is some(pound)
    and read(:weight, "453.593 g") is some(more)
    and less.value < pound.value < more.value
}

test "anything else isn't a measure" {
  expect read(:height, each("", "90", "cm", "-5 cm", "3 kg", "1.2.3 m", "5 ft 2 in")) is none
  expect read(:weight, "99999999999 kg") is none
}
