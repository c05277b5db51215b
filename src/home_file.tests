const maya = "person Maya\n  reaches 40 cm to 1.3 m\n  lifts 2 kg\n  opens Door, zip\n"

// Returns the mistake in a file, as "LINE: message".
fn mistake_in(text: Str) -> Text {
  _ = read(text) catch mistake { return "{mistake.line}: {mistake.message}" }
  "no mistake"
}

// The first of `contents` is line 7.
fn on_shelf(contents: [Str]) -> Text {
  maya + "room Hall\n  place Shelf: at 1 m\n" + contents.map(line => "    {line}\n").join("")
}

test "her limits are read" {
  person = read(maya).person
  expect (person.name, person.lowest.text, person.highest.text) == ("Maya", "40 cm", "1.3 m")
  expect person.heaviest.text == "2 kg" and person.opens == ["door", "zip"]
}

test "a thing knows everything that's around it, in each place where it's kept" {
  found = read(
    maya + """
      room Hall: closed by Door
        place Cupboard: at 90 cm, closed by latch
          place Box: weighs 3 kg
            supply Soap: 400ml, closed by cap
        place Table: At 70 cm, set out here
          thing keys
      room Loft: blocked by a ladder
        supply soap: 0 ML
      """
  )
  expect found.things.map(thing => (thing.name, thing.kind, thing.unit))
    == [("Soap", :supply, "ml"), ("keys", :reusable, "")]

  [boxed, spare] = found.things[0].stashes else panic("soap is kept in two places")
  expect boxed.around.map(place => place.name) == ["Hall", "Cupboard", "Box"]
  expect boxed.around.map(place => place.access.fastening else "-") == ["door", "latch", "-"]
  expect boxed.around[1].access.height?.text == "90 cm"
  expect boxed.around[2].access.weight?.text == "3 kg"
  expect boxed.room == 0 and boxed.amount == 400 and boxed.access.fastening == "cap"
  expect spare.room == 1 and spare.amount == 0 and spare.around[0].access.blocked_by == "a ladder"

  keys = found.things[1].stashes[0]
  expect keys.amount == 1 and keys.around.map(place => place.name) == ["Hall", "Table"]
  expect found.rooms[0].surfaces == [keys.around]
}

test "a supply that's measured by weight weighs that much, unless the file says otherwise" {
  rice = read(on_shelf(["supply rice: 5 kg", "supply rice: 5 kg, weighs 1 kg"])).things[0]
  expect rice.stashes.map(stash => stash.access.weight?.text else "-") == ["5 kg", "1 kg"]
}

test "a mistake about her is pointed out" {
  (text, start) = each(
    ("", "1: There's no line such as"),
    (maya + maya, "5: The person is given twice."),
    ("person A\n lifts 1 kg", "1: Add a line such as \"reaches"),
    ("person A\n reaches 1 m to 2 m", "1: Add a line such as \"lifts"),
    ("person A\n reaches 2 m to 1 m", "2: Put the lower height first."),
    ("person A\n reaches 1 m", "2: Give two heights"),
    ("person A\n reaches 1 to 2 m", "2: \"1\" isn't a height"),
    ("person A\n opens: door", "2: This line can't have a colon."),
    ("person A\n flies", "2: Expected reaches, lifts or opens here"),
  )
  expect mistake_in(text).starts_with(start)
}

test "a mistake about a room is pointed out" {
  (text, start) = each(
    ("thing keys", "5: Expected person or room here"),
    ("room", "5: This room needs a name."),
    ("room Hall\nroom HALL", "6: There's already a room called HALL."),
    ("room Hall: at 3 m", "5: A room can only be"),
    ("room Hall\n place Box\n  thing keys", "7: Say how high this is"),
    ("room Hall\n place Table: set out here", "6: Say how high this is"),
  )
  expect mistake_in(maya + text).starts_with(start)
}

test "a mistake about a place or a thing is pointed out" {
  (line, start) = each(
    ("box Tin", "Expected place, thing or supply here"),
    ("place Tin: locked", "\"locked\" isn't an amount"),
    ("place Tin: 180 cm", "A place has no amount."),
    ("place Tin: at 1 m, at 2 m", "The height is given twice."),
    ("thing tub: 4 kg", "A thing's count has no unit."),
    ("thing tub: weighs 2,5 kg", "\"2\" isn't a weight"),
    ("thing tub: set out here", "Things can only be set out on a place."),
    ("supply soap", "Say how much there is"),
    ("supply soap: 1,000 ml", "The amount is given twice."),
    ("supply soap: 1.5 l", "1.5 isn't a whole number."),
    ("supply soap: 4294967296", "4294967296 is too large."),
  )
  expect mistake_in(on_shelf([line])).starts_with("7: {start}")
}

test "lines about one thing have to agree, and it can't hold another" {
  (line, message) = each(
    ("thing soap", "Further up, soap is a supply."),
    ("supply soap: 2", "Further up, the amount of soap is in ml."),
    ("  thing cap", "Nothing can be indented under line 7."),
  )
  expect mistake_in(on_shelf(["supply soap: 9 ml", line])) == "8: {message}"
}

test "any text is read or refused" (line: Str, detail: Str) {
  _ = mistake_in(on_shelf([line]))
  _ = mistake_in(on_shelf(["supply soap: {detail}"]))
}
