import ./driver { after, down, escape }

test "typing an item shows where it lives, and what's in her way" {
  expect after("fnappy").spaced_panel() == [
    "nappy",
    "✓  2 × nappies: within reach",
    "Nursery › Changing table › Basket",
    "✗  44 × nappies: needs a helper",
    "Nursery › Wardrobe › Top shelf",
    "Top shelf is too high (180 cm)",
  ]
}

test "a place's name finds only the entries that are in it" {
  expect after("ftabel").panel().filter(row => row.starts_with("Nursery")) == [
    "Nursery › Changing table",
    "Nursery › Changing table › Basket",
    "Nursery › Changing table › Basket",
  ]
}

test "each kind of obstacle is explained" {
  (query, reason) = each(
    ("jug", "Bottom shelf is too low (15 cm)"),
    ("tub", "It is too heavy (3.2 kg)"),
    ("sling", "Blue box is hard to open (clips)"),
    ("rain", "Basement is blocked by stairs"),
  )
  expect after("/{query}").spaced_panel().last() == reason
}

test "something that has run out isn't called within reach" {
  expect after("fpear").spaced_panel()
    == ["pear", "!  pear purée: none left here", "Kitchen › Fridge"]
}

test "q is only a letter in the finder, and Esc leaves it" {
  expect after("fq").spaced_panel() == ["q", "Nothing in the file has a name like that."]
  expect after("fq{escape}").text() == after("").text()
}

test "the arrows move through the hits, and typing goes back to the first" {
  expect after("ftowe{down}").highlighted().contains("hooded towel")
  expect after("ftowe{down}l").highlighted().contains("hand towel")
}
