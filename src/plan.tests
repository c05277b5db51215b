import ./fixtures

// Returns how much of each thing is brought, for these of the sample's activities.
fn brought_for(chosen: [Size]) -> List<Text> {
  household = fixtures.sample()
  var lines = List<Text>()
  for at, provided in make(household, Set.of(chosen)).provisions {
    if provided.brought.sum() > 0 {
      lines.push("{provided.brought.sum()} {household.things[at].name}")
    }
  }

  lines
}

test "the bath uses the hand towel that she can reach" {
  expect brought_for([0]) == ["1 rinsing jug", "1 bath thermometer", "1 baby tub"]
}

test "nappies are added up over the bath and the changes" {
  expect brought_for([1]) == ["1 nappies"]
  expect brought_for([0, 1]).has("2 nappies")
}

test "washcloths stand in for wipes once the snack needs some too" {
  expect brought_for([1, 3]) == ["1 nappies"]
}

test "nothing is brought for nothing" { expect brought_for([]).is_empty() }
