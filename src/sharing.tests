import ./home { Need }

// Each need is in an activity of its own, and takes `amount` of any of its things.
fn picks_for(needs: [List<Size>], amount: u32 = 1) -> List<Pick> {
  List.filled_by(needs.size, activity => {
    choices = needs[activity].map(thing => Choice { thing, amount })
    Pick { activity, need: Need { choices }, choice: choices[0] }
  })
}

fn stock(within_reach: Int, owned: Int, kind: Kind = :supply) -> Stock {
  Stock { kind, within_reach, owned }
}

fn proposed(picks: [Pick], stocks: [Stock]) -> List<Size> {
  proposal = propose(picks, stocks)
  expect proposal.is_best
  proposal.choices.map(choice => choice.thing)
}

test "a chain of substitutes spares the helper" {
  expect proposed(picks_for([[0, 1], [1, 2], [0]]), List.filled(3, stock(1, 9))) == [1, 2, 0]
}

test "a reusable thing that's being brought anyway stands in for another" {
  expect proposed(picks_for([[0, 1], [1]]), List.filled(2, stock(0, 1, :reusable))) == [1, 1]
}

test "if the helper has to bring something either way, it's her favorite" {
  expect proposed(picks_for([[0], [0, 1]], 2), [stock(3, 9), stock(0, 9)]) == [0, 0]
}

test "too little of a substitute is better than none of her favorite" {
  expect proposed(picks_for([[0, 1]], 2), [stock(0, 0), stock(0, 1)]) == [1]
}

test "a search that gives up says so, and keeps the choices that it had" {
  picks = picks_for([[0, 1], [1, 2], [0]])
  expect propose(picks, List.filled(3, stock(1, 9)), effort: 10)
    == Proposal { choices: picks.map(pick => pick.choice), is_best: false }
}

test "many separate rivalries are all searched" {
  needs = List.filled_by(300, at => {
    first = at / 3 * 3
    things: List<Size> = if at % 3 == 2 { [first] } else { [at, at + 1] }
    things
  })

  expect Set.of(proposed(picks_for(needs), List.filled(300, stock(1, 9)))).size == 300
}
