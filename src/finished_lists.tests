// Checks that the helper can leave once all is set out, and isn't needed after a restart or a `d`.
import random
import ./app { App }
import ./demand { Times }
import ./drawn_homes { Job }
import ./driver { Screen, short_and_all_out }
import ./fixtures
import ./home { Home }
import ./record

fn with_all_set_out(take household: Home, counts: [Times; 4] = [1; 4]) -> App {
  var state = App.new(household)
  for job, times in counts {
    for _ in 0..times { state.plan_more(job) }
  }

  fixtures.tick_all(edit state)

  state
}

fn expect_to_manage_alone(take state: App, order: [Size]) {
  restarts = each(false, true)
  for job in order {
    counts = state.chosen
    if restarts { state = fixtures.restarted(state) }
    expect state.chosen == counts
    state.mark_done(job)
    expect state.status()
      == if state.chosen.is_empty() { :nothing_chosen } else { :all_within_reach }
  }
}

test "once everything is within reach, she can do the activities in any order" (
  seed: Int,
  order: [Job; 4],
) {
  drawing = drawn_homes.draw(seed, is_mostly_heavy: each(false, true))
  var state = with_all_set_out(fixtures.parse(drawing.text()))

  // Few drawn homes have enough for all four.
  for job in 0..4 {
    if state.status() is :all_within_reach { break }
    state.toggle_activity(job)
    fixtures.tick_all(edit state)
  }

  expect_to_manage_alone(state, order.map(job => Size(job)))
}

test "she can also do each of their times in any order" (seed: Int, order: [Job; 8]) {
  drawing = drawn_homes.draw(seed, is_mostly_heavy: each(false, true))
  var state = App.new(fixtures.parse(drawing.text()))

  // She plans as many of these times as the home has enough for.
  for job in order.reversed() {
    var more = copy state
    more.plan_more(job)
    fixtures.tick_all(edit more)
    if more.status() is :all_within_reach { state = more }
  }

  expect_to_manage_alone(state, order.map(job => Size(job)))
}

test "she still needs no helper if there are too many substitutes to compare" {
  // In these homes, a search from her favorites gives up before it finds what was set out.
  state = with_all_set_out(fixtures.crowded(each(2, 10, 28)))
  expect state.status() is :all_within_reach and not state.list.planned.is_best
  expect_to_manage_alone(state, [0, 2, 1, 3])
}

test "nor does she if those activities are each planned twice" {
  state = with_all_set_out(fixtures.crowded(each(2, 10, 28), times: 2), [2; 4])
  expect state.status() is :all_within_reach and not state.list.planned.is_best
  expect_to_manage_alone(state, [0, 2, 1, 3, 3, 0, 1, 2])
}

// Four activities in three rooms want more than the home has. Of each thing, some is within her
// reach, some is too high and some is too heavy.
fn scarce(seed: Int, needs_each: Size) -> Home {
  var rng = random.new(seed)
  var text = fixtures.person_a + "room R0\nroom R1\nroom R2\n"
  for at in 0..4 {
    keyword = if rng.chance(0.5) { "supply" } else { "thing" }
    for where_it_is in ["at 1 m", "at 2 m", "at 1 m, weighs 2 kg"] {
      amount = if rng.chance(0.4) { 0 } else { rng.between(1, 2 * needs_each) }
      text += " {keyword} t{at}: {amount}, {where_it_is}\n"
    }
  }

  for job in 0..4 {
    text += "activity Job {job}: in R{rng.below(3)}\n"
    for _ in 0..needs_each {
      choices = List.filled_by(rng.between(1, 3), _ => "{rng.between(1, 5)} t{rng.below(4)}")
      text += " needs {choices.join(" or ")}\n"
    }
  }

  fixtures.parse(text)
}

fn expect_restarts_to_ask_for_nothing(take state: App) {
  for _ in 0..2 {
    state = fixtures.restarted(state)
    expect state.list.errands.is_empty()
  }
}

test "once nothing is left to set out, a restart asks for nothing, whatever is short" (seed: Int) {
  var rng = random.new(seed)
  for _ in 0..5 {
    drawn = fixtures.parse(drawn_homes.draw(rng.below(1_000_000), is_mostly_heavy: true).text())
    for household in [drawn, scarce(rng.below(1_000_000), 1), scarce(rng.below(1_000_000), 2)] {
      var state = with_all_set_out(household)
      expect_restarts_to_ask_for_nothing(state)

      // This list begins with things out.
      job = rng.below(4)
      if rng.chance(0.5) { state.mark_done(job) } else { state.plan_more(job) }
      fixtures.tick_all(edit state)

      expect_restarts_to_ask_for_nothing(state)
    }
  }
}

test "a restart asks for nothing even if the search would now pick differently" {
  // With 8 needs each, there are too many substitutes to compare.
  (seed, needs_each) = each((10866, 1), (910, 2), (960, 3), (23, 8), (25, 8), (67, 8))
  expect_restarts_to_ask_for_nothing(with_all_set_out(scarce(seed, needs_each)))
}

test "a restart doesn't move heavy things between rooms that are left lacking" {
  household = fixtures.parse(drawn_homes.draw(700, is_mostly_heavy: true).text())
  expect_restarts_to_ask_for_nothing(with_all_set_out(household))
}

// Either way one need is short by a third, so only where things have been put can tip the balance.
const heavy_and_short = """
  room Den
    supply rice: 6 kg, at 1 m
    supply wipes: 3, at 1 m, weighs 3 kg
  room Hall
  room Porch
  activity Cook: in Den
    needs 2 kg of rice
  activity Clean: in Porch
    needs 3 wipes
  activity Feed: in Hall
    needs 2 kg of rice
    needs 1 wipes or 3 kg of rice
  """

fn with_heavy_things_set_out() -> Screen {
  var screen = Screen.in_mayas_home(heavy_and_short)
  for name in ["Cook", "Feed", "Clean"] { screen.choose(name) }
  screen.tick_first(4)
  expect screen.says("! 1 × wipes missing") and screen.status() == short_and_all_out
  screen
}

test "a restart doesn't send for the helper again because heavy things have moved" {
  var screen = with_heavy_things_set_out()
  for _ in 0..2 {
    screen.restart()
    expect screen.says("! 1 × wipes missing") and screen.status() == short_and_all_out
  }
}

// An earlier release saved this for that home, once all was set out.
const earlier_record = `{"chosen":[{"name":"Cook","picks":[0],"times":1},`
  + `{"name":"Clean","picks":[0],"times":1},{"name":"Feed","picks":[0,0],"times":1}],"entries":[`
  + `{"thing":"rice","place":{"names":["den"],"repeat":0},"amount":6,"unit":"kg","out":[`
  + `{"room":"Den","spot":"where_it_is_used","amount":2,"is_ready":false},`
  + `{"room":"Hall","spot":"where_it_is_used","amount":2,"is_ready":false}],"used_up":0},`
  + `{"thing":"wipes","place":{"names":["den"],"repeat":0},"amount":3,"unit":"","out":[`
  + `{"room":"Porch","spot":"where_it_is_used","amount":3,"is_ready":false}],"used_up":0}],`
  + `"finished_in":"6755063941081091623"}`

test "a list that an earlier release finished stays finished, and is saved in the same form" {
  expect with_heavy_things_set_out().state.record().text() == earlier_record

  saved = record.read(earlier_record.bytes) else panic("it's whole")
  var screen = Screen.of(App.resume(fixtures.parse(fixtures.maya + heavy_and_short), saved))
  expect not screen.says("Forgotten") and screen.says("! 1 × wipes missing")
  expect screen.says("✓ 4 kg of rice; At Den, and Hall") and screen.status() == short_and_all_out
}

test "a finished list gives way to a better one, once her file has more" {
  var screen = with_heavy_things_set_out()
  more = heavy_and_short.replace("room Porch", "room Porch\n  supply rice: 1 kg, at 2 m")
  screen.restart_with(fixtures.maya + more)
  expect not screen.says("missing") and screen.status() == "2 left to set out."
}

test "a finished list also gives way after a refill, even if that screen is never left" {
  var screen = Screen.in_mayas_home("""
    room Kitchen
      supply pear: 3, at 180 cm
      supply apple: 2, at 80 cm
    activity Snack: in Kitchen
      needs 3 pear or 3 apple
    """)
  screen.carry_out("Snack", lines: 1)
  screen.choose("Snack")
  expect screen.status() == short_and_all_out

  _ = screen.press("p ")
  screen.restart()
  expect screen.lines() == ["[ ] 3 × pear"] and not screen.says("missing")
}
