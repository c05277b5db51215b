import ./drawn_homes
import ./fixtures

fn with_all_set_out(take household: Home, counts: [Times; 4] = [1; 4]) -> App {
  var state = App.new(household)
  for job, times in counts {
    for _ in 0..times { state.plan_more(job) }
  }

  for row in 0..state.list.row_count() { state.toggle_tick(row) }

  state
}

fn expect_to_manage_alone(take state: App, order: [Size]) {
  restarts = each(false, true)
  for job in order {
    counts = state.chosen
    if restarts { state = fixtures.restarted(state) }
    expect state.chosen == counts
    state.mark_done(job)
    expect state.status()
      == if state.chosen.is_empty() { :nothing_chosen } else { :all_within_reach }
  }
}

type Job = Int where 0 <= it <= 3

test "once everything is within reach, she can do the activities in any order" (
  seed: Int,
  order: [Job; 4],
) {
  drawing = drawn_homes.draw(seed, is_mostly_heavy: each(false, true))
  var state = with_all_set_out(fixtures.parse(drawing.text()))

  // Few drawn homes have enough for all four.
  for job in 0..4 {
    if state.status() is :all_within_reach { break }
    state.toggle_activity(job)
    for row in 0..state.list.row_count() { state.toggle_tick(row) }
  }

  expect_to_manage_alone(state, order.map(job => Size(job)))
}

test "she can also do each of their times in any order" (seed: Int, order: [Job; 8]) {
  drawing = drawn_homes.draw(seed, is_mostly_heavy: each(false, true))
  var state = App.new(fixtures.parse(drawing.text()))

  // She plans as many of these times as the home has enough for.
  for job in order.reversed() {
    var more = copy state
    more.plan_more(job)
    for row in 0..more.list.row_count() { more.toggle_tick(row) }
    if more.status() is :all_within_reach { state = more }
  }

  expect_to_manage_alone(state, order.map(job => Size(job)))
}

test "she still needs no helper if there are too many substitutes to compare" {
  // In these homes, a search from her favorites gives up before it finds what was set out.
  state = with_all_set_out(fixtures.crowded(each(2, 10, 28)))
  expect state.status() is :all_within_reach and not state.list.planned.is_best
  expect_to_manage_alone(state, [0, 2, 1, 3])
}

test "nor does she if those activities are each planned twice" {
  state = with_all_set_out(fixtures.crowded(each(2, 10, 28), times: 2), [2; 4])
  expect state.status() is :all_within_reach and not state.list.planned.is_best
  expect_to_manage_alone(state, [0, 2, 1, 3, 3, 0, 1, 2])
}
