// Presses keys in drawn homes, and compares the whole screen with what it should say. The proofs
// stop before the wording, so this is what ties them to what the helper reads. The picks and the
// amounts that she can lift come from the plan, and everything else comes from the drawing.
import ./checklist
import ./demand { Pick, Times }
import ./drawn_homes { Drawing, Job, DrawnStash, Level, Stuff }
import ./driver { Screen, down, escape, on_activity, on_row }
import ./fixtures
import ./plan { Plan }

// Every row of a drawn home's list fits on this.
const tall = (100, 120)

fn path(levels: [Level]) -> Text { levels.map(level => level.name).join(" › ") }

fn measured(stuff: Stuff, amount: Int) -> Text {
  if stuff is :rice { "{amount} kg" } else { "{amount}" }
}

fn quantity(stuff: Stuff, amount: Int) -> Text {
  if stuff is :rice { return "{amount} kg of rice" }
  if amount == 1 and not stuff.is_supply { stuff.name } else { "{amount} × {stuff.name}" }
}

// What a tick is for.
data Task { stash: DrawnStash, amount: Int, room: Size, stranded_from: List<Size> }

data Line { heading: Text, mark: Text, text: Text, task: Task? = none }

fn purpose(drawing: Drawing, made: Plan, thing: Size, room: Size? = none) -> Text {
  stuffs = drawing.stuffs()
  picks = made.picks.filter(pick => room is none or drawing.activities[pick.activity].room == room)
  uses = picks.filter(pick => pick.choice.thing == thing).map(pick => {
    favorite = pick.need.choices[0].thing
    instead = if favorite == thing { "" } else { " (instead of {stuffs[favorite].name})" }
    "Job {pick.activity}{instead}"
  })

  text = "For {Set.of(uses).keys().join(", ")}"
  wanted = made.provisions[thing].wanted
  has = drawing.amount_within_reach(stuffs[thing]) + wanted - still_wanted(drawing, made, thing)
  if has == 0 or has >= wanted { return text }
  "{text}: {measured(stuffs[thing], wanted)} in all, {measured(stuffs[thing], has)} within reach"
}

// Returns what each activity uses beyond the heavy ones that are out in its room, and how many of
// those each room keeps.
fn use_what_is_out(drawing: Drawing, made: Plan, thing: Size) -> (List<Int>, List<Int>) {
  stuff = drawing.stuffs()[thing]
  var beyond = List<Int>(), keeps = List.filled(drawing.rooms.size, 0)
  for at, activity in drawing.activities {
    used = made.picks
      .filter(pick => pick.activity == at and pick.choice.thing == thing)
      .sum(pick => Int(pick.choice.amount))
    there = drawing.stashes_of(stuff)
      .filter(stash => stash.is_out and not stash.can_lift() and stash.room == activity.room)
      .sum(stash => Int(stash.count))
    edit so_far = keeps[activity.room]
    own = min(used, if stuff.is_supply { there - so_far } else { there })
    so_far = if stuff.is_supply { so_far + own } else { max(so_far, own) }
    beyond.push(used - own)
  }

  (beyond, keeps)
}

fn still_wanted(drawing: Drawing, made: Plan, thing: Size) -> Int {
  (beyond, _) = use_what_is_out(drawing, made, thing)
  if drawing.stuffs()[thing].is_supply { beyond.sum() } else { beyond.max() else 0 }
}

fn rooms_that_keep(drawing: Drawing, made: Plan, thing: Size) -> List<Size> {
  (_, keeps) = use_what_is_out(drawing, made, thing)
  List.filled_by(keeps.size, room => Size(room)).filter(room => keeps[room] > 0)
}

// Each room's share of the heavy ones, in the order in which the rooms are served.
fn shares(drawing: Drawing, made: Plan, thing: Size) -> Map<Size, Int> {
  stuff = drawing.stuffs()[thing]
  var light =
    drawing.stashes_of(stuff).filter(stash => stash.can_lift()).sum(stash => Int(stash.count))
  var by_room = Map<Size, Int>()
  for at, activity in drawing.activities {
    used = use_what_is_out(drawing, made, thing).0[at]
    if used > light {
      edit share = by_room.get_or_insert(activity.room, 0)
      share = if stuff.is_supply { share + used - light } else { max(share, used - light) }
    }

    if stuff.is_supply { light -= min(used, light) }
  }

  by_room
}

// Also returns the rooms that are left lacking a reusable thing.
fn heavy_tasks(drawing: Drawing, made: Plan, thing: Size) -> (List<Task>, List<Size>) {
  stuff = drawing.stuffs()[thing]
  var piles = drawing.stashes_of(stuff)
    .filter(stash => not stash.can_lift())
    .map(stash => (stash, Int(stash.count)))
  var keeps = use_what_is_out(drawing, made, thing).1
  for edit pile in piles {
    stays = if pile.0.is_out { min(pile.1, keeps[pile.0.room]) } else { 0 }
    pile.1 -= stays
    keeps[pile.0.room] -= stays
  }

  var owed = Map<Size, Int>(), lacking = List<Size>()
  for room, share in shares(drawing, made, thing) {
    left = piles.sum(pile => pile.1) - owed.values().sum()
    owed[room] = min(share, left)
    if left < share and not stuff.is_supply { lacking.push(room) }
  }

  var tasks = List<Task>()
  for (is_own, is_out) in [(true, false), (false, false), (false, true)] {
    for room in owed.keys() {
      edit left = owed.get(room) else panic("it's a key")
      while left > 0 {
        open = piles.filter(
          ((stash, count)) => count > 0 and (stash.room == room, stash.is_out) == (is_own, is_out)
        )
        (stash, count) = open.min_by(pile => (pile.1 < left, pile.0.line)) else break
        amount = min(count, left)
        for edit pile in piles {
          if pile.0 == stash { pile.1 -= amount }
        }

        left -= amount
        tasks.push(Task {
          stash,
          amount,
          room,
          stranded_from: lacking.filter(other => other != room),
        })
      }
    }
  }

  (tasks, lacking)
}

test "each room's share of a heavy thing comes from the places that NOTES.md gives" (seed: Int) {
  drawing = drawn_homes.draw(seed, is_mostly_heavy: true)
  list = checklist.make(fixtures.parse(drawing.text()), fixtures.once([0, 1, 2, 3]))
  for thing, stuff in drawing.stuffs() {
    tasks = list.errands.filter(errand => errand.thing == thing).map(errand => Task {
      stash: drawing.stashes_of(stuff)[errand.stash],
      amount: errand.amount,
      room: errand.room,
      stranded_from: errand.stranded_from,
    })

    expect tasks.filter(task => not task.stash.can_lift())
      == heavy_tasks(drawing, list.planned, thing).0.sorted_by(task => (task.stash.line, task.room))
  }
}

fn spot(drawing: Drawing, stash: DrawnStash, at: Size) -> Text {
  room = drawing.rooms[at]
  surface = room.surfaces.first_where(levels => levels.all(level => level.suits_her()))
  if not stash.can_lift() {
    room.level.name
  } else {
    surface.map(levels => path(levels)) else "{room.level.name}, between 40 cm and 130 cm high"
  }
}

fn place(drawing: Drawing, stash: DrawnStash) -> Text {
  if stash.is_out { spot(drawing, stash, stash.room) } else { path(stash.around) }
}

fn also_needed(rooms: [Size]) -> Text {
  "It's also needed in {rooms.map(at => "Room {at}").join(" and ")}, and Maya can't move it."
}

fn errand_line(drawing: Drawing, made: Plan, thing: Size, task: Task) -> Line {
  Task { stash, amount, stranded_from, room } = task
  var text = "{quantity(stash.stuff, amount)} From {place(drawing, stash)}"
  text += " To {spot(drawing, stash, room)}"
  text += " {purpose(drawing, made, thing, if stash.can_lift() { none } else { task.room })}"
  if not stash.can_lift() {
    text += " Maya can't lift it, so put it right where it's used."
  }

  if not stranded_from.is_empty() { text += " {also_needed(stranded_from)}" }

  if not stash.can_open() {
    text += " Maya can't open its clips, so get it ready to use."
  }

  Line { heading: "Room {stash.room}", mark: "[ ]", text, task }
}

const two_rooms = "Needed in two rooms"

fn list_for(drawing: Drawing, made: Plan) -> List<Line> {
  var missing = List<Line>()
  var warned = List<Line>()
  var errands = List<Line>()
  var reachable = List<Line>()
  for thing, stuff in drawing.stuffs() {
    (provided, why) = (made.provisions[thing], purpose(drawing, made, thing))
    if provided.missing > 0 {
      text = "{quantity(stuff, provided.missing)} missing {why}"
      missing.push(Line { heading: "Not enough in the home", mark: "!", text })
    }

    all = drawing.stashes_of(stuff)
    (has, rest) = (drawing.amount_within_reach(stuff), still_wanted(drawing, made, thing))
    light = all.sum(stash => if stash.can_lift() { Int(stash.count) } else { 0 })
    expect provided.light.sum() == max(min(rest, light) - has, 0)
    expect provided.missing == max(provided.wanted - all.sum(stash => Int(stash.count)), 0)

    (heavy, lacking) = heavy_tasks(drawing, made, thing)
    keepers = rooms_that_keep(drawing, made, thing)
    keeper_names = keepers.map(at => "Room {at}")
    unnamed = lacking.filter(room => {
      keepers.any(other => other != room) and not heavy.any(task => task.stranded_from.has(room))
    })

    if not unnamed.is_empty() {
      what = quantity(stuff, use_what_is_out(drawing, made, thing).1.sum())
      text = "{what} At {keeper_names.join(", and ")} {why} {also_needed(unnamed)}"
      warned.push(Line { heading: two_rooms, mark: "!", text })
    }

    var tasks = heavy
    for at, amount in provided.light {
      if amount == 0 { continue }
      first = made.picks.filter(pick => pick.choice.thing == thing).map(pick => pick.activity).min()
      room = drawing.activities[first else panic("nothing uses it")].room
      tasks.push(Task { stash: all[at], amount, room, stranded_from: [] })
    }

    errands += tasks.map(task => errand_line(drawing, made, thing, task))
    if provided.wanted > 0 and rest <= has {
      at_hand = all.filter(stash => stash.count > 0 and stash.is_within_reach())
      var places = at_hand.filter(stash => not stash.is_out).map(stash => path(stash.around))
      for stash in at_hand { places.push_unique(place(drawing, stash)) }

      places += keeper_names
      text = "{quantity(stuff, provided.wanted)} At {places.join(", and ")} {why}"
      reachable.push(Line { heading: "Already within reach", mark: "✓", text })
    }
  }

  errands.sort_by(
    line => line.task.map(task => (task.stash.room, task.stash.line, task.room)) else (0, 0, 0)
  )
  missing + warned + errands + reachable
}

fn is_ticked(line: Line, ticked: [Task]) -> Bool { line.task is some(task) and ticked.has(task) }

fn panel_for(lines: [Line], ticked: [Task]) -> Text {
  if lines.is_empty() { return "What to set out will be listed here, room by room." }
  var parts = List<Text>()
  for line in lines {
    if not parts.has(line.heading) { parts.push(line.heading) }
    parts.push("{if is_ticked(line, ticked) { "[x]" } else { line.mark[..] }} {line.text}")
  }

  parts.join(" ")
}

fn status_for(lines: [Line], ticked: [Task]) -> Text {
  if lines.is_empty() { return "Choose the afternoon's activities." }
  tasks = lines.filter_map(line => line.task)
  left = tasks.count(task => not ticked.has(task))
  to_do = "{if left == 0 { "Nothing left" } else { "{left} left" }} to set out."
  short = lines.count(line => line.mark == "!" and line.heading != two_rooms)
  if short > 0 {
    return "Short of {short} {if short == 1 { "thing" } else { "things" }}. {to_do}"
  }

  if left > 0 { return to_do }
  if tasks.all(task => task.stranded_from.is_empty())
      and lines.all(line => line.heading != two_rooms) {
    return "Everything is within reach."
  }

  "All set out, but something heavy is needed in two rooms."
}

type Step =
  | choose(Job)
  | more(Job)
  | less(Job)
  | done(Job)
  | tick(row: u8)
  | tick_the_rest
  | find(Stuff)
  | put_back(rows: u8)
  | restart

type Steps = List<Step> where it.size <= 8

// The program, beside the drawn home in which the same is acted out.
type Afternoon {
  screen: Screen,
  // This is as it was when the list was made.
  drawing: Drawing,
  chosen: Map<Size, Times> = Map(),
  lines: List<Line> = [],
  ticked: List<Task> = [],
}

fn Afternoon.new(take drawing: Drawing) -> Afternoon {
  Afternoon { screen: Screen.new(fixtures.parse(drawing.text()), tall), drawing }
}

fn Afternoon.now(self) -> Drawing {
  var drawing = copy @drawing
  for task in @ticked { drawing.set_out(task.stash, task.amount, task.room) }

  drawing
}

fn Afternoon.picks_of(self, job: Size) -> List<Pick> {
  @screen.state.list.planned.picks.filter(pick => pick.activity == job)
}

// Presses keys that make a new list, for this home.
fn Afternoon.start_list(edit self, keys: Str, take drawing: Drawing) {
  _ = @screen.press(keys)
  expect @screen.state.chosen == @chosen
  for job, activity in drawing.activities {
    times = @chosen.get(job) else 0
    needs = activity.needs.map(
      choices => choices.map(
        ((stuff, amount)) => (stuff, Int(amount) * if stuff.is_supply { times } else { 1 })
      )
    )
    expect @picks_of(job).map(
      pick => pick.need.choices.map(choice => (drawing.stuffs()[choice.thing], Int(choice.amount)))
    ) == if times == 0 { [] } else { needs }
  }

  @lines = list_for(drawing, @screen.state.list.planned)
  (@drawing, @ticked) = (drawing, [])
}

fn Afternoon.tick(edit self, row: Size) {
  @screen.type_ahead(on_row(row, " "))
  task = @lines[row].task else return
  if @ticked.has(task) { @ticked.retain(other => other != task) } else { @ticked.push(task) }
}

// She does it once, and uses up the supplies one at a time.
fn Afternoon.after_doing(self, job: Job) -> Drawing {
  var drawing = @now()
  room = drawing.activities[job].room
  for pick in @picks_of(job) {
    stuff = drawing.stuffs()[pick.choice.thing]
    if not stuff.is_supply { continue }
    for _ in 0..pick.choice.amount / @chosen[job] {
      hers = drawing.stashes_of(stuff).filter(
        stash => stash.count > 0
          and (stash.is_within_reach() or (stash.is_out and stash.room == room))
      )
      next = hers.min_by(stash => (stash.can_lift(), not stash.is_out, stash.line, stash.room))
        else break
      drawing.take_away(next, 1)
    }
  }

  drawing
}

// The drawing doesn't count what's used up. That's whatever is neither in its place nor out.
fn put_back_lines(drawing: Drawing) -> List<Line> {
  var lines = List<Line>()
  for stash in drawing.stashes.sorted_by(stash => (not stash.is_out, stash.room, stash.line)) {
    left = drawing.stashes.filter(other => other.line == stash.line).sum(other => Int(other.count))
    amount = if stash.is_out { Int(stash.count) } else { stash.written - left }
    if amount == 0 { continue }

    var text = "{quantity(stash.stuff, amount)} From {place(drawing, stash)}"
    if stash.is_out { text += " To {path(stash.around)}" }
    heading = if stash.is_out { "Room {stash.room}" } else { "Used up" }
    task = Task { stash, amount, room: stash.room, stranded_from: [] }
    lines.push(Line { heading, mark: "[ ]", text, task })
  }

  lines
}

// `rows` has a bit for each row to tick, and they repeat.
fn Afternoon.put_back(edit self, rows: u8) {
  var drawing = @now(), keys = "p", ticked = List<Task>()
  lines = put_back_lines(drawing)
  if lines.is_empty() { return }
  for row, task in lines.filter_map(line => line.task) {
    if ((rows >> (row % 8)) & 1) == 1 {
      keys += " "
      ticked.push(task)
      if task.stash.is_out { drawing.take_away(task.stash, task.amount) }
      drawing.refill(task.stash.line, task.amount)
    }

    keys += down
  }

  expect @screen.press(keys).panel_words() == panel_for(lines, ticked)
  if ticked.is_empty() { _ = @screen.press(escape) } else { @start_list(escape, drawing) }
}

// `after` is the home that this key leaves, if the activity is chosen.
fn Afternoon.take_one_off(edit self, job: Job, key: Str, take after: Drawing) {
  keys = on_activity(job, key)
  times = @chosen.swap_remove(job) else {
    _ = @screen.press(keys)
    return
  }

  if times > 1 { @chosen[job] = times - 1 }
  @start_list(keys, after)
}

fn Afternoon.act(edit self, step: Step) {
  match step {
    :choose(job) => {
      if @chosen.swap_remove(job) is none { @chosen[job] = 1 }
      @start_list(on_activity(job, " "), @now())
    }
    :more(job) => {
      (keys, times) = (on_activity(job, "+"), @chosen.get(job) else 0)
      @chosen[job] = min(times + 1, 9)
      if times < 9 { @start_list(keys, @now()) } else { _ = @screen.press(keys) }
    }
    :less(job) => @take_one_off(job, "-", @now())
    :done(job) => @take_one_off(job, "d", @after_doing(job))
    :restart => {
      @screen.restart()
      @start_list("", @now())
    }
    :put_back(rows) => @put_back(rows)
    :find(stuff) => {
      expect @screen.press("f{stuff.name}").panel_words() == finder_for(@now(), stuff)
      _ = @screen.press(escape)
    }
    :tick(row) => if not @lines.is_empty() { @tick(row % @lines.size) }
    :tick_the_rest => for row, line in copy @lines {
      if line.task is not none and not is_ticked(line, @ticked) { @tick(row) }
    }
  }

  picture = @screen.draw()
  expect picture.panel_words() == panel_for(@lines, @ticked)
  expect picture.status() == status_for(@lines, @ticked)
  for job in 0..4 {
    expect picture.text()
      .contains("[{" x23456789".char_list()[@chosen.get(job) else 0]}] Job {job}")
  }
}

test "the list, its ticks and the status follow any afternoon in a drawn home" (
  seed: Int,
  steps: Steps,
) {
  var afternoon = Afternoon.new(drawn_homes.draw(seed, is_mostly_heavy: each(false, true)))
  for step in steps { afternoon.act(step) }
}

test "the list follows an afternoon in which all that it asks for is set out" (
  seed: Int,
  jobs: [(Job, Bool); 6],
  rows: u8,
) {
  var afternoon = Afternoon.new(drawn_homes.draw(seed, is_mostly_heavy: true))
  for (job, is_done) in jobs {
    afternoon.act(if is_done and afternoon.chosen.has(job) { :done(job) } else { :choose(job) })
    afternoon.act(:tick_the_rest)
  }

  afternoon.act(:restart)
  afternoon.act(:put_back(rows))
  for stuff in Stuff.all { afternoon.act(:find(stuff)) }
}

test "the list follows an afternoon in which activities are planned several times" (
  seed: Int,
  jobs: [Job; 4],
) {
  var afternoon = Afternoon.new(drawn_homes.draw(seed, is_mostly_heavy: each(false, true)))
  for job in jobs + jobs[..2] { afternoon.act(:more(job)) }

  afternoon.act(:tick_the_rest)
  afternoon.act(:done(jobs[0]))
  afternoon.act(:restart)
  afternoon.act(:less(jobs[1]))
  afternoon.act(:done(jobs[2]))
  afternoon.act(:put_back(0))
}

// Says what first stops her, if anything on this level's own line does.
fn barrier(subject: Str, level: Level) -> Text? {
  if level.is_blocked { return "{subject} is blocked by a cot" }
  if level.height is :too_low { return "{subject} is too low (39.9 cm)" }
  if level.height is :too_high { return "{subject} is too high (51.2 in)" }
  if level.weight is :too_heavy { return "{subject} is too heavy (5.52 lb)" }
  if level.fastening is :clips { "{subject} is hard to open (clips)" } else { none }
}

fn hit_for(stash: DrawnStash) -> Text {
  what = quantity(stash.stuff, stash.count)
  headline = if stash.count == 0 {
    "! {stash.stuff.name}: none left here"
  } else if stash.is_within_reach() {
    "✓ {what}: within reach"
  } else {
    "✗ {what}: needs a helper"
  }

  var reasons = stash.around.filter_map(level => barrier(level.name, level))
  if barrier("It", Level { ..stash.own, fastening: none }) is some(reason) { reasons.push(reason) }
  if not stash.can_lift() { reasons.push("It is too heavy ({stash.written} kg)") }
  if not stash.can_open() { reasons.push("It is hard to open (clips)") }
  ([headline, path(stash.around)] + reasons.first_items(1)).join(" ")
}

fn finder_for(drawing: Drawing, stuff: Stuff) -> Text {
  all = drawing.stashes_of(stuff)
  if all.is_empty() {
    return "{stuff.name} Nothing in the file has a name like that."
  }

  var text = Text(stuff.name)
  for entry in all.sorted_by(stash => stash.count == 0 or not stash.is_within_reach()) {
    if entry.is_out { continue }
    for out in all.filter(stash => stash.is_out and stash.line == entry.line) {
      text += " ✓ {quantity(stuff, out.count)}: set out {place(drawing, out)}"
    }

    text += " {hit_for(entry)}"
  }

  text
}

test "the finder shows every place that has a thing, and whether she can get at it" (
  seed: Int,
  stuff: Stuff,
) {
  drawing = drawn_homes.draw(seed)
  var screen = Screen.new(fixtures.parse(drawing.text()), tall)
  expect screen.press("f{stuff.name}").panel_words() == finder_for(drawing, stuff)
}
