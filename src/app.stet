// The state of the interface, and what the user can do to it.
import ./checklist { Checklist, Errand }
import ./demand { Pick, Times, max_times, required }
import ./earlier_picks { EarlierPicks }
import ./home { Home }
import ./ledger { Ledger, Lot }
import ./plan
import ./provision { all_brought, reachable }
import ./record { Memory, Record }
import ./search { Index }
import ./tall_list { Cursor }

// The state is copied for each key, so whatever is large is Frozen.
pub type App {
  // The home as her file has it.
  pub readonly household: Frozen<Home>,
  index: Frozen<Index>,
  pub readonly finder: Finder? = none,
  pub readonly put_back: PutBack? = none,
  // The afternoon's activities, by their positions in `Home.activities`.
  pub readonly chosen: Map<Size, Times> = Map(),
  // What was out and used up when the list was made, and the home as it then was.
  ledger: Frozen<Ledger>,
  pub readonly listed_home: Frozen<Home>,
  pub readonly list: Frozen<Checklist>,
  pub readonly ticked: List<Errand> = [],
  // What the record had, and her file no longer allows. It's shown until the list is remade.
  pub readonly forgotten: Frozen<List<Text>>,
  // True if there's a change that nobody has yet tried to save.
  pub has_changed: Bool,
  // Why the last save failed, if it did.
  pub save_failure: Text? = none,
  pub selected_activity: Size = 0,
  // Where the helper is in the list.
  pub cursor: Cursor = Cursor {},
  // This outlasts the finder, so that a helper's next Space ticks, and doesn't drop an activity.
  pub is_in_list: Bool = false,
}
  // Each tick is on a line that's on the list now, with the same amount and the same room.
  claim every errand in @ticked { @list.errands.has(errand) }
  // The list is never out of date.
  claim checklist.is_for(@list, @listed_home, @chosen)
  // Nothing is lost or made up, and the list counts only on what's left.
  claim ledger.accounts_for(@ledger, @household)
  claim ledger.is_present(@listed_home, @household, @ledger)
  // The list ignores the fastenings of what's out, so none of those may be in her way.
  claim ledger.leaves_nothing_shut(@ledger, @household)
  claim every method { identical(@household, old @household) }
  // Nothing else, such as a search, changes the choices, the list or the ticks.
  claim every method except [
    start_list,
    toggle_activity,
    plan_more,
    plan_less,
    mark_done,
    toggle_tick,
    close_put_back,
  ] {
    identical(@chosen, old @chosen) and identical(@list, old @list) and @ticked == old @ticked
  }

// What the line under the list says.
pub type Status =
  | nothing_chosen
  | short(things: Size, errands_left: Size)
  | to_do(errands_left: Size)
  // All is set out, but something that she can't lift is needed in two rooms.
  | stranded
  | all_within_reach

pub data Finder { query: Text, hits: Frozen<List<Lot>>, cursor: Cursor = Cursor {} }

// `ticked` holds positions in `lots`.
pub data PutBack { lots: Frozen<List<Lot>>, ticked: Set<Size> = Set(), cursor: Cursor = Cursor {} }

pub fn App.new(take household: Home) -> App {
  claim identical(result.household, Frozen.of(household))
  claim result.chosen.is_empty() and result.ticked.is_empty()

  App.resume(household, Record.empty())
}

pub fn App.resume(take household: Home, saved: Record) -> App {
  claim identical(result.household, Frozen.of(household)) and result.ticked.is_empty()

  memory = saved.recall(household)
  now = memory.ledger.present(household)
  App {
    index: Frozen.of(Index.new(household)),
    list: Frozen.of(checklist.make(now, memory.chosen, memory.earlier)),
    chosen: memory.chosen,
    ledger: Frozen.of(memory.ledger),
    listed_home: Frozen.of(now),
    household: Frozen.of(household),
    forgotten: Frozen.of(memory.forgotten.keys()),
    has_changed: not memory.forgotten.is_empty(),
  }
}

pub fn App.record(self) -> Record {
  // Once something has been put back or refilled, the list is about to be remade.
  is_current = @put_back?.ticked.is_empty() else true
  is_finished = is_current and @list.errands.all(errand => @ticked.has(errand))
  Record.new(@household, Memory {
    ledger: @ledger_now(),
    chosen: @chosen,
    earlier: EarlierPicks { picks: @list.planned.picks, is_finished },
  })
}

// Returns what's out and used up, with all that's been ticked since the list was made.
pub fn App.ledger_now(self) -> Ledger {
  claim ledger.accounts_for(result, @household) and ledger.leaves_nothing_shut(result, @household)

  var book: Ledger = @ledger
  for errand in @ticked {
    lot = ledger.lot_of(@listed_home, errand.thing, errand.stash, u32(errand.amount))
    gets_ready = errand.fastening_to_open(@listed_home) is not none
    book.move(lot, :out(errand.room), gets_ready)
  }

  if @put_back is some(put_back) {
    for row in put_back.ticked { book.move(put_back.lots[row], :stored) }
  }

  book
}

fn App.start_list(edit self, take chosen: Map<Size, Times>, take book: Ledger) {
  proved require ledger.accounts_for(book, @household)
  proved require ledger.leaves_nothing_shut(book, @household)
  claim identical(@chosen, old chosen) and @ticked.is_empty()
  claim @ledger.tallies == (old book).tallies
  claim not @list.planned.repeats_finished_list

  var earlier = EarlierPicks {}
  for activity in @chosen.keys().sorted() {
    if chosen.get(activity) is some(times) { earlier.picks += @picks_for(activity, times) }
  }

  if book.tallies != @ledger.tallies {
    (@listed_home, @ledger) = (Frozen.of(book.present(@household)), Frozen.of(book))
  }

  @list = Frozen.of(checklist.make(@listed_home, chosen, earlier))
  @chosen = chosen
  (@ticked, @put_back, @cursor) = ([], none, Cursor {})
  (@forgotten, @has_changed) = (Frozen.of([]), true)
}

// Returns what the list picked for a chosen activity, in the amounts for this many times.
fn App.picks_for(self, activity: Size, times: Times) -> List<Pick> {
  demand.picks_for(@household, activity, times, demand.ranks_of(@list.planned.picks, activity))
}

// This is 0 for an activity that isn't chosen.
pub fn App.times(self, activity: Size) -> Int { @chosen.get(activity) else 0 }

// Returns the choices with this count for one activity, which 0 drops.
fn App.chosen_with(self, activity: Size, times: Int) -> Map<Size, Times> {
  var chosen = copy @chosen
  if times == 0 { _ = chosen.swap_remove(activity) } else { chosen[activity] = times }
  chosen
}

// The activity has this count now, and every other has the count that it had.
spec fn is_recounted(now: App, before: App, activity: Size, times: Int) -> Bool {
  every other: Size {
    now.times(other) == if other == activity { times } else { before.times(other) }
  }
}

pub fn App.toggle_activity(edit self, activity: Size) {
  claim is_recounted(self, old self, activity, if (old @chosen).has(activity) { 0 } else { 1 })
  claim @ticked.is_empty()

  @start_list(@chosen_with(activity, if @chosen.has(activity) { 0 } else { 1 }), @ledger_now())
}

pub fn App.plan_more(edit self, activity: Size) {
  spec before = (old self).times(activity)
  claim is_recounted(self, old self, activity, min(before + 1, 9))
  claim if before < 9 { @ticked.is_empty() } else { identical(self, old self) }

  if @times(activity) == max_times { return }
  @start_list(@chosen_with(activity, @times(activity) + 1), @ledger_now())
}

pub fn App.plan_less(edit self, activity: Size) {
  claim is_recounted(self, old self, activity, max((old self).times(activity) - 1, 0))
  claim if (old @chosen).has(activity) { @ticked.is_empty() } else { identical(self, old self) }

  times = @chosen.get(activity) else return
  @start_list(@chosen_with(activity, times - 1), @ledger_now())
}

// Takes one off a chosen activity's count, and uses up one time's worth of the supplies that the
// list picked for it.
pub fn App.mark_done(edit self, activity: Size) {
  claim is_recounted(self, old self, activity, max((old self).times(activity) - 1, 0))
  claim if (old @chosen).has(activity) { @ticked.is_empty() } else { identical(self, old self) }

  times = @chosen.get(activity) else return
  var book = @ledger_now()
  for pick in @picks_for(activity, 1) {
    book.use_up(@household, pick.choice, @household.activities[activity].room)
  }

  @start_list(@chosen_with(activity, times - 1), book)
}

// Only an errand can be ticked, so this does nothing on any other row.
pub fn App.toggle_tick(edit self, row: Size) {
  claim identical(@chosen, old @chosen) and identical(@list, old @list)
  claim every errand in @list.errands {
    is_on_row = @list.row(row) is some(:errand(shown)) and shown == errand
    @ticked.has(errand) == ((old @ticked).has(errand) != is_on_row)
  }

  some(:errand(errand)) = @list.row(row) else return
  if @ticked.has(errand) { @ticked.retain(other => other != errand) } else { @ticked.push(errand) }
  @has_changed = true
}

pub fn App.status(self) -> Status {
  spec left = @list.errands.count(errand => not @ticked.has(errand))
  spec is_stranded = not @list.stranded.is_empty()
    or any errand in @list.errands { not errand.stranded_from.is_empty() }
  claim (result is :nothing_chosen) == @chosen.is_empty()
  claim match result {
    :nothing_chosen => true
    :short(things, errands) => things == @list.shortages.size > 0 and errands == left
    :to_do(errands) => @list.shortages.is_empty() and errands == left > 0
    :stranded => @list.shortages.is_empty() and left == 0 and is_stranded
    :all_within_reach => @list.shortages.is_empty() and left == 0 and not is_stranded
  }

  // The helper never leaves on hearing that all is well, only for her to run out of something.
  claim if result is :all_within_reach {
    plan.has_every_need(@list.planned.picks, @listed_home, @chosen)
      and every at, thing in @listed_home.things {
        every pick in @list.planned.picks {
          if pick.choice.thing == at {
            required(@list.planned.picks, at, thing.kind, pick.activity)
              <= reachable(@listed_home.person, thing)
                + @list.planned.provisions[at].cover.kept.sum()
                + all_brought(@list.planned.provisions[at])
          }
        }
      }
  }

  // All of that has really been ticked off, and she isn't left to carry what she can't lift.
  claim if result is :all_within_reach {
    every at, provided in @list.planned.provisions {
      checklist.bring_all(@ticked, at, provided)
        and plan.serves_every_room(provided, @listed_home, @list.planned.picks, at)
    }
  }

  // She never starts an activity only to find that a reusable thing is stuck in another room.
  claim if result is :all_within_reach {
    every pick in @list.planned.picks { plan.has_at_hand(@list.planned, @listed_home, pick) }
  }

  if @chosen.is_empty() { return :nothing_chosen }
  errands_left = @list.errands.count(errand => not @ticked.has(errand))
  if not @list.shortages.is_empty() { return :short(@list.shortages.size, errands_left) }
  if errands_left > 0 { return :to_do(errands_left) }
  if not @list.stranded.is_empty() { return :stranded }
  if @list.errands.any(errand => not errand.stranded_from.is_empty()) { return :stranded }

  prove every at, provided in @list.planned.provisions {
    checklist.bring_all(@ticked, at, provided)
      and plan.serves_every_room(provided, @listed_home, @list.planned.picks, at)
  } by {
    checklist.ticks_bring_all(@list.errands, @ticked, at, provided)
    checklist.no_room_is_left_unwarned(@list, @listed_home, @chosen, at)
  }

  prove every at, pick in @list.planned.picks {
    plan.has_at_hand(@list.planned, @listed_home, pick)
  } by {
    plan.share_is_enough(@list.planned, @listed_home, at)
  }

  :all_within_reach
}

// Opens the finder if it's closed.
pub fn App.find(edit self, query: Str) {
  book = @ledger_now()
  var hits = List<Lot>()
  for hit in @index.find(query, book.emptied()) {
    hits += book.lots_out(hit.thing, hit.entry)
    hits.push(book.lot(hit.thing, hit.entry, :stored))
  }

  @finder = Finder { query, hits: Frozen.of(hits) }
}

pub fn App.select_hit(edit self, cursor: Cursor) {
  if edit @finder is some(finder) { finder.cursor = cursor }
}

pub fn App.close_finder(edit self) { @finder = none }

pub fn App.open_put_back(edit self) {
  @put_back = PutBack { lots: Frozen.of(@ledger_now().to_put_back(@household)) }
}

pub fn App.select_lot(edit self, cursor: Cursor) {
  if edit @put_back is some(put_back) { put_back.cursor = cursor }
}

pub fn App.toggle_lot(edit self, row: Size) {
  if edit @put_back is some(put_back) and row < put_back.lots.size {
    if not put_back.ticked.add(row) { _ = put_back.ticked.swap_remove(row) }
    @has_changed = true
  }
}

pub fn App.close_put_back(edit self) {
  claim identical(@chosen, old @chosen)
  claim if old @put_back is some(put_back) and not put_back.ticked.is_empty() {
    @ticked.is_empty()
  } else {
    identical(@list, old @list) and @ticked == old @ticked
  }

  if @put_back is some(put_back) and not put_back.ticked.is_empty() {
    @start_list(@chosen, @ledger_now())
  }

  @put_back = none
}
