// The state of the interface, and what the user can do to it.
import ./checklist { Checklist, Errand }
import ./home { Home }
import ./search { Hit, Index }

// The state is copied for each key, so whatever is large is Frozen.
pub type App {
  pub readonly household: Frozen<Home>,
  index: Frozen<Index>,
  pub readonly finder: Finder? = none,
  // The afternoon's activities, as positions in `Home.activities`.
  pub readonly chosen: Set<Size> = Set(),
  pub readonly list: Frozen<Checklist>,
  pub readonly ticked: List<Errand> = [],
  pub selected_activity: Size = 0,
  pub selected_row: Size = 0,
  // This outlasts the finder, so that a helper's next Space ticks, and doesn't drop an activity.
  pub is_in_list: Bool = false,
}
  // Each tick is on a line that's on the list now, with the same amount and the same room.
  claim every errand in @ticked { @list.errands.has(errand) }

pub data Finder { query: Text, hits: Frozen<List<Hit>>, selected: Size = 0 }

pub fn App.new(take household: Home) -> App {
  App {
    index: Frozen.of(Index.new(household)),
    list: Frozen.of(checklist.make(household, Set())),
    household: Frozen.of(household),
  }
}

// An errand loses its tick if it changes, since what was set out is no longer what it asks for.
pub fn App.toggle_activity(edit self, activity: Size) {
  if @chosen.has(activity) { _ = @chosen.swap_remove(activity) } else { _ = @chosen.add(activity) }
  list = checklist.make(@household, @chosen)
  @ticked.retain(errand => list.errands.has(errand))
  @list = Frozen.of(list)
  @selected_row = 0
}

// Only an errand can be ticked, so this does nothing on any other row.
pub fn App.toggle_tick(edit self, row: Size) {
  some(:errand(errand)) = @list.row(row) else return
  if @ticked.has(errand) { @ticked.retain(other => other != errand) } else { @ticked.push(errand) }
}

pub fn App.errands_left(self) -> Size { @list.errands.count(errand => not @ticked.has(errand)) }

// Opens the finder if it's closed.
pub fn App.find(edit self, query: Str) {
  @finder = Finder { query, hits: Frozen.of(@index.find(query)) }
}

pub fn App.select_hit(edit self, row: Size) {
  if edit @finder is some(finder) { finder.selected = row }
}

pub fn App.close_finder(edit self) { @finder = none }
