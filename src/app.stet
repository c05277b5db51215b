// The state of the interface, and what the user can do to it.
import ./home { Home }
import ./search { Hit, Index }

// The state is copied for each key, so whatever is large is Frozen.
pub type App {
  pub readonly household: Frozen<Home>,
  index: Frozen<Index>,
  pub readonly finder: Finder? = none,
}

pub data Finder { query: Text, hits: Frozen<List<Hit>>, selected: Size = 0 }

pub fn App.new(take household: Home) -> App {
  App { index: Frozen.of(Index.new(household)), household: Frozen.of(household) }
}

// Opens the finder if it's closed.
pub fn App.find(edit self, query: Str) {
  @finder = Finder { query, hits: Frozen.of(@index.find(query)) }
}

pub fn App.select_hit(edit self, row: Size) {
  if edit @finder is some(finder) { finder.selected = row }
}

pub fn App.close_finder(edit self) { @finder = none }
