// The state of the interface, and what the player can do to it. It knows nothing about the screen.
import ./browse { Shelf, Tally }
import ./case { Case }
import ./draft { Draft }
import ./mystery { Level }

pub type Screen = board | reading(session: Size)

pub data App {
  level: Level,
  number: u32,  // With the level, this decides the whole case.
  hunt: Case,
  screen: Screen = :board,
  filter: Draft = Draft.new(),
  shelf: Shelf = :matching,
  selected: Size = 0,  // A row of the shelf's listing.
}

pub fn App.new(level: Level, number: u32) -> App {
  App { level, number, hunt: Case.new(level, number) }
}

pub fn App.tally(self) -> Tally { browse.tally(@hunt.sessions, @filter.steps()) }

pub fn App.listing(self) -> List<Size> { @shelf.listing(@hunt.sessions, @filter.steps()) }

pub fn App.next_shelf(edit self) {
  @shelf = @shelf.next()
  @selected = 0
}

pub fn App.read_selected(edit self) {
  if @listing().get(@selected) is some(index) { @screen = :reading(index) }
}

// Turns to the session that's `offset` rows further down the list, if there is one.
pub fn App.read_neighbor(edit self, offset: Int) {
  if 0 <= @selected + offset < @listing().size {
    @selected += offset
    @read_selected()
  }
}
