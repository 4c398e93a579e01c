// Plays the game with no terminal, for the tests of its screens.
import extra/term_ui as ui
import extra/tui
import ./app { App }
import ./case { Solution }
import ./mystery { Level }
import ./view

pub const down = "\x1b[B"
pub const up = "\x1b[A"
pub const right = "\x1b[C"
pub const left = "\x1b[D"
pub const home = "\x1b[H"
pub const end = "\x1b[F"
pub const escape = "\x1b"
pub const backspace = "\x7f"
pub const ctrl_h = "\x08"
pub const delete = "\x1b[3~"

// What a terminal sends when this text is pasted.
pub fn pasted(text: Str) -> Text { "\x1b[200~{text}\x1b[201~" }

// The keys for generated tests to choose from, besides their letters. Enter and k get more chances,
// since most screens lie behind them.
pub const command_keys: List<Text> = ["\r", "\r", "\r", "k", "k"]
  + ["\t", "!", "r", "x", "?", "n", "o", "w", "u", "1", "2", down, left, right, escape, backspace]

pub data Player { app: App, terminal: ui.Session }

// The bug in the first intern case is "mSh": open the map, and then mount a horse with no save in
// between.
pub fn Player.new(level: Level = :intern, number: u32 = 1, size: (Int, Int) = (80, 24)) -> Player {
  Player { app: App.new(level, number), terminal: ui.Session.new(size) }
}

// Senior case 8131, whose bug is "tJhGl", with that kept as theory 1. Theory 2 is "tDhGl", which
// fits every playtest too. Theory 3 is "tJh", which doesn't, and that's still the filter.
pub fn Player.with_three_theories() -> Player {
  var player = Player.new(:senior, 8131)
  _ = player.press("tJhGlkxtDhGlkxtJhk")
  player
}

// They all fit the playtests of that case, and the longest have eight pieces.
pub const nine_rivals = [
  "tJhGl", "tDhGl", "tJDhGl", "tCDJThGl", "tCJhGl", "tCDhGl", "tJHhGl", "tJhGHl", "tDHThGLl",
]

pub fn Player.with_nine_rivals() -> Player {
  var player = Player.new(:senior, 8131)
  for keys in nine_rivals { _ = player.press("x{keys}k") }
  player
}

// Types the keys, and returns the screen.
pub fn Player.frame_after(edit self, keys: Str) -> tui.Frame {
  @terminal.send_keys(keys, uses_alt: false)
  @terminal.render((edit provider) => with ui.View = edit provider { view.show(edit @app) })
}

// Types the keys, and returns the text on the screen.
pub fn Player.press(edit self, keys: Str) -> Text { @frame_after(keys).text() }

// Reads a session from the board, whichever list it's on, and returns its page.
pub fn Player.open_session(edit self, number: Int) -> Text {
  while not @app.listing().has(number - 1) { _ = @press("\t") }
  row = @app.listing().find(number - 1) else panic("the list has it")
  @press(home + down.repeat(row) + "\r")
}

// The marks on a session's page, each after the number of its line, as in "5: 1 of 3".
pub fn marks_on(page: Str) -> List<Text> {
  page.lines().filter_map(text => {
    mark = try text.cut_text("◀").1
    "{try text.words().get(1)}: {mark.cut_text("│").0.trim()}"
  })
}

// The rows that are inside a panel's left border, each with single spaces between its words.
pub fn rows_of(screen: Str) -> List<Text> {
  screen.lines()
    .filter_map(text => (try text.split_text("│").get(1)).words().map(word => Text(word)).join(" "))
    .filter(row => not row.is_empty())
}

// Finds the answer by giving up on a copy of the case.
pub fn Player.solution(self) -> Solution {
  var spoiled = copy @app
  spoiled.give_up()
  spoiled.solution()
}
