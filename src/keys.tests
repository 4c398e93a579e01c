// Checks what holds of keys on every screen, however and whenever they arrive.
import ./playing {
  Player, backspace, command_keys, ctrl_h, delete, down, end, left, pasted, right, up,
}

// The longer ones get to screens that single keys seldom reach.
const every_key: List<Text> =
  command_keys + ["m", "h", "S", "g", "q", up, delete, end, "mSh!\r", "gkow", "gko{backspace}"]

test "no keys at any size crash the game, change a session or reveal an open case" (
  choices: List<u8>,
  columns: u8,
  rows: u8,
) {
  var player = Player.new(size: (Int(columns), Int(rows)))
  for choice in choices.first_items(40) {
    before = copy player.app
    _ = player.press(every_key[choice % every_key.size])
    hunt = player.app.hunt

    // The notebook is the one place that both an open case and a closed one have.
    if player.app.screen is not :notebook(_) | :ruled_out(_, _, _) {
      expect (player.app.screen is :debrief | :evidence) == (hunt.status is not :open)
    }

    if player.app.number == before.number {
      expect hunt.sessions.first_items(before.hunt.sessions.size) == before.hunt.sessions
    }
  }
}

test "keys that arrive together do what they do one at a time" (choices: List<u8>) {
  // Without q, since keys that arrive behind a quit are rightly dropped.
  keys = choices.first_items(30)
    .map(choice => every_key[choice % every_key.size])
    .filter(key => key != "q")
  var steady = Player.new(), hasty = Player.new()
  for key in keys { _ = steady.press(key) }
  _ = hasty.press(keys.join(""))
  expect hasty.app.filter == steady.app.filter and hasty.app.screen == steady.app.screen
  expect hasty.app.hunt.sessions == steady.app.hunt.sessions
  expect hasty.app.notebook == steady.app.notebook and hasty.app.answer == steady.app.answer
}

test "Backspace erases on a terminal that sends it as Ctrl-H" {
  var player = Player.new()
  _ = player.press("hm{ctrl_h}")
  expect player.app.filter.actions() == [:horse]
}

// Each key that terminals don't agree on, as the other tests send it and as it may also arrive.
const spellings: List<(Str, Str)> = [
  (backspace, ctrl_h),
  (up, "\x1bOA"),
  (down, "\x1bOB"),
  (right, "\x1bOC"),
  (left, "\x1bOD"),
]

test "a key does the same on every screen, however the terminal sends it" {
  (usual, other) = each(spellings)
  var one = Player.new()
  _ = one.press(
    "{down}mhg{left}" + each("", "\r", "r{left}", "!", "?", "n\r{down}", "kdkdko{down}")
  )
  var twin = copy one
  expect one.frame_after(usual).runs() == twin.frame_after(other).runs()
}

test "pasted text is ignored, on the board and in the lab" {
  var player = Player.new(:senior, 8131)
  board = player.press("h")
  expect board.contains("24 of 24") and board.contains("38 of 48")
  expect player.press(pasted("mSk!")) == board and player.app.notebook.theories().is_empty()
  lab = player.press("r")
  expect player.press(pasted("mm")) == lab
}

test "q goes back to the board from a session's page and from the briefing" {
  var player = Player.new(:senior, 8131)
  board = player.press("")
  expect player.press(each("\r", "?")) != board
  expect player.press("q") == board
}

test "q does nothing in the notebook or the lab" {
  var player = Player.new(:senior, 8131)
  screen = player.press(each("o", "r"))
  expect player.press("q") == screen and not player.terminal.has_quit()
}

test "q goes back from a page of evidence, and quits the debrief without asking" {
  var player = Player.new(:senior, 8131)
  debrief = player.press("n\r")
  expect player.press("\r").contains("With every other part")
  expect player.press("q") == debrief and not player.terminal.has_quit()
  _ = player.press("q")
  expect player.terminal.has_quit()
}
