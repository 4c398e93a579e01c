// These tests play the game with no terminal. The bug in the first intern case is "mSh": open the
// map, and then mount a horse with no save in between.
import ./playing {
  Player, backspace, command_keys, ctrl_h, delete, down, end, escape, home, left, marks_on, right,
  up,
}

test "the counts and the advice follow the filter as it's typed" {
  var player = Player.new()
  start = player.press("")
  expect start.contains("24 of 24")
    and start.contains("48 of 48")
    and start.contains("Find the steps")
  expect player.press("hm").contains("so something in it is wrong")
  expect player.press("xmh").contains("Every crash matches")
  fitted = player.press("{left}S")
  expect fitted.contains("24 of 24")
    and fitted.contains(" 0 of 48")
    and fitted.contains("fits every session")
  expect player.press(backspace).contains("Every crash matches")
}

test "Tab goes through the lists" {
  var player = Player.new()
  matching = player.press("mSh")
  expect matching.contains("CRASH") and not matching.contains("clean")
  left_out = player.press("\t")
  expect left_out.contains("clean") and not left_out.contains("CRASH")
  expect player.press("\t").contains("No sessions here")
  crashes = player.press("\t")
  expect crashes.contains("CRASH") and not crashes.contains("clean")
  expect player.press("\t") == matching
}

test "a long filter scrolls to its cursor" {
  var player = Player.new()
  expect player.press("h".repeat(50) + "g").contains("goose ┃")
}

test "every session opens for reading, with each action and how it ended" {
  var player = Player.new(:legend)
  _ = player.press("\r")
  for index, session in reverse copy player.app.hunt.sessions {
    page = player.press("")
    expect page.contains("Session {widgets.session_name(index)}")
    for at, action in session.actions { expect page.contains("{at + 1}  {action.name}") }
    expect page.contains("CRASH") == session.crashed
    _ = player.press(right)
  }

  expect player.app.screen == :reading(0)
}

test "the reader marks the filter's steps, and goes back to the same row" {
  var player = Player.new()
  page = player.press("mSh{down}\r")
  expect page.contains("has your steps, and it crashed")
  expect page.lines().any(line => line.contains(" map ") and line.contains("◀ 1 of 2"))
  expect page.lines().any(line => line.contains(" horse ") and line.contains("◀ 2 of 2"))
  expect player.press(escape).contains("Filter") and player.app.selected == 1
}

test "Enter does nothing in an empty list" {
  var player = Player.new()
  expect player.press("mSh\t\t\r").contains("No sessions here")
}

test "a test run starts from the filter's steps, and joins the counts" {
  var player = Player.new()
  expect player.press("mShr").contains(" map   horse ┃")
  result = player.press("\r")
  expect result.contains("Test run") and result.contains("CRASH") and result.contains("●●●○")
  expect player.press(escape).contains("25 of 25")

  expect player.press("r{left}s\r").contains("doesn't have your steps, and it ran clean")
  expect player.press(escape).contains("0 of 49")
  expect player.app.listing()[player.app.selected] == 73
}

test "a canceled or empty script costs no run, and a fifth is refused" {
  var player = Player.new()
  expect player.press("r\r").contains("Request a test run")
  expect player.press("h{escape}").contains("●●●●")
  expect player.press("rh\r\r".repeat(4) + "r").contains("○○○○")
  expect player.app.screen is :board and player.app.hunt.sessions.size == 76
}

test "the right report closes the case" {
  var player = Player.new()
  dialog = player.press("mSh!")
  expect dialog.contains("1. open the map") and dialog.contains("don't save the game")
  verdict = player.press("\r")
  expect verdict.contains("Report accepted") and verdict.contains("★★★")
}

test "a rejected report opens the session that disproves it" {
  var player = Player.new()
  too_loose = player.press("mh!\r")
  expect too_loose.contains("Report rejected. This session has your steps, yet it ran clean.")
  expect too_loose.contains("★★☆")
  too_tight = player.press("{escape}{left}Sg!\r")
  expect too_tight.contains(
    "Report rejected. This session doesn't have your steps, yet it crashed."
  )
  expect too_tight.contains("★☆☆")
}

test "a report needs a step, and can be called off" {
  var player = Player.new()
  expect not player.press("S!").contains("File this")
  expect player.press("h!g{escape}").contains("★★★")
  expect player.app.screen is :board and player.app.filter.actions() == [:horse]
}

test "quitting in the middle of a case asks first" {
  var player = Player.new()
  expect player.press("q").contains("Quit?")
  _ = player.press(escape)
  expect not player.terminal.has_quit()
  _ = player.press("q\r")
  expect player.terminal.has_quit()
}

test "the briefing fits on the screen, and leaves the filter alone" {
  var player = Player.new()
  board = player.press("mh")
  briefing = player.press("?g")
  expect briefing.contains("Goose of Destiny") and briefing.contains("show this page, quit")
  expect player.press("\r") == board
}

// The longer ones get to screens that single keys seldom reach.
const every_key: List<Text> =
  command_keys + ["m", "h", "S", "g", "q", up, delete, end, "mSh!\r", "gkow", "gko{backspace}"]

test "no keys at any size crash the game, change a session or reveal an open case" (
  choices: List<u8>,
  columns: u8,
  rows: u8,
) {
  var player = Player.new(size: (Int(columns), Int(rows)))
  for choice in choices.first_items(40) {
    before = copy player.app
    _ = player.press(every_key[choice % every_key.size])
    hunt = player.app.hunt

    // The notebook is the one place that both an open case and a closed one have.
    if player.app.screen is not :notebook | :ruled_out(_, _) {
      expect (player.app.screen is :debrief | :evidence) == (hunt.status is not :open)
    }

    if player.app.number == before.number {
      expect hunt.sessions.first_items(before.hunt.sessions.size) == before.hunt.sessions
    }
  }
}

test "keys that arrive together do what they do one at a time" (choices: List<u8>) {
  // Without q, since keys that arrive behind a quit are rightly dropped.
  keys = choices.first_items(30)
    .map(choice => every_key[choice % every_key.size])
    .filter(key => key != "q")
  var steady = Player.new(), hasty = Player.new()
  for key in keys { _ = steady.press(key) }
  _ = hasty.press(keys.join(""))
  expect hasty.app.filter == steady.app.filter and hasty.app.screen == steady.app.screen
  expect hasty.app.hunt.sessions == steady.app.hunt.sessions
  expect hasty.app.notebook == steady.app.notebook and hasty.app.keeping == steady.app.keeping
  expect hasty.app.recall == steady.app.recall
}

test "a report that's taller than the screen still shows its cost and its keys" {
  var player = Player.new(:legend)
  dialog = player.press("bCDFGcBDFGdBCFGfBCDGg!")
  expect dialog.contains("costs a star") and dialog.contains("Enter yes")
}

// The keys that lead to each screen of an open case, and what it has to say however full it is.
const screens: List<(Str, List<Str>)> = [
  ("", ["Enter read", "q quit"]),
  ("?", ["Enter get to work"]),
  ("r", ["Enter run it", "Esc cancel"]),
  ("ko", ["Enter load", "Esc back"]),
  ("kow", ["Theory 1 is ruled out", "Esc back"]),
  ("r\r", ["Session #73", "Esc back"]),
  ("!", ["costs a star", "Enter yes", "Esc not yet"]),
  ("!\r", ["Report rejected", "Esc back to work"]),
  ("n", ["get no stars", "Enter yes", "Esc not yet"]),
  ("q", ["won't be saved", "Enter yes", "Esc not yet"]),
]

test "every screen shows its warning and its keys, however much was typed" {
  var player = Player.new(size: (80, each(24, 31)))
  _ = player.press("b" + "Cd".repeat(each(0..=16)))
  (keys, phrases) = each(screens)
  screen = player.press(keys)
  for phrase in phrases { expect screen.contains(phrase) }
}

test "Down reaches every line of a report or a test run, however long it is" {
  size = each(1..=40)
  (keys, label) = each(("!", ". ring the bell"), ("r\r", "  bell"))
  var player = Player.new()
  var seen = player.press("b".repeat(size) + keys)
  for _ in 0..size { seen += player.press(down) }
  for number in 1..=size { expect seen.contains(" {number}{label}") }
}

test "Down goes back to the list once the report's dialog has closed" {
  var player = Player.new()

  // The report is called off, rejected or accepted.
  _ = player.press(each("mh!{escape}", "mh!\r{escape}{home}", "mSh!\r"))
  _ = player.press(down)
  expect player.app.selected == 1
}

test "Backspace erases on a terminal that sends it as Ctrl-H" {
  var player = Player.new()
  _ = player.press("hm{ctrl_h}")
  expect player.app.filter.actions() == [:horse]
}

// Each key that terminals don't agree on, as the other tests send it and as it may also arrive.
const spellings: List<(Str, Str)> = [
  (backspace, ctrl_h),
  (up, "\x1bOA"),
  (down, "\x1bOB"),
  (right, "\x1bOC"),
  (left, "\x1bOD"),
]

test "a key does the same on every screen, however the terminal sends it" {
  (usual, other) = each(spellings)
  var one = Player.new()
  _ = one.press(
    "{down}mhg{left}" + each("", "\r", "r{left}", "!", "?", "n\r{down}", "kdkdko{down}")
  )
  var twin = copy one
  expect one.frame_after(usual).runs() == twin.frame_after(other).runs()
}

test "a script may have an action twice in a row" {
  var player = Player.new(:legend, 2)
  _ = player.press("rff\r")
  expect player.app.hunt.sessions[72].actions == [:fish, :fish]
}
