import ./playing { Player, escape, left, nine_rivals, rows_of }

test "a test run starts from the filter's steps, and joins the counts" {
  var player = Player.new()
  expect player.press("mShr").contains(" map   horse ┃")
  result = player.press("\r")
  expect result.contains("Test run") and result.contains("CRASH") and result.contains("●●●○")
  expect player.press(escape).contains("25 of 25")

  expect player.press("r{left}s\r").contains("doesn't have your steps, and it ran clean")
  expect player.press(escape).contains("0 of 49")
  expect player.app.listing()[player.app.session_row] == 73
}

test "a canceled or empty script costs no run, and a fifth is refused" {
  var player = Player.new()
  expect player.press("r\r").contains("Request a test run")
  expect player.press("h{escape}").contains("●●●●")
  expect player.press("rh\r\r".repeat(4) + "r").contains("○○○○")
  expect player.app.screen is :board and player.app.hunt.sessions.size == 76
}

test "a script may have an action twice in a row" {
  var player = Player.new(:legend, 2)
  _ = player.press("rff\r")
  expect player.app.hunt.sessions[72].actions == [:fish, :fish]
}

test "leaving the lab drops the script" {
  var player = Player.new(:senior, 8131)
  expect player.press("hrxtdhl").contains("│   trade   dive   horse   lock ┃")
  lab = player.press("{escape}r")
  expect lab.contains("│   horse ┃") and lab.contains("You have 4 runs left.")
}

test "a repeated test run costs what the first did, until none are left" {
  var player = Player.new(:senior, 8131)
  _ = player.press("tJhGl")
  for done, left_over in ["4 runs", "3 runs", "2 runs", "1 run"] {
    expect player.press("r").contains("You have {left_over} left.")
    page = player.press("\r")
    expect page.contains("Session #{73 + done}") and page.contains("CRASH")
    _ = player.press(escape)
  }

  board = player.press("")
  expect board.contains("28 of 28") and board.contains(" 0 of 48")
  expect board.contains("This fits every session, and no test runs are left. Report it with !")
  expect player.press("r") == board
}

test "test runs can contradict a coincidence in both ways" {
  var player = Player.new(:senior, 8131)
  too_loose = player.press("tDhGlrxtjhl\r{escape}")
  expect too_loose.contains("24 of 24") and too_loose.contains(" 1 of 49")
  expect too_loose.contains("Every crash matches. Now rule out 1 clean session.")
  too_tight = player.press("rxtdhl\r{escape}")
  expect too_tight.contains("24 of 25") and too_tight.contains("Unexplained 2 ")
  expect too_tight.contains("This misses 1 crash, so something in it is wrong.")
}

const warning = "this run can't tell them apart"

fn predictions_on(screen: Str) -> List<Text> {
  rows_of(screen).filter(row => row.starts_with("Filter ") or row.starts_with("Theory "))
}

test "the lab predicts for the filter and the theories that fit, as the script is written" {
  var player = Player.with_three_theories()
  (script, outcomes) = each(
    ("thl", ["CRASH", "CRASH", "CRASH"]),
    ("tjhl", ["clean", "clean", "CRASH"]),
    ("tdhl", ["CRASH", "CRASH", "clean"]),
  )
  screen = player.press("rx{script}")
  expect predictions_on(screen)
    == ["Filter {outcomes[0]} tJh", "Theory 1 {outcomes[1]} tJhGl", "Theory 2 {outcomes[2]} tDhGl"]
  expect screen.contains(warning) == (script == "thl")
}

test "the warning ignores the filter, and allows the run" {
  var player = Player.with_three_theories()
  screen = player.press("r")
  expect predictions_on(screen)
    == ["Filter CRASH tJh", "Theory 1 clean tJhGl", "Theory 2 clean tDhGl"]
  expect screen.contains(warning) and player.press("\r").contains("Session #73")
}

test "one theory that fits has no rival to be told from" {
  var player = Player.with_three_theories()
  screen = player.press("rxtdhl\r{escape}rl")
  expect predictions_on(screen) == ["Filter CRASH tJh", "Theory 1 CRASH tJhGl"]
  expect not screen.contains(warning)
}

test "a filter with no step predicts nothing" {
  var player = Player.new()
  expect not player.press("Srh").contains("Predictions")
}

test "the advice allows that bare steps may just lack a step" {
  var player = Player.new()
  expect rows_of(player.press("r")).join(" ").contains("or may just lack a step")
}

test "nine theories fit in the lab, with the warning, the advice and the keys" {
  var player = Player.with_nine_rivals()
  screen = player.press("r")
  for at, keys in nine_rivals { expect screen.contains("Theory {at + 1} CRASH {keys} ") }
  for phrase in [warning, "Filter   CRASH", "4 runs left", "t trade wares", "Esc cancel"] {
    expect screen.contains(phrase)
  }

  expect not screen.contains("…")
}
