import ./helpers { played }
import ./playing { Player, down, escape, home, left }

test "the right report closes the case" {
  var player = Player.new()
  dialog = player.press("mSh!")
  expect dialog.contains("1. open the map") and dialog.contains("don't save the game")
  verdict = player.press("\r")
  expect verdict.contains("Report accepted") and verdict.contains("★★★")
}

test "a rejected report opens the session that disproves it" {
  var player = Player.new()
  too_loose = player.press("mh!\r")
  expect too_loose.contains("Report rejected. This session has your steps, yet it ran clean.")
  expect too_loose.contains("★★☆")
  too_tight = player.press("{escape}{left}Sg!\r")
  expect too_tight.contains(
    "Report rejected. This session doesn't have your steps, yet it crashed."
  )
  expect too_tight.contains("★☆☆")
}

test "a repeated report costs another star, and opens the same rebuttal" {
  var player = Player.new(:senior, 8131)
  _ = player.press("tDhGl")
  for _ in 0..2 {
    page = player.press("!\r")
    expect page.contains("Report rejected") and page.contains("Session #73 · Dev team")
    expect page.contains("CRASH") and page.contains("The dive on line 9 spoiled step 2.")
    _ = player.press(escape)
  }

  expect player.app.hunt.sessions[72].actions == played("fhlhgtsgdhlt")
  board = player.press("")
  expect board.contains("●●●●  ★☆☆") and board.contains("24 of 25") and board.contains(" 0 of 48")
}

test "a report needs a step, and can be called off" {
  var player = Player.new()
  expect not player.press("S!").contains("File this")
  expect player.press("h!g{escape}").contains("★★★")
  expect player.app.screen is :board and player.app.filter.actions() == [:horse]
}

test "Down goes back to the list once the report's dialog has closed" {
  var player = Player.new()

  // The report is called off, rejected or accepted.
  _ = player.press(each("mh!{escape}", "mh!\r{escape}{home}", "mSh!\r"))
  _ = player.press(down)
  app = player.app
  expect (if app.screen is :debrief { app.evidence_row } else { app.session_row }) == 1
}

test "quitting in the middle of a case asks first" {
  var player = Player.new()
  expect player.press("q").contains("Quit?")
  _ = player.press(escape)
  expect not player.terminal.has_quit()
  _ = player.press("q\r")
  expect player.terminal.has_quit()
}
