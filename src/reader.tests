import ./mystery { Level }
import ./playing { Player, down, escape, left, marks_on, right }

test "every session opens for reading, with each action and how it ended" {
  var player = Player.new(:legend)
  _ = player.press("\r")
  for index, session in reverse copy player.app.hunt.sessions {
    page = player.press("")
    expect page.contains("Session {widgets.session_name(index)}")
    for at, action in session.actions { expect page.contains("{at + 1}  {action.name}") }
    expect page.contains("CRASH") == session.crashed
    _ = player.press(right)
  }

  expect player.app.screen == :reading(0, is_fresh: false)
}

test "the reader marks the filter's steps, and goes back to the same row" {
  var player = Player.new()
  page = player.press("mSh{down}\r")
  expect page.contains("has your steps, and it crashed")
  expect page.lines().any(line => line.contains(" map ") and line.contains("◀ 1 of 2"))
  expect page.lines().any(line => line.contains(" horse ") and line.contains("◀ 2 of 2"))
  expect player.press(escape).contains("Filter") and player.app.session_row == 1
}

// Senior case 8131, with its bug as the filter.
fn with_the_answer() -> Player {
  var player = Player.new(:senior, 8131)
  _ = player.press("tJhGl")
  player
}

test "a page marks the ban that spoiled the next step" {
  var player = with_the_answer()
  page = player.open_session(4)
  expect marks_on(page) == ["5: 1 of 3", "7: spoils step 2"]
  expect page.contains("The jump on line 7 spoiled step 2.")
}

test "a page says that the next step never follows" {
  var player = with_the_answer()
  page = player.open_session(56)
  expect marks_on(page) == ["3: 1 of 3", "11: 2 of 3"] and page.contains("step 3 never follows")
}

test "a page says that the first step never comes" {
  var player = with_the_answer()
  page = player.open_session(17)
  expect marks_on(page).is_empty() and page.contains("Step 1 never comes")
}

test "a test run's page marks the attempt that got furthest" {
  var player = with_the_answer()
  page = player.press("rxtjhthgl\r")
  expect page.contains("it ran clean") and page.contains("The goose on line 6 spoiled step 3.")
  expect marks_on(page) == ["4: 1 of 3", "5: 2 of 3", "6: spoils step 3"]
}

test "the longest playtest still fits below the reason that it doesn't match" {
  var player = Player.new(Level.legend)
  _ = player.press("b".repeat(17) + "\t\r")
  for index, session in reverse copy player.app.hunt.sessions {
    expect player.press("").contains(story.ending(session, index))
    _ = player.press(right)
  }
}

test "a test run names just the theories that it has ruled out" {
  var player = Player.with_three_theories()
  page = player.press("rxtdhl\r")
  expect page.contains("Session #73") and page.contains("CRASH")
  expect page.contains("This rules out theory 2.")
}

test "a test run doesn't name a theory that was ruled out already" {
  var player = Player.with_three_theories()
  page = player.press("r\r")
  expect page.contains("has your steps, yet it ran clean") and not page.contains("rules out")
}

test "a test run can rule out several theories" {
  var player = Player.with_nine_rivals()
  expect player.press("rxtdhl\r").contains("This rules out theories 2, 3, 4, 6 and 9.")
}

test "a fresh rebuttal names the theories that it has ruled out, and marks the filter" {
  var player = Player.with_three_theories()
  page = player.press("2!\r")
  expect page.contains("Report rejected") and page.contains("Session #73")
  expect page.contains("This rules out theory 2.")
  expect marks_on(page) == ["6: 1 of 3", "9: spoils step 2"]
  expect page.contains("The dive on line 9 spoiled step 2.")
}

test "a page names no theory when it's opened again" {
  var player = Player.with_three_theories()
  expect player.press("2rxtdhl\r{down}{left}").contains("This rules out theory 2.")
  again = player.press(each("{escape}\r", "{right}{left}", "{escape}!\r", "{escape}o{down}w"))
  expect again.contains("Session #73") and not again.contains("rules out")
}

test "a rejection with a playtest names no theory" {
  var player = Player.with_three_theories()
  page = player.press("!\r")
  expect page.contains("Session #01") and not page.contains("rules out")
}
