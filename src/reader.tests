// Unless they name another, these tests read sessions of senior case 8131, whose bug is "tJhGl".
import ./mystery { Level }
import ./playing { Player, down, escape, left, marks_on, right }

fn with_the_answer() -> Player {
  var player = Player.new(:senior, 8131)
  _ = player.press("tJhGl")
  player
}

test "a page marks the ban that spoiled the next step" {
  var player = with_the_answer()
  page = player.open_session(4)
  expect marks_on(page) == ["5: 1 of 3", "7: spoils step 2"]
  expect page.contains("The jump on line 7 spoiled step 2.")
}

test "a page says that the next step never follows" {
  var player = with_the_answer()
  page = player.open_session(56)
  expect marks_on(page) == ["3: 1 of 3", "11: 2 of 3"] and page.contains("step 3 never follows")
}

test "a page says that the first step never comes" {
  var player = with_the_answer()
  page = player.open_session(17)
  expect marks_on(page).is_empty() and page.contains("Step 1 never comes")
}

test "a test run's page marks the attempt that got furthest" {
  var player = with_the_answer()
  page = player.press("rxtjhthgl\r")
  expect page.contains("it ran clean") and page.contains("The goose on line 6 spoiled step 3.")
  expect marks_on(page) == ["4: 1 of 3", "5: 2 of 3", "6: spoils step 3"]
}

test "the longest playtest still fits below the reason that it doesn't match" {
  var player = Player.new(Level.legend)
  _ = player.press("b".repeat(17) + "\t\r")
  for index, session in reverse copy player.app.hunt.sessions {
    expect player.press("").contains(story.ending(session, index))
    _ = player.press(right)
  }
}

fn evidence_for(flaw: Str, level: Level = :senior, number: u32 = 8131) -> Text {
  var player = Player.new(level, number)
  rows = player.press("n\r").lines().filter_map(line => line.cut('#').1.map(row => Text(row)))
  row = rows.find_where(text => text.contains(flaw)) else panic("no row says {flaw}")
  player.press(down.repeat(row) + "\r")
}

test "a page of evidence numbers its marks as the answer does" {
  shorter = evidence_for("without step 1")
  expect shorter.contains("Session #17")
  expect marks_on(shorter).map(mark => Text(mark.last_bytes(6))) == ["2 of 3", "3 of 3"]
  swapped = evidence_for("1 and 2 swapped")
  expect swapped.contains("Session #20")
  expect marks_on(swapped) == ["2: 2 of 3", "9: 1 of 3", "10: 3 of 3"]
}

// The bug is "bLpj".
test "the evidence for an order says what spoiled its steps in the right order" {
  page = evidence_for("1 and 2 swapped", :tester, 43)
  expect page.contains("Session #02") and page.contains("with 1 and 2 swapped, this ran clean.")
  expect page.contains("Steps come in the right order too, but the lock on line 5 spoiled step 2.")
  expect marks_on(page) == ["1: 2 of 3", "3: 1 of 3", "5: spoils step 2", "12: 3 of 3"]

  plain = evidence_for("2 and 3 swapped", :tester, 43)
  expect plain.contains("Session #21") and not plain.contains("spoil")
  expect marks_on(plain) == ["2: 1 of 3", "5: 3 of 3", "7: 2 of 3"]
}

// The bug is "hJmSd".
test "the evidence for an order names a later step that was spoiled" {
  page = evidence_for("2 and 3 swapped", :senior, 42)
  expect page.contains("Session #05") and page.contains("the save on line 5 spoiled step 3.")
  expect marks_on(page) == ["1: 1 of 3", "5: spoils step 3", "8: 3 of 3", "13: 2 of 3"]
}

test "the widest of those sentences fits above the longest log" {
  page = evidence_for("3 and 4 swapped", :lead, 807)
  expect page.contains(
    "Steps come in the right order too, but the potion on line 12 spoiled step 3."
  )
  expect page.contains(" 16  ") and page.contains("     clean   ") and page.contains("Esc back")
}

test "a test run names just the theories that it has ruled out" {
  var player = Player.with_three_theories()
  page = player.press("rxtdhl\r")
  expect page.contains("Session #73") and page.contains("CRASH")
  expect page.contains("This rules out theory 2.")
}

test "a test run doesn't name a theory that was ruled out already" {
  var player = Player.with_three_theories()
  page = player.press("r\r")
  expect page.contains("has your steps, yet it ran clean") and not page.contains("rules out")
}

test "a test run can rule out several theories" {
  var player = Player.with_nine_rivals()
  expect player.press("rxtdhl\r").contains("This rules out theories 2, 3, 4, 6 and 9.")
}

test "a fresh rebuttal names the theories that it has ruled out, and marks the filter" {
  var player = Player.with_three_theories()
  page = player.press("2!\r")
  expect page.contains("Report rejected") and page.contains("Session #73")
  expect page.contains("This rules out theory 2.")
  expect marks_on(page) == ["6: 1 of 3", "9: spoils step 2"]
  expect page.contains("The dive on line 9 spoiled step 2.")
}

test "a page names no theory when it's opened again" {
  var player = Player.with_three_theories()
  expect player.press("2rxtdhl\r{down}{left}").contains("This rules out theory 2.")
  again = player.press(each("{escape}\r", "{right}{left}", "{escape}!\r", "{escape}o{down}w"))
  expect again.contains("Session #73") and not again.contains("rules out")
}

test "a rejection with a playtest names no theory" {
  var player = Player.with_three_theories()
  page = player.press("!\r")
  expect page.contains("Session #01") and not page.contains("rules out")
}
