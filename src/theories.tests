import ./helpers { sequence_of }
import ./playing { Player, backspace, delete, down, escape, marks_on, rows_of, up }

fn numbers(player: Player) -> List<Int> { player.app.notebook.theories().map(each => each.number) }

test "the notebook lists each theory with its counts, and what rules it out" {
  var player = Player.with_three_theories()
  expect rows_of(player.press("o")) == [
    "1 trade, no jump, horse, no goose, lock",
    "24 of 24 crashed 0 of 48 clean fits",
    "2 trade, no dive, horse, no goose, lock",
    "24 of 24 crashed 0 of 48 clean fits",
    "3 trade, no jump, horse",
    "24 of 24 crashed 16 of 48 clean ruled out by #01",
  ]
}

test "a test run counts for the theories, and against them" {
  var player = Player.with_three_theories()
  rows = rows_of(player.press("rxtdhl\r{escape}o"))
  expect rows[1] == "25 of 25 crashed 0 of 48 clean fits"
  expect rows[3] == "24 of 25 crashed 0 of 48 clean ruled out by #73"
  expect rows[5].ends_with("ruled out by #01")
  expect player.app.filter.steps() == sequence_of("tJh")
}

test "a rebuttal rules a theory out too" {
  var player = Player.with_three_theories()
  expect rows_of(player.press("2!\r{escape}o"))[3].ends_with("ruled out by #73")
}

test "w does nothing on a theory that fits" {
  var player = Player.with_three_theories()
  expect player.press("o") == player.press("w")
}

test "w opens the session that rules a theory out, and Esc comes back to that theory" {
  var player = Player.with_three_theories()
  list = player.frame_after("xo{down}{down}").runs()
  page = player.press("w")
  expect page.contains("Session #01") and marks_on(page) == ["3: 1 of 2", "5: 2 of 2"]
  expect page.contains("Theory 3 is ruled out. This session has its steps, yet it ran clean.")
  expect player.frame_after(escape).runs() == list
  expect player.press("{up}\r").contains("no dive   horse")
}

test "w shows where the theory failed, whatever the filter is" {
  var player = Player.with_three_theories()
  page = player.press("rxtdhl\r{escape}o{down}w")
  expect page.contains("Session #73") and marks_on(page) == ["1: 1 of 3", "2: spoils step 2"]
  expect page.contains("lacks its steps, yet it crashed")
  expect page.contains("The dive on line 2 spoiled step 2.")
  expect player.app.filter.steps() == sequence_of("tJh")
}

test "Esc leaves the board as it was" {
  var player = Player.with_three_theories()
  board = player.frame_after("\t{down}{down}").runs()
  expect player.frame_after("o{down}gk{escape}").runs() == board
}

test "Enter loads the chosen theory, and returns to the board" {
  var player = Player.with_three_theories()
  expect player.press("o{down}{down}{down}{up}\r").contains("no dive   horse   no goose   lock ┃")
  expect player.app.screen is :board
  expect player.press("o\r").contains("no jump   horse   no goose   lock ┃")
}

test "discarding a theory frees its number, and the others keep theirs" {
  var player = Player.with_three_theories()
  rows = rows_of(player.press("o{down}" + each(backspace, delete, "\x08")))
  expect numbers(player) == [1, 3] and rows[2] == "3 trade, no jump, horse"
  expect player.press(escape) == player.press("2")
  expect player.press("xbk").contains("Kept as theory 2.")
  expect player.press("xckxdkxfkxgkxhkxjk").contains("Kept as theory 9.")
  expect player.press("xlk").contains("is full")
    and player.press("xtJhk").contains("from theory 3.")
  expect player.press("").contains("●●●●  ★★★")
}

test "discarding the last theory chooses the one before it" {
  var player = Player.with_three_theories()
  _ = player.press("o{down}{down}{delete}{delete}")
  expect numbers(player) == [1]
}

test "an empty notebook explains k, and only Esc does anything there" {
  var player = Player.new()
  empty = player.press(each("o", "hko{delete}"))
  expect empty.contains("press k to keep the filter as a theory")
  expect player.press("{down}w\r{delete}{backspace}") == empty
  expect player.press(escape).contains("Filter")
}

test "nine theories of the eight widest pieces fit, with the keys in view" {
  var player = Player.new()
  for key in "bcdfghjlt".chars { _ = player.press("xpPGHpPG{key}k") }
  _ = player.press("o{delete}{escape}xpPGHpPGpk")
  screen = player.press("o")
  expect rows_of(screen).size == 18 and not screen.contains("…")
  expect screen.contains(
    "1 potion, no potion, no goose, no horse, potion, no potion, no goose, potion"
  )
  expect screen.contains("Enter load") and screen.contains("Esc back")
}

test "a closed case's notebook calls each theory right or wrong, even one that fits" {
  var player = Player.with_three_theories()
  expect player.press(each("n\r", "1!\r")).contains("o notebook")
  rows = rows_of(player.press("o"))
  expect rows[1].ends_with("fits right") and rows[3].ends_with("fits wrong")
  expect rows[5].ends_with("ruled out by #01 wrong")
}

test "a theory is right however it's spelled" {
  var player = Player.new(:senior, 8131)
  expect rows_of(player.press("tTJhGLlkn\ro"))[1].ends_with("fits right")
}

test "a closed case's theories can be read, but not loaded or discarded" {
  var player = Player.with_three_theories()
  debrief = player.frame_after("n\r{down}").runs()
  list = player.press("o")
  expect not list.contains("load") and not list.contains("discard")
  expect player.press(each("\r", delete, backspace, "\x08", "1", "k")) == list
  expect player.press("{down}{down}w").contains("Session #01") and player.press(escape) == list
  expect player.frame_after(escape).runs() == debrief
  expect player.app.filter.steps() == sequence_of("tJh")
}

test "the next case starts with an empty notebook" {
  var player = Player.with_three_theories()
  expect player.press(each("n\r", "1!\r") + "no").contains("The notebook is empty")
}
