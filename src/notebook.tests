import ./helpers { sequence_of }
import ./playing { Player, down, left }

test "k keeps the filter and says which theory it is, until the next key" {
  var player = Player.new()
  board = player.press("hSm")
  expect player.press("k").contains("Kept as theory 1.")
  expect player.press("").contains("Kept as theory 1.")
  expect player.press("z") == board
  expect player.press("gk").contains("Kept as theory 2.")
}

test "a theory leaves out the bans in parentheses, and the filter keeps them" {
  var player = Player.new()
  expect player.press("GhSmBk").contains("(no goose)  horse   no save   map  (no bell)┃")
  expect player.press("1").contains("│   horse   no save   map ┃")
}

test "a digit loads its theory with the cursor at the end, and editing that leaves it alone" {
  var player = Player.with_three_theories()
  _ = player.press("{left}2m")
  expect player.app.filter.steps() == sequence_of("tDhGlm")
  expect player.app.notebook.get(2) == sequence_of("tDhGl")
}

test "a free number does nothing" {
  var player = Player.with_three_theories()
  board = player.press(left)
  expect player.press(each("0", "4", "9")) == board
}

test "k refuses a filter with no step, or one that means the same as a theory" {
  var player = Player.with_three_theories()
  expect player.press(each("xSk", "xk")).contains("Not kept: the filter has no step.")
  expect player.press("xtTJhGlSk").contains("no session could tell this from theory 1.")
  expect player.app.notebook.theories().size == 3
}

test "a full notebook gives the other reasons first, and none of it costs anything" {
  var player = Player.with_three_theories()
  expect player.press("xckxdkxfkxgkxhkxjk").contains("Kept as theory 9.")
  expect player.press("xlk").contains("Not kept: the notebook is full.")
  expect player.press("xtJhk").contains("from theory 3.")
  expect player.press("xk").contains("no step")
  expect player.press("9").contains("●●●●  ★★★") and player.app.filter.steps() == sequence_of("j")
}

test "the board and the briefing teach the notebook's keys" {
  var player = Player.new()
  board = player.press("")
  expect board.contains("k keep") and board.contains("1-9 load") and board.contains("o notebook")
  expect board.contains("(any capital)")
  briefing = player.press("?")
  expect briefing.contains("keep the filter as a theory") and briefing.contains("open the notebook")
}

test "the briefing teaches u, and still fits without scrolling" {
  var player = Player.new()
  briefing = player.press("?")
  expect briefing.contains(
    "u           in the notebook, bring back the theory that you discarded last"
  )
  expect briefing.contains("Goose of Destiny") and briefing.contains("show this page, quit")
  expect player.press(down) == briefing
}
