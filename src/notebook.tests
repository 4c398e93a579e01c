import ./helpers { sequence_of }
import ./playing { Player, left }

test "k keeps the filter and says which theory it is, until the next key" {
  var player = Player.new()
  board = player.press("hSm")
  expect player.press("k").contains("Kept as theory 1.")
  expect player.press("").contains("Kept as theory 1.")
  expect player.press("z") == board
  expect player.press("gk").contains("Kept as theory 2.")
}

test "a theory leaves out the bans in parentheses, and the filter keeps them" {
  var player = Player.new()
  expect player.press("GhSmBk").contains("(no goose)  horse   no save   map  (no bell)┃")
  expect player.press("1").contains("│   horse   no save   map ┃")
}

test "a digit loads its theory with the cursor at the end, and editing that leaves it alone" {
  var player = Player.with_three_theories()
  _ = player.press("{left}2m")
  expect player.app.filter.steps() == sequence_of("tDhGlm")
  expect player.app.notebook.get(2) == sequence_of("tDhGl")
}

test "a free number does nothing" {
  var player = Player.with_three_theories()
  board = player.press(left)
  expect player.press(each("0", "4", "9")) == board
}

test "k refuses a filter with no step, or one that means the same as a theory" {
  var player = Player.with_three_theories()
  expect player.press(each("xSk", "xk")).contains("Not kept: the filter has no step.")
  expect player.press("xtTJhGlSk").contains("no session could tell this from theory 1.")
  expect player.app.notebook.theories().size == 3
}

test "a full notebook gives the other reasons first, and none of it costs anything" {
  var player = Player.with_three_theories()
  expect player.press("xckxdkxfkxgkxhkxjk").contains("Kept as theory 9.")
  expect player.press("xlk").contains("Not kept: the notebook is full.")
  expect player.press("xtJhk").contains("from theory 3.")
  expect player.press("xk").contains("no step")
  expect player.press("9").contains("●●●●  ★★★") and player.app.filter.steps() == sequence_of("j")
}

const too_long = "Not kept: a theory can have at most 40 steps and bans."
const forty_pieces = "hBbCcDdFfGgHhJjLlMmPpSsTtBbCcDdFfGgHhJjl"

test "k refuses a filter of 97 pieces, which can still be filed" {
  var player = Player.new(:senior, 8131)
  keys = "h" + "BbCcDdFfGgHhJjLlMmPpSsTt".repeat(4)
  board = player.press(keys)
  for _ in 0..2 { expect player.press("k").contains(too_long) }
  expect player.app.notebook.theories().is_empty() and player.press("z") == board
  expect player.app.filter.steps() == sequence_of(keys)
  expect player.press("!\r")
    .contains("Report rejected. This session doesn't have your steps, yet it crashed.")
}

test "a theory may have 40 pieces, counted as it would be kept" {
  var player = Player.new(:senior, 8131)
  twin = "Not kept: no session could tell this from theory 1."
  expect player.press("{forty_pieces}k").contains("Kept as theory 1.")
  expect player.press("k").contains(twin)
  dangling = player.press("Bk")
  expect dangling.contains("(no bell)") and dangling.contains(twin)
  expect player.press("mk").contains(too_long)

  // Nor does a ban count if it comes before the first step, or twice between the same two steps.
  expect player.press("xShB{forty_pieces[1..]}k").contains(twin)
  expect player.press("x{forty_pieces}bk").contains(too_long)
}

test "too many pieces is the reason after no step, and before a twin or a full notebook" {
  var player = Player.with_three_theories()
  expect player.press("x{forty_pieces}kxckxdkxfkxgkxhk").contains("Kept as theory 9.")
  expect player.press("x{"S".repeat(41)}k").contains("no step")
  expect player.press("x{forty_pieces[..39]}Llk").contains(too_long)
  expect player.press("x{"b".repeat(41)}k").contains(too_long)
}
