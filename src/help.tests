import ./playing { Player, down }

test "the briefing fits on the screen, and leaves the filter alone" {
  var player = Player.new()
  board = player.press("mh")
  briefing = player.press("?g")
  expect briefing.contains("Goose of Destiny") and briefing.contains("show this page, quit")
  expect player.press("\r") == board
}

test "the board and the briefing teach the notebook's keys" {
  var player = Player.new()
  board = player.press("")
  expect board.contains("k keep") and board.contains("1-9 load") and board.contains("o notebook")
  expect board.contains("(any capital)")
  briefing = player.press("?")
  expect briefing.contains("keep the filter as a theory") and briefing.contains("open the notebook")
}

test "the briefing teaches u, and still fits without scrolling" {
  var player = Player.new()
  briefing = player.press("?")
  expect briefing.contains(
    "u           in the notebook, bring back the theory that you discarded last"
  )
  expect briefing.contains("Goose of Destiny") and briefing.contains("show this page, quit")
  expect player.press(down) == briefing
}
