import ./playing { Player, backspace, left }

test "the counts and the advice follow the filter as it's typed" {
  var player = Player.new()
  start = player.press("")
  expect start.contains("24 of 24")
    and start.contains("48 of 48")
    and start.contains("Find the steps")
  expect player.press("hm").contains("so something in it is wrong")
  expect player.press("xmh").contains("Every crash matches")
  fitted = player.press("{left}S")
  expect fitted.contains("24 of 24")
    and fitted.contains(" 0 of 48")
    and fitted.contains("fits every session")
  expect player.press(backspace).contains("Every crash matches")
}

test "Tab goes through the lists" {
  var player = Player.new()
  matching = player.press("mSh")
  expect matching.contains("CRASH") and not matching.contains("clean")
  left_out = player.press("\t")
  expect left_out.contains("clean") and not left_out.contains("CRASH")
  expect player.press("\t").contains("No sessions here")
  crashes = player.press("\t")
  expect crashes.contains("CRASH") and not crashes.contains("clean")
  expect player.press("\t") == matching
}

test "a long filter scrolls to its cursor" {
  var player = Player.new()
  expect player.press("h".repeat(50) + "g").contains("goose ┃")
}

test "Enter does nothing in an empty list" {
  var player = Player.new()
  expect player.press("mSh\t\t\r").contains("No sessions here")
}
