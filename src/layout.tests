// Checks that what matters stays on the screen, or within reach, however much was typed.
import ./playing { Player, down }

test "a report that's taller than the screen still shows its cost and its keys" {
  var player = Player.new(:legend)
  dialog = player.press("bCDFGcBDFGdBCFGfBCDGg!")
  expect dialog.contains("costs a star") and dialog.contains("Enter yes")
}

// The keys that lead to each screen of an open case, and what it has to say however full it is.
const screens: List<(Str, List<Str>)> = [
  ("", ["Enter read", "q quit"]),
  ("?", ["Enter get to work"]),
  ("r", ["Enter run it", "Esc cancel"]),
  ("ko", ["Enter load", "Esc back"]),
  ("kow", ["Theory 1 is ruled out", "Esc back"]),
  ("r\r", ["Session #73", "Esc back"]),
  ("!", ["costs a star", "Enter yes", "Esc not yet"]),
  ("!\r", ["Report rejected", "Esc back to work"]),
  ("n", ["get no stars", "Enter yes", "Esc not yet"]),
  ("q", ["won't be saved", "Enter yes", "Esc not yet"]),
]

test "every screen shows its warning and its keys, however much was typed" {
  var player = Player.new(size: (80, each(24, 31)))
  _ = player.press("b" + "Cd".repeat(each(0..=16)))
  (keys, phrases) = each(screens)
  screen = player.press(keys)
  for phrase in phrases { expect screen.contains(phrase) }
}

test "Down reaches every line of a report or a test run, however long it is" {
  size = each(1..=40)
  (keys, label) = each(("!", ". ring the bell"), ("r\r", "  bell"))
  var player = Player.new()
  var seen = player.press("b".repeat(size) + keys)
  for _ in 0..size { seen += player.press(down) }
  for number in 1..=size { expect seen.contains(" {number}{label}") }
}
