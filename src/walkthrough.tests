import ./playing { Player, escape }

test "the case in README.md plays as it says" {
  var player = Player.new(:senior, 8131)
  player.app.screen = :briefing
  for (keys, phrases) in walkthrough {
    screen = player.press(keys)
    for phrase in phrases { expect screen.contains(phrase) }
  }
}

// Each step's keys, and what the screen then says.
const walkthrough: List<(Str, List<Str>)> = [
  ("\r", ["24 of 24", "48 of 48"]),
  ("h", ["24 of 24", "38 of 48"]),
  ("xthl", ["24 of 24", "10 of 48"]),
  ("xtDhGlk", ["24 of 24", " 0 of 48", "Kept as theory 1."]),
  ("xtJhGlk", ["24 of 24", " 0 of 48", "Kept as theory 2."]),
  ("rxtdhl", ["Theory 1 clean tDhGl", "Theory 2 CRASH tJhGl"]),
  ("\r", ["it crashed", "This rules out theory 1."]),
  (escape, ["trade   no jump   horse   no goose   lock"]),
  ("!\r", ["Report accepted", "★★★", "The dive was a coincidence."]),
  ("n", ["Case 8132 · lead"]),
]
