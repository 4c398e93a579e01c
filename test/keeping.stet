// Times k in the built program, which has to answer within a second whatever the notebook holds.
import ./terminal { Game }

fn keep(edit game: Game, keys: Str, answer: Str) {
  game.type_on_board("x{keys}")
  start = Clock.monotonic()
  game.press("k", until: answer)
  time = Clock.monotonic() - start
  Console.print("{time} {keys}")
  if time > 1s { panic("k took {time} on {keys}") }
}

// Fills the notebook, has the filter compared with all nine theories, and empties it again.
fn compare_with_nine(edit game: Game, theories: [Text], filter: Str) {
  for at, keys in theories { keep(edit game, keys, "Kept as theory {at + 1}.") }
  keep(edit game, filter, "the notebook is full")
  game.press("o" + "\x7f".repeat(9), until: "The notebook is empty")
  game.press("\x1b", until: "Sessions")
}

fn main() {
  var game = Game.start()

  // These are the slowest pairs that a long search found, with different steps and with the same.
  compare_with_nine(
    edit game,
    "bdfghjlmp".char_list().map(last => "ctbbbbbbcsftcbcgtbcclspcccccccllccccccs{last}"),
    "cTtBbBbBbBbBbBbCcFfTtBbCcGgGgGgGgGgGgCc",
  )
  compare_with_nine(
    edit game,
    "DFGHJLMPS".char_list().map(ban => "b{ban}cGccCcccccccGHccDcBbGcFGbGScGbGbGb"),
    "bCcCcCcCcCcCcCcCcCcCcCcCcCcBbCcBbCcBbGbb",
  )
  game.quit("q\r")
}
