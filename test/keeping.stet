// Times k in the built program, which has to answer within a second whatever the notebook holds.
import random
import ./terminal { Game, backspace, escape }

fn keep(edit game: Game, keys: Str, answer: Str) {
  game.type_on_board("x{keys}")
  start = Clock.monotonic()
  game.press("k", until: answer)
  time = Clock.monotonic() - start
  if time > 1s { panic("k took {time} on {keys}") }
}

// Fills the notebook, has the filter compared with all nine theories, and empties it again.
fn compare_with_nine(edit game: Game, theories: [Text], filter: Str) {
  for at, keys in theories { keep(edit game, keys, "Kept as theory {at + 1}.") }
  keep(edit game, filter, "the notebook is full")
  game.press("o" + backspace.repeat(9), until: "The notebook is empty")
  game.press(escape, until: "Sessions")
}

fn drawn(count: Size, letters: Str, edit rng: random.Rng) -> Text {
  List.filled_by(count, _ => "{Char(letters[rng.below(letters.size)])}").join("")
}

// Comparing is slow when a session can have many attempts at once, none better than another. That
// takes few actions, and a long run of steps that each ban their own.
fn compare_drawn_theories(edit game: Game, edit rng: random.Rng) {
  run = rng.between(10, 15)
  steps = "c".repeat(run) + drawn(18 - run, "bcd", edit rng)
  filter = "b" + steps.char_list().map(key => "{key.upper_ascii()}{key}").join("") + "Gbb"

  // The theories have the filter's steps with other bans, or else any steps.
  has_its_steps = rng.chance(0.5)
  theories = "DFGHJLMPS".char_list().map(ban => if has_its_steps {
    "b{ban}" + steps.char_list().map(key => "{key}{drawn(1, "BCGG", edit rng)}").join("") + "bb"
  } else {
    "b{ban}" + drawn(38, "bccd", edit rng)
  })

  compare_with_nine(edit game, theories, filter)
}

fn main() {
  var game = Game.start()

  // These are the slowest pairs that a long search found, with different steps and with the same.
  compare_with_nine(
    edit game,
    "bdfghjlmp".char_list().map(last => "ctbbbbbbcsftcbcgtbcclspcccccccllccccccs{last}"),
    "cTtBbBbBbBbBbBbCcFfTtBbCcGgGgGgGgGgGgCc",
  )
  compare_with_nine(
    edit game,
    "DFGHJLMPS".char_list().map(ban => "b{ban}cGccCcccccccGHccDcBbGcFGbGScGbGbGb"),
    "bCcCcCcCcCcCcCcCcCcCcCcCcCcBbCcBbCcBbGbb",
  )

  var rng = random.new(1)
  for _ in 0..8 { compare_drawn_theories(edit game, edit rng) }
  game.quit("q\r")
}
