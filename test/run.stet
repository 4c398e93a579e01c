// Types into the built program, and checks what it draws. It plays a random case, with the longest
// theories, and with a filter, a test run and a report far longer than any real ones.
import ./terminal { Game, backspace, escape }

fn main() {
  var game = Game.start()
  game.press("hSm", until: "no save   map")

  // Each theory is a step longer than the last, and the tenth is the ninth with a needless ban.
  game.press("bCdFg".repeat(5) + "Cd", until: "Sessions")
  for _ in 0..9 {
    game.press("bk?", until: "Briefing")
    game.press("\r", until: "misses 24 crashes")
  }

  game.press("{backspace}Bbk", until: "could tell this from theory 9")
  game.press("o", until: "9 horse, no save, map")
  game.press(backspace.repeat(12), until: "The notebook is empty")
  game.press("u".repeat(9), until: "Theory 1 is back.")
  game.press("u", until: "nothing to bring back")
  game.press("w", until: "Theory 1 is ruled out")
  game.press("\r\r9", until: "Sessions")

  // Typing goes in batches, since the program stops reading while nobody reads what it draws.
  for _ in 0..10 {
    game.press("bCdFg".repeat(20) + "?", until: "Briefing")
    game.press("\r", until: "misses 24 crashes")
  }

  game.press("k", until: "at most 40 steps and bans")
  game.press("r\r", until: "Session #73")
  game.press("\r!\r", until: "Report rejected")
  game.press("\rn\r", until: "Why each part matters")
  game.press("o", until: "wrong")
  game.press(escape, until: "Why each part matters")
  game.quit("q")
}
