// Types into the built program, PROGRAM, on a terminal of its own, and checks what it draws.
// It plays a random case, with the longest theories, and with a filter, a test run and a report far
// longer than any real ones.
import exec
import net
import settings
import tasks
import extra/tui

// Plays the program's output on `screen`, which is a terminal emulator, until that shows `text`.
fn wait_for(terminal: net.Conn, edit screen: tui.Pane, text: Str) {
  while not screen.frame(0).text().contains(text) {
    output = tasks.limit_waits(60s, () => terminal.next()) catch _ { none }
    _ = screen.push(output else panic("it didn't show {text}, but {screen.frame(0).text()}"))
  }
}

fn main() {
  program = settings.program("PROGRAM") else panic("PROGRAM isn't set")
  options = exec.Start {
    input: :terminal,
    output: :terminal,
    rows: 24,
    columns: 80,
    input_permit: exec.any_input(),
  }

  :started(child) = exec.start(program, options) else panic("it didn't start")
  terminal = Exec.stream(child, :input) else panic("it has no terminal")
  var screen = tui.Pane.new(80, 24, 0)
  wait_for(terminal, edit screen, "Briefing")
  terminal.add("\r".bytes)
  wait_for(terminal, edit screen, "24 of 24")
  terminal.add("hSm".bytes)
  wait_for(terminal, edit screen, "no save   map")

  // Each theory is a step longer than the last, and the tenth is the ninth with a needless ban.
  terminal.add(("bCdFg".repeat(5) + "Cd").bytes)
  for _ in 0..9 {
    terminal.add("bk?".bytes)
    wait_for(terminal, edit screen, "Briefing")
    terminal.add("\r".bytes)
    wait_for(terminal, edit screen, "misses 24 crashes")
  }

  terminal.add("\x7fBbk".bytes)
  wait_for(terminal, edit screen, "could tell this from theory 9")
  terminal.add("o".bytes)
  wait_for(terminal, edit screen, "9 horse, no save, map")
  terminal.add("\x7f".repeat(12).bytes)
  wait_for(terminal, edit screen, "The notebook is empty")
  terminal.add("u".repeat(9).bytes)
  wait_for(terminal, edit screen, "Theory 1 is back.")
  terminal.add("u".bytes)
  wait_for(terminal, edit screen, "nothing to bring back")
  terminal.add("w".bytes)
  wait_for(terminal, edit screen, "Theory 1 is ruled out")
  terminal.add("\r\r9".bytes)

  // Typing goes in batches, since the program stops reading while nobody reads what it draws.
  for _ in 0..10 {
    terminal.add(("bCdFg".repeat(20) + "?").bytes)
    wait_for(terminal, edit screen, "Briefing")
    terminal.add("\r".bytes)
    wait_for(terminal, edit screen, "misses 24 crashes")
  }

  terminal.add("k".bytes)
  wait_for(terminal, edit screen, "at most 40 steps and bans")
  terminal.add("r\r".bytes)
  wait_for(terminal, edit screen, "Session #73")
  terminal.add("\r!\r".bytes)
  wait_for(terminal, edit screen, "Report rejected")
  terminal.add("\rn\r".bytes)
  wait_for(terminal, edit screen, "Why each part matters")
  terminal.add("o".bytes)
  wait_for(terminal, edit screen, "wrong")
  terminal.add("\x1b".bytes)
  wait_for(terminal, edit screen, "Why each part matters")
  terminal.add("q".bytes)

  // Read to the end, since it can't end while the terminal's buffer is full.
  while tasks.limit_waits(60s, () => terminal.next()) is not none {}
  if not exec.wait_for_end(child) is :exited(0) { panic("it didn't end cleanly") }
}
