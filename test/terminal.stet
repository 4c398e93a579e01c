// Runs the built program, PROGRAM, on a terminal of its own, for the scripts beside this file.
import exec
import settings
import tasks
import extra/tui

pub const escape = "\x1b"
pub const backspace = "\x7f"

// `screen` is a terminal emulator, which plays the program's output.
pub type Game { child: exec.Child, screen: tui.Pane }

// Starts a random case, and gets past the briefing.
pub fn Game.start() -> Game {
  program = settings.program("PROGRAM") else panic("PROGRAM isn't set")
  options = exec.Start {
    input: :terminal,
    output: :terminal,
    rows: 24,
    columns: 80,
    input_permit: exec.any_input(),
  }

  :started(child) = exec.start(program, options) else panic("it didn't start")
  var game = Game { child, screen: tui.Pane.new(80, 24, 0) }
  game.press("", until: "Briefing")
  game.press("\r", until: "24 of 24")
  game
}

// Types the keys, and waits until the screen shows the text.
pub fn Game.press(edit self, keys: Str, until: Str) {
  terminal = Exec.stream(@child, :input) else panic("it has no terminal")
  terminal.add(keys.bytes)
  while not @screen.frame(0).text().contains(until) {
    output = tasks.limit_waits(60s, () => terminal.next()) catch _ { none }
    _ = @screen.push(output else panic("it didn't show {until}, but {@screen.frame(0).text()}"))
  }
}

// Types the keys on the board, and waits until they've all been dealt with.
pub fn Game.type_on_board(edit self, keys: Str) {
  @press("{keys}?", until: "Briefing")
  @press("\r", until: "Sessions")
}

pub fn Game.quit(edit self, keys: Str) {
  terminal = Exec.stream(@child, :input) else panic("it has no terminal")
  terminal.add(keys.bytes)

  // Read to the end, since it can't end while the terminal's buffer is full.
  while tasks.limit_waits(60s, () => terminal.next()) is not none {}
  if not exec.wait_for_end(@child) is :exited(0) { panic("it didn't end cleanly") }
}
