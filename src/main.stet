// repro [--level LEVEL] [--case N]
//
// Steps to Reproduce: a game of finding the sequence of actions that crashes another game.
import cli
import io
import screen_io { ScreenIo }
import terminal
import extra/term_ui as ui
import ./app { App }
import ./mystery { Level }
import ./view

// Filter playtest sessions to find the steps that crash an adventure game.
data Options {
  level: Level = :intern,  // how hard the first case is
  number: u32?,            // play this case, and not a random one
}

Options is cli.Cli { level as "--level", number as "--case N" }

// Random cases have short numbers, which are easy to pass on.
const random_case_count = 9999

// How long the program has to finish after a signal such as SIGTERM.
const time_to_stop = 5s

// Takes over the terminal, runs the view until it ends, and then puts the terminal back.
fn run_on_screen(edit app: App) -> ui.Ending {
  proved require app.is_consistent()

  (ending, received) = terminal.full_screen(time_to_stop, screen => with ScreenIo = screen.io() {
    // Letters are commands, so one that quickly follows Esc mustn't be read as Alt.
    options = ui.Options { uses_alt: false, uses_mouse: false }
    ui.run(edit app, options, (edit current, edit provider) => with ui.View = edit provider {
      view.show(edit current)
    })
  })

  // If a signal stopped the program, it exits by that signal once main has returned.
  if received is some(signal) { Signals.exit_with_signal(signal) }
  ending
}

fn main() -> u8 {
  options = cli.read<Options>("repro") catch e { return cli.report(e) }
  var app = App.new(options.level, options.number else u32(1 + Random.below(random_case_count)))
  app.screen = :briefing
  ending = run_on_screen(edit app) catch e {
    return io.report(1, "repro: can't use the terminal: {e}")
  }

  match ending {
    :quit => 0
    :interrupted => 130  // as a shell reports Ctrl-C
  }
}
