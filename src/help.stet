// The briefing that opens the game. It fits on 80 columns and 24 rows.
import extra/term_ui as ui
import ./app { App }
import ./draft { Draft, Token }
import ./widgets { bold, line, run }

const example: List<Token> = [:step(:horse), :ban(:save), :step(:map)]

const keys = [
  ("b c d f …", "add a step to the filter. A capital bans that action"),
  ("← → Bksp x", "move in the filter, erase one piece, clear it all"),
  ("↑ ↓ Enter", "choose a session and read it"),
  ("Tab", "switch lists. Unexplained sessions contradict the filter"),
  ("k  1-9", "keep the filter as a theory, load the theory with that number"),
  ("o", "open the notebook, where w shows why a theory is ruled out"),
  ("u", "in the notebook, bring back the theory that you discarded last"),
  ("r", "request a fresh test run, to rule out a coincidence"),
  ("!", "file the filter as your bug report"),
  ("n  ?  q", "give up the case, show this page, quit"),
]

pub fn show(edit app: App) {
  ui.panel("Briefing", height: :fill, padding: (1, 0), () => ui.scroll("briefing", () => {
    ui.text(
      "Goose of Destiny ships on Friday, and it keeps crashing for some testers. One hidden sequence of actions is to blame. Every session that contains it crashes, sooner or later, and no other session does."
    )
    ui.text(
      "Build a filter that matches every crash, and no clean session. Typing hSm, for example, makes this one:"
    )
    widgets.draft_line(Draft.new(example), "")
    ui.text(
      "It means: mount a horse, and later open the map, with no save in between. Anything else may happen before, between and after. But testers have habits, so even a perfect fit may be a coincidence."
    )
    ui.label("")
    for (key, meaning) in keys {
      line([run(" " + key + " ".repeat(12 - key.char_count()), bold), run(meaning)])
    }
  }))

  widgets.key_bar([("Enter", "get to work")])

  if widgets.is_dismissed() or ui.is_pressed(:char('?')) { app.screen = :board }
}
