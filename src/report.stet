// The bug report: the dialog that files it, and the screen that closes the case.
import extra/term_ui as ui
import ./app { App }
import ./sequence { Step }
import ./story
import ./widgets { line, muted, run }

pub fn confirm(edit app: App) {
  ui.dialog("report", "File this bug report?", width: :fixed(56), () => {
    numbered_steps(app.filter.steps())
    ui.label("")
    ui.text("A rejected report costs a star.", style: widgets.notice)
    widgets.key_bar([("Enter", "file it"), ("Esc", "not yet")])
    if ui.is_pressed(:enter) { app.submit() }
    if ui.is_pressed(:escape) { app.screen = :board }
  })
}

pub fn debrief(edit app: App) {
  solution = app.solution()
  ui.panel("Report accepted", height: :fill, padding: (1, 0), () => {
    ui.text(story.diagnosis(solution.steps), style: widgets.notice)
    numbered_steps(solution.steps)
  })

  widgets.key_bar([("q", "quit")])

  if ui.is_pressed(:char('q')) { ui.quit() }
}

fn numbered_steps(steps: [Step]) {
  for at, step in steps {
    for banned in step.without {
      ui.label("     don't {banned.phrase}", style: widgets.ban_style)
    }

    line([run(" {at + 1}. ", muted), run(step.action.phrase, widgets.step_style)])
  }

  line([run(" →  ", muted), run("CRASH", widgets.crash_style)])
}
