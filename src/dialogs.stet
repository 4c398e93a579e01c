// The questions that are asked over the board, before anything that can't be undone.
import extra/term_ui as ui
import ./app { App, Question }
import ./draft
import ./widgets { notice }

// A longer report scrolls, which leaves room for the warning and the keys on a screen of 24 rows.
const report_rows = 16

pub fn ask(edit app: App, question: Question) {
  // The report that's shown is the filter, which is what `App.submit` files.
  claim before widgets.numbered_steps(steps) { draft.spells((old app).filter.tokens, steps) }
  claim before App.submit(filed) { question is :report and filed.filter == (old app).filter }

  ui.dialog(question.name, question.title, width: :fixed(48), () => {
    if question is :report {
      ui.scroll(
        "steps",
        height: :at_most(report_rows),
        () => widgets.numbered_steps(app.filter.steps()),
      )
    }

    ui.label("")
    ui.label(" {question.warning}", style: notice)
    ui.label("")
    widgets.key_bar([("Enter", "yes"), ("Esc", "not yet")])

    if ui.is_pressed(:escape) { app.screen = :board }
    if ui.is_pressed(:enter) {
      match question {
        :report => app.submit()
        :give_up => app.give_up()
        :quit => ui.quit()
      }
    }
  })
}
