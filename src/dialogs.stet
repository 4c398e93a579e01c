// The questions that are asked over the board, before anything that can't be undone.
import extra/term_ui as ui
import ./app { App, Question }
import ./widgets { notice }

pub fn ask(edit app: App, question: Question) {
  ui.dialog(question.name, question.title, width: :fixed(48), () => {
    if question is :report { widgets.numbered_steps(app.filter.steps()) }
    ui.label("")
    ui.label(" {question.warning}", style: notice)
    ui.label("")
    widgets.key_bar([("Enter", "yes"), ("Esc", "not yet")])

    if ui.is_pressed(:escape) { app.screen = :board }
    if ui.is_pressed(:enter) {
      match question {
        :report => app.submit()
        :give_up => app.give_up()
        :quit => ui.quit()
      }
    }
  })
}
