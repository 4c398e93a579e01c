// The notebook's screen: each theory, and how it stands with the sessions.
import extra/term_ui as ui
import extra/tui { Run }
import ./app { App }
import ./browse { Tally }
import ./draft { Draft }
import ./notebook { Recall, Theory }
import ./sequence { Step }
import ./widgets { line, muted, run }

pub fn show(edit app: App) {
  proved require app.screen is :notebook(_)
  claim app.is_consistent()

  // Nothing here costs a star or a test run.
  claim identical(app.hunt, old app.hunt)

  // A theory is only discarded when the player asks.
  claim before App.discard_chosen(_) {
    widgets.is_backspace returned true or ui.is_pressed(:delete) returned true
  }

  // One is only brought back when the player asks, and only loading one changes the filter.
  claim before App.bring_back(_) { ui.is_pressed(:char('u')) returned true }
  claim app.filter == old app.filter or App.load_chosen called

  // Once the case is closed, none can be loaded, discarded or brought back.
  claim if old app.hunt.status is not :open {
    app.filter == old app.filter and app.notebook == old app.notebook
  }

  theories = app.notebook.theories()
  ui.panel("Notebook", height: :fill, () => {
    if theories.is_empty() {
      explain_keeping()
    } else {
      chosen = ui.list("theories", theories.size, app.visit().theory_row, row => {
        entry(app, theories[row])
      })

      app.choose_theory(chosen)
    }

    if app.answer is some(:recall(recall)) { ui.label(" {answer(recall)}", style: widgets.notice) }
  })

  is_open = app.hunt.status is :open
  var keys: List<(Str, Str)> = [("↑↓", "choose"), ("w", "why ruled out")]
  if is_open {
    keys.extend([("Enter", "load"), ("Bksp Del", "discard"), ("u", "undo")])
  }

  widgets.key_bar(keys + [("Esc", "back")])

  if is_open and (widgets.is_backspace() or ui.is_pressed(:delete)) { app.discard_chosen() }
  if is_open and ui.is_pressed(:char('u')) { app.bring_back() }

  // These change the screen, so they come after the keys that need the notebook to be open.
  if ui.is_pressed(:char('w')) { app.explain_chosen() }
  if is_open and ui.is_pressed(:enter) { app.load_chosen() }
  if ui.is_pressed(:escape) { app.close_notebook() }
}

fn answer(recall: Recall) -> Text {
  match recall {
    :back(number, was) if number == was => "Theory {number} is back."
    :back(number, was) => "Theory {number} is back. It was theory {was}, but that number is taken."
    :none_discarded => "There's nothing to bring back."
    :full => "The notebook is full. Discard one to make room, and press u again."
  }
}

fn explain_keeping() {
  ui.column(
    height: :fill,
    padding: (1, 0),
    () => ui.text(
      "The notebook is empty. On the board, press k to keep the filter as a theory. You can keep nine, and see here which of them still fit every session."
    ),
  )
}

// It takes two rows, so that nine fit on a screen of 24.
fn entry(app: App, theory: Theory) {
  // What's said of a theory comes from its own steps, and from all the case's sessions.
  claim before pieces(steps) { steps == theory.steps }
  claim before standing(tally, ruled_out_by, is_right) {
    tally == browse.tally(app.hunt.sessions, theory.steps)
      and ruled_out_by == theory.ruled_out_by(app.hunt.sessions)
      and if app.hunt.status is :open {
        is_right is none
      } else {
        is_right == app.hunt.is_right(theory.steps)
      }
  }

  (sessions, is_right) = (app.hunt.sessions, app.hunt.in_hindsight(theory.steps))
  line([run(" {theory.number} ", widgets.bold)] + pieces(theory.steps))
  line(standing(browse.tally(sessions, theory.steps), theory.ruled_out_by(sessions), is_right))
}

// These are narrower than the filter's chips, so that any eight fit on 80 columns.
fn pieces(steps: [Step]) -> List<Run> {
  var runs = List<Run>()
  for token in Draft.spelling(steps).tokens {
    if not runs.is_empty() { runs.push(run(", ", muted)) }
    runs.push(match token {
      :step(action) => run(action.name, widgets.step_style)
      :ban(action) => run("no {action.name}", widgets.ban_style)
    })
  }

  runs
}

fn standing(tally: Tally, ruled_out_by: Size?, is_right: Bool?) -> List<Run> {
  (crashed, clean) = (tally.crashed, tally.clean)
  [
    run("{crashed.matching} of {crashed.total} crashed".pad_start(19)),
    run("{clean.matching} of {clean.total} clean".pad_start(17) + "   "),
    if ruled_out_by is some(index) {
      run("ruled out by {widgets.session_name(index)}".pad_end(19), muted)
    } else {
      run("fits".pad_end(19), widgets.notice)
    },
    match is_right {
      some(true) => run("right", widgets.clean_style)
      some(false) => run("wrong", widgets.crash_style)
      none => run("")
    },
  ]
}
