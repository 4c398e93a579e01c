// The screen for writing the script of a fresh test run.
import extra/term_ui as ui
import ./app { App }
import ./draft { Draft, typed_actions }
import ./notebook { Number }
import ./sequence { Step, contains, matches }
import ./widgets { muted, run }

// Ten predictions go in two columns, which leaves room for the advice on a screen of 24 rows.
const prediction_rows = 5

// What a theory says of the script. The filter's has no number.
data Prediction { number: Number?, steps: List<Step>, crashes: Bool }

pub fn show(edit app: App) {
  // The script is the line that's drawn, and writing it leaves the filter alone.
  claim before widgets.draft_line(shown, _) { shown == (old app).script }
  claim app.filter == old app.filter

  ui.panel("Request a test run", padding: (1, 0), () => {
    widgets.draft_line(app.script, "Type an action's letter to add it")
  })

  ui.row(height: :fill, () => {
    ui.column(width: :fill, () => {
      predictions(app)
      advice(app)
    })

    ui.panel(
      "Actions",
      width: :fixed(widgets.legend_width),
      padding: (1, 0),
      () => widgets.action_legend(),
    )
  })

  widgets.key_bar([("←→", "edit"), ("x", "clear"), ("Enter", "run it"), ("Esc", "cancel")])

  widgets.edit_keys(edit app.script, allows_bans: false)
  if ui.is_pressed(:enter) { app.run_script() }
  if ui.is_pressed(:escape) { app.screen = :board }
}

fn predictions(app: App) {
  (script, rivals) = (app.script.actions(), app.notebook.fitting(app.hunt.sessions))
  all = predict(app)
  if all.is_empty() { return }
  ui.panel("Predictions", padding: (2, 0), () => {
    ui.row(
      gap: 1,
      () => for column in all.chunks(prediction_rows) {
        ui.column(width: :fill, () => for prediction in column { prediction_line(prediction) })
      },
    )

    if notebook.cannot_tell_apart(rivals, script) {
      ui.label("All theories agree: this run can't tell them apart.", style: widgets.notice)
    }
  })
}

fn predict(app: App) -> List<Prediction> {
  // Each predicts a crash exactly when the script contains its steps.
  claim every each in result {
    each.crashes == contains(typed_actions(app.script.tokens), each.steps)
  }

  // They're for the filter, if it has a step, and for just the theories that still fit.
  claim (any each in result { each.number is none }) == (draft.step_count(app.filter.tokens) > 0)
  claim every each in result {
    if each.number is some(number) {
      app.notebook.get(number) == each.steps and notebook.fits(each.steps, app.hunt.sessions)
    } else {
      draft.spells(app.filter.tokens, each.steps)
    }
  }

  claim every number: Number {
    if app.notebook.get(number) is some(steps) and notebook.fits(steps, app.hunt.sessions) {
      any each in result { each.number == number }
    }
  }

  (script, filter) = (app.script.actions(), app.filter.steps())
  var all = app.notebook.fitting(app.hunt.sessions).map(theory => Prediction {
    number: theory.number,
    steps: theory.steps,
    crashes: matches(theory.steps, script),
  })

  if not filter.is_empty() {
    all.insert(0, Prediction { number: none, steps: filter, crashes: matches(filter, script) })
  }

  all
}

// There's no room for words here, so the steps are shown as they're typed.
fn prediction_line(prediction: Prediction) {
  name: Text = if prediction.number is some(number) { "Theory {number}" } else { "Filter" }
  keys = Draft.spelling(prediction.steps).tokens.map(token => match token {
    :step(action) => run("{action.key}", widgets.step_style)
    :ban(action) => run("{action.key.upper_ascii()}", widgets.ban_style)
  })

  widgets.line([run(name.pad_end(9)), widgets.crash_or_clean(prediction.crashes), run(" ")] + keys)
}

fn advice(app: App) {
  ui.panel("The lab", height: :fill, padding: (2, 0), () => {
    ui.text(
      "A tester will start a new game, do exactly these actions, and tell you whether it crashed."
    )
    ui.spacer()
    ui.text(
      "The script starts as the steps of your filter. If those alone don't crash the game, your filter may be leaning on a coincidence, or may just lack a step.",
      style: muted,
    )
    ui.spacer()
    ui.text(
      "To check a ban, put the banned action between its two steps. If the game still crashes, that ban isn't the real one.",
      style: muted,
    )
    ui.spacer()
    ui.text(
      "You have {app.hunt.test_runs_left.with_noun("run", "runs")} left.",
      style: widgets.notice,
    )
  })
}
