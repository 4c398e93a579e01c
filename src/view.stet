// The header, and the screen below it. A view runs again after every key, so it changes the state
// only inside a handler, such as `if ui.is_pressed(…)`.
import extra/term_ui as ui
import ./app { App }
import ./board
import ./case { Case }
import ./debrief
import ./dialogs
import ./help
import ./lab
import ./mystery { Level }
import ./notebook { Number }
import ./reader
import ./theories
import ./widgets { muted, notice, run }

pub fn show(edit app: App) {
  claim if (old app).is_consistent() { app.is_consistent() }

  // A closed case gets its debrief, and a rejection, a test run or a theory that's ruled out gets
  // the page of its own session.
  claim if old app.screen is :debrief { debrief.show called }
  claim if old app.screen is :reading(index, _) | :rejected(index, _) | :ruled_out(_, _, index) {
    reader.page(index: index) called
  }

  // No key swaps an open case for another, moves its bug or changes one of its sessions.
  claim if old app.hunt.status is :open { app.hunt.continues(old app.hunt) }

  // A theory keeps its steps and its number until it's discarded, or the next case starts.
  claim every number: Number {
    if (old app).notebook.get(number) is some(steps) {
      app.notebook.get(number) == steps or App.discard_chosen called or App.next_case called
    }
  }

  // The discards wait unchanged until they're brought back, or the next case starts.
  claim app.notebook.discarded == (old app).notebook.discarded
    or App.discard_chosen called
    or App.bring_back called
    or App.next_case called

  claim if old app.screen is not :notebook(_) { App.discard_chosen never called }
  claim if old app.screen is not :notebook(_) { App.bring_back never called }

  // A refusal of `u` counts until a discard, another `u` or the end of the visit to the notebook.
  claim if app.screen.visit() is some(visit) {
    match (old app).screen.visit() {
      some(earlier) => visit.is_making_room == earlier.is_making_room
        or App.discard_chosen called
        or App.bring_back called
      none => not visit.is_making_room
    }
  }

  // The board, where theories are kept and loaded, and the notebook cost no star or test run.
  claim if old app.screen is :board | :notebook(_) | :ruled_out(_, _, _) {
    identical(app.hunt, old app.hunt)
  }

  // No screen peeks at the answer, by inventing the case again or by trying things on a copy.
  claim if old app.hunt.status is :open {
    mystery.invent never called
      and (app.hunt.status is :abandoned or Case.give_up never called)
      and (app.hunt.status is :solved
        or app.hunt.rejections > old app.hunt.rejections
        or Case.submit never called)
      and (app.hunt.test_runs_left < old app.hunt.test_runs_left or Case.run_test never called)
  }

  claim Case.submit.calls.size + Case.run_test.calls.size + Case.give_up.calls.size <= 1

  // An answer lasts until the next key, which still does its usual job.
  if app.answer is not none {
    ui.intercept_keys(_ => {
      app.answer = none
      false
    })
  }

  header(app)
  match app.screen {
    :board => board.show(edit app)
    :briefing => help.show(edit app)
    :scripting => lab.show(edit app)
    :notebook(_) => theories.show(edit app)
    :ruled_out(visit, theory, index) => reader.show_ruling(edit app, visit, theory, index)
    :reading(index, is_fresh) => reader.show(edit app, index, is_fresh)
    :asking(question) => {
      board.show(edit app)
      dialogs.ask(edit app, question)
    }
    :rejected(index, is_fresh) => reader.show_rejection(edit app, index, is_fresh)
    :debrief => debrief.show(edit app)
    :evidence => debrief.show_evidence(edit app)
  }
}

fn header(app: App) {
  ui.row(() => {
    widgets.line([
      run(" STEPS TO REPRODUCE ", widgets.bold),
      run(" Case {app.number} · {app.level.name} ({Int(app.level) + 1}/{Level.all.size})", muted),
    ])
    ui.spacer()
    widgets.line([
      run("Test runs ", muted),
      run(gauge(app.hunt.test_runs_left, case.test_run_count, "●", "○"), notice),
      run("  {gauge(app.hunt.stars(), case.most_stars, "★", "☆")} ", notice),
    ])
  })
}

fn gauge(count: Size, total: Size, full: Str, empty: Str) -> Text {
  full.repeat(count) + empty.repeat(total - count)
}
