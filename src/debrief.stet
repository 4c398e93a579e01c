// The screen that closes a case: the true steps, and the session that shows why each part matters.
import extra/term_ui as ui
import extra/tui { Run }
import ./app { App }
import ./attempt { Attempt, is_spoiled, spoiled_attempt, unbanned }
import ./case { Solution }
import ./mystery { Coincidence }
import ./parts { Part }
import ./reader
import ./sequence { Step }
import ./story
import ./widgets { line, muted, notice, run }

pub fn show(edit app: App) {
  solution = app.solution()
  title = if app.hunt.status is :solved { "Report accepted" } else { "Someone else found it" }
  ui.panel(title, padding: (1, 0), border_style: notice, () => {
    ui.text(story.diagnosis(solution.steps), style: notice)
    for coincidence in solution.coincidences { ui.text(confession(coincidence)) }
  })

  ui.row(height: :fill, () => {
    ui.panel("Steps to reproduce", width: :fixed(32), () => widgets.numbered_steps(solution.steps))
    ui.panel("Why each part matters", width: :fill, () => evidence_list(edit app, solution))
  })

  widgets.key_bar([
    ("↑↓ Enter", "read"),
    ("o", "notebook"),
    ("n", "next case ({app.next_level().name})"),
    ("q", "quit"),
  ])

  if ui.is_pressed(:enter) { app.screen = :evidence }
  if ui.is_pressed(:char('o')) { app.open_notebook() }
  if ui.is_pressed(:char('n')) { app.next_case() }
  if ui.is_pressed(:char('q')) { ui.quit() }
}

pub fn show_evidence(edit app: App) {
  // The page is a clean session of the case that lacks only the part that's selected.
  claim before reader.page(session, index, steps, _, _, missing, _) {
    (old app).hunt.revealed() is some(solution)
      and steps == solution.steps
      and (old app).hunt.sessions.get(index) == session
      and not session.crashed
      and solution.evidence.get((old app).selected) is some(evidence)
      and index == evidence.session
      and missing == evidence.part
      and parts.is_near_miss(session.actions, steps, evidence.part)
  }

  // An order's page marks what spoiled the right order, exactly when the session has that too.
  claim before reader.page(session, _, steps, _, _, missing, spoiled) {
    (spoiled is not none)
        == (missing is some(:order(_)) and sequence.contains(session.actions, unbanned(steps)))
      and if spoiled is some(attempt) { is_spoiled(attempt, steps, session.actions) }
  }

  solution = app.solution()
  evidence = solution.evidence[app.selected]
  session = app.hunt.sessions[evidence.session]
  places = sequence.locate(parts.without_part(solution.steps, evidence.part), session.actions)
    else panic("evidence has every other part")
  headline = "With every other part, but {flaw(evidence.part, solution.steps)}, this ran clean."
  var headlines: List<Run> = [run(headline, notice)]
  spoiled = if evidence.part is :order(_) {
    spoiled_attempt(solution.steps, session.actions)
  } else {
    none
  }

  if spoiled is some(attempt) and reader.blame(session, attempt) is some(words) {
    // This just fits on one row of 80 columns, and the longest log leaves no room for another.
    headlines.push(run("Steps come in the right order too, but the {words}."))
  }

  reader.page(
    session,
    evidence.session,
    solution.steps,
    Attempt { places },
    headlines,
    evidence.part,
    spoiled,
  )
  widgets.key_bar([("↑↓", "scroll"), ("Esc", "back")])

  if widgets.is_dismissed() { app.screen = :debrief }
}

fn evidence_list(edit app: App, solution: Solution) {
  app.selected = ui.list("evidence", solution.evidence.size, app.selected, row => {
    evidence = solution.evidence[row]
    line([
      run(" {widgets.session_name(evidence.session)} ", muted),
      widgets.outcome(app.hunt.sessions[evidence.session]),
      run(" {flaw(evidence.part, solution.steps)}"),
    ])
  })
}

// How a near miss gets this part wrong.
fn flaw(part: Part, steps: [Step]) -> Text {
  match part {
    :step(at) => "without step {at + 1} ({steps[at].action.name})"
    :ban(at, banned) => "with {banned.name} between {at} and {at + 1}"
    :order(at) => "with {at} and {at + 1} swapped"
  }
}

fn confession(coincidence: Coincidence) -> Text {
  (bystander, culprit) = (coincidence.bystander.name, coincidence.culprit.name)
  "The {bystander} was a coincidence. It only happened to go with the {culprit}."
}
