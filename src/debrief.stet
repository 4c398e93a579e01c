// The screen that closes a case: the true steps, and the session that shows why each part matters.
import extra/term_ui as ui
import extra/tui { Run }
import ./app { App }
import ./case { Solution }
import ./marks { Marks }
import ./mystery { Coincidence }
import ./parts { Part }
import ./reader
import ./sequence { Step }
import ./story
import ./widgets { line, muted, notice, run }

pub fn show(edit app: App) {
  solution = app.solution()
  title = if app.hunt.status is :solved { "Report accepted" } else { "Someone else found it" }
  ui.panel(title, padding: (1, 0), border_style: notice, () => {
    ui.text(story.diagnosis(solution.steps), style: notice)
    for coincidence in solution.coincidences { ui.text(confession(coincidence)) }
  })

  ui.row(height: :fill, () => {
    ui.panel("Steps to reproduce", width: :fixed(32), () => widgets.numbered_steps(solution.steps))
    ui.panel("Why each part matters", width: :fill, () => evidence_list(edit app, solution))
  })

  widgets.key_bar([
    ("↑↓ Enter", "read"),
    ("o", "notebook"),
    ("n", "next case ({app.next_level().name})"),
    ("q", "quit"),
  ])

  if ui.is_pressed(:enter) { app.screen = :evidence }
  if ui.is_pressed(:char('o')) { app.open_notebook() }
  if ui.is_pressed(:char('n')) { app.next_case() }
  if ui.is_pressed(:char('q')) { ui.quit() }
}

pub fn show_evidence(edit app: App) {
  // The page is a clean session of the case that lacks only the part that's selected, and it's
  // marked as a near miss for that part.
  claim before reader.page(session, index, _, marks) {
    (old app).hunt.revealed() is some(solution)
      and marks.steps == solution.steps
      and (old app).hunt.sessions.get(index) == session
      and not session.crashed
      and solution.evidence.get((old app).evidence_row) is some(evidence)
      and index == evidence.session
      and parts.is_near_miss(session.actions, solution.steps, evidence.part)
      and marks.are_near_miss(evidence.part, session.actions)
  }

  solution = app.solution()
  evidence = solution.evidence[app.evidence_row]
  session = app.hunt.sessions[evidence.session]
  marks = Marks.near_miss(solution.steps, evidence.part, session.actions)
  headline = "With every other part, but {flaw(evidence.part, solution.steps)}, this ran clean."
  var headlines: List<Run> = [run(headline, notice)]
  if marks.spoiler is some(spoiler) {
    // This just fits on one row of 80 columns, and the longest log leaves no room for another.
    headlines.push(
      run("Steps come in the right order too, but the {reader.blame(session, spoiler)}.")
    )
  }

  reader.page(session, evidence.session, headlines, marks)
  widgets.key_bar([("↑↓", "scroll"), ("Esc", "back")])

  if widgets.is_dismissed() { app.screen = :debrief }
}

fn evidence_list(edit app: App, solution: Solution) {
  app.evidence_row = ui.list("evidence", solution.evidence.size, app.evidence_row, row => {
    evidence = solution.evidence[row]
    line([
      run(" {widgets.session_name(evidence.session)} ", muted),
      widgets.outcome(app.hunt.sessions[evidence.session]),
      run(" {flaw(evidence.part, solution.steps)}"),
    ])
  })
}

// How a near miss gets this part wrong.
fn flaw(part: Part, steps: [Step]) -> Text {
  match part {
    :step(at) => "without step {at + 1} ({steps[at].action.name})"
    :ban(at, banned) => "with {banned.name} between {at} and {at + 1}"
    :order(at) => "with {at} and {at + 1} swapped"
  }
}

fn confession(coincidence: Coincidence) -> Text {
  (bystander, culprit) = (coincidence.bystander.name, coincidence.culprit.name)
  "The {bystander} was a coincidence. It only happened to go with the {culprit}."
}
