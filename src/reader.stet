// The screen for reading one session, with the steps of the filter or of a theory marked in it.
import extra/term_ui as ui
import extra/tui { Run, Style }
import ./app { App, Visit }
import ./case { Session }
import ./draft
import ./marks { Mark, Marks }
import ./notebook { Number, Theory }
import ./sequence { Step }
import ./story
import ./widgets { line, muted, run }

pub fn show(edit app: App, index: Size, is_fresh: Bool) {
  filtered_page(app, index, is_fresh, "", widgets.notice)
  widgets.key_bar([("←→", "other sessions"), ("↑↓", "scroll"), ("Esc", "back")])

  if ui.is_pressed(:left) { app.read_neighbor(-1) }
  if ui.is_pressed(:right) { app.read_neighbor(1) }
  if widgets.is_dismissed() { app.screen = :board }
}

pub fn show_rejection(edit app: App, index: Size, is_fresh: Bool) {
  filtered_page(app, index, is_fresh, "Report rejected. ", widgets.crash_style)
  widgets.key_bar([("↑↓", "scroll"), ("Esc", "back to work")])

  if widgets.is_dismissed() { app.screen = :board }
}

pub fn show_ruling(edit app: App, visit: Visit, theory: Theory, index: Size) {
  // The page is the session that was asked for, marked as far as it gets with the theory.
  claim before page(session, shown, _, marks) {
    shown == index
      and (old app).hunt.sessions.get(index) == session
      and marks.steps == theory.steps
      and marks.are_furthest(session.actions)
  }

  session = app.hunt.sessions[index]
  reason = if session.crashed {
    "lacks its steps, yet it crashed"
  } else {
    "has its steps, yet it ran clean"
  }

  headline = run("Theory {theory.number} is ruled out. This session {reason}.", widgets.notice)
  attempt_page(session, index, theory.steps, headline)
  widgets.key_bar([("↑↓", "scroll"), ("Esc", "back")])

  if widgets.is_dismissed() { app.screen = :notebook(visit) }
}

fn filtered_page(app: App, index: Size, is_fresh: Bool, prefix: Str, style: Style) {
  // The page is the session that was asked for, marked as far as it gets with the player's filter.
  claim before page(session, shown, _, marks) {
    shown == index
      and app.hunt.sessions.get(index) == session
      and draft.spells(app.filter.tokens, marks.steps)
      and marks.are_furthest(session.actions)
  }

  (session, filter) = (app.hunt.sessions[index], app.filter.steps())
  headline = run(prefix + summary(session, filter), style)
  ruled_out: List<Number> = if is_fresh {
    app.notebook.first_ruled_out_by(app.hunt.sessions, index)
  } else {
    []
  }

  attempt_page(session, index, filter, headline, ruled_out)
}

// Shows how far the session gets with the steps, and names any theories that it has just ruled out.
fn attempt_page(
  session: Session,
  index: Size,
  take steps: List<Step>,
  headline: Run,
  ruled_out: [Number] = [],
) {
  marks = Marks.furthest(steps, session.actions)
  page(session, index, [headline] + shortfall(session, marks) + news(ruled_out), marks)
}

pub fn page(session: Session, index: Size, headlines: [Run], marks: Marks) {
  title = "Session {widgets.session_name(index)} · {widgets.author(session)}"
  ui.panel(title, height: :fill, padding: (1, 0), () => {
    for headline in headlines { ui.styled_text([headline]) }
    ui.separator()
    ui.scroll("log {index}", () => log(session, index, marks))
  })
}

fn news(numbers: [Number]) -> List<Run> {
  last = numbers.last() else return []
  others = numbers[..numbers.size - 1].map(number => "{number}").join(", ")
  names = if others.is_empty() { "theory {last}" } else { "theories {others} and {last}" }
  [run("This rules out {names}.", widgets.notice)]
}

// Says what stopped the attempt, unless it's a match.
fn shortfall(session: Session, marks: Marks) -> List<Run> {
  done = marks.found.size
  if done == marks.steps.size { return [] }
  if marks.spoiler is some(spoiler) {
    [run("The {blame(session, spoiler)}.")]
  } else if done == 0 {
    [run("Step 1 never comes.")]
  } else {
    [run("It gets as far as step {done}, but step {done + 1} never follows.")]
  }
}

// Names a spoiler, as in "save on line 5 spoiled step 3".
pub fn blame(session: Session, spoiler: Mark) -> Text {
  "{session.actions[spoiler.at].name} on line {spoiler.at + 1} spoiled step {spoiler.step + 1}"
}

fn summary(session: Session, filter: [Step]) -> Text {
  if filter.is_empty() {
    return if session.crashed { "This session crashed." } else { "This session ran clean." }
  }

  contrast(sequence.matches(filter, session.actions), session.crashed)
}

table contrast(is_match: Bool, crashed: Bool) -> Str {
  true  | true  => "This session has your steps, and it crashed."
  true  | false => "This session has your steps, yet it ran clean."
  false | true  => "This session doesn't have your steps, yet it crashed."
  false | false => "This session doesn't have your steps, and it ran clean."
}

fn log(session: Session, index: Size, marks: Marks) {
  for at, action in session.actions {
    found = marks.found.first_where(mark => mark.at == at)
    line([
      run("{at + 1}".pad_start(3) + "  ", muted),
      run(action.name, widgets.role_style(action, marks.steps, found is not none)),
      run(" ".repeat(8 - action.name.size) + story.log_line(action, index, at).pad_end(38)),
      if found is some(mark) {
        run("◀ {mark.step + 1} of {marks.steps.size}", widgets.step_style)
      } else if marks.spoiler is some(mark) and mark.at == at {
        run("◀ spoils step {mark.step + 1}", widgets.ban_style)
      } else {
        run("")
      },
    ])
  }

  line([
    run("     "),
    widgets.outcome(session),
    run("   {story.ending(session, index)}", widgets.bold),
  ])
}
