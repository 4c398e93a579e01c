// The screen for reading one session, with the steps of the filter or of a theory marked in it.
import extra/term_ui as ui
import extra/tui { Run, Style }
import ./app { App }
import ./attempt { Attempt, furthest_attempt, is_furthest }
import ./case { Session }
import ./draft
import ./notebook { Number, Theory }
import ./parts { Part }
import ./sequence { Step }
import ./story
import ./widgets { line, muted, run }

pub fn show(edit app: App, index: Size) {
  filtered_page(app, index, "", widgets.notice)
  widgets.key_bar([("←→", "other sessions"), ("↑↓", "scroll"), ("Esc", "back")])

  if ui.is_pressed(:left) { app.read_neighbor(-1) }
  if ui.is_pressed(:right) { app.read_neighbor(1) }
  if widgets.is_dismissed() { app.screen = :board }
}

pub fn show_rejection(edit app: App, index: Size) {
  filtered_page(app, index, "Report rejected. ", widgets.crash_style)
  widgets.key_bar([("↑↓", "scroll"), ("Esc", "back to work")])

  if widgets.is_dismissed() { app.screen = :board }
}

pub fn show_ruling(edit app: App, theory: Theory, index: Size) {
  // The page is the session that was asked for, marked as far as it gets with the theory.
  claim before page(session, shown, steps, attempt, _, missing, spoiled) {
    shown == index
      and missing is none
      and spoiled is none
      and (old app).hunt.sessions.get(index) == session
      and steps == theory.steps
      and is_furthest(attempt, steps, session.actions)
  }

  (session, steps) = (app.hunt.sessions[index], theory.steps)
  attempt = furthest_attempt(steps, session.actions)
  reason = if session.crashed {
    "lacks its steps, yet it crashed"
  } else {
    "has its steps, yet it ran clean"
  }

  headline = run("Theory {theory.number} is ruled out. This session {reason}.", widgets.notice)
  page(session, index, steps, attempt, [headline] + shortfall(session, steps, attempt))
  widgets.key_bar([("↑↓", "scroll"), ("Esc", "back")])

  if widgets.is_dismissed() { app.screen = :notebook }
}

// `steps` colors the actions, and the ones in the attempt are marked. If it's an attempt at all but
// one part of the steps, that's `missing`, and `spoiled` is another one, whose spoiler is marked.
pub fn page(
  session: Session,
  index: Size,
  steps: [Step],
  attempt: Attempt,
  headlines: [Run],
  missing: Part? = none,
  spoiled: Attempt? = none,
) {
  title = "Session {widgets.session_name(index)} · {widgets.author(session)}"
  ui.panel(title, height: :fill, padding: (1, 0), () => {
    for headline in headlines { ui.styled_text([headline]) }
    ui.separator()
    ui.scroll(
      "log {index}",
      () => log(session, index, steps, attempt, missing, spoiled else attempt),
    )
  })
}

fn filtered_page(app: App, index: Size, prefix: Str, style: Style) {
  // The page is the session that was asked for, marked as far as it gets with the player's filter.
  claim before page(session, shown, steps, attempt, _, missing, spoiled) {
    shown == index
      and missing is none
      and spoiled is none
      and app.hunt.sessions.get(index) == session
      and draft.spells(app.filter.tokens, steps)
      and is_furthest(attempt, steps, session.actions)
  }

  (session, filter) = (app.hunt.sessions[index], app.filter.steps())
  attempt = furthest_attempt(filter, session.actions)
  var headlines =
    [run(prefix + summary(session, filter), style)] + shortfall(session, filter, attempt)
  if app.is_fresh {
    headlines += news(app.notebook.first_ruled_out_by(app.hunt.sessions, index))
  }

  page(session, index, filter, attempt, headlines)
}

// Names the theories that a fresh session has ruled out, if there are any.
fn news(numbers: [Number]) -> List<Run> {
  last = numbers.last() else return []
  others = numbers[..numbers.size - 1].map(number => "{number}").join(", ")
  names = if others.is_empty() { "theory {last}" } else { "theories {others} and {last}" }
  [run("This rules out {names}.", widgets.notice)]
}

// Says what stopped the attempt, unless it's a match.
fn shortfall(session: Session, steps: [Step], attempt: Attempt) -> List<Run> {
  done = attempt.places.size
  if done == steps.size { return [] }
  if blame(session, attempt) is some(words) {
    [run("The {words}.")]
  } else if done == 0 {
    [run("Step 1 never comes.")]
  } else {
    [run("It gets as far as step {done}, but step {done + 1} never follows.")]
  }
}

// Names the attempt's spoiler if it has one, as in "save on line 5 spoiled step 3".
pub fn blame(session: Session, attempt: Attempt) -> Text? {
  at = try attempt.spoiler
  "{session.actions[at].name} on line {at + 1} spoiled step {attempt.places.size + 1}"
}

fn summary(session: Session, filter: [Step]) -> Text {
  if filter.is_empty() {
    return if session.crashed { "This session crashed." } else { "This session ran clean." }
  }

  contrast(sequence.matches(filter, session.actions), session.crashed)
}

table contrast(is_match: Bool, crashed: Bool) -> Str {
  true  | true  => "This session has your steps, and it crashed."
  true  | false => "This session has your steps, yet it ran clean."
  false | true  => "This session doesn't have your steps, yet it crashed."
  false | false => "This session doesn't have your steps, and it ran clean."
}

fn log(
  session: Session,
  index: Size,
  steps: [Step],
  attempt: Attempt,
  missing: Part?,
  spoiled: Attempt,
) {
  for at, action in session.actions {
    step = attempt.places.find(at)
    style = widgets.role_style(action, steps, step is not none)
    line([
      run("{at + 1}".pad_start(3) + "  ", muted),
      run(action.name, style),
      run(" ".repeat(8 - action.name.size) + story.log_line(action, index, at).pad_end(38)),
      if step is some(done) {
        original = if missing is some(part) { parts.original_step(done, part) } else { done }
        run("◀ {original + 1} of {steps.size}", widgets.step_style)
      } else if spoiled.spoiler == at {
        run("◀ spoils step {spoiled.places.size + 1}", widgets.ban_style)
      } else {
        run("")
      },
    ])
  }

  line([
    run("     "),
    widgets.outcome(session),
    run("   {story.ending(session, index)}", widgets.bold),
  ])
}
