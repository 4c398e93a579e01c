// The screen for reading one session, with the filter's steps marked in it.
import extra/term_ui as ui
import extra/tui { Run, Style }
import ./app { App }
import ./case { Session }
import ./draft
import ./sequence { Step }
import ./story
import ./widgets { line, muted, run }

pub fn show(edit app: App, index: Size) {
  filtered_page(app, index, "", widgets.notice)
  widgets.key_bar([("←→", "other sessions"), ("↑↓", "scroll"), ("Esc", "back")])

  if ui.is_pressed(:left) { app.read_neighbor(-1) }
  if ui.is_pressed(:right) { app.read_neighbor(1) }
  if widgets.is_dismissed() { app.screen = :board }
}

pub fn show_rejection(edit app: App, index: Size) {
  filtered_page(app, index, "Report rejected. ", widgets.crash_style)
  widgets.key_bar([("↑↓", "scroll"), ("Esc", "back to work")])

  if widgets.is_dismissed() { app.screen = :board }
}

// `steps` colors the actions, and the ones at `places` are marked.
pub fn page(session: Session, index: Size, steps: [Step], places: [Size], headline: Run) {
  title = "Session {widgets.session_name(index)} · {widgets.author(session)}"
  ui.panel(title, height: :fill, padding: (1, 0), () => {
    ui.styled_text([headline])
    ui.separator()
    ui.scroll("log {index}", () => log(session, index, steps, places))
  })
}

fn filtered_page(app: App, index: Size, prefix: Str, style: Style) {
  // The page is the session that was asked for, and its marks are a match of the player's filter.
  claim before page(session, shown, steps, places, _) {
    shown == index
      and app.hunt.sessions.get(index) == session
      and draft.spells(app.filter.tokens, steps)
      and sequence.are_steps_at(places, session.actions, steps)
      and places.size == if sequence.contains(session.actions, steps) { steps.size } else { 0 }
  }

  (session, filter) = (app.hunt.sessions[index], app.filter.steps())
  places = sequence.locate(filter, session.actions) else []
  page(session, index, filter, places, run(prefix + summary(session, filter), style))
}

fn summary(session: Session, filter: [Step]) -> Text {
  if filter.is_empty() {
    return if session.crashed { "This session crashed." } else { "This session ran clean." }
  }

  contrast(sequence.matches(filter, session.actions), session.crashed)
}

table contrast(is_match: Bool, crashed: Bool) -> Str {
  true  | true  => "This session has your steps, and it crashed."
  true  | false => "This session has your steps, yet it ran clean."
  false | true  => "This session doesn't have your steps, yet it crashed."
  false | false => "This session doesn't have your steps, and it ran clean."
}

fn log(session: Session, index: Size, steps: [Step], places: [Size]) {
  for at, action in session.actions {
    step = places.find(at)
    style = widgets.role_style(action, steps, step is not none)
    line([
      run("{at + 1}".pad_start(3) + "  ", muted),
      run(action.name, style),
      run(" ".repeat(8 - action.name.size) + story.log_line(action, index, at).pad_end(38)),
      run(
        if step is some(number) { "◀ {number + 1} of {places.size}" } else { "" },
        widgets.step_style,
      ),
    ])
  }

  line([
    run("     "),
    widgets.outcome(session),
    run("   {story.ending(session, index)}", widgets.bold),
  ])
}
