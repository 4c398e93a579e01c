// The styles and the pieces of screen that several views share.
import extra/term_ui as ui
import extra/tui { Run, Style }
import ./action { Action }
import ./case { Session }
import ./draft { Draft }
import ./sequence { Step }

pub const plain = Style {}
pub const bold = Style { bold: true }
pub const muted = Style { dim: true }
pub const notice = Style { color: :yellow }
pub const step_style = Style { color: :cyan }
pub const match_style = Style { color: :cyan, bold: true, underline: true }
pub const ban_style = Style { color: :magenta }
pub const crash_style = Style { color: :red, bold: true }
pub const clean_style = Style { color: :green }

pub const legend_width = 21

// How many columns stay in view to the right of the cursor, when a draft is scrolled sideways.
const cursor_margin = 4

pub fn run(text: Str, style: Style = plain) -> Run { Run { text, style } }

pub fn line(take runs: List<Run>) { ui.styled_text(runs, wraps: false) }

pub fn session_name(index: Size) -> Text { "#{(index + 1).zero_pad(2)}" }

pub fn author(session: Session) -> Text {
  match session.source {
    :playtest(tester) => tester
    :test_run => "Test run"
    :rebuttal => "Dev team"
  }
}

pub fn outcome(session: Session) -> Run { crash_or_clean(session.crashed) }

pub fn crash_or_clean(is_crash: Bool) -> Run {
  if is_crash { run("CRASH", crash_style) } else { run("clean", clean_style) }
}

// The style of a session's action, by the role that it has in the filter.
pub fn role_style(action: Action, filter: [Step], is_matched: Bool) -> Style {
  if is_matched { return match_style }
  if filter.any(step => step.without.has(action)) { return ban_style }
  if filter.any(step => step.action == action) { return step_style }
  if filter.is_empty() { plain } else { muted }
}

// Draws a draft as a row of chips, scrolled so that its cursor is in view.
pub fn draft_line(draft: Draft, placeholder: Str) {
  var runs = List<Run>(), cursor_column = 0
  for at in 0..=draft.tokens.size {
    if at == draft.cursor { cursor_column = tui.row_width(runs) }
    runs.push(if at == draft.cursor { run("┃", notice) } else { run(" ") })
    if at < draft.tokens.size { runs.push(chip(draft, at)) }
  }

  if draft.tokens.is_empty() { runs.push(run(placeholder, muted)) }
  ui.with_size(height: :fixed(1), (columns, _) => {
    ui.styled_text(
      runs,
      wraps: false,
      first_column: max(cursor_column + cursor_margin - columns, 0),
    )
  })
}

fn chip(draft: Draft, at: Size) -> Run {
  match draft.tokens[at] {
    :step(action) => run(" {action.name} ", Style { ..step_style, reverse: true })
    :ban(action) if draft.is_dangling(at) => run("(no {action.name})", muted)
    :ban(action) => run(" no {action.name} ", Style { ..ban_style, reverse: true })
  }
}

// An action's key adds it as a step, and its capital as a ban.
pub fn edit_keys(edit draft: Draft, allows_bans: Bool) {
  claim before Draft.insert(_, token) {
    match token {
      :step(action) => ui.is_pressed(:char(action.key)) returned true
      :ban(action) => allows_bans and ui.is_pressed(:char(action.key.upper_ascii())) returned true
    }
  }

  for action in Action.all {
    if ui.is_pressed(:char(action.key)) { draft.insert(:step(action)) }
    if allows_bans and ui.is_pressed(:char(action.key.upper_ascii())) { draft.insert(:ban(action)) }
  }

  if ui.is_pressed(:left) { draft.move_left() }
  if ui.is_pressed(:right) { draft.move_right() }
  if is_backspace() { draft.backspace() }
  if ui.is_pressed(:delete) { draft.delete() }
  if ui.is_pressed(:char('x')) { draft = Draft.new() }
}

// Some terminals send Backspace as Ctrl-H.
pub fn is_backspace() -> Bool {
  ui.is_pressed(:backspace) or ui.is_pressed(:char('h'), mods: :ctrl)
}

pub fn is_dismissed() -> Bool {
  ui.is_pressed(:escape) or ui.is_pressed(:enter) or ui.is_pressed(:char('q'))
}

pub fn action_legend() {
  for action in Action.all {
    line([run("{action.key} ", Style { ..step_style, bold: true }), run(action.phrase)])
  }
}

pub fn numbered_steps(steps: [Step]) {
  for at, step in steps {
    for banned in step.without { ui.label("     don't {banned.phrase}", style: ban_style) }

    line([run(" {at + 1}. ", muted), run(step.action.phrase, step_style)])
  }

  line([run(" →  ", muted), run("CRASH", crash_style)])
}

// A row of keys, each with what it does.
pub fn key_bar(keys: [(Str, Str)]) {
  var runs = List<Run>()
  for (key, meaning) in keys {
    runs.extend([run(" {key} ", bold), run("{meaning} ", muted)])
  }

  line(runs)
}
