// The main screen: the filter with its counts, the sessions and the actions.
import extra/term_ui as ui
import extra/tui { Run, Style }
import ./app { App }
import ./browse { Count, Shelf, Tally }
import ./case { Session }
import ./draft
import ./notebook { Keeping, most_pieces }
import ./sequence { Step }
import ./widgets { line, muted, run }

pub fn show(edit app: App) {
  filter_panel(app)
  ui.row(height: :fill, () => {
    // The notebook's keys go here, since the legend beside them needs every row.
    ui.column(width: :fill, () => {
      ui.panel("Sessions", height: :fill, () => session_list(edit app))
      widgets.key_bar([("k", "keep as a theory"), ("1-9", "load one"), ("o", "notebook")])
    })

    ui.panel("Actions", width: :fixed(widgets.legend_width), padding: (1, 0), () => {
      widgets.action_legend()
      ui.spacer()
      line([run("S ", Style { ..widgets.ban_style, bold: true }), run("no save between", muted)])
      ui.label("(any capital)", style: muted)
    })
  })

  widgets.key_bar([
    ("Enter", "read"),
    ("Tab", "list"),
    ("r", "test run"),
    ("!", "report"),
    ("n", "give up"),
    ("?", "help"),
    ("q", "quit"),
  ])

  widgets.edit_keys(edit app.filter, allows_bans: true)
  if ui.is_pressed(:enter) { app.read_selected() }
  if ui.is_pressed(:tab) { app.next_shelf() }
  if ui.is_pressed(:char('k')) { app.keep_filter() }
  for number in 1..=notebook.capacity {
    if ui.is_pressed(:char(Char(u8('0' + number)))) { app.load_theory(number) }
  }

  if ui.is_pressed(:char('o')) { app.open_notebook() }
  if ui.is_pressed(:char('r')) { app.start_script() }
  if ui.is_pressed(:char('!')) { app.start_report() }
  if ui.is_pressed(:char('n')) { app.screen = :asking(:give_up) }
  if ui.is_pressed(:char('?')) { app.screen = :briefing }
  if ui.is_pressed(:char('q')) { app.screen = :asking(:quit) }
}

fn filter_panel(app: App) {
  // Both bars are drawn, and they count the case's sessions under the filter that's drawn above.
  claim count_bar("Crashed") called and count_bar("Clean") called
  claim before widgets.draft_line(shown, _) { shown == app.filter }
  claim before count_bar(title, count, _) {
    counts = browse.tally(app.hunt.sessions, app.filter.steps())
    count == if title == "Crashed" { counts.crashed } else { counts.clean }
  }

  tally = app.tally()
  ui.panel("Filter", padding: (1, 0), () => {
    widgets.draft_line(app.filter, "Type an action's letter to add a step")
    count_bar("Crashed", tally.crashed, widgets.crash_style)
    count_bar("Clean", tally.clean, widgets.clean_style)
    message = if app.answer is some(:keeping(keeping)) {
      answer(keeping)
    } else {
      advice(app, tally)
    }

    ui.label(" {message}", style: widgets.notice)
  })
}

// One cell for each session, so that a single stray one can be seen.
fn count_bar(title: Str, count: Count, style: Style) {
  line([
    run(" {title.pad_end(8)}", style),
    run("{count.matching} of {count.total}".pad_start(8) + "  ", widgets.bold),
    run("■".repeat(count.matching), style),
    run("·".repeat(count.total - count.matching), muted),
  ])
}

fn answer(keeping: Keeping) -> Text {
  match keeping {
    :kept(number) => "Kept as theory {number}."
    :no_step => "Not kept: the filter has no step."
    :too_long => "Not kept: a theory can have at most {most_pieces} steps and bans."
    :same_as(number) => "Not kept: no session could tell this from theory {number}."
    :full => "Not kept: the notebook is full."
  }
}

fn advice(app: App, tally: Tally) -> Text {
  if app.filter.steps().is_empty() {
    "Find the steps that every crash has, and no clean session has."
  } else if tally.missed_crashes() > 0 {
    crashes = tally.missed_crashes().with_noun("crash", "crashes")
    "This misses {crashes}, so something in it is wrong."
  } else if tally.clean.matching > 0 {
    sessions = tally.clean.matching.with_noun("clean session", "clean sessions")
    "Every crash matches. Now rule out {sessions}."
  } else if app.hunt.can_run_test() {
    "This fits every session. Coincidence? Test it with r, or report it with !"
  } else {
    "This fits every session, and no test runs are left. Report it with !"
  }
}

fn session_list(edit app: App) {
  // Each row is a session of the case that belongs on the shelf, marked by the player's filter.
  claim before list_row(index, session, filter) {
    (old app).hunt.sessions.get(index) == session
      and draft.spells((old app).filter.tokens, filter)
      and browse.belongs(session, (old app).shelf, filter)
  }

  (filter, listing) = (app.filter.steps(), app.listing())
  line(Shelf.all.map(shelf => {
    size = shelf.listing(app.hunt.sessions, filter).size
    run(
      " {shelf.title} {size} ",
      if shelf == app.shelf { Style { bold: true, reverse: true } } else { muted },
    )
  }))

  ui.separator()
  if listing.is_empty() { return ui.label(" No sessions here.", style: muted) }
  app.session_row = ui.list("sessions", listing.size, app.session_row, row => {
    line(list_row(listing[row], app.hunt.sessions[listing[row]], filter))
  })
}

fn list_row(index: Size, session: Session, filter: [Step]) -> List<Run> {
  var runs: List<Run> = [
    run(" {widgets.session_name(index)} ", muted),
    run(widgets.author(session).pad_end(9)),
    widgets.outcome(session),
    run(" "),
  ]
  places = sequence.locate(filter, session.actions) else []
  for at, action in session.actions {
    runs.extend([run(" "), run("{action.key}", widgets.role_style(action, filter, places.has(at)))])
  }

  runs
}
