// The screen for writing the script of a fresh test run.
import extra/term_ui as ui
import ./app { App }
import ./widgets { muted }

pub fn show(edit app: App) {
  // The script is the line that's drawn, and writing it leaves the filter alone.
  claim before widgets.draft_line(shown, _) { shown == (old app).script }
  claim app.filter == old app.filter

  ui.panel("Request a test run", padding: (1, 0), () => {
    widgets.draft_line(app.script, "Type an action's letter to add it")
  })

  ui.row(height: :fill, () => {
    ui.panel("The lab", width: :fill, gap: 1, padding: (2, 1), () => {
      ui.text(
        "A tester will start a new game, do exactly these actions, and tell you whether it crashed."
      )
      ui.text(
        "The script starts as the steps of your filter. If those alone don't crash the game, your filter is leaning on a coincidence.",
        style: muted,
      )
      ui.text(
        "To check a ban, put the banned action between its two steps. If the game still crashes, that ban isn't the real one.",
        style: muted,
      )
      ui.text(
        "You have {app.hunt.test_runs_left.with_noun("run", "runs")} left.",
        style: widgets.notice,
      )
    })

    ui.panel(
      "Actions",
      width: :fixed(widgets.legend_width),
      padding: (1, 0),
      () => widgets.action_legend(),
    )
  })

  widgets.key_bar([("←→", "edit"), ("x", "clear"), ("Enter", "run it"), ("Esc", "cancel")])

  widgets.edit_keys(edit app.script, allows_bans: false)
  if ui.is_pressed(:enter) { app.run_script() }
  if ui.is_pressed(:escape) { app.screen = :board }
}
