// Checks that an open case gives no hint of its answer, beyond what its sessions show.
import ./app { App }
import ./case { with_secrets_of }
import ./helpers { has_a_double, keys_of }
import ./mystery { Level }
import ./playing { Player, backspace, command_keys, down, escape, right }

// Types the keys in the real case, and in a twin that has the same sessions but `decoy`'s secrets.
// Unless a new session or a verdict has told the two apart, even their colors have to be the same.
fn press_in_both(edit player: Player, decoy: Player, keys: Str) {
  hunt = with_secrets_of(decoy.app.hunt, player.app.hunt)
  var twin = Player { ..player, app: App { ..player.app, hunt } }
  expect player.frame_after("").runs() == twin.frame_after("").runs()

  (frame, twin_frame) = (player.frame_after(keys), twin.frame_after(keys))
  (real, other) = (player.app.hunt, twin.app.hunt)
  if real.status is :open and other.status is :open and real.sessions == other.sessions {
    expect frame.runs() == twin_frame.runs()
    expect player.app.notebook == twin.app.notebook
    expect player.app.script == twin.app.script and player.app.shelf == twin.app.shelf
  }
}

// Its sequence has other actions and another size, and it has another number of coincidences.
fn decoy_for(level: Level) -> Player {
  Player.new(if Int(level) < 3 { :legend } else { :intern }, 99)
}

test "no screen of an open case depends on its secrets, however close the filter is" {
  level = each(Level.all)
  var player = Player.new(level)
  (solution, decoy) = (player.solution(), decoy_for(level))
  rivals = solution.coincidences.map(coincidence => coincidence.rival(solution.steps))
  for filter in [solution.steps, decoy.solution().steps] + rivals {
    for key in ("x" + keys_of(filter)).chars { press_in_both(edit player, decoy, "{key}") }
    for key in ["\r", right, escape, "\t", "\t", "\t", "\t"] {
      press_in_both(edit player, decoy, key)
    }

    // The notebook, and the session that rules out its newest theory.
    for key in ["k", "k", "o", down.repeat(3), "w", escape, escape] {
      press_in_both(edit player, decoy, key)
    }

    // A theory is discarded and brought back, and then there's nothing to bring back.
    for key in ["o", backspace, "u", "u", escape] { press_in_both(edit player, decoy, key) }

    for key in ["?", "!", "n", "q", "r"] {
      press_in_both(edit player, decoy, key)
      press_in_both(edit player, decoy, escape)
    }

    // A test run, and then a report. Only the right one is left unfiled.
    for key in ["r", "\r", escape] { press_in_both(edit player, decoy, key) }
    if filter != solution.steps {
      for key in ["!", "\r", escape] { press_in_both(edit player, decoy, key) }
    }
  }

  hunt = player.app.hunt
  expect hunt.status is :open and hunt.rejections == 1 + level.coincidences
  expect hunt.test_runs_left == 2 - level.coincidences
  expect player.app.notebook.theories().size == 2 + level.coincidences
}

test "no keys make an open case's screen depend on its secrets" (
  level: Level,
  number: u32,
  choices: List<u8>,
) {
  var player = Player.new(level, number)
  decoy = decoy_for(level)
  letters = keys_of(player.solution().steps) + "bCdFgH"
  keys = letters.char_list().map(key => "{key}") + command_keys
  for choice in choices.first_items(40) {
    if player.app.hunt.status is not :open { break }
    press_in_both(edit player, decoy, keys[choice % keys.size])
  }
}

// Playtests #04 and #63 once had fish twice in a row, which gave away that it's two of the steps.
test "the playtests of legend case 2 don't favor its answer over its coincidence" {
  var player = Player.new(:legend, 2)
  expect player.app.hunt.sessions.filter(session => has_a_double(session.actions)) == []
  for filter in ["tLhPfdSf", "tLhPcdSf"] {
    board = player.press("x{filter}")
    expect board.contains("24 of 24") and board.contains(" 0 of 48")
  }

  rejection = player.press("!\r")
  expect rejection.contains("Report rejected") and rejection.contains("Session #73")
  expect player.press("{escape}xtLhPfdSf!\r").contains("Report accepted")
}
