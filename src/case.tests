import ./app { App }
import ./helpers { keys_of, model_contains, model_unbanned, played, sequence_of }
import ./mystery { Playtest }
import ./playing { Player, backspace, command_keys, down, escape, right }

// The bug is "horse, no save, map", and in these playtests a goose always comes with the horse.
fn horse_case() -> Case {
  playtests = ["hgm", "sghtm", "m", "hg", "ghsm", "mhg"].map(keys => Playtest {
    tester: "Ann",
    actions: played(keys),
  })

  Case.from_mystery(
    Mystery { hidden: sequence_of("hSm"), coincidences: [], playtests },
    random.new(1),
  )
}

test "the playtests that contain the sequence crash" {
  expect horse_case().sessions.map(session => session.crashed)
    == [true, true, false, false, false, false]
}

test "there are four test runs, and each plays its script" {
  var hunt = horse_case()
  for (script, crashes) in [("hm", true), ("gm", false), ("hsm", false), ("hshm", true)] {
    expect hunt.can_run_test()
    index = hunt.run_test(played(script))
    expect hunt.sessions[index]
      == Session { source: :test_run, actions: played(script), crashed: crashes }
  }

  expect not hunt.can_run_test() and hunt.stars() == 3
}

test "the right report is accepted however it's spelled" {
  var hunt = horse_case()
  expect hunt.submit(sequence_of(each("hSm", "hHSm"))) is :accepted
  expect hunt.status is :solved and hunt.stars() == 3 and not hunt.can_run_test()
}

test "a report that ignores a playtest is sent back with it" {
  var hunt = horse_case()
  expect hunt.submit(sequence_of("hm")) == :rejected(4)
  expect hunt.submit(sequence_of("hgm")) == :rejected(1)
  expect hunt.sessions.size == 6 and hunt.status is :open
}

test "a coincidence is sent back with a fresh session, which costs no test run" {
  var hunt = horse_case()
  report = sequence_of("gSm")
  expect hunt.submit(report) == :rejected(6)
  rebuttal = hunt.sessions[6]
  expect rebuttal.source is :rebuttal and rebuttal.actions.size == 12
  expect rebuttal.crashed != model_contains(rebuttal.actions, report)
  expect hunt.test_runs_left == 4
}

test "each rejection costs a star, down to one" {
  var hunt = horse_case()
  for stars in [2, 1, 1] {
    _ = hunt.submit(sequence_of("m"))
    expect hunt.stars() == stars
  }
}

test "giving up reveals the sequence and its evidence, and earns nothing" {
  var hunt = horse_case()
  expect hunt.revealed() is none
  hunt.give_up()
  solution = hunt.revealed() else panic("it's closed")
  expect solution.steps == sequence_of("hSm") and hunt.stars() == 0
  expect solution.evidence.map(evidence => evidence.session) == [2, 4, 3, 5]
}

test "an invented case rejects each near miss and coincidence, and accepts the truth" (
  level: Level,
  seed: Int,
) {
  var hunt = Case.new(level, seed)
  solution = copy hunt.solution
  wrong = solution.evidence.map(evidence => parts.without_part(solution.steps, evidence.part))
    + solution.coincidences.map(coincidence => coincidence.rival(solution.steps))
  for report in wrong {
    :rejected(index) = hunt.submit(report) else panic("a wrong report was accepted")
    expect hunt.sessions[index].crashed != model_contains(hunt.sessions[index].actions, report)
  }

  expect hunt.sessions.all(
    session => session.crashed == model_contains(session.actions, solution.steps)
  )
  expect hunt.submit(solution.steps) is :accepted
}

test "the evidence for a part is a session that gets only that part wrong, if there's one" {
  playtests = ["mh", "hsm", "h", "m"].map(keys => Playtest { tester: "Ann", actions: played(keys) })
  invented = Mystery { hidden: sequence_of("hSm"), coincidences: [], playtests }
  hunt = Case.from_mystery(invented, random.new(1))
  expect hunt.solution.evidence.map(evidence => evidence.session) == [3, 1, 2, 0]
}

test "the evidence for a step never has all the steps in order" {
  set_time_limit(120s)
  hunt = Case.new(each(Level.all), each(1..=400))
  unbanned = model_unbanned(hunt.solution.steps)
  for evidence in hunt.solution.evidence {
    if evidence.part is :step(_) {
      expect not model_contains(hunt.sessions[evidence.session].actions, unbanned)
    }
  }
}

fn fingerprint(level: Level) -> u32 {
  var hash: u32 = 0
  for number in 1..=20 {
    hunt = Case.new(level, number)
    for byte in "{hunt.sessions} {hunt.solution}".bytes { hash = hash *% 31 +% u32(byte) }
  }

  hash
}

// Players pass case numbers on, so a change to the generator mustn't deal them other cases.
test fingerprint {
  :intern => 1_027_409_695
  :tester => 1_230_033_700
  :senior => 3_980_456_369
  :lead   => 4_059_225_891
  :legend => 3_033_980_721
}

test "legend keeps its answers and its coincidences, even if its playtests change" {
  var hash: u32 = 0
  for number in 1..=100 {
    solution = Case.new(:legend, number).solution
    for byte in "{solution.steps} {solution.coincidences}".bytes { hash = hash *% 31 +% u32(byte) }
  }

  expect hash == 3_695_841_145
}

// Types the keys in the real case, and in a twin that has the same sessions but `decoy`'s secrets.
// Unless a new session or a verdict has told the two apart, even their colors have to be the same.
fn press_in_both(edit player: Player, decoy: Case, keys: Str) {
  hunt = Case { ..player.app.hunt, solution: decoy.solution, rng: decoy.rng }
  var twin = Player { ..player, app: App { ..player.app, hunt } }
  expect player.frame_after("").runs() == twin.frame_after("").runs()

  (frame, twin_frame) = (player.frame_after(keys), twin.frame_after(keys))
  (real, other) = (player.app.hunt, twin.app.hunt)
  if real.status is :open and other.status is :open and real.sessions == other.sessions {
    expect frame.runs() == twin_frame.runs()
    expect player.app.notebook == twin.app.notebook
    expect player.app.script == twin.app.script and player.app.shelf == twin.app.shelf
  }
}

// Its sequence has other actions and another size, and it has another number of coincidences.
fn decoy_for(level: Level) -> Case {
  Case.new(if Int(level) < 3 { :legend } else { :intern }, 99)
}

test "no screen of an open case depends on its secrets, however close the filter is" {
  level = each(Level.all)
  var player = Player.new(level)
  (solution, decoy) = (copy player.app.hunt.solution, decoy_for(level))
  rivals = solution.coincidences.map(coincidence => coincidence.rival(solution.steps))
  for filter in [solution.steps, decoy.solution.steps] + rivals {
    for key in ("x" + keys_of(filter)).chars { press_in_both(edit player, decoy, "{key}") }
    for key in ["\r", right, escape, "\t", "\t", "\t", "\t"] {
      press_in_both(edit player, decoy, key)
    }

    // The notebook, and the session that rules out its newest theory.
    for key in ["k", "k", "o", down.repeat(3), "w", escape, escape] {
      press_in_both(edit player, decoy, key)
    }

    // A theory is discarded and brought back, and then there's nothing to bring back.
    for key in ["o", backspace, "u", "u", escape] { press_in_both(edit player, decoy, key) }

    for key in ["?", "!", "n", "q", "r"] {
      press_in_both(edit player, decoy, key)
      press_in_both(edit player, decoy, escape)
    }

    // A test run, and then a report. Only the right one is left unfiled.
    for key in ["r", "\r", escape] { press_in_both(edit player, decoy, key) }
    if filter != solution.steps {
      for key in ["!", "\r", escape] { press_in_both(edit player, decoy, key) }
    }
  }

  hunt = player.app.hunt
  expect hunt.status is :open and hunt.rejections == 1 + level.coincidences
  expect hunt.test_runs_left == 2 - level.coincidences
  expect player.app.notebook.theories().size == 2 + level.coincidences
}

test "no keys make an open case's screen depend on its secrets" (
  level: Level,
  number: u32,
  choices: List<u8>,
) {
  var player = Player.new(level, number)
  decoy = decoy_for(level)
  letters = keys_of(player.app.hunt.solution.steps) + "bCdFgH"
  keys = letters.char_list().map(key => "{key}") + command_keys
  for choice in choices.first_items(40) {
    if player.app.hunt.status is not :open { break }
    press_in_both(edit player, decoy, keys[choice % keys.size])
  }
}
