import ./helpers { model_contains, model_unbanned, played, sequence_of }
import ./mystery { Playtest }

// hints.tests needs this, and only a test of this module can set a case's private fields.
pub fn with_secrets_of(decoy: Case, hunt: Case) -> Case {
  Case { ..hunt, solution: decoy.solution, rng: decoy.rng }
}

// The bug is "horse, no save, map", and in these playtests a goose always comes with the horse.
fn horse_case() -> Case {
  playtests = ["hgm", "sghtm", "m", "hg", "ghsm", "mhg"].map(keys => Playtest {
    tester: "Ann",
    actions: played(keys),
  })

  Case.from_mystery(
    Mystery { hidden: sequence_of("hSm"), coincidences: [], playtests },
    random.new(1),
  )
}

test "the playtests that contain the sequence crash" {
  expect horse_case().sessions.map(session => session.crashed)
    == [true, true, false, false, false, false]
}

test "there are four test runs, and each plays its script" {
  var hunt = horse_case()
  for (script, crashes) in [("hm", true), ("gm", false), ("hsm", false), ("hshm", true)] {
    expect hunt.can_run_test()
    index = hunt.run_test(played(script))
    expect hunt.sessions[index]
      == Session { source: :test_run, actions: played(script), crashed: crashes }
  }

  expect not hunt.can_run_test() and hunt.stars() == 3
}

test "the right report is accepted however it's spelled" {
  var hunt = horse_case()
  expect hunt.submit(sequence_of(each("hSm", "hHSm"))) is :accepted
  expect hunt.status is :solved and hunt.stars() == 3 and not hunt.can_run_test()
}

test "a report that ignores a playtest is sent back with it" {
  var hunt = horse_case()
  expect hunt.submit(sequence_of("hm")) == :rejected(4)
  expect hunt.submit(sequence_of("hgm")) == :rejected(1)
  expect hunt.sessions.size == 6 and hunt.status is :open
}

test "a coincidence is sent back with a fresh session, which costs no test run" {
  var hunt = horse_case()
  report = sequence_of("gSm")
  expect hunt.submit(report) == :rejected(6)
  rebuttal = hunt.sessions[6]
  expect rebuttal.source is :rebuttal and rebuttal.actions.size == 12
  expect rebuttal.crashed != model_contains(rebuttal.actions, report)
  expect hunt.test_runs_left == 4
}

test "each rejection costs a star, down to one" {
  var hunt = horse_case()
  for stars in [2, 1, 1] {
    _ = hunt.submit(sequence_of("m"))
    expect hunt.stars() == stars
  }
}

test "giving up reveals the sequence and its evidence, and earns nothing" {
  var hunt = horse_case()
  expect hunt.revealed() is none
  hunt.give_up()
  solution = hunt.revealed() else panic("it's closed")
  expect solution.steps == sequence_of("hSm") and hunt.stars() == 0
  expect solution.evidence.map(evidence => evidence.session) == [2, 4, 3, 5]
}

test "an invented case rejects each near miss and coincidence, and accepts the truth" (
  level: Level,
  seed: Int,
) {
  var hunt = Case.new(level, seed)
  solution = copy hunt.solution
  wrong = solution.evidence.map(evidence => parts.without_part(solution.steps, evidence.part))
    + solution.coincidences.map(coincidence => coincidence.rival(solution.steps))
  for report in wrong {
    :rejected(index) = hunt.submit(report) else panic("a wrong report was accepted")
    expect hunt.sessions[index].crashed != model_contains(hunt.sessions[index].actions, report)
  }

  expect hunt.sessions.all(
    session => session.crashed == model_contains(session.actions, solution.steps)
  )
  expect hunt.submit(solution.steps) is :accepted
}

test "the evidence for a part is a session that gets only that part wrong, if there's one" {
  playtests = ["mh", "hsm", "h", "m"].map(keys => Playtest { tester: "Ann", actions: played(keys) })
  invented = Mystery { hidden: sequence_of("hSm"), coincidences: [], playtests }
  hunt = Case.from_mystery(invented, random.new(1))
  expect hunt.solution.evidence.map(evidence => evidence.session) == [3, 1, 2, 0]
}

test "the evidence for a step never has all the steps in order" {
  set_time_limit(120s)
  hunt = Case.new(each(Level.all), each(1..=400))
  unbanned = model_unbanned(hunt.solution.steps)
  for evidence in hunt.solution.evidence {
    if evidence.part is :step(_) {
      expect not model_contains(hunt.sessions[evidence.session].actions, unbanned)
    }
  }
}

fn fingerprint(level: Level) -> u32 {
  var hash: u32 = 0
  for number in 1..=20 {
    hunt = Case.new(level, number)
    for byte in "{hunt.sessions} {hunt.solution}".bytes { hash = hash *% 31 +% u32(byte) }
  }

  hash
}

// Players pass case numbers on, so a change to the generator mustn't deal them other cases.
test fingerprint {
  :intern => 1_027_409_695
  :tester => 1_230_033_700
  :senior => 3_980_456_369
  :lead   => 4_059_225_891
  :legend => 3_033_980_721
}

test "legend keeps its answers and its coincidences, even if its playtests change" {
  var hash: u32 = 0
  for number in 1..=100 {
    solution = Case.new(:legend, number).solution
    for byte in "{solution.steps} {solution.coincidences}".bytes { hash = hash *% 31 +% u32(byte) }
  }

  expect hash == 3_695_841_145
}
