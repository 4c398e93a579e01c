// One bug hunt: its sessions, its test runs and its reports. The hidden sequence is private to this
// module, which gives it out only when the case is closed.
import random
import ./action { Action, has_no_double }
import ./mystery { Coincidence, Level, Mystery }
import ./noise
import ./parts { Part, is_misleading, is_near_miss, is_part, parts_of, shows_it_matters }
import ./report_search
import ./sequence { Step, are_equivalent, contains, matches }

pub const test_run_count = 4
pub const most_stars = 3

// How many actions a fresh rebuttal is padded to, so that it doesn't spell out the answer.
const rebuttal_size = 12

pub type Source = playtest(tester: Text) | test_run | rebuttal
pub data Session { source: Source, actions: List<Action>, crashed: Bool }
pub type Status = open | solved | abandoned

// A rejection holds the index of the session that disproves the report.
pub type Verdict = accepted | rejected(Size)

// `session` is the index of a clean session that shows that the part matters.
pub data Evidence { part: Part, session: Size }
pub data Solution { steps: List<Step>, evidence: List<Evidence>, coincidences: List<Coincidence> }

pub type Case {
  solution: Solution,
  rng: random.Rng,
  pub readonly sessions: List<Session>,
  pub readonly test_runs_left: Size = test_run_count,
  pub readonly rejections: Size = 0,
  pub readonly status: Status = :open,
}
  // A session crashes exactly when it contains the hidden sequence.
  claim every session in @sessions {
    session.crashed == contains(session.actions, @solution.steps)
  }
  // Every part of that sequence has a clean session that shows that it matters.
  claim is_backed_by(@solution, @sessions)
  // A step's evidence really lacks a step, if any playtest that could be its evidence does.
  claim every each in @solution.evidence {
    if is_misleading(@sessions[each.session].actions, @solution.steps, each.part) {
      has_nothing_better(@sessions, @solution.steps, each.part)
    }
  }
  // No playtest has an action twice in a row, which would give away a step that's repeated.
  claim every session in @sessions {
    if session.source is :playtest(_) { has_no_double(session.actions) }
  }
  // Each test run uses up one request, and nothing else does.
  claim @sessions.count(session => session.source is :test_run) + @test_runs_left == test_run_count
  // The bug never moves, and sessions are only ever added.
  claim every method { @continues(old self) }
  // Only asking for a test run costs one, and only a report can cost a star.
  claim every method except [run_test] { @test_runs_left == old @test_runs_left }
  claim every method except [submit] { @rejections == old @rejections }
  // Only a report or giving up closes a case, and one whose answer is out never reopens.
  claim every method except [submit, give_up] { @status == old @status }
  claim every method { old @status is :open or @status == old @status }

pub spec fn Case.continues(self, earlier: Case) -> Bool {
  @solution == earlier.solution
    and @sessions.size >= earlier.sessions.size
    and @sessions[..earlier.sessions.size] == earlier.sessions
}

// The evidence lists just the parts of the steps, each with a clean session that lacks only that.
pub spec fn is_backed_by(solution: Solution, sessions: [Session]) -> Bool {
  every part: Part {
    if is_part(part, solution.steps) {
      any each in solution.evidence { each.part == part }
    }
  }
    and every each in solution.evidence {
      is_part(each.part, solution.steps)
        and each.session < sessions.size
        and not sessions[each.session].crashed
        and is_near_miss(sessions[each.session].actions, solution.steps, each.part)
    }
}

spec fn has_nothing_better(sessions: [Session], hidden: [Step], part: Part) -> Bool {
  every session in sessions {
    if session.source is :playtest(_) and is_near_miss(session.actions, hidden, part) {
      is_misleading(session.actions, hidden, part)
    }
  }
}

pub fn Case.new(level: Level, seed: Int) -> Case {
  // Making a case never stops the game.
  claim never panics
  claim terminates
  claim result.status is :open and result.test_runs_left == 4 and result.rejections == 0
  claim result.sessions.size == 72 and result.sessions.count(session => session.crashed) == 24

  var rng = random.stream(seed, Int(level))
  invented = mystery.invent(level, edit rng)
  Case.from_mystery(invented, rng)
}

fn Case.from_mystery(invented: Mystery, take rng: random.Rng) -> Case {
  proved require invented.has_near_misses()
  proved require every each in invented.playtests { has_no_double(each.actions) }
  claim never panics
  claim result.status is :open
    and result.test_runs_left == test_run_count
    and result.rejections == 0

  steps = invented.hidden
  sessions =
    invented.playtests.map(playtest => record(:playtest(playtest.tester), playtest.actions, steps))
  evidence =
    parts_of(steps).map(part => Evidence { part, session: find_evidence(sessions, steps, part) })
  Case {
    solution: Solution { steps, evidence, coincidences: invented.coincidences },
    rng,
    sessions,
  }
}

fn record(take source: Source, actions: [Action], hidden: [Step]) -> Session {
  Session { source, actions, crashed: matches(hidden, actions) }
}

// A session can be a near miss in several ways at once, so this prefers one that doesn't mislead,
// and then the least ambiguous.
fn find_evidence(sessions: [Session], hidden: [Step], part: Part) -> Size {
  proved require is_part(part, hidden)
  proved require any session in sessions { is_near_miss(session.actions, hidden, part) }
  claim never panics
  claim result < sessions.size and is_near_miss(sessions[result].actions, hidden, part)
  claim if is_misleading(sessions[result].actions, hidden, part) {
    has_nothing_better(sessions, hidden, part)
  }

  var candidates = List<Size>()
  for index, session in sessions {
    invariant every at in 0..index {
      if is_near_miss(sessions[at].actions, hidden, part) { candidates.has(at) }
    }

    if shows_it_matters(session.actions, hidden, part) { candidates.push(index) }
  }

  candidates.min_by(index => {
    actions = sessions[index].actions
    (parts.misleads(actions, hidden, part), ambiguity(actions, hidden))
  }) else panic("a mystery has a near miss for every part")
}

fn ambiguity(actions: [Action], hidden: [Step]) -> Size {
  parts_of(hidden).count(part => shows_it_matters(actions, hidden, part))
}

pub fn Case.can_run_test(self) -> Bool {
  // The player gets all four, for as long as the case is open.
  claim result == (@status is :open and @sessions.count(session => session.source is :test_run) < 4)

  @status is :open and @test_runs_left > 0
}

// Has a tester play exactly this script, and returns the new session's index.
pub fn Case.run_test(edit self, script: [Action]) -> Size {
  require @can_run_test()
  claim never panics
  claim terminates
  claim @test_runs_left == old @test_runs_left - 1
  claim result == (old @sessions).size and @sessions.size == result + 1
  claim @sessions[result].actions == script and @sessions[result].source is :test_run

  @sessions.push(record(:test_run, script, @solution.steps))
  @test_runs_left -= 1
  @sessions.size - 1
}

pub fn Case.submit(edit self, report: [Step]) -> Verdict {
  require @status is :open
  claim (result is :accepted) == @is_right(report)
  claim @status == if result is :accepted { Status.solved } else { Status.open }
  claim if result is :rejected(index) {
    index < @sessions.size and disproves(@sessions[index], report)
  }

  claim @rejections == old @rejections + (if result is :accepted { 0 } else { 1 })

  // If a session that the player has seen will do, the answer depends on nothing that's hidden.
  claim if (old @sessions).find_where(session => disproves(session, report)) is some(index) {
    result == :rejected(index) and @sessions == old @sessions
  }

  shortest = report_search.find_disagreement(report, @solution.steps) else {
    @status = :solved
    return :accepted
  }

  // A session that the player overlooked comes first, since it gives nothing new away.
  @rejections += 1
  if @sessions.find_where(session => session.contradicts(report)) is some(index) {
    return :rejected(index)
  }

  watched: List<List<Step>> = [report, @solution.steps]
  actions = noise.pad(shortest, rebuttal_size, watched, edit @rng)
  @sessions.push(record(:rebuttal, actions, @solution.steps))
  :rejected(@sessions.size - 1)
}

pub spec fn Case.is_right(self, report: [Step]) -> Bool { are_equivalent(report, @solution.steps) }

// It followed the report and ran clean, or it crashed without following it.
pub spec fn disproves(session: Session, report: [Step]) -> Bool {
  if contains(session.actions, report) { not session.crashed } else { session.crashed }
}

pub fn Session.contradicts(self, steps: [Step]) -> Bool {
  claim result == disproves(self, steps)

  @crashed != matches(steps, @actions)
}

pub fn Case.give_up(edit self) {
  require @status is :open
  claim @status is :abandoned and @sessions == old @sessions

  @status = :abandoned
}

pub fn Case.revealed(self) -> Solution? {
  claim (result is none) == (@status is :open)
  claim if result is some(solution) { solution == @solution and is_backed_by(solution, @sessions) }

  if @status is :open { none } else { @solution }
}

// Says whether this report would have been accepted, but only once the case is closed.
pub fn Case.in_hindsight(self, report: [Step]) -> Bool? {
  claim terminates
  claim if @status is :open { result is none } else { result == @is_right(report) }

  solution = try @revealed()
  report_search.find_disagreement(report, solution.steps) is none
}

// Each rejected report costs a star, but a solved case always keeps one.
pub fn Case.stars(self) -> Size {
  claim (result == 0) == (@status is :abandoned)
  claim if @status is not :abandoned {
    result == if @rejections < 3 { 3 - @rejections } else { 1 }
  }

  if @status is :abandoned { 0 } else { max(most_stars - @rejections, 1) }
}

// What other modules can ask of an open case is settled by what the player has seen of it.
pub proof fn an_open_case_gives_no_hint(one: Case, other: Case) {
  require one.status is :open and other.status is :open
  require one.sessions == other.sessions and one.rejections == other.rejections
  claim one.revealed() is none and one.stars() == other.stars()
  claim every report: [Step] { one.in_hindsight(report) is none }
  claim one.test_runs_left == other.test_runs_left and one.can_run_test() == other.can_run_test()
}
