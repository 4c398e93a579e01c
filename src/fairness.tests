// Checks that a case can be won by reasoning. The detective here sees only what a player does.
import ./action { Action }
import ./case { Case }
import ./mystery { Level }
import ./report_search
import ./sequence { Step, matches }

fn complexity(steps: [Step]) -> Int { steps.sum(step => 1 + step.without.size) }

// Grows a sequence a step at a time while it keeps every crash, and collects those that rule out
// every clean session.
fn collect_theories(hunt: Case, steps: List<Step>, edit theories: List<List<Step>>) {
  if hunt.sessions.any(session => session.crashed and not matches(steps, session.actions)) {
    return
  }

  if hunt.sessions.all(session => session.crashed or not matches(steps, session.actions)) {
    return theories.push(steps)
  }

  for action in Action.all {
    step = Step { action }
    if hunt.sessions.any(each => each.crashed and not matches(steps + [step], each.actions)) {
      continue
    }

    collect_theories(hunt, steps + [step], edit theories)
    if steps.is_empty() { continue }
    for banned in Action.all {
      collect_theories(hunt, steps + [Step { action, without: [banned] }], edit theories)
    }
  }
}

// Spends test runs on telling the simplest theories apart, and returns the one that's left.
fn deduce(edit hunt: Case) -> List<Step> {
  var theories = List<List<Step>>()
  collect_theories(hunt, [], edit theories)
  theories.sort_by(steps => complexity(steps))
  while hunt.can_run_test() {
    simplest = theories.filter(steps => complexity(steps) == complexity(theories[0]))
    script = most_telling_script(simplest) else break
    crashed = hunt.sessions[hunt.run_test(script)].crashed
    theories.retain(steps => matches(steps, script) == crashed)
  }

  theories[0]
}

// The script that splits the theories most evenly, or none if they all mean the same.
fn most_telling_script(theories: [List<Step>]) -> List<Action>? {
  scripts = theories.filter_map(other => report_search.find_disagreement(theories[0], other))
  scripts.min_by(
    script => (2 * theories.count(steps => matches(steps, script)) - theories.size).abs()
  )
}

fn is_won_by_reasoning(level: Level, number: Int) -> Bool {
  var hunt = Case.new(level, number)
  report = deduce(edit hunt)
  hunt.submit(report) is :accepted
}

test "reasoning and the test runs are enough to be right the first time" {
  set_time_limit(120s)
  expect is_won_by_reasoning(each(Level.all), each(1..=40))
}

// A wider search once lost these two. In 1435, a bystander made a real ban look needless.
test "cases with unlucky playtests can be won too" {
  expect is_won_by_reasoning(:legend, each(485, 1435))
}
