// How far a session gets with a sequence, and what stops it there.
import ./action { Action }
import ./sequence { Step, are_steps_at, contains, locate, matches }

// The first steps happen at `places`. `spoiler` is the place of the banned action that kept the
// next step from counting, and it's none if that step never follows, or there's no step left.
pub data Attempt { places: List<Size>, spoiler: Size? = none }

// Returns the attempt that best shows how far the session gets, which is a match if it has one.
pub fn furthest_attempt(steps: [Step], actions: [Action]) -> Attempt {
  claim is_furthest(result, steps, actions)

  if locate(steps, actions) is some(places) { return Attempt { places } }
  done = longest_opening(steps, actions)
  (opening, next) = (steps[..done], steps[done])
  proof no_attempt_is_longer(done, steps, actions)
  proof following_is_containing(done, steps, actions)

  // The latest attempt may come too late for the next step, so look for the two together.
  followed = locate(opening + [Step { action: next.action }], actions) else return Attempt {
    places: locate(opening, actions) else panic("the session has this opening"),
  }

  stopped_by_ban(followed[..done], next, actions)
}

// If only its bans keep the session from having the steps, this returns the attempt that gets
// furthest of those that go on to have them all in order.
pub fn spoiled_attempt(steps: [Step], actions: [Action]) -> Attempt? {
  claim (result is not none)
    == (contains(actions, unbanned(steps)) and not contains(actions, steps))
  claim if result is some(attempt) { is_spoiled(attempt, steps, actions) }

  if matches(steps, actions) { return none }
  for done in reverse 1..steps.size {
    invariant not contains(actions, unbanned(steps, from: done))

    places = locate(unbanned(steps, from: done), actions) else continue
    return stopped_by_ban(places[..done], steps[done], actions)
  }

  none
}

// The attempt at these places, whose spoiler is the first action after them that `next` bans.
fn stopped_by_ban(places: [Size], next: Step, actions: [Action]) -> Attempt {
  after = places[places.size - 1] + 1
  gap = actions[after..].find_where(action => next.without.has(action))
    else panic("only a ban can have stopped the next step")
  Attempt { places, spoiler: after + gap }
}

// The steps, with no bans on the one at `from` or on those after it.
pub fn unbanned(steps: [Step], from: Size = 0) -> List<Step> {
  claim result.size == steps.size and every at in 0..steps.size {
    result[at].action == steps[at].action
      and result[at].without == if at < from { steps[at].without } else { [] }
  }

  List.filled_by(steps.size, at => if at < from {
    steps[at]
  } else {
    Step { action: steps[at].action }
  })
}

// All the steps come in order, starting with the attempt, and the spoiler is the first action
// that's banned between the attempt and the next of them.
pub spec fn is_spoiled(attempt: Attempt, steps: [Step], actions: [Action]) -> Bool {
  done = attempt.places.size
  spoiler = attempt.spoiler else return false
  0 < done < steps.size
    and are_steps_at(attempt.places, actions, steps)
    and attempt.places[done - 1] < spoiler < actions.size
    and steps[done].without.has(actions[spoiler])
    and every at in attempt.places[done - 1] + 1..spoiler {
      not steps[done].without.has(actions[at])
    }
    and any places: [Int] {
      places.size == steps.size
        and are_steps_at(places, actions, unbanned(steps))
        and every k in 0..done { places[k] == attempt.places[k] }
        and spoiler < places[done]
    }
}

// No attempt has more steps. There's a spoiler exactly when the next step's action follows an
// attempt that's as long, and then it follows this one, with the spoiler as the first ban between.
pub spec fn is_furthest(attempt: Attempt, steps: [Step], actions: [Action]) -> Bool {
  (places, done) = (attempt.places, attempt.places.size)
  are_steps_at(places, actions, steps)
    and (done == steps.size) == contains(actions, steps)
    and every other: [Int] {
      if are_steps_at(other, actions, steps) { other.size <= done }
    }
    and if attempt.spoiler is some(spoiler) {
      0 < done < steps.size
        and places[done - 1] < spoiler < actions.size
        and steps[done].without.has(actions[spoiler])
        and every at in places[done - 1] + 1..spoiler { not steps[done].without.has(actions[at]) }
        and any at in spoiler + 1..actions.size { actions[at] == steps[done].action }
    } else {
      done == steps.size or never_follows(done, steps, actions)
    }
}

// The action of the step at `done` comes after no attempt at the steps before it.
spec fn never_follows(done: Int, steps: [Step], actions: [Action]) -> Bool {
  0 <= done < steps.size and every places: [Int] {
    if places.size == done and are_steps_at(places, actions, steps) {
      every at in 0..actions.size {
        if done == 0 or places[done - 1] < at { actions[at] != steps[done].action }
      }
    }
  }
}

// Returns how many of the first steps the session has. It halves the range, since a filter and a
// test run can both be long.
fn longest_opening(steps: [Step], actions: [Action]) -> Size {
  proved require not contains(actions, steps)
  claim result < steps.size
  claim contains(actions, steps[..result]) and not contains(actions, steps[..result + 1])

  var found = 0, missed = steps.size
  while found + 1 < missed {
    // The session has the shorter opening, and lacks the longer.
    invariant contains(actions, steps[..found]) and not contains(actions, steps[..missed])

    middle = (found + missed) / 2
    if matches(steps[..middle], actions) { found = middle } else { missed = middle }
  }

  found
}

proof fn no_attempt_is_longer(done: Size, steps: [Step], actions: [Action]) {
  require done < steps.size and not contains(actions, steps[..done + 1])
  claim every places: [Int] {
    if are_steps_at(places, actions, steps) { places.size <= done }
  }

  prove every places: [Int] {
    if are_steps_at(places, actions, steps) and places.size > done {
      are_steps_at(places[..done + 1], actions, steps[..done + 1])
    }
  }
}

// If the next step's action follows an attempt, the session has the two, less that step's bans.
proof fn following_is_containing(done: Size, steps: [Step], actions: [Action]) {
  require done < steps.size

  spec with_next = steps[..done] + [Step { action: steps[done].action }]
  claim contains(actions, with_next) or never_follows(done, steps, actions)

  prove every places: [Int] {
    every at in 0..actions.size {
      if places.size == done
          and are_steps_at(places, actions, steps)
          and (done == 0 or places[done - 1] < at)
          and actions[at] == steps[done].action {
        are_steps_at(places + [at], actions, with_next)
      }
    }
  }
}
