// Why following a session's progress finds a sequence just when the session contains it.
part of sequence

pub spec fn is_next(progress: [Bool], steps: [Step], action: Action, done: Int) -> Bool {
  0 <= done <= steps.size
    and progress.size == steps.size + 1
    and ((done > 0 and progress[done - 1] and steps[done - 1].action == action)
      or (progress[done] and not spoils(action, steps, done)))
}

pub spec fn is_progress(progress: [Bool], steps: [Step], actions: [Action]) -> Bool {
  progress.size == steps.size + 1
    and every done in 0..progress.size { progress[done] == has_reached(done, steps, actions) }
}

pub spec fn has_reached(done: Int, steps: [Step], actions: [Action]) -> Bool {
  if not 0 < done <= steps.size { return done == 0 }
  last = actions.last() else return false
  before = actions[..actions.size - 1]
  (has_reached(done - 1, steps, before) and steps[done - 1].action == last)
    or (has_reached(done, steps, before) and not spoils(last, steps, done))
}

pub spec fn spoils(action: Action, steps: [Step], done: Int) -> Bool {
  0 < done < steps.size and steps[done].without.has(action)
}

// An attempt is live if its steps have happened, and nothing since has ruled out the next one.
spec fn is_live(places: [Int], steps: [Step], actions: [Action]) -> Bool {
  are_steps_at(places, actions, steps)
    and if places.size > 0 {
      every at in places[places.size - 1] + 1..actions.size {
        not spoils(actions[at], steps, places.size)
      }
    }
}

spec fn latest_attempt(done: Int, steps: [Step], actions: [Action]) -> [Int] {
  claim if has_reached(done, steps, actions) {
    result.size == done and is_live(result, steps, actions)
  }

  if not 0 < done <= steps.size { return [] }
  last = actions.last() else return []
  before = actions[..actions.size - 1]
  if has_reached(done - 1, steps, before) and steps[done - 1].action == last {
    latest_attempt(done - 1, steps, before) + [before.size]
  } else {
    latest_attempt(done, steps, before)
  }
}

proof fn no_attempt_is_missed(places: [Int], steps: [Step], actions: [Action]) {
  require is_live(places, steps, actions)
  claim has_reached(places.size, steps, actions)

  if places.last() is some(place) {
    before = actions[..actions.size - 1]
    if place == before.size {
      no_attempt_is_missed(places[..places.size - 1], steps, before)
    } else {
      no_attempt_is_missed(places, steps, before)
    }
  }
}

pub proof fn finishing_is_containing(steps: [Step], actions: [Action]) {
  claim has_reached(steps.size, steps, actions) == contains(actions, steps)

  prove if has_reached(steps.size, steps, actions) {
    are_steps_at(latest_attempt(steps.size, steps, actions), actions, steps)
  }

  prove every places: [Int] {
    if places.size == steps.size and are_steps_at(places, actions, steps) {
      has_reached(steps.size, steps, actions)
    }
  } by {
    no_attempt_is_missed(places, steps, actions)
  }
}

// The last steps happen at these places, which run backward and go no further than `from`. Nothing
// between `from` and the earliest of them rules it out.
spec fn are_last_steps_at(places: [Int], from: Int, actions: [Action], steps: [Step]) -> Bool {
  0 <= from
    and places.size <= steps.size
    and every k in 0..places.size {
      from <= places[k] < actions.size and actions[places[k]] == steps[steps.size - 1 - k].action
    }
    and every k in 1..places.size {
      places[k] < places[k - 1] and every at in places[k] + 1..places[k - 1] {
        not steps[steps.size - k].without.has(actions[at])
      }
    }
    and if places.size > 0 {
      every at in from..places[places.size - 1] {
        not spoils(actions[at], steps, steps.size - places.size)
      }
    }
}
