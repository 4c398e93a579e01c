// Sequences of steps, and what it means for a session to contain one. The hidden cause of the
// crash, the player's filter and the bug report are all sequences.
part sequence_proof

import ./action { Action }

// `without` lists the actions that mustn't happen between the previous step and this one. It means
// nothing on a first step.
pub data Step { action: Action, without: List<Action> = [] }

// The definition that every claim about sessions rests on.
pub spec fn contains(actions: [Action], steps: [Step]) -> Bool {
  any places: [Int] {
    places.size == steps.size and are_steps_at(places, actions, steps)
  }
}

// The first `places.size` steps happen at these places, in order, with nothing banned in between.
pub spec fn are_steps_at(places: [Int], actions: [Action], steps: [Step]) -> Bool {
  places.size <= steps.size
    and every k in 0..places.size {
      0 <= places[k] < actions.size and actions[places[k]] == steps[k].action
    }
    and every k in 1..places.size {
      places[k - 1] < places[k]
        and every at in places[k - 1] + 1..places[k] { not steps[k].without.has(actions[at]) }
    }
}

// No session, of any length, contains one of them and not the other.
pub spec fn are_equivalent(first: [Step], second: [Step]) -> Bool {
  every actions: [Action] { contains(actions, first) == contains(actions, second) }
}

pub fn matches(steps: [Step], actions: [Action]) -> Bool {
  claim result == contains(actions, steps)

  var progress = start(steps)
  for at, action in actions {
    invariant is_progress(progress, steps, actions[..at])

    progress = advance(progress, steps, action)
  }

  proof finishing_is_containing(steps, actions)
  progress[steps.size]
}

// Returns where each step happens, or none if the session doesn't contain them. If it does more
// than once, these are the latest places.
pub fn locate(steps: [Step], actions: [Action]) -> List<Size>? {
  claim (result is not none) == contains(actions, steps)
  claim if result is some(places) {
    places.size == steps.size and are_steps_at(places, actions, steps)
  }

  var history = List<List<Bool>>(), progress = start(steps)
  for at, action in actions {
    invariant is_progress(progress, steps, actions[..at]) and history.size == at
    invariant every seen in 0..at { is_progress(history[seen], steps, actions[..seen]) }

    history.push(progress)
    progress = advance(progress, steps, action)
  }

  proof finishing_is_containing(steps, actions)
  if not progress[steps.size] { return none }
  var places = List<Size>(), left = steps.size
  for at, action in reverse actions {
    invariant 0 <= left and left + places.size == steps.size
    invariant has_reached(left, steps, actions[..at])
    invariant are_last_steps_at(places, at, actions, steps)

    if left > 0 and history[at][left - 1] and steps[left - 1].action == action {
      places.push(at)
      left -= 1
    }
  }

  places.reversed()
}

// A match is followed through a session as its *progress*: item `done` says whether that many steps
// have happened, with the next one still allowed. Several items can be true at once, and all are
// needed, because a banned action may spoil the furthest attempt and leave another.
pub fn start(steps: [Step]) -> List<Bool> {
  claim is_progress(result, steps, [])

  List.filled_by(steps.size + 1, done => done == 0)
}

pub fn advance(progress: [Bool], steps: [Step], action: Action) -> List<Bool> {
  require progress.size == steps.size + 1
  claim result.size == progress.size
  claim every done in 0..result.size { result[done] == is_next(progress, steps, action, done) }

  List.filled_by(progress.size, done => {
    arrives = done > 0 and progress[done - 1] and steps[done - 1].action == action
    is_spoiled = 0 < done < steps.size and steps[done].without.has(action)
    arrives or (progress[done] and not is_spoiled)
  })
}
