// Judges a report. Different spellings can mean the same, as "horse, then map" does with and
// without "no horse in between", so this searches for a session on which the report and the bug
// disagree.
//
// This is quick only because the bug is short. Two theories may both be long, so they have their
// own search, theory_search, which only answers yes or no. A test checks each search against the
// other.
import ./action { Action }
import ./sequence { Step, are_equivalent, contains, is_progress }

// A session, and how far it has got with each of the two sequences.
data Trial { actions: List<Action>, first: List<Bool>, second: List<Bool> }

// Returns a session that contains just one of the two sequences, or none if no session does.
//
// The search is breadth first, so the session is a shortest one. Two sessions with the same
// progress have the same future, so only one of them is explored.
pub fn find_disagreement(first: [Step], second: [Step]) -> List<Action>? {
  claim never panics
  claim terminates
  claim if result is some(actions) { contains(actions, first) != contains(actions, second) }
  claim if result is none { are_equivalent(first, second) }

  var trials: List<Trial> = [
    Trial { actions: [], first: sequence.start(first), second: sequence.start(second) },
  ]
  var explored = 0
  while explored < trials.size {
    // Each trial's progress is the one that its session really makes.
    invariant every each in trials { tracks_both(each, first, second) }

    // The two sequences agree on all that's been explored, and it leads to nothing new.
    invariant every at in 0..explored { is_settled(trials[at], trials, first, second) }

    // No progress is tried twice, which is why the search ends.
    invariant are_distinct(trials)
    decreases 2.power(first.size + second.size + 2) - explored

    proof trials_run_out(trials, first, second)
    trial = copy trials[explored]
    if trial.first[first.size] != trial.second[second.size] {
      proof sequence.finishing_is_containing(first, trial.actions)

      // The same goes for the second, so the session contains just one of them.
      proof sequence.finishing_is_containing(second, trial.actions)
      return trial.actions
    }

    add_successors(edit trials, trial, first, second)
    explored += 1
  }

  proof settled_trials_cover_every_session(trials, first, second)
  none
}

fn add_successors(edit trials: List<Trial>, trial: Trial, first: [Step], second: [Step]) {
  proved require tracks_both(trial, first, second)
  proved require every each in trials { tracks_both(each, first, second) }
  claim if are_distinct(old trials) { are_distinct(trials) }
  claim trials.size >= (old trials).size
  claim every at in 0..(old trials).size { trials[at] == (old trials)[at] }
  claim every each in trials { tracks_both(each, first, second) }
  claim every action: Action { has_successor(trial, action, trials, first, second) }

  for done, action in Action.all {
    invariant every at in 0..done { has_successor(trial, Action.all[at], trials, first, second) }

    next = trial.followed_by(action, first, second)
    if not trials.any(seen => seen.first == next.first and seen.second == next.second) {
      trials.push(next)
    }
  }
}

fn Trial.followed_by(self, action: Action, first: [Step], second: [Step]) -> Trial {
  proved require tracks_both(self, first, second)
  claim tracks_both(result, first, second) and is_successor(result, self, action, first, second)

  Trial {
    actions: @actions + [action],
    first: sequence.advance(@first, first, action),
    second: sequence.advance(@second, second, action),
  }
}

spec fn tracks_both(trial: Trial, first: [Step], second: [Step]) -> Bool {
  is_progress(trial.first, first, trial.actions)
    and is_progress(trial.second, second, trial.actions)
}

spec fn is_successor(
  next: Trial,
  trial: Trial,
  action: Action,
  first: [Step],
  second: [Step],
) -> Bool {
  follows(next.first, trial.first, first, action)
    and follows(next.second, trial.second, second, action)
}

spec fn follows(next: [Bool], progress: [Bool], steps: [Step], action: Action) -> Bool {
  next.size == steps.size + 1 and every done in 0..next.size {
    next[done] == sequence.is_next(progress, steps, action, done)
  }
}

spec fn has_successor(
  trial: Trial,
  action: Action,
  trials: [Trial],
  first: [Step],
  second: [Step],
) -> Bool {
  any next in trials { is_successor(next, trial, action, first, second) }
}

// The sequences agree on this trial, and every action leads from it to one of the trials.
spec fn is_settled(trial: Trial, trials: [Trial], first: [Step], second: [Step]) -> Bool {
  tracks_both(trial, first, second)
    and trial.first[first.size] == trial.second[second.size]
    and every action: Action { has_successor(trial, action, trials, first, second) }
}

spec fn stands_for(trial: Trial, actions: [Action], first: [Step], second: [Step]) -> Bool {
  is_progress(trial.first, first, actions) and is_progress(trial.second, second, actions)
}

proof fn some_trial_stands_for(actions: [Action], trials: [Trial], first: [Step], second: [Step]) {
  require trials.size > 0 and trials[0].actions.size == 0
  require every trial in trials { is_settled(trial, trials, first, second) }
  claim any trial in trials { stands_for(trial, actions, first, second) }

  if actions.last() is some(last) {
    before = actions[..actions.size - 1]
    some_trial_stands_for(before, trials, first, second)
    prove every trial in trials {
      every next in trials {
        if stands_for(trial, before, first, second)
            and is_successor(next, trial, last, first, second) {
          stands_for(next, actions, first, second)
        }
      }
    }
  }
}

proof fn settled_trials_cover_every_session(trials: [Trial], first: [Step], second: [Step]) {
  require trials.size > 0 and trials[0].actions.size == 0
  require every trial in trials { is_settled(trial, trials, first, second) }
  claim are_equivalent(first, second)

  prove every actions: [Action] { contains(actions, first) == contains(actions, second) } by {
    some_trial_stands_for(actions, trials, first, second)
    sequence.finishing_is_containing(first, actions)

    // The session shares that trial's progress in both sequences, and the trial is settled.
    sequence.finishing_is_containing(second, actions)
  }
}

spec fn are_distinct(trials: [Trial]) -> Bool {
  every j in 0..trials.size {
    every i in 0..j {
      trials[i].first != trials[j].first or trials[i].second != trials[j].second
    }
  }
}

// The number that has these binary digits.
spec fn binary(digits: [Bool]) -> Int {
  claim 0 <= result < 2.power(digits.size)

  last = digits.last() else return 0
  2 * binary(digits[..digits.size - 1]) + (if last { 1 } else { 0 })
}

proof fn binary_is_unique(one: [Bool], other: [Bool]) {
  require one.size == other.size and binary(one) == binary(other)
  claim one == other

  if one.size > 0 {
    binary_is_unique(one[..one.size - 1], other[..other.size - 1])
  }
}

// A progress is a fixed number of Bools, so there are only so many different trials.
proof fn trials_run_out(trials: [Trial], first: [Step], second: [Step]) {
  require are_distinct(trials) and every trial in trials { tracks_both(trial, first, second) }
  claim trials.size <= 2.power(first.size + second.size + 2)

  prove every j in 0..trials.size {
    every i in 0..j {
      binary(trials[i].first + trials[i].second) != binary(trials[j].first + trials[j].second)
    }
  } by {
    if binary(trials[i].first + trials[i].second) == binary(trials[j].first + trials[j].second) {
      binary_is_unique(trials[i].first + trials[i].second, trials[j].first + trials[j].second)
    }
  }

  pigeonhole_in_range(
    trials,
    trial => binary(trial.first + trial.second),
    0,
    2.power(first.size + second.size + 2),
  )
}
