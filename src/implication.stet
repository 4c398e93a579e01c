// Decides whether two of the player's sequences mean the same. The search in compare is quick only
// because one of its sequences is the bug, which is short. On two of 60 pieces it can take seconds,
// and on longer ones it never comes back.
//
// This one follows the first sequence a step at a time, and tries to dodge the second. It drops any
// session that has got at least as far with the second, in every way, as one that it has kept.
import ./action { Action }
import ./compare { are_equivalent }
import ./sequence { Step, contains, has_reached, is_progress }

// A session, and how far it has got with the second sequence.
data Dodge { actions: List<Action>, progress: List<Bool> }

pub fn mean_the_same(first: [Step], second: [Step]) -> Bool {
  claim result == are_equivalent(first, second)

  implies(first, second) and implies(second, first)
}

// Every session that contains the first sequence contains the second.
fn implies(first: [Step], second: [Step]) -> Bool {
  var dodges = wander([Dodge { actions: [], progress: sequence.start(second) }], 0, first, second)
  for done, step in first {
    arrivals = dodges.map(dodge => dodge.followed_by(step.action, second))
    dodges = wander(arrivals, done + 1, first, second)
  }

  dodges.all(dodge => dodge.progress[second.size])
}

// Returns the best dodges that go on from these, with `done` steps of the first sequence behind
// them and its next step still allowed.
fn wander(take pending: List<Dodge>, done: Size, first: [Step], second: [Step]) -> List<Dodge> {
  var kept = List<Dodge>()

  // The one that has got least far goes first, since it makes the most others needless.
  while pending.find_min_by(dodge => dodge.progress.reversed()) is some(best) {
    dodge = pending.swap_remove(best)
    if kept.any(other => other.is_as_good_as(dodge, second)) { continue }
    for action in Action.all {
      if not (0 < done < first.size and first[done].without.has(action)) {
        pending.push(dodge.followed_by(action, second))
      }
    }

    kept.push(dodge)
  }

  kept
}

fn Dodge.followed_by(self, action: Action, second: [Step]) -> Dodge {
  Dodge { actions: @actions + [action], progress: sequence.advance(@progress, second, action) }
}

fn Dodge.is_as_good_as(self, other: Dodge, second: [Step]) -> Bool {
  for done, is_live in reverse @progress {
    // An attempt that nothing can spoil is worth all the shorter ones.
    if other.progress[done] and (done == second.size or second[done].without.is_empty()) {
      return true
    }

    if is_live and not other.progress[done] { return false }
  }

  true
}
