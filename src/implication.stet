// Decides whether two of the player's sequences mean the same. The search in compare is quick only
// because one of its sequences is the bug, which is short. On two of 60 pieces it can take seconds,
// and on longer ones it never comes back.
//
// This one follows the first sequence a step at a time, and tries to dodge the second. It drops any
// session that has got at least as far with the second, in every way, as one that it has kept.
part implication_proof

import ./action { Action }
import ./compare { are_equivalent }
import ./sequence { Step, contains, has_reached, is_progress, spoils }

// The work grows exponentially with the number of pieces, so a theory may only have this many.
pub const most_pieces = 40

pub spec fn is_short(steps: [Step]) -> Bool {
  steps.size + steps.sum(step => step.without.size) <= most_pieces
}

// A session, and how far it has got with the second sequence.
data Dodge { actions: List<Action>, progress: List<Bool> }

pub fn mean_the_same(first: [Step], second: [Step]) -> Bool {
  proved require is_short(first) and is_short(second)
  claim result == are_equivalent(first, second)

  implies(first, second) and implies(second, first)
}

fn implies(first: [Step], second: [Step]) -> Bool {
  claim result == every actions: [Action] {
    if contains(actions, first) { contains(actions, second) }
  }

  start: List<Dodge> = [Dodge { actions: [], progress: sequence.start(second) }]
  var dodges = wander(start, 0, first, second)
  proof the_start_is_covered(start[0], dodges, first, second)
  for done, step in first {
    invariant every dodge in dodges { is_real(dodge, done, first, second) }
    invariant covers_all(dodges, done, first, second)

    arrivals = dodges.map(dodge => dodge.followed_by(step.action, second))
    next = wander(arrivals, done + 1, first, second)
    proof the_next_step_is_covered(dodges, arrivals, next, done, first, second)
    dodges = next
  }

  proof the_last_dodges_decide(dodges, first, second)
  dodges.all(dodge => dodge.progress[second.size])
}

// Returns the best dodges that go on from these, with `done` steps of the first sequence behind
// them and its next step still allowed.
fn wander(starts: [Dodge], done: Size, first: [Step], second: [Step]) -> List<Dodge> {
  proved require every dodge in starts { is_real(dodge, done, first, second) }
  claim every dodge in result { is_real(dodge, done, first, second) }
  claim every dodge in starts { covers(result, dodge.actions, second) }
  claim is_closed(result, result, done, first, second)

  var kept = List<Dodge>(), pending = copy starts

  // The one that has got least far goes first, since it makes the most others needless.
  while pending.find_min_by(dodge => dodge.progress.reversed()) is some(best) {
    invariant every dodge in kept { is_real(dodge, done, first, second) }
    invariant every dodge in pending { is_real(dodge, done, first, second) }
    invariant every dodge in starts {
      covers(kept, dodge.actions, second) or covers(pending, dodge.actions, second)
    }

    invariant is_closed(kept, pending, done, first, second)

    spec (was_kept, was_pending) = (kept, pending)
    dodge = pending.remove(best)
    if not kept.any(other => other.is_as_good_as(dodge, second)) {
      pending += dodge.successors(done, first, second)
      kept.push(dodge)
    }

    prove every actions: [Action] {
      if covers(was_kept, actions, second) or covers(was_pending, actions, second) {
        covers(kept, actions, second) or covers(pending, actions, second)
      }
    }
  }

  kept
}

fn Dodge.successors(self, done: Size, first: [Step], second: [Step]) -> List<Dodge> {
  proved require is_real(self, done, first, second)
  claim every next in result { is_real(next, done, first, second) }
  claim every action: Action {
    spoils(action, first, done) or covers(result, @actions + [action], second)
  }

  var successors = List<Dodge>()
  for tried, action in Action.all {
    invariant every at in 0..tried {
      spoils(Action.all[at], first, done)
        or any next in successors { next.actions == @actions + [Action.all[at]] }
    }

    is_banned = 0 < done < first.size and first[done].without.has(action)
    if not is_banned { successors.push(@followed_by(action, second)) }
  }

  successors
}

fn Dodge.followed_by(self, action: Action, second: [Step]) -> Dodge {
  proved require is_progress(@progress, second, @actions)
  claim result.actions == @actions + [action]
    and is_progress(result.progress, second, result.actions)

  Dodge { actions: @actions + [action], progress: sequence.advance(@progress, second, action) }
}

fn Dodge.is_as_good_as(self, other: Dodge, second: [Step]) -> Bool {
  proved require is_progress(@progress, second, @actions)
    and is_progress(other.progress, second, other.actions)
  claim if result { is_behind(@actions, other.actions, second) }

  for done, is_live in reverse @progress {
    // An attempt that nothing can spoil is worth all the shorter ones.
    if other.progress[done] and (done == second.size or second[done].without.is_empty()) {
      return true
    }

    if is_live and not other.progress[done] { return false }
  }

  true
}
