// Decides whether two theories mean the same, so that the notebook can refuse a twin. report_search
// could say so too, but it's quick only if one sequence is as short as a bug. On two of 60 pieces
// it can take seconds, and on longer ones it never comes back.
//
// This one follows the first sequence a step at a time, and tries to dodge the second. It drops any
// session that has got at least as far with the second, in every way, as one that it has kept. That
// can still leave thousands, so each has to be cheap.
part theory_search_proof

import ./action { Action }
import ./notebook { is_short }
import ./progress_bits { Masks, Progress, is_safely_past }
import ./sequence { Step, are_equivalent, contains, has_reached, matches, spoils }

// A session, and how far it has got with the second sequence. The search decides by the progress
// alone, and `actions` is there only for the proof. It can't be a ProofOnly, since the proof needs
// a session that's short enough to be a real list.
data Dodge { actions: List<Action>, progress: Progress }

pub fn mean_the_same(first: [Step], second: [Step]) -> Bool {
  proved require is_short(first) and is_short(second)
  claim result == are_equivalent(first, second)

  // The search is slowest when the steps differ, but then just playing them shows a difference.
  for steps in [first, second] {
    bare = steps.map(step => step.action)
    if matches(first, bare) != matches(second, bare) { return false }
  }

  implies(first, second) and implies(second, first)
}

fn implies(first: [Step], second: [Step]) -> Bool {
  proved require is_short(second)
  claim result == every actions: [Action] {
    if contains(actions, first) { contains(actions, second) }
  }

  masks = Masks.of(second)
  start: List<Dodge> = [Dodge { actions: [], progress: Progress.start() }]
  var dodges = wander(start, 0, first, second, masks)
  for done, step in first {
    invariant every dodge in dodges { is_real(dodge, done, first, second) }

    // Any session that's this far with the first is at least as far with the second as some dodge.
    invariant covers_all(dodges, done, first, second)

    arrivals = dodges.map(dodge => dodge.followed_by(step.action, second, masks))
    next = wander(arrivals, done + 1, first, second, masks)
    proof the_next_step_is_covered(dodges, arrivals, next, done, first, second)
    dodges = next
  }

  proof the_last_dodges_decide(dodges, first, second)
  dodges.all(dodge => dodge.progress.has_finished(second))
}

// Returns the best dodges that go on from these, with `done` steps of the first sequence behind
// them and its next step still allowed.
fn wander(starts: [Dodge], done: Size, first: [Step], second: [Step], masks: Masks) -> List<Dodge> {
  proved require masks.are_for(second)
  proved require every dodge in starts { is_real(dodge, done, first, second) }
  claim every dodge in result { is_real(dodge, done, first, second) }
  claim every dodge in starts { covers(result, dodge.actions, second) }
  claim is_closed(result, result, done, first, second)

  var kept = List<Dodge>(), pending = Heap.of(copy starts, reaches_less)
  spec at_first = Search { kept, pending: starts, starts, done, first, second }

  // The one that has got least far goes first, since it makes the most others needless.
  while not pending.is_empty() {
    invariant every dodge in kept { is_real(dodge, done, first, second) }
    invariant every dodge in pending.items() { is_real(dodge, done, first, second) }

    // Neither dropping a dodge nor keeping it loses a session that has to be covered.
    invariant Search { ..at_first, kept, pending: pending.items() }.has_lost_nothing()

    spec search = Search { ..at_first, kept, pending: pending.items() }
    dodge = pending.pop(reaches_less) else panic("one is pending")
    spec (next, rest) = (dodge, pending.items())
    if kept.any(other => other.is_as_good_as(dodge, second)) {
      proof dropping_loses_nothing(search, next, rest)
    } else {
      successors = dodge.successors(done, first, second, masks)
      push_all(edit pending, successors)
      kept.push(dodge)
      proof keeping_loses_nothing(search, next, rest, successors, pending.items())
    }
  }

  kept
}

fn reaches_less(one: Dodge, other: Dodge) -> Bool { one.progress.comes_before(other.progress) }

fn push_all(edit pending: Heap<Dodge>, dodges: [Dodge]) {
  claim is_permutation(pending.items(), (old pending).items() + dodges)

  for at, dodge in dodges {
    invariant is_permutation(pending.items(), (old pending).items() + dodges[..at])

    pending.push(dodge, reaches_less)
  }
}

// Returns what the dodge may do next, less what does it no good.
fn Dodge.successors(self, done: Size, first: [Step], second: [Step], masks: Masks) -> List<Dodge> {
  proved require masks.are_for(second) and is_real(self, done, first, second)
  claim every next in result { is_real(next, done, first, second) }
  claim every action: Action { is_followed(self, action, result, done, first, second) }

  var successors = List<Dodge>()
  for tried, action in Action.all {
    invariant every at in 0..tried {
      is_followed(self, Action.all[at], successors, done, first, second)
    }

    is_banned = 0 < done < first.size and first[done].without.has(action)
    next = @followed_by(action, second, masks)
    if not is_banned and not @is_as_good_as(next, second) { successors.push(next) }
  }

  successors
}

fn Dodge.followed_by(self, action: Action, second: [Step], masks: Masks) -> Dodge {
  proved require masks.are_for(second) and tracks_second(self, second)
  claim result.actions == @actions + [action] and tracks_second(result, second)

  // The prover can do without this lemma, but only by its longest search.
  proof progress_bits.an_action_is_followed(@progress, @actions, action, second, masks)
  Dodge { actions: @actions + [action], progress: @progress.after(action, masks) }
}

fn Dodge.is_as_good_as(self, other: Dodge, second: [Step]) -> Bool {
  proved require tracks_second(self, second) and tracks_second(other, second)
  claim if result { is_behind(@actions, other.actions, second) }

  @progress.is_no_further_than(other.progress)
}
