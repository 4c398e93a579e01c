// Why the few dodges that are kept can stand for every session.
part of theory_search

// The dodge's session has `done` steps of the first sequence, and its progress is accurate.
spec fn is_real(dodge: Dodge, done: Int, first: [Step], second: [Step]) -> Bool {
  has_reached(done, first, dodge.actions) and tracks_second(dodge, second)
}

spec fn tracks_second(dodge: Dodge, second: [Step]) -> Bool {
  opaque

  dodge.progress.is_of(dodge.actions, second)
}

// For each attempt in one session, the other has one as long, or a longer one that can't be
// spoiled.
spec fn is_behind(one: [Action], other: [Action], steps: [Step]) -> Bool {
  every done in 0..=steps.size {
    if has_reached(done, steps, one) {
      has_reached(done, steps, other) or is_safely_past(done, steps, other)
    }
  }
}

spec fn covers(dodges: [Dodge], actions: [Action], second: [Step]) -> Bool {
  any dodge in dodges { is_behind(dodge.actions, actions, second) }
}

spec fn covers_all(dodges: [Dodge], done: Int, first: [Step], second: [Step]) -> Bool {
  every actions: [Action] {
    if has_reached(done, first, actions) { covers(dodges, actions, second) }
  }
}

// The action is banned, or does the dodge no good, or else these cover what it leads to.
spec fn is_followed(
  dodge: Dodge,
  action: Action,
  successors: [Dodge],
  done: Int,
  first: [Step],
  second: [Step],
) -> Bool {
  opaque

  spoils(action, first, done)
    or is_behind(dodge.actions, dodge.actions + [action], second)
    or covers(successors, dodge.actions + [action], second)
}

// Whatever a kept dodge may do next is covered, by those or by one that's pending.
spec fn is_closed(
  kept: [Dodge],
  pending: [Dodge],
  done: Int,
  first: [Step],
  second: [Step],
) -> Bool {
  every dodge in kept {
    every action: Action {
      spoils(action, first, done)
        or covers(kept, dodge.actions + [action], second)
        or covers(pending, dodge.actions + [action], second)
    }
  }
}

proof fn behind_stays_behind(one: [Action], other: [Action], action: Action, steps: [Step]) {
  require is_behind(one, other, steps)
  claim is_behind(one + [action], other + [action], steps)

  prove (one + [action])[..one.size] == one and (other + [action])[..other.size] == other
}

// If the dodges cover what each of the `earlier` ones becomes after an action, they cover what any
// session that those covered becomes.
proof fn covering_goes_on(
  earlier: [Dodge],
  dodges: [Dodge],
  actions: [Action],
  action: Action,
  second: [Step],
) {
  require covers(earlier, actions, second)
  require every dodge in earlier { covers(dodges, dodge.actions + [action], second) }
  claim covers(dodges, actions + [action], second)

  prove every dodge in earlier {
    if is_behind(dodge.actions, actions, second) { covers(dodges, actions + [action], second) }
  } by {
    behind_stays_behind(dodge.actions, actions, action, second)
  }
}

proof fn the_next_step_is_covered(
  earlier: [Dodge],
  arrivals: [Dodge],
  dodges: [Dodge],
  done: Size,
  first: [Step],
  second: [Step],
) {
  require done < first.size and covers_all(earlier, done, first, second)
  require arrivals.size == earlier.size and every at in 0..earlier.size {
    arrivals[at].actions == earlier[at].actions + [first[done].action]
  }

  require every dodge in arrivals { covers(dodges, dodge.actions, second) }
  require is_closed(dodges, dodges, done + 1, first, second)
  claim covers_all(dodges, done + 1, first, second)

  // Each earlier dodge has its arrival at the same place, and the arrivals are covered.
  prove every at in 0..earlier.size { covers(dodges, arrivals[at].actions, second) }
  prove every actions: [Action] {
    if has_reached(done + 1, first, actions) { covers(dodges, actions, second) }
  } by {
    a_session_is_covered(actions, earlier, dodges, done, first, second)
  }
}

proof fn a_session_is_covered(
  actions: [Action],
  earlier: [Dodge],
  dodges: [Dodge],
  done: Size,
  first: [Step],
  second: [Step],
) {
  require done < first.size and covers_all(earlier, done, first, second)
  require every dodge in earlier { covers(dodges, dodge.actions + [first[done].action], second) }
  require is_closed(dodges, dodges, done + 1, first, second)
  require has_reached(done + 1, first, actions)
  claim covers(dodges, actions, second)

  if actions.last() is some(last) {
    before = actions[..actions.size - 1]
    if has_reached(done, first, before) and first[done].action == last {
      covering_goes_on(earlier, dodges, before, last, second)
    } else {
      a_session_is_covered(before, earlier, dodges, done, first, second)

      // The last action spoiled nothing, and the dodges are closed under such actions.
      covering_goes_on(dodges, dodges, before, last, second)
    }
  }
}

proof fn the_last_dodges_decide(dodges: [Dodge], first: [Step], second: [Step]) {
  require every dodge in dodges { has_reached(first.size, first, dodge.actions) }
  require covers_all(dodges, first.size, first, second)
  claim (every dodge in dodges { has_reached(second.size, second, dodge.actions) })
    == every actions: [Action] {
      if contains(actions, first) { contains(actions, second) }
    }

  finishing_is_always_containing(first)

  // The same goes for the second, which a dodge's last bit of progress stands for.
  finishing_is_always_containing(second)
}

proof fn finishing_is_always_containing(steps: [Step]) {
  claim every actions: [Action] {
    has_reached(steps.size, steps, actions) == contains(actions, steps)
  } by {
    sequence.finishing_is_containing(steps, actions)
  }
}

// Where `wander` has got to, and what it was asked.
spec data Search {
  kept: [Dodge],
  pending: [Dodge],
  starts: [Dodge],
  done: Size,
  first: [Step],
  second: [Step],
}

// The starts, and all that the kept dodges lead to, are covered by one that's kept or pending.
spec fn Search.has_lost_nothing(self) -> Bool {
  is_closed(@kept, @pending, @done, @first, @second) and every dodge in @starts {
    covers(@kept, dodge.actions, @second) or covers(@pending, dodge.actions, @second)
  }
}

// `rest` is what was pending, less the dodge that `wander` has taken out.
proof fn dropping_loses_nothing(search: Search, dodge: Dodge, rest: [Dodge]) {
  require search.has_lost_nothing() and is_permutation(rest + [dodge], search.pending)
  require covers(search.kept, dodge.actions, search.second)
  claim Search { ..search, pending: rest }.has_lost_nothing()
}

// What's `pending` now is that `rest`, with the dodge's successors.
proof fn keeping_loses_nothing(
  search: Search,
  dodge: Dodge,
  rest: [Dodge],
  successors: [Dodge],
  pending: [Dodge],
) {
  require search.has_lost_nothing() and is_permutation(rest + [dodge], search.pending)
  require is_permutation(pending, rest + successors)
  require every action: Action {
    is_followed(dodge, action, successors, search.done, search.first, search.second)
  }

  claim Search { ..search, kept: search.kept + [dodge], pending }.has_lost_nothing()

  permutation_has_same_items(pending, rest + successors)
  prove every other in search.pending { other == dodge or pending.has(other) }
}
