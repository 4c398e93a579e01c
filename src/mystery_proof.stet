// Why each outline has the outcome that it's meant to have.
part of mystery

spec fn is_step(action: Action, steps: [Step]) -> Bool {
  any step in steps { step.action == action }
}

spec fn is_banned(action: Action, steps: [Step]) -> Bool {
  any step in steps { step.without.has(action) }
}

spec fn mentions(steps: [Step], action: Action) -> Bool {
  is_step(action, steps) or is_banned(action, steps)
}

// No action is both a step and a ban, and no step repeats its neighbor.
spec fn has_one_role_each(steps: [Step]) -> Bool {
  every step in steps { not is_banned(step.action, steps) }
    and every at in 1..steps.size { steps[at - 1].action != steps[at].action }
}

// The deck has no action twice, and none that the steps have used.
spec fn is_deck_for(steps: [Step], deck: [Action]) -> Bool {
  every action in deck { not mentions(steps, action) } and every j in 0..deck.size {
    every i in 0..j { deck[i] != deck[j] }
  }
}

spec fn are_bystanders(coincidences: [Coincidence], hidden: [Step]) -> Bool {
  every each in coincidences {
    is_part(each.part, hidden)
      and each.part is not :order(_)
      and not mentions(hidden, each.bystander)
  }
}

spec fn mentioned(actions: [Action], steps: [Step]) -> [Action] {
  actions.filter(action => mentions(steps, action))
}

spec fn has_the_rest(actions: [Action], steps: [Step], part: Part) -> Bool {
  every rest: [Step] {
    if is_all_but(rest, steps, part) { contains(actions, rest) }
  }
}

// An outline without its bystanders.
spec fn bare_outline(steps: [Step], flaw: Part?) -> [Action] {
  actions = steps.map(step => step.action)
  part = flaw else return actions
  if not is_part(part, steps) { return actions }
  match part {
    :step(at) => actions.without(at)
    :ban(at, banned) => actions[..at] + [banned] + actions[at..]
    :order(at) => actions.with_item_at(at - 1, actions[at]).with_item_at(at, actions[at - 1])
  }
}

proof fn beats_add_up(beats: [List<Action>], bare: [Action], steps: [Step]) {
  require beats.size == bare.size
  require every k in 0..beats.size { mentioned(beats[k], steps) == [bare[k]] }
  claim mentioned(beats.flat_map(beat => beat), steps) == bare

  if beats.size > 0 {
    beats_add_up(beats[..beats.size - 1], bare[..bare.size - 1], steps)
  }
}

proof fn bystanders_change_no_progress(
  done: Int,
  actions: [Action],
  steps: [Step],
  hidden: [Step],
) {
  require every action: Action {
    if mentions(steps, action) { mentions(hidden, action) }
  }

  claim sequence.has_reached(done, steps, actions)
    == sequence.has_reached(done, steps, mentioned(actions, hidden))

  if actions.size > 0 and done > 0 {
    bystanders_change_no_progress(done, actions[..actions.size - 1], steps, hidden)
    bystanders_change_no_progress(done - 1, actions[..actions.size - 1], steps, hidden)
  }
}

proof fn bystanders_change_nothing(actions: [Action], steps: [Step], hidden: [Step]) {
  require every action: Action {
    if mentions(steps, action) { mentions(hidden, action) }
  }

  claim contains(actions, steps) == contains(mentioned(actions, hidden), steps)

  bystanders_change_no_progress(steps.size, actions, steps, hidden)
  sequence.finishing_is_containing(steps, actions)
}

// Each step needs a place of its own, which leaves it little room to move.
proof fn places_are_spread(places: [Int], actions: [Action], steps: [Step]) {
  require are_steps_at(places, actions, steps)
  claim every k in 0..places.size { k <= places[k] <= k + actions.size - places.size }

  if places.size > 0 {
    places_are_spread(places[..places.size - 1], actions[..places[places.size - 1]], steps)
  }
}

proof fn a_flawed_outline_is_clean(places: [Int], steps: [Step], part: Part) {
  require has_one_role_each(steps) and is_part(part, steps) and places.size == steps.size
  claim not are_steps_at(places, bare_outline(steps, part), steps)

  if are_steps_at(places, bare_outline(steps, part), steps) {
    places_are_spread(places, bare_outline(steps, part), steps)

    // The steps would have to be on either side of the banned action.
    if part is :ban(at, _) { prove places[at - 1] == at - 1 and places[at] == at + 1 }

    // After a swap, the later step would have to be where the earlier one's action now is.
    if part is :order(at) { prove places[at] == at }
  }
}

proof fn a_flawed_outline_has_the_rest(rest: [Step], steps: [Step], part: Part) {
  require is_all_but(rest, steps, part)
  claim contains(bare_outline(steps, part), rest)

  if part is :ban(at, _) {
    prove are_steps_at(
      range_list(0, at) + range_list(at + 1, rest.size + 1),
      bare_outline(steps, part),
      rest,
    )
  } else {
    prove are_steps_at(range_list(0, rest.size), bare_outline(steps, part), rest)
  }
}

proof fn an_outline_has_its_outcome(actions: [Action], steps: [Step], flaw: Part?) {
  require has_one_role_each(steps) and mentioned(actions, steps) == bare_outline(steps, flaw)
  require if flaw is some(part) { is_part(part, steps) }
  claim contains(actions, steps) == (flaw is none)
  claim if flaw is some(part) { has_the_rest(actions, steps, part) }

  bystanders_change_nothing(actions, steps, steps)
  if flaw is some(part) {
    prove every places: [Int] {
      if places.size == steps.size { not are_steps_at(places, bare_outline(steps, part), steps) }
    } by {
      a_flawed_outline_is_clean(places, steps, part)
    }

    prove every rest: [Step] {
      if is_all_but(rest, steps, part) { contains(actions, rest) }
    } by {
      a_flawed_outline_has_the_rest(rest, steps, part)
      bystanders_change_nothing(actions, rest, steps)
    }
  } else {
    prove are_steps_at(range_list(0, steps.size), bare_outline(steps, none), steps)
  }
}

proof fn shuffling_keeps_near_misses(before: Mystery, after: Mystery) {
  require before.has_near_misses() and identical(before.hidden, after.hidden)
  require every x in before.playtests {
    any y in after.playtests { identical(x, y) }
  }

  claim after.has_near_misses()
}
