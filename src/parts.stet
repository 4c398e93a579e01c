// The parts of a sequence, and the evidence that each one matters.
import ./action { Action }
import ./attempt { unbanned }
import ./sequence { Step, contains, matches }

// Each case holds the index of a step. A ban or an order concerns that step and the one before it.
pub type Part = step(Size) | ban(Size, Action) | order(Size)

// The parts are each step, each ban between two steps, and the order of each two neighbors.
pub spec fn is_part(part: Part, steps: [Step]) -> Bool {
  match part {
    :step(at) => at < steps.size
    :ban(at, banned) => 0 < at < steps.size and steps[at].without.has(banned)
    :order(at) => 0 < at < steps.size
  }
}

// A sequence of this size has the steps that the part concerns.
pub spec fn is_within(part: Part, size: Int) -> Bool {
  match part {
    :step(at) => at < size
    :ban(at, _) | :order(at) => 0 < at < size
  }
}

pub fn parts_of(steps: [Step]) -> List<Part> {
  claim every part: Part { result.has(part) == is_part(part, steps) }
  claim result.size <= 2 * steps.size + steps.sum(step => step.without.size)

  var parts = List<Part>()
  for at, step in steps {
    invariant every part: Part { parts.has(part) == is_step_or_ban(part, steps[..at]) }
    invariant parts.size <= at + steps[..at].sum(each => each.without.size)

    if at > 0 { parts += step.without.map(banned => Part.ban(at, banned)) }
    parts.push(:step(at))
  }

  for at in 1..steps.size {
    invariant every part: Part {
      parts.has(part) == (is_part(part, steps) and if part is :order(later) { later < at })
    }

    parts.push(:order(at))
  }

  parts
}

spec fn is_step_or_ban(part: Part, steps: [Step]) -> Bool {
  part is not :order(_) and is_part(part, steps)
}

// `rest` is the sequence with just this part taken away. The bans on both sides of a missing step
// stay, and so do the bans of two steps that change places.
pub spec fn is_all_but(rest: [Step], steps: [Step], part: Part) -> Bool {
  is_part(part, steps)
    and rest.size == steps.size - (if part is :step(_) { 1 } else { 0 })
    and every k in 0..rest.size {
      rest[k].action == steps[kept_step(k, part)].action and every action: Action {
        rest[k].without.has(action) == keeps_ban(k, action, steps, part)
      }
    }
}

// Which step comes at `k` once the part is gone.
pub spec fn kept_step(k: Int, part: Part) -> Int {
  match part {
    :step(at) => if k < at { k } else { k + 1 }
    :ban(_, _) => k
    :order(at) => if k == at { k - 1 } else if k == at - 1 { k + 1 } else { k }
  }
}

// Whether this action is banned before step `k` once the part is gone.
spec fn keeps_ban(k: Int, action: Action, steps: [Step], part: Part) -> Bool {
  match part {
    :step(at) => (k <= at and bans(steps, k, action)) or (k >= at and bans(steps, k + 1, action))
    :ban(at, banned) => bans(steps, k, action) and not (k == at and action == banned)
    :order(_) => bans(steps, k, action)
  }
}

spec fn bans(steps: [Step], k: Int, action: Action) -> Bool {
  0 <= k < steps.size and steps[k].without.has(action)
}

pub fn without_part(steps: [Step], part: Part) -> List<Step> {
  proved require is_within(part, steps.size)
  claim never panics
  claim if is_part(part, steps) { is_all_but(result, steps, part) }

  var rest = copy steps
  match part {
    :step(at) => {
      removed = rest.remove(at)
      if at < rest.size { rest[at].without.extend(removed.without) }
    }
    :ban(at, banned) => rest[at].without.retain(action => action != banned)
    :order(at) => (rest[at - 1].action, rest[at].action) = (steps[at].action, steps[at - 1].action)
  }

  rest
}

// Returns which of the steps comes at `place` once the part is gone.
pub fn original_step(place: Size, part: Part) -> Int {
  claim result == kept_step(place, part)

  match part {
    :step(at) if place >= at => place + 1
    :order(at) if place == at => at - 1
    :order(at) if place == at - 1 => at
    else => place
  }
}

// A session shows that a part matters if it has everything else, and still lacks the sequence.
pub spec fn is_near_miss(actions: [Action], steps: [Step], part: Part) -> Bool {
  not contains(actions, steps)
    and any rest: [Step] { is_all_but(rest, steps, part) and contains(actions, rest) }
}

pub fn shows_it_matters(actions: [Action], steps: [Step], part: Part) -> Bool {
  proved require is_part(part, steps)
  claim result == is_near_miss(actions, steps, part)

  matches(without_part(steps, part), actions) and not matches(steps, actions)
}

// The part is a step, and yet the session has every step in order, so it was a ban that saved it.
// Such a session can still be a near miss, since a first or last step takes its ban away with it.
pub spec fn is_misleading(actions: [Action], steps: [Step], part: Part) -> Bool {
  part is :step(_) and contains(actions, steps.map(step => Step { action: step.action }))
}

pub fn misleads(actions: [Action], steps: [Step], part: Part) -> Bool {
  claim result == is_misleading(actions, steps, part)

  part is :step(_) and matches(unbanned(steps), actions)
}

// The debrief never blames a ban that the session kept: wherever the other parts are found in its
// near miss, the banned action comes between the ban's two steps.
pub proof fn a_near_miss_breaks_its_ban(
  actions: [Action],
  steps: [Step],
  at: Size,
  banned: Action,
  rest: [Step],
  places: [Int],
) {
  require is_near_miss(actions, steps, :ban(at, banned))
    and is_all_but(rest, steps, :ban(at, banned))
  require places.size == rest.size and sequence.are_steps_at(places, actions, rest)
  claim any between in places[at - 1] + 1..places[at] { actions[between] == banned }

  prove not sequence.are_steps_at(places, actions, steps)
}
