// The parts of a sequence, and the evidence that each one matters.
import ./action { Action }
import ./sequence { Step, contains, matches }

// Each case holds the index of a step. A ban or an order concerns that step and the one before it.
pub type Part = step(Size) | ban(Size, Action) | order(Size)

pub fn parts_of(steps: [Step]) -> List<Part> {
  var parts = List<Part>()
  for at, step in steps {
    if at > 0 {
      for banned in step.without { parts.push(:ban(at, banned)) }
    }

    parts.push(:step(at))
  }

  for at in 1..steps.size { parts.push(:order(at)) }
  parts
}

// Returns the sequence with just this part taken away. The bans on both sides of a missing step
// stay, and so do the bans of two steps that change places.
pub fn without_part(steps: [Step], part: Part) -> List<Step> {
  var rest = copy steps
  match part {
    :step(at) => {
      removed = rest.remove(at)
      if at < rest.size { rest[at].without.extend(removed.without) }
    }
    :ban(at, banned) => rest[at].without.retain(action => action != banned)
    :order(at) => (rest[at - 1].action, rest[at].action) = (steps[at].action, steps[at - 1].action)
  }

  rest
}

// A session shows that a part matters if it has everything else, and still lacks the sequence.
pub fn shows_it_matters(actions: [Action], steps: [Step], part: Part) -> Bool {
  claim result == (contains(actions, without_part(steps, part)) and not contains(actions, steps))

  matches(without_part(steps, part), actions) and not matches(steps, actions)
}
