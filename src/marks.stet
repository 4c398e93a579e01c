// What a session's page marks in its log.
import ./action { Action }
import ./attempt { Attempt, furthest_attempt, is_furthest, is_spoiled, spoiled_attempt, unbanned }
import ./parts { Part }
import ./sequence { Step, contains }

// `at` is the index of one of the session's actions, and `step` is the index of a step.
pub data Mark { at: Size, step: Size }

// Each of the `found` actions counts as one of the `steps`. The `spoiler` is a banned action, and
// its step is the one that it kept from counting.
pub data Marks { steps: List<Step>, found: List<Mark>, spoiler: Mark? }

// Marks how far the session gets with a filter or a theory, and the ban that stops it, if one does.
pub fn Marks.furthest(take steps: List<Step>, actions: [Action]) -> Marks {
  claim result.steps == old steps and result.are_furthest(actions)

  attempt = furthest_attempt(steps, actions)
  Marks {
    steps,
    found: List.filled_by(attempt.places.size, step => Mark { at: attempt.places[step], step }),
    spoiler: spoiler_of(attempt),
  }
}

pub spec fn Marks.are_furthest(self, actions: [Action]) -> Bool {
  any attempt: Attempt {
    is_furthest(attempt, @steps, actions)
      and @found.size == attempt.places.size
      and every k in 0..@found.size { @found[k].at == attempt.places[k] and @found[k].step == k }
      and @has_spoiler_of(attempt)
  }
}

// Marks the other parts of the steps, in a session that lacks only this one. A session with two
// steps swapped may have them in the right order too, and then this also marks what spoiled that.
pub fn Marks.near_miss(take steps: List<Step>, part: Part, actions: [Action]) -> Marks {
  proved require parts.is_part(part, steps) and parts.is_near_miss(actions, steps, part)
  claim result.steps == old steps and result.are_near_miss(part, actions)

  places = sequence.locate(parts.without_part(steps, part), actions)
    else panic("a near miss has every other part")
  spoiled = if part is :order(_) { spoiled_attempt(steps, actions) } else { none }
  Marks {
    steps,
    found: List.filled_by(places.size, k => Mark {
      at: places[k],
      step: parts.original_step(k, part),
    }),
    spoiler: if spoiled is some(attempt) { spoiler_of(attempt) } else { none },
  }
}

// The steps keep the numbers that they had with the part. A spoiler is marked exactly when the part
// is an order and the session has the right order too, and it did spoil such an attempt.
pub spec fn Marks.are_near_miss(self, part: Part, actions: [Action]) -> Bool {
  every k in 0..@found.size { @found[k].step == parts.kept_step(k, part) }
    and (@spoiler is not none) == (part is :order(_) and contains(actions, unbanned(@steps)))
    and (@spoiler is none or any attempt: Attempt {
      is_spoiled(attempt, @steps, actions) and @has_spoiler_of(attempt)
    })
}

fn spoiler_of(attempt: Attempt) -> Mark? {
  Mark { at: try attempt.spoiler, step: attempt.places.size }
}

spec fn Marks.has_spoiler_of(self, attempt: Attempt) -> Bool {
  @spoiler?.at == attempt.spoiler and if @spoiler is some(mark) { mark.step == attempt.places.size }
}
