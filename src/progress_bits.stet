// A session's progress through a short sequence, as the bits of one word, which is quick to follow
// and to compare. Bit `done` is item `done` of the progress that the module sequence follows.
import ./action { Action }
import ./sequence { Step, has_reached, spoils }

// For each action, the attempts that it takes a step further and those that it spoils. Nothing can
// spoil the `safe` ones.
pub data Masks { advanced: List<u64>, spoiled: List<u64>, safe: u64 }

pub spec fn Masks.are_for(self, steps: [Step]) -> Bool {
  steps.size < 64
    and @advanced.size == Action.all.size
    and @spoiled.size == Action.all.size
    and every done in 0..64 { has_bit(@safe, done) == is_safe(done, steps) }
    and every action: Action {
      every done in 0..64 {
        has_bit(@advanced[Int(action)], done)
            == (done < steps.size and steps[done].action == action)
          and has_bit(@spoiled[Int(action)], done) == spoils(action, steps, done)
      }
    }
}

pub spec fn is_safe(done: Int, steps: [Step]) -> Bool {
  done == steps.size or (0 <= done < steps.size and steps[done].without.is_empty())
}

pub spec fn encodes_progress(progress: u64, steps: [Step], actions: [Action]) -> Bool {
  every done in 0..64 { has_bit(progress, done) == has_reached(done, steps, actions) }
}

pub fn Masks.of(steps: [Step]) -> Masks {
  proved require steps.size < 64
  claim result.are_for(steps)

  Masks {
    advanced: Action.all.map(
      action => bits_where(done => done < steps.size and steps[done].action == action)
    ),
    spoiled: Action.all.map(
      action => bits_where(done => 0 < done < steps.size and steps[done].without.has(action))
    ),
    safe: bits_where(
      done => done == steps.size or (done < steps.size and steps[done].without.is_empty())
    ),
  }
}

fn bits_where(is_set: fn(Size) -> Bool) -> u64 {
  claim every at in 0..64 { has_bit(result, at) == is_set(at) }

  var word: u64 = 0
  for at in 0..64 {
    word |= if is_set(at) { u64(1) <<% at } else { 0 }
  }

  word
}

pub fn Masks.advance(self, progress: u64, action: Action) -> u64 {
  proved require @advanced.size == Action.all.size and @spoiled.size == Action.all.size
  claim every done in 0..64 {
    has_bit(result, done)
      == ((has_bit(progress, done - 1) and has_bit(@advanced[Int(action)], done - 1))
        or (has_bit(progress, done) and not has_bit(@spoiled[Int(action)], done)))
  }

  ((progress & @advanced[Int(action)]) <<% 1) | (progress & ~@spoiled[Int(action)])
}

// Sets every bit below the highest one that's set.
pub fn filled_below(word: u64) -> u64 {
  claim every at in 0..64 {
    has_bit(result, at) == any higher in 0..64 { higher >= at and has_bit(word, higher) }
  }

  if word == 0 { 0 } else { u64.max_value() >> word.leading_zeros() }
}

pub fn is_subset(one: u64, other: u64) -> Bool {
  claim if result {
    every at in 0..64 {
      if has_bit(one, at) { has_bit(other, at) }
    }
  }

  (one & ~other) == 0
}
