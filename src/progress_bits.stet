// A session's progress through a short sequence, as the bits of one word, which is quick to follow
// and to compare.
import ./action { Action }
import ./sequence { Step, has_reached, spoils }

// For each action, the attempts that it takes a step further and those that it spoils. Nothing can
// spoil the `safe` ones.
pub data Masks { advanced: List<u64>, spoiled: List<u64>, safe: u64 }

pub spec fn Masks.are_for(self, steps: [Step]) -> Bool {
  steps.size < 64
    and @advanced.size == Action.all.size
    and @spoiled.size == Action.all.size
    and every done in 0..64 { has_bit(@safe, done) == is_safe(done, steps) }
    and every action: Action {
      every done in 0..64 {
        has_bit(@advanced[Int(action)], done)
            == (done < steps.size and steps[done].action == action)
          and has_bit(@spoiled[Int(action)], done) == spoils(action, steps, done)
      }
    }
}

spec fn is_safe(done: Int, steps: [Step]) -> Bool {
  done == steps.size or (0 <= done < steps.size and steps[done].without.is_empty())
}

pub fn Masks.of(steps: [Step]) -> Masks {
  proved require steps.size < 64
  claim result.are_for(steps)

  Masks {
    advanced: Action.all.map(
      action => bits_where(done => done < steps.size and steps[done].action == action)
    ),
    spoiled: Action.all.map(
      action => bits_where(done => 0 < done < steps.size and steps[done].without.has(action))
    ),
    safe: bits_where(
      done => done == steps.size or (done < steps.size and steps[done].without.is_empty())
    ),
  }
}

fn bits_where(is_set: fn(Size) -> Bool) -> u64 {
  claim every at in 0..64 { has_bit(result, at) == is_set(at) }

  var word: u64 = 0
  for at in 0..64 {
    word |= if is_set(at) { u64(1) <<% at } else { 0 }
  }

  word
}

fn Masks.advance(self, progress: u64, action: Action) -> u64 {
  proved require @advanced.size == Action.all.size and @spoiled.size == Action.all.size
  claim every done in 0..64 {
    has_bit(result, done)
      == ((has_bit(progress, done - 1) and has_bit(@advanced[Int(action)], done - 1))
        or (has_bit(progress, done) and not has_bit(@spoiled[Int(action)], done)))
  }

  ((progress & @advanced[Int(action)]) <<% 1) | (progress & ~@spoiled[Int(action)])
}

// Bit `done` of `attempts` is item `done` of the progress that the module sequence follows. An
// attempt that nothing can spoil is worth all the shorter ones, so `reach` has those added.
pub type Progress { attempts: u64, reach: u64 }

// This is the progress that the session really makes.
pub spec fn Progress.is_of(self, actions: [Action], steps: [Step]) -> Bool {
  steps.size < 64
    and every done in 0..64 {
      has_bit(@attempts, done) == has_reached(done, steps, actions)
    }
    and every done in 0..64 {
      has_bit(@reach, done)
        == (has_reached(done, steps, actions) or is_safely_past(done, steps, actions))
    }
}

pub spec fn is_safely_past(done: Int, steps: [Step], actions: [Action]) -> Bool {
  any later in 0..=steps.size {
    later > done and has_reached(later, steps, actions) and is_safe(later, steps)
  }
}

// Before any action, there's just the attempt that has no steps yet.
pub fn Progress.start() -> Progress { Progress { attempts: 1, reach: 1 } }

pub fn Progress.after(self, action: Action, masks: Masks) -> Progress {
  proved require masks.advanced.size == Action.all.size and masks.spoiled.size == Action.all.size

  attempts = masks.advance(@attempts, action)
  Progress { attempts, reach: attempts | filled_below(attempts & masks.safe) }
}

pub proof fn an_action_is_followed(
  progress: Progress,
  actions: [Action],
  action: Action,
  steps: [Step],
  masks: Masks,
) {
  require masks.are_for(steps) and progress.is_of(actions, steps)

  spec next = progress.after(action, masks)
  claim next.is_of(actions + [action], steps)

  // The attempts come first, since the reach follows from them.
  prove every done in 0..64 {
    has_bit(next.attempts, done) == has_reached(done, steps, actions + [action])
  }
}

pub fn Progress.has_finished(self, steps: [Step]) -> Bool {
  proved require steps.size < 64

  ((@attempts >> steps.size) & 1) == 1
}

// This is only true if the other has got at least as far in every way.
pub fn Progress.is_no_further_than(self, other: Progress) -> Bool { is_subset(@reach, other.reach) }

// Orders any two. If one has got further in every way, it comes later.
pub fn Progress.comes_before(self, other: Progress) -> Bool { @reach < other.reach }

// Sets every bit below the highest one that's set.
fn filled_below(word: u64) -> u64 {
  claim every at in 0..64 {
    has_bit(result, at) == any higher in 0..64 { higher >= at and has_bit(word, higher) }
  }

  if word == 0 { 0 } else { u64.max_value() >> word.leading_zeros() }
}

fn is_subset(one: u64, other: u64) -> Bool {
  claim if result {
    every at in 0..64 {
      if has_bit(one, at) { has_bit(other, at) }
    }
  }

  (one & ~other) == 0
}
