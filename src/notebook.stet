// The player's rival theories, and what the sessions say of them. It's never given a case, so it
// can't cost anything or give a hint.
import ./action { Action }
import ./case { Session, disproves }
import ./sequence { Step, are_equivalent, contains, matches }
import ./theory_search

pub const capacity = 9
pub type Number = Int where 1 <= it <= capacity
const numbers: List<Number> = List.filled_by(capacity, at => at + 1)
pub data Theory { number: Number, steps: List<Step> }

// A theory may only have this many steps and bans, since the work of comparing two grows
// exponentially with their number.
pub const most_pieces = 40

pub spec fn is_short(steps: [Step]) -> Bool {
  steps.size + steps.sum(step => step.without.size) <= most_pieces
}

// Returns the index of the first session that contradicts the theory, or none if it still fits.
pub fn Theory.ruled_out_by(self, sessions: [Session]) -> Size? {
  claim (result is none) == fits(@steps, sessions)
  claim if result is some(index) {
    index < sessions.size
      and disproves(sessions[index], @steps)
      and every earlier in 0..index { not disproves(sessions[earlier], @steps) }
  }

  sessions.find_where(session => session.contradicts(@steps))
}

pub spec fn fits(steps: [Step], sessions: [Session]) -> Bool {
  every session in sessions { not disproves(session, steps) }
}

// There are rivals to choose among, and however the script ends, it would favor none of them.
pub fn cannot_tell_apart(rivals: [Theory], script: [Action]) -> Bool {
  claim result
    == (rivals.size >= 2 and every one in rivals {
      every other in rivals { contains(script, one.steps) == contains(script, other.steps) }
    })

  rivals.size >= 2
    and rivals.all(theory => matches(theory.steps, script) == matches(rivals[0].steps, script))
}

// What came of asking to keep a theory. All but the first are refusals.
pub type Keeping = kept(Number) | no_step | too_long | same_as(Number) | full

// What came of asking for a discarded theory. It had the number `was` when it was discarded.
pub type Recall = back(number: Number, was: Number) | none_discarded | full

pub type Notebook {
  slots: [List<Step>?; capacity] = [none; capacity],

  // The line of discards that aren't back yet. The first is at the front, and comes back next.
  // They're shared, since every key copies this.
  pub readonly discarded: List<Frozen<Theory>> = [],
}
  // No theory is too long to compare, whether it's kept or waiting to come back.
  claim every slot in @slots {
    if slot is some(steps) { is_short(steps) }
  }
  claim every theory in @discarded { is_short(theory.steps) }
  // Nothing else adds a discard, changes one or uses one up.
  claim every method except [discard, bring_back] { @discarded == old @discarded }

pub fn Notebook.new() -> Notebook { Notebook {} }

// Returns the steps of the theory that has this number, or none if the number is free.
pub fn Notebook.get(self, number: Number) -> List<Step>? { @slots[number - 1] }

pub fn Notebook.theories(self) -> List<Theory> {
  claim every theory in result { @get(theory.number) == theory.steps }
  claim every number: Number {
    if @get(number) is not none {
      any theory in result { theory.number == number }
    }
  }

  claim every row in 1..result.size { result[row - 1].number < result[row].number }

  var theories = List<Theory>()
  for at, slot in @slots {
    if slot is some(steps) { theories.push(Theory { number: at + 1, steps }) }
  }

  theories
}

// Returns the theories that no session has ruled out.
pub fn Notebook.fitting(self, sessions: [Session]) -> List<Theory> {
  claim every theory: Theory {
    result.has(theory) == (@get(theory.number) == theory.steps and fits(theory.steps, sessions))
  }

  claim every row in 1..result.size { result[row - 1].number < result[row].number }

  @theories().filter(theory => theory.ruled_out_by(sessions) is none)
}

// Returns the theories that fitted until the session at `index` came, and no longer do.
pub fn Notebook.first_ruled_out_by(self, sessions: [Session], index: Size) -> List<Number> {
  require index < sessions.size
  claim every number: Number {
    result.has(number)
      == (@get(number) is some(steps)
        and fits(steps, sessions[..index])
        and disproves(sessions[index], steps))
  }

  @theories().filter(theory => theory.ruled_out_by(sessions) == index).map(theory => theory.number)
}

pub fn Notebook.keep(edit self, steps: [Step]) -> Keeping {
  // A refusal gives the first reason that applies, and a new theory takes the lowest free number.
  claim (result is :no_step) == steps.is_empty()
  claim (result is :too_long) == (steps.size + steps.sum(step => step.without.size) > 40)
  claim match result {
    :no_step | :too_long => true
    :same_as(number) => (old self).has_twin(number, steps)
    :full => every number: Number {
      (old self).get(number) is not none and not (old self).has_twin(number, steps)
    }
    :kept(free) => (old self).get(free) is none and every number: Number {
      (number >= free or (old self).get(number) is not none)
        and not (old self).has_twin(number, steps)
    }
  }

  // No other theory changes.
  claim every number: Number {
    if result == :kept(number) {
      @get(number) == steps
    } else {
      @get(number) == (old self).get(number)
    }
  }

  if steps.is_empty() { return :no_step }
  if steps.sum(step => 1 + step.without.size) > most_pieces { return :too_long }
  for theory in @theories() {
    if theory_search.mean_the_same(theory.steps, steps) { return :same_as(theory.number) }
  }

  free = @slots.find_where(slot => slot is none) else return :full
  @slots[free] = copy steps
  :kept(free + 1)
}

// No possible session could tell these steps from the theory that has this number.
pub spec fn Notebook.has_twin(self, number: Number, steps: [Step]) -> Bool {
  @get(number) is some(kept) and are_equivalent(kept, steps)
}

// The theory goes to the front of the line, unless it's making room for the one that's there.
pub fn Notebook.discard(edit self, number: Number, is_making_room: Bool) {
  claim @get(number) is none
  claim every other: Number { other == number or @get(other) == (old self).get(other) }

  claim if (old self).get(number) is some(steps) {
    @has_lined_up(Theory { number, steps }, old self, at_back: is_making_room)
  } else {
    @discarded == old @discarded
  }

  steps = @slots[number - 1].take() else return
  theory = Frozen.of(Theory { number, steps })
  if is_making_room { @discarded.push(theory) } else { @discarded.insert(0, theory) }
}

// The theory waits once, just as it was, at one end of the line of earlier discards.
pub spec fn Notebook.has_lined_up(self, theory: Theory, earlier: Notebook, at_back: Bool) -> Bool {
  if at_back {
    @discarded.last()?.value == theory and @discarded[..@discarded.size - 1] == earlier.discarded
  } else {
    @discarded.first()?.value == theory and @discarded[1..] == earlier.discarded
  }
}

// Undoes the discard that's at the front of the line.
pub fn Notebook.bring_back(edit self) -> Recall {
  // It's only refused if there's no discard or no free number, and then nothing changes.
  claim (result is :none_discarded) == (old @discarded).is_empty()
  claim (result is :full)
    == (not (old @discarded).is_empty()
      and every number: Number { (old self).get(number) is not none })

  claim result is :back(_, _) or identical(self, old self)

  // That discard is used up, and its steps are back, under its old number if that's free.
  claim if result is :back(number, was) {
    (old @discarded).first() is some(next)
      and @discarded == (old @discarded)[1..]
      and @get(number) == next.steps
      and was == next.number
      and (number == was) == ((old self).get(was) is none)
  }

  // No kept theory is replaced or moved, and no other one appears.
  claim every number: Number {
    if result is :back(place, _) and place == number {
      (old self).get(number) is none
    } else {
      @get(number) == (old self).get(number)
    }
  }

  theory = @discarded.first() else return :none_discarded
  number = @place_for(theory.number) else return :full
  @slots[number - 1] = theory.steps
  recall = Recall.back(number, theory.number)
  _ = @discarded.remove(0)
  recall
}

// A theory that was kept in the meantime keeps its number, so the one that comes back gives way.
// If it can, it leaves the other discards their numbers too.
fn Notebook.place_for(self, was: Number) -> Number? {
  if @get(was) is none { return was }
  free = numbers.filter(number => @get(number) is none)
  free.first_where(number => not @discarded.any(theory => theory.number == number))
    else free.first()
}
