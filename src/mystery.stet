// Invents a bug, and the playtests that hold the clues to it.
import random
import ./action { Action }
import ./noise
import ./parts { Part }
import ./sequence { Step }

// With `repeats`, one action is two of the steps. `longest` is the most actions in a playtest.
pub table Level | steps: Size | bans: Size | coincidences: Size | repeats: Bool | longest: Size {
  intern        | 2           | 1          | 0                  | false         | 10
  tester        | 3           | 1          | 1                  | false         | 12
  senior        | 3           | 2          | 1                  | false         | 14
  lead          | 4           | 2          | 2                  | false         | 16
  legend        | 5           | 3          | 2                  | true          | 16
}

const crash_count = 24
const near_miss_count = 36
const stray_count = 12

// In the playtests, `bystander` explains the crashes just as well as `culprit`, which is the action
// of one step or ban. Only a fresh session can tell the two apart.
pub data Coincidence { part: Part, culprit: Action, bystander: Action }

pub data Playtest { tester: Text, actions: List<Action> }
pub data Mystery { hidden: List<Step>, coincidences: List<Coincidence>, playtests: List<Playtest> }

// The game crashes for the first few testers, once they're shuffled, and never for the rest.
const unlucky_count = 8

const testers: List<Text> = [
  "Amara", "Bjorn", "Chen", "Dalia", "Emeka", "Farah", "Goran", "Hana", "Ines", "Jules", "Kofi",
  "Lena", "Mateo", "Noor", "Oskar", "Priya", "Quinn", "Rosa", "Sanjay", "Tove", "Uma", "Viktor",
  "Wren", "Yusuf",
]

pub fn invent(level: Level, edit rng: random.Rng) -> Mystery {
  // Steps, bans and bystanders draw from one deck, so that no action has two roles.
  var deck = copy Action.all[..]
  rng.shuffle(edit deck)
  hidden = invent_sequence(level, edit deck, edit rng)
  coincidences = invent_coincidences(level, hidden, edit deck, edit rng)
  var mystery = Mystery { hidden, coincidences, playtests: [] }

  var names = copy testers
  rng.shuffle(edit names)
  for _ in 0..crash_count {
    actions = mystery.play(level, mystery.outline(none, edit rng), none, edit rng)
    mystery.playtests.push(Playtest { tester: names[rng.below(unlucky_count)], actions })
  }

  // Each part gets its share of the near misses. The strays just wander.
  all_parts = parts.parts_of(hidden)
  for count in 0..near_miss_count + stray_count {
    actions = if count < near_miss_count {
      flaw = all_parts[count % all_parts.size]
      mystery.play(level, mystery.outline(flaw, edit rng), flaw, edit rng)
    } else {
      mystery.play(level, [], none, edit rng)
    }

    mystery.playtests.push(Playtest { tester: names[rng.below(names.size)], actions })
  }

  rng.shuffle(edit mystery.playtests)
  mystery
}

// The wrong sequence that a coincidence makes look right.
pub fn Coincidence.rival(self, hidden: [Step]) -> List<Step> {
  var rival = copy hidden
  match @part {
    :step(at) => rival[at].action = @bystander
    :ban(at, _) => rival[at].without = [@bystander]
    :order(_) => panic("an order has no action to mistake")
  }

  rival
}

fn draw(edit deck: List<Action>) -> Action {
  deck.pop() else panic("no level needs more actions than there are")
}

fn invent_sequence(level: Level, edit deck: List<Action>, edit rng: random.Rng) -> List<Step> {
  var steps = List<Step>()
  for _ in 0..level.steps { steps.push(Step { action: draw(edit deck) }) }
  if level.repeats {
    // They're never neighbors, whose order couldn't matter.
    again = rng.between(2, steps.size - 1)
    steps[again].action = steps[rng.below(again - 1)].action
  }

  gaps = List.filled_by(steps.size - 1, at => at + 1)
  for at in rng.sample(gaps, level.bans) { steps[at].without.push(draw(edit deck)) }
  steps
}

fn invent_coincidences(
  level: Level,
  hidden: [Step],
  edit deck: List<Action>,
  edit rng: random.Rng,
) -> List<Coincidence> {
  suspects = parts.parts_of(hidden).filter_map(part => match part {
    :step(at) => some((part, hidden[at].action))
    :ban(_, banned) => some((part, banned))
    :order(_) => none
  })

  var coincidences = List<Coincidence>()
  for (part, culprit) in rng.sample(suspects, level.coincidences) {
    coincidences.push(Coincidence { part, culprit, bystander: draw(edit deck) })
  }

  coincidences
}

// The bare actions of a crash, or of a near miss that gets one part wrong.
fn Mystery.outline(self, flaw: Part?, edit rng: random.Rng) -> List<Action> {
  var beats = List<List<Action>>()
  for at, step in @hidden {
    beats.push(@with_bystander(:step(at), step.action, edit rng))
  }

  match flaw {
    some(:step(at)) => _ = beats.remove(at)
    some(:ban(at, banned)) => beats.insert(at, @with_bystander(:ban(at, banned), banned, edit rng))
    some(:order(at)) => beats.swap(at - 1, at)
    none => {}
  }

  beats.flat_map(beat => beat)
}

fn Mystery.with_bystander(self, part: Part, action: Action, edit rng: random.Rng) -> List<Action> {
  coincidence = @coincidences.first_where(each => each.part == part) else return [action]
  if rng.chance(0.5) { [action, coincidence.bystander] } else { [coincidence.bystander, action] }
}

// Fills out an outline, keeping its outcome under every explanation. A near miss also stays one
// under each, or a player who followed a bystander could find that its part doesn't matter.
fn Mystery.play(
  self,
  level: Level,
  outline: [Action],
  flaw: Part?,
  edit rng: random.Rng,
) -> List<Action> {
  var watched = @explanations()
  if flaw is some(part) {
    watched += watched.map(steps => parts.without_part(steps, part))
  }

  noise.pad(outline, rng.between(level.longest / 2 + 1, level.longest), watched, edit rng)
}

// The hidden sequence, with every combination of bystanders in place of their culprits.
fn Mystery.explanations(self) -> List<List<Step>> {
  var explanations: List<List<Step>> = [@hidden]
  for coincidence in @coincidences {
    explanations += explanations.map(steps => coincidence.rival(steps))
  }

  explanations
}
