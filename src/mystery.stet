// Invents a bug, and the playtests that hold the clues to it.
part mystery_proof

import random
import ./action { Action, has_no_double }
import ./noise
import ./parts { Part, is_all_but, is_near_miss, is_part }
import ./sequence { Step, are_steps_at, contains }

// With `repeats`, one action is two of the steps. `longest` is the most actions in a playtest.
pub table Level | steps: Size | bans: Size | coincidences: Size | repeats: Bool | longest: Size {
  intern        | 2           | 1          | 0                  | false         | 10
  tester        | 3           | 1          | 1                  | false         | 12
  senior        | 3           | 2          | 1                  | false         | 14
  lead          | 4           | 2          | 2                  | false         | 16
  legend        | 5           | 3          | 2                  | true          | 16
}

const crash_count = 24
const near_miss_count = 36
const stray_count = 12

// `keep_apart` needs a spare action that isn't the one that it's keeping apart. Of two different
// ones, at least one always does. Legend, which has the most roles, leaves just that many.
const fewest_spare = 2

// In the playtests, `bystander` explains the crashes just as well as `culprit`, which is the action
// of one step or ban. Only a fresh session can tell the two apart.
pub data Coincidence { part: Part, culprit: Action, bystander: Action }

pub data Playtest { tester: Text, actions: List<Action> }
pub data Mystery { hidden: List<Step>, coincidences: List<Coincidence>, playtests: List<Playtest> }

// The game crashes for the first few testers, once they're shuffled, and never for the rest.
const unlucky_count = 8

const testers: List<Text> = [
  "Amara", "Bjorn", "Chen", "Dalia", "Emeka", "Farah", "Goran", "Hana", "Ines", "Jules", "Kofi",
  "Lena", "Mateo", "Noor", "Oskar", "Priya", "Quinn", "Rosa", "Sanjay", "Tove", "Uma", "Viktor",
  "Wren", "Yusuf",
]

// Steps, bans and bystanders are dealt from one deck, so that no action has two roles. The `spare`
// actions are the ones that were left with none.
type Roles { hidden: List<Step>, coincidences: List<Coincidence>, spare: List<Action> }
  claim not @hidden.is_empty() and has_one_role_each(@hidden)
  claim are_bystanders(@coincidences, @hidden)
  claim is_deck_for(@hidden, @spare) and @spare.size >= fewest_spare

// Everything draws from `rng` in turn, so doing it in another order would deal other cases.
pub fn invent(level: Level, edit rng: random.Rng) -> Mystery {
  claim never panics
  claim terminates
  claim result.has_near_misses()
  claim result.playtests.count(each => contains(each.actions, result.hidden)) == 24
  claim result.playtests.size == 72
  claim every each in result.playtests { has_no_double(each.actions) }

  roles = Roles.deal(level, edit rng)
  var names = copy testers
  rng.shuffle(edit names)
  crashes = roles.crashes(level, names[..unlucky_count], edit rng)
  near_misses = roles.near_misses(level, names, edit rng)
  strays = roles.strays(level, names, edit rng)
  prove crashes.count(each => contains(each.actions, roles.hidden)) == crash_count
  prove near_misses.count(each => contains(each.actions, roles.hidden)) == 0
  prove strays.count(each => contains(each.actions, roles.hidden)) == 0
  var mystery = Mystery {
    hidden: roles.hidden,
    coincidences: roles.coincidences,
    playtests: crashes + near_misses + strays,
  }

  prove mystery.playtests.count(each => contains(each.actions, mystery.hidden)) == crash_count
  spec unshuffled = mystery
  rng.shuffle(edit mystery.playtests)
  proof shuffling_keeps_near_misses(unshuffled, mystery)
  mystery
}

pub spec fn Mystery.has_near_misses(self) -> Bool {
  every part: Part {
    if is_part(part, @hidden) {
      any each in @playtests { is_near_miss(each.actions, @hidden, part) }
    }
  }
}

// The wrong sequence that a coincidence makes look right.
pub fn Coincidence.rival(self, hidden: [Step]) -> List<Step> {
  proved require parts.is_within(@part, hidden.size) and @part is not :order(_)
  claim never panics
  claim result.size == hidden.size

  var rival = copy hidden
  match @part {
    :step(at) => rival[at].action = @bystander
    :ban(at, _) => rival[at].without = [@bystander]
    :order(_) => panic("an order has no action to mistake")
  }

  rival
}

fn Roles.deal(level: Level, edit rng: random.Rng) -> Roles {
  claim result.hidden.size == level.steps
  claim result.hidden.sum(step => step.without.size) <= level.bans

  var deck = shuffled_deck(edit rng)
  hidden = invent_sequence(level, edit deck, edit rng)
  coincidences = invent_coincidences(level, hidden, edit deck, edit rng)
  Roles { hidden, coincidences, spare: deck }
}

fn shuffled_deck(edit rng: random.Rng) -> List<Action> {
  claim is_deck_for([], result) and result.size == Action.all.size

  var deck = copy Action.all[..]
  rng.shuffle(edit deck)
  proof permutation_distinct(deck, Action.all, action => action)
  deck
}

fn draw(edit deck: List<Action>) -> Action {
  deck.pop() else panic("no level needs more actions than there are")
}

fn invent_sequence(level: Level, edit deck: List<Action>, edit rng: random.Rng) -> List<Step> {
  proved require is_deck_for([], deck) and deck.size == Action.all.size
  claim is_deck_for(result, deck) and deck.size >= level.coincidences + fewest_spare
  claim has_one_role_each(result) and result.size == level.steps
  claim result.sum(step => step.without.size) <= level.bans

  var steps = List<Step>()
  for count in 0..level.steps {
    invariant is_deck_for(steps, deck)
      and steps.size == count
      and deck.size + count == Action.all.size
    invariant every j in 0..count {
      every i in 0..j { steps[i].action != steps[j].action }
    }

    steps.push(Step { action: draw(edit deck) })
  }

  if level.repeats {
    // They're never neighbors, whose order couldn't matter.
    again = rng.between(2, steps.size - 1)
    steps[again].action = steps[rng.below(again - 1)].action
  }

  gaps = List.filled_by(steps.size - 1, at => at + 1)
  for count, at in rng.sample(gaps, level.bans) {
    invariant is_deck_for(steps, deck) and deck.size + level.steps + count == Action.all.size
    invariant steps.sum(step => step.without.size) == count

    steps[at].without.push(draw(edit deck))
  }

  steps
}

fn invent_coincidences(
  level: Level,
  hidden: [Step],
  edit deck: List<Action>,
  edit rng: random.Rng,
) -> List<Coincidence> {
  proved require is_deck_for(hidden, deck) and deck.size >= level.coincidences
  claim are_bystanders(result, hidden)
  claim is_deck_for(hidden, deck) and deck.size >= (old deck).size - level.coincidences

  suspects = parts.parts_of(hidden).filter_map(part => match part {
    :step(at) => some((part, hidden[at].action))
    :ban(_, banned) => some((part, banned))
    :order(_) => none
  })

  var coincidences = List<Coincidence>()
  for (part, culprit) in rng.sample(suspects, level.coincidences) {
    coincidences.push(Coincidence { part, culprit, bystander: draw(edit deck) })
  }

  coincidences
}

fn Roles.crashes(self, level: Level, names: [Text], edit rng: random.Rng) -> List<Playtest> {
  proved require not names.is_empty()
  claim result.size == crash_count
  claim every each in result {
    contains(each.actions, @hidden) and has_no_double(each.actions)
  }

  var playtests = List<Playtest>()
  for _ in 0..crash_count {
    actions = @play(level, @outline(none, edit rng), none, edit rng)
    playtests.push(Playtest { tester: names[rng.below(names.size)], actions })
  }

  playtests
}

// The parts take turns, so each gets its share.
fn Roles.near_misses(self, level: Level, names: [Text], edit rng: random.Rng) -> List<Playtest> {
  proved require not names.is_empty()
  proved require 2 * @hidden.size + @hidden.sum(step => step.without.size) <= near_miss_count
  claim result.size == near_miss_count
  claim every each in result {
    not contains(each.actions, @hidden) and has_no_double(each.actions)
  }

  claim every part: Part {
    if is_part(part, @hidden) {
      any each in result { is_near_miss(each.actions, @hidden, part) }
    }
  }

  all_parts = parts.parts_of(@hidden)
  prove all_parts.has(:step(0))
  var playtests = List<Playtest>()
  for count in 0..near_miss_count {
    // The first round gives each part a near miss, since no level has more parts than near misses.
    invariant every k in 0..min(count, all_parts.size) {
      is_near_miss(playtests[k].actions, @hidden, all_parts[k])
    }

    flaw = all_parts[count % all_parts.size]
    actions = @play(level, @outline(flaw, edit rng), flaw, edit rng)
    playtests.push(Playtest { tester: names[rng.below(names.size)], actions })
  }

  playtests
}

// These clean playtests have no outline, and just wander.
fn Roles.strays(self, level: Level, names: [Text], edit rng: random.Rng) -> List<Playtest> {
  proved require not names.is_empty()
  claim result.size == stray_count
  claim every each in result {
    not contains(each.actions, @hidden) and has_no_double(each.actions)
  }

  proof sequence.finishing_is_containing(@hidden, [])
  var playtests = List<Playtest>()
  for _ in 0..stray_count {
    actions = @play(level, [], none, edit rng)
    playtests.push(Playtest { tester: names[rng.below(names.size)], actions })
  }

  playtests
}

// The bare actions of a crash, or of a near miss that gets one part wrong.
fn Roles.outline(self, flaw: Part?, edit rng: random.Rng) -> List<Action> {
  proved require if flaw is some(part) { is_part(part, @hidden) }
  claim contains(result, @hidden) == (flaw is none) and has_no_double(result)
  claim if flaw is some(part) { has_the_rest(result, @hidden, part) }

  var beats = List<List<Action>>()
  for at, step in @hidden {
    invariant beats.size == at
      and every k in 0..at { mentioned(beats[k], @hidden) == [@hidden[k].action] }

    beats.push(@with_bystander(:step(at), step.action, edit rng))
  }

  match flaw {
    some(:step(at)) => _ = beats.remove(at)
    some(:ban(at, banned)) => beats.insert(at, @with_bystander(:ban(at, banned), banned, edit rng))
    some(:order(at)) => beats.swap(at - 1, at)
    none => {}
  }

  actions = @keep_apart(beats.flat_map(beat => beat), edit rng)
  proof beats_add_up(beats, bare_outline(@hidden, flaw), @hidden)
  proof an_outline_has_its_outcome(actions, @hidden, flaw)
  actions
}

// Dropping or moving a step can bring two of the same action together, which would give away that
// it's repeated. This puts a spare action between them, and otherwise draws nothing from `rng`.
fn Roles.keep_apart(self, actions: [Action], edit rng: random.Rng) -> List<Action> {
  claim never panics
  claim has_no_double(result) and mentioned(result, @hidden) == mentioned(actions, @hidden)

  var apart = List<Action>()
  for at, action in actions {
    invariant has_no_double(apart)
      and mentioned(apart, @hidden) == mentioned(actions[..at], @hidden)
    invariant apart.size <= 2 * at

    if apart.last() == action {
      prove @spare[0] != action or @spare[1] != action
      apart.push(rng.choice(@spare.filter(other => other != action)) else panic("two are spare"))
    }

    apart.push(action)
  }

  apart
}

fn Roles.with_bystander(self, part: Part, action: Action, edit rng: random.Rng) -> List<Action> {
  proved require mentions(@hidden, action)
  claim mentioned(result, @hidden) == [action]

  coincidence = @coincidences.first_where(each => each.part == part) else return [action]
  if rng.chance(0.5) { [action, coincidence.bystander] } else { [coincidence.bystander, action] }
}

// Fills out an outline, keeping its outcome under every explanation. A near miss also stays one
// under each, or a player who followed a bystander could find that its part doesn't matter.
fn Roles.play(
  self,
  level: Level,
  outline: [Action],
  flaw: Part?,
  edit rng: random.Rng,
) -> List<Action> {
  proved require if flaw is some(part) { is_part(part, @hidden) }
  claim never panics
  claim contains(result, @hidden) == contains(outline, @hidden)
  claim if has_no_double(outline) { has_no_double(result) }
  claim if flaw is some(part)
      and has_the_rest(outline, @hidden, part)
      and not contains(outline, @hidden) {
    is_near_miss(result, @hidden, part)
  }

  var watched = @explanations()
  if flaw is some(part) {
    watched += watched.map(steps => parts.without_part(steps, part))
  }

  noise.pad(outline, rng.between(level.longest / 2 + 1, level.longest), watched, edit rng)
}

// The hidden sequence, with every combination of bystanders in place of their culprits.
fn Roles.explanations(self) -> List<List<Step>> {
  claim never panics
  claim result.size > 0 and result[0] == @hidden
  claim every steps in result { steps.size == @hidden.size }

  var explanations: List<List<Step>> = [@hidden]
  for coincidence in @coincidences {
    explanations += explanations.map(steps => coincidence.rival(steps))
  }

  explanations
}
