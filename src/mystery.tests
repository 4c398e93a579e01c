import ./helpers { has_a_double, model_contains }
import ./report_search

fn invented(level: Level, seed: Int) -> Mystery {
  var rng = random.new(seed)
  invent(level, edit rng)
}

fn Mystery.crashes(self) -> List<Playtest> {
  @playtests.filter(playtest => model_contains(playtest.actions, @hidden))
}

test "a mystery is as large as its level says" {
  level = each(Level.all)
  mystery = invented(level, each(0..10))
  expect mystery.hidden.size == level.steps and mystery.hidden[0].without.is_empty()
  expect mystery.hidden.sum(step => step.without.size) == level.bans
  expect Set.of(mystery.hidden.map(step => step.action)).size
    == level.steps - (if level.repeats { 1 } else { 0 })
  expect mystery.coincidences.size == level.coincidences
  expect mystery.playtests.size == 72 and mystery.crashes().size == 24
  expect mystery.playtests.all(
    playtest => level.longest / 2 < playtest.actions.size <= level.longest
  )
}

test "every part has a clean playtest with everything but that part" (level: Level, seed: u32) {
  mystery = invented(level, seed)
  clean = mystery.playtests.filter(playtest => not model_contains(playtest.actions, mystery.hidden))
  for part in parts.parts_of(mystery.hidden) {
    rest = parts.without_part(mystery.hidden, part)
    expect clean.any(playtest => model_contains(playtest.actions, rest))
  }
}

test "a coincidence fits every playtest, and is wrong" (level: Level, seed: u32) {
  mystery = invented(level, seed)
  for coincidence in mystery.coincidences {
    rival = coincidence.rival(mystery.hidden)
    expect mystery.playtests.filter(each => model_contains(each.actions, rival))
      == mystery.crashes()
    expect report_search.find_disagreement(rival, mystery.hidden) is not none
  }
}

// Only legend's outlines ever need a spare action, and generated seeds try few of its cases.
test "keeping a repeated action apart leaves legend's sizes and coincidences as they should be" {
  mystery = invented(:legend, each(1..=100))
  for playtest in mystery.playtests {
    expect not has_a_double(playtest.actions) and 8 < playtest.actions.size <= 16
    for coincidence in mystery.coincidences {
      expect model_contains(playtest.actions, coincidence.rival(mystery.hidden))
        == model_contains(playtest.actions, mystery.hidden)
    }
  }
}

test "the game never crashes for most testers" {
  unlucky = Set.of(invented(each(Level.all), 1).crashes().map(playtest => playtest.tester))
  expect 2 <= unlucky.size <= 8
}

test "a seed always gives the same mystery, and another seed gives another" {
  expect invented(:lead, 7) == invented(:lead, 7) and invented(:lead, 7) != invented(:lead, 8)
}
