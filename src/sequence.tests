import ./helpers { FewActions, FewStep, model_contains, played, sequence_of, widened }

fn has(session: Str, steps: Str) -> Bool { matches(sequence_of(steps), played(session)) }

test "steps have to come in order, with anything in between" {
  expect has("hm", "hm") and has("fhggmt", "hm")
  expect not has("mh", "hm") and not has("h", "hm") and not has("", "h")
}

test "every session contains the empty sequence" { expect has("", "") and has("hm", "") }

test "one action can't be two steps" { expect not has("b", "bb") and has("bgb", "bb") }

test "a ban only counts between its two steps" {
  expect has("shms", "hSm") and has("hmsb", "hSmb")
  expect not has("hsm", "hSm") and not has("hgm", "hSGm")
}

test "a spoiled attempt doesn't rule out a later one, or an earlier one" {
  expect has("hshm", "hSm") and has("hmsmb", "hSmb")
  expect not has("hmgsmb", "hSmGb")
}

test "a step isn't between itself and its neighbor" { expect has("hhmm", "hHMm") }

test "matching agrees with trying every place" (steps: List<FewStep>, actions: List<FewActions>) {
  sequence = widened(steps.first_items(4))
  session: List<Action> = actions.first_items(30).map(action => action)
  expect matches(sequence, session) == model_contains(session, sequence)
}

test "the places of a match skip a spoiled attempt" {
  expect locate(sequence_of("hSmb"), played("hmsmb")) is some([0, 1, 4])
}

test "the places of a match hold its steps, with no ban between them" (
  steps: List<FewStep>,
  actions: List<FewActions>,
) {
  sequence = widened(steps.first_items(4))
  session: List<Action> = actions.first_items(30).map(action => action)
  found = locate(sequence, session)
  expect (found is not none) == model_contains(session, sequence)
  places = found else return
  expect places.map(place => session[place]) == sequence.map(step => step.action)
  for k in 1..places.size {
    expect places[k - 1] < places[k]
    expect not session[places[k - 1] + 1..places[k]].any(action => sequence[k].without.has(action))
  }
}
