import ./helpers { FewActions, FewStep, played, sequence_of, widened }

fn attempt_at(steps: Str, session: Str) -> Attempt {
  furthest_attempt(sequence_of(steps), played(session))
}

test "a match has all the steps, and no spoiler" {
  expect attempt_at("hSm", "hshm") == Attempt { places: [2, 3] }
  expect attempt_at("", "hm") == Attempt { places: [] }
}

test "a step that never comes or never follows has no spoiler" {
  expect attempt_at("hSm", each("", "sm")) == Attempt { places: [] }
  expect attempt_at("hSm", "mhs") == Attempt { places: [1] }
}

test "the spoiler is the first banned action after the attempt" {
  expect attempt_at("hSGmb", "shbgsmb") == Attempt { places: [1], spoiler: 3 }
}

test "an attempt that the next step follows is chosen over a later one" {
  expect attempt_at("hSm", "hsmh") == Attempt { places: [0], spoiler: 1 }
}

test "a step isn't its own spoiler" {
  expect attempt_at("hHSh", "hsh") == Attempt { places: [0], spoiler: 1 }
}

fn spoiled_in(steps: Str, session: Str) -> Attempt? {
  spoiled_attempt(sequence_of(steps), played(session))
}

test "a spoiled attempt has all the steps in order, even if another gets further" {
  expect attempt_at("hSmb", "hsmbhm") == Attempt { places: [4, 5] }
  expect spoiled_in("hSmb", "hsmbhm") == Attempt { places: [0], spoiler: 1 }
  expect spoiled_in("hSmGb", "hmghsmb") == Attempt { places: [0, 1], spoiler: 2 }
  expect spoiled_in("hSmb", each("hsmhmb", "hsbm", "")) is none
}

// Every way for the session to have the first `count` steps.
fn model_attempts(count: Size, steps: [Step], actions: [Action]) -> List<List<Size>> {
  if count == 0 { return [[]] }
  step = steps[count - 1]
  var longer = List<List<Size>>()
  for places in model_attempts(count - 1, steps, actions) {
    for at in (places.last() else -1) + 1..actions.size {
      if actions[at] == step.action { longer.push(places + [at]) }
      if count > 1 and step.without.has(actions[at]) { break }
    }
  }

  longer
}

test "the attempt agrees with trying every place" (few: List<FewStep>, keys: List<FewActions>) {
  steps = widened(few.first_items(5))
  actions: List<Action> = keys.first_items(12).map(action => action)
  Attempt { places, spoiler } = furthest_attempt(steps, actions)
  longest = model_attempts(places.size, steps, actions)
  expect longest.has(places)
  next = steps.get(places.size) else {
    expect spoiler is none
    return
  }

  expect model_attempts(places.size + 1, steps, actions).is_empty()
  followed = longest.filter(each => actions[(each.last() else -1) + 1..].has(next.action))
  expect (spoiler is none) == followed.is_empty()
  if spoiler is some(at) {
    after = places[places.size - 1] + 1
    expect followed.has(places) and next.without.has(actions[at])
    expect not actions[after..at].any(action => next.without.has(action))
  }
}
