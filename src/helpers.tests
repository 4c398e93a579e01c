// Shorthand for tests, and a slow model of matching that's written from the spec's words.
import ./action { Action }
import ./draft { Token }
import ./sequence { Step }

// Few actions, so that generated steps and sessions often overlap.
pub type FewActions = Action where Int(it) < 3
pub data FewStep { action: FewActions, without: FewActions? }

// "hsm" is mounting a horse, saving and opening the map.
pub fn played(keys: Str) -> List<Action> {
  keys.char_list().map(key => Action.from_key(key) else panic("no action has that key"))
}

// An action's key is a step, and its capital is a ban.
pub fn token_of(key: Char) -> Token {
  action = Action.from_key(key.lower_ascii()) else panic("no action has that key")
  if key == action.key { :step(action) } else { :ban(action) }
}

// "hSm" is mounting a horse and later opening the map, with no save in between.
pub fn sequence_of(keys: Str) -> List<Step> {
  var steps = List<Step>(), without = List<Action>()
  for key in keys.chars {
    match token_of(key) {
      :step(action) => steps.push(Step { action, without: replace(edit without, []) })
      :ban(action) => without.push(action)
    }
  }

  steps
}

pub fn widened(steps: [FewStep]) -> List<Step> {
  steps.map(step => Step {
    action: step.action,
    without: if step.without is some(banned) { [banned] } else { [] },
  })
}

// Tries every place for every step.
pub fn model_contains(actions: [Action], steps: [Step]) -> Bool {
  if steps.is_empty() { return true }
  for at, action in actions {
    if action == steps[0].action and goes_on(actions[at + 1..], steps[1..]) { return true }
  }

  false
}

fn goes_on(actions: [Action], steps: [Step]) -> Bool {
  if steps.is_empty() { return true }
  for at, action in actions {
    if action == steps[0].action and goes_on(actions[at + 1..], steps[1..]) { return true }
    if steps[0].without.has(action) { return false }
  }

  false
}

pub fn model_unbanned(steps: [Step]) -> List<Step> {
  steps.map(step => Step { action: step.action })
}

// Some action comes twice in a row.
pub fn has_a_double(actions: [Action]) -> Bool {
  for at in 1..actions.size {
    if actions[at - 1] == actions[at] { return true }
  }

  false
}

pub fn tokens_of(steps: [Step]) -> List<Token> {
  var tokens = List<Token>()
  for step in steps {
    for banned in step.without { tokens.push(:ban(banned)) }
    tokens.push(:step(step.action))
  }

  tokens
}

// The keys that type this sequence.
pub fn keys_of(steps: [Step]) -> Text {
  tokens_of(steps)
    .map(token => match token {
      :step(action) => "{action.key}"
      :ban(action) => "{action.key.upper_ascii()}"
    })
    .join("")
}
