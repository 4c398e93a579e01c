// A filter or a test script as the player types it: a line of tokens, with a cursor.
import ./action { Action }
import ./sequence { Step }

pub type Token = step(Action) | ban(Action)

pub type Draft { pub readonly tokens: List<Token> = [], pub readonly cursor: Size = 0 }
  claim @cursor <= @tokens.size

pub fn Draft.new(take tokens: List<Token> = []) -> Draft {
  claim result.tokens == old tokens and result.cursor == result.tokens.size

  Draft { cursor: tokens.size, tokens }
}

// The line that spells these steps, with the cursor at its end.
pub fn Draft.spelling(steps: [Step]) -> Draft {
  claim if steps.first() is some(first) and first.without.is_empty() {
    spells(result.tokens, steps)
  }

  claim result.cursor == result.tokens.size

  var tokens = List<Token>()
  for done, step in steps {
    invariant typed_actions(tokens) == steps[..done].map(each => each.action)
    invariant every k: Int {
      every action: Action {
        has_ban(tokens, k, action) == (0 <= k < done and steps[k].without.has(action))
      }
    }

    for at, banned in step.without {
      invariant typed_actions(tokens) == steps[..done].map(each => each.action)
      invariant every k: Int {
        every action: Action {
          has_ban(tokens, k, action)
            == if 0 <= k < done {
              steps[k].without.has(action)
            } else {
              k == done and step.without[..at].has(action)
            }
        }
      }

      proof adding_a_token(tokens, :ban(banned))
      tokens.push(:ban(banned))
    }

    tokens.push(:step(step.action))
  }

  Draft.new(tokens)
}

pub fn Draft.insert(edit self, token: Token) {
  claim @tokens == old @tokens[..@cursor] + [token] + old @tokens[@cursor..]
  claim @cursor == old @cursor + 1

  @tokens.insert(@cursor, token)
  @cursor += 1
}

pub fn Draft.backspace(edit self) {
  claim @cursor == max(old @cursor - 1, 0)
  claim @tokens == (old @tokens)[..@cursor] + old @tokens[@cursor..]

  if @cursor > 0 {
    @cursor -= 1
    @delete()
  }
}

pub fn Draft.delete(edit self) {
  claim @cursor == old @cursor
  claim @tokens
    == if @cursor < old @tokens.size { (old @tokens).without(@cursor) } else { old @tokens }

  if @cursor < @tokens.size { _ = @tokens.remove(@cursor) }
}

pub fn Draft.move_left(edit self) {
  claim @tokens == old @tokens and @cursor == max(old @cursor - 1, 0)

  if @cursor > 0 { @cursor -= 1 }
}

pub fn Draft.move_right(edit self) {
  claim @tokens == old @tokens and @cursor == min(old @cursor + 1, @tokens.size)

  if @cursor < @tokens.size { @cursor += 1 }
}

// A ban does nothing until it has a step on each side.
pub fn Draft.is_dangling(self, at: Size) -> Bool {
  require at < @tokens.size
  claim result
    == (@tokens[at] is :ban(_) and not 0 < step_count(@tokens[..at]) < step_count(@tokens))

  @tokens[at] is :ban(_)
    and (step_actions(@tokens[..at]).is_empty() or step_actions(@tokens[at..]).is_empty())
}

// The steps are the ones that were typed, in order, and each has just the bans that were typed
// between it and the step before.
pub spec fn spells(tokens: [Token], steps: [Step]) -> Bool {
  steps.map(step => step.action) == typed_actions(tokens) and every k in 0..steps.size {
    every action: Action {
      steps[k].without.has(action) == (k > 0 and has_ban(tokens, k, action))
    }
  }
}

// The actions that were typed as steps.
pub spec fn typed_actions(tokens: [Token]) -> [Action] {
  claim result.size == step_count(tokens)

  last = tokens.last() else return []
  before = typed_actions(tokens[..tokens.size - 1])
  if last is :step(action) { before + [action] } else { before }
}

pub spec fn step_count(tokens: [Token]) -> Int { tokens.count(token => token is :step(_)) }

// This action is banned at a place that has just `steps_before` steps to its left.
spec fn has_ban(tokens: [Token], steps_before: Int, action: Action) -> Bool {
  any at in 0..tokens.size {
    tokens[at] == :ban(action) and step_count(tokens[..at]) == steps_before
  }
}

proof fn adding_a_token(tokens: [Token], token: Token) {
  claim every k: Int {
    every action: Action {
      has_ban(tokens + [token], k, action)
        == (has_ban(tokens, k, action) or (token == :ban(action) and k == step_count(tokens)))
    }
  }
}

pub fn Draft.steps(self) -> List<Step> {
  claim spells(@tokens, result)

  var steps = List<Step>(), without = List<Action>()
  for at, token in @tokens {
    invariant spells(@tokens[..at], steps)
    invariant every action: Action {
      without.has(action) == (steps.size > 0 and has_ban(@tokens[..at], steps.size, action))
    }

    match token {
      :step(action) => steps.push(Step { action, without: replace(edit without, []) })
      :ban(action) => if not steps.is_empty() { _ = without.push_unique(action) }
    }
  }

  steps
}

// The plainest session that contains the draft's sequence.
pub fn Draft.actions(self) -> List<Action> {
  claim result == typed_actions(@tokens)

  step_actions(@tokens)
}

fn step_actions(tokens: [Token]) -> List<Action> {
  claim result == typed_actions(tokens)

  tokens.filter_map(token => if token is :step(action) { some(action) } else { none })
}
