// A filter or a test script as the player types it: a line of tokens, with a cursor.
import ./action { Action }
import ./sequence { Step }

pub type Token = step(Action) | ban(Action)

pub type Draft { pub readonly tokens: List<Token> = [], pub readonly cursor: Size = 0 }
  claim @cursor <= @tokens.size

pub fn Draft.new(take tokens: List<Token> = []) -> Draft { Draft { cursor: tokens.size, tokens } }

pub fn Draft.insert(edit self, token: Token) {
  @tokens.insert(@cursor, token)
  @cursor += 1
}

pub fn Draft.backspace(edit self) {
  if @cursor > 0 {
    @cursor -= 1
    @delete()
  }
}

pub fn Draft.delete(edit self) {
  if @cursor < @tokens.size { _ = @tokens.remove(@cursor) }
}

pub fn Draft.move_left(edit self) {
  if @cursor > 0 { @cursor -= 1 }
}

pub fn Draft.move_right(edit self) {
  if @cursor < @tokens.size { @cursor += 1 }
}

// A ban does nothing until it has a step on each side.
pub fn Draft.is_dangling(self, at: Size) -> Bool {
  require at < @tokens.size

  @tokens[at] is :ban(_)
    and (step_actions(@tokens[..at]).is_empty() or step_actions(@tokens[at..]).is_empty())
}

pub fn Draft.steps(self) -> List<Step> {
  var steps = List<Step>(), without = List<Action>()
  for token in @tokens {
    match token {
      :step(action) => steps.push(Step { action, without: replace(edit without, []) })
      :ban(action) => if not steps.is_empty() { _ = without.push_unique(action) }
    }
  }

  steps
}

// The plainest session that contains the draft's sequence.
pub fn Draft.actions(self) -> List<Action> { step_actions(@tokens) }

fn step_actions(tokens: [Token]) -> List<Action> {
  tokens.filter_map(token => if token is :step(action) { some(action) } else { none })
}
