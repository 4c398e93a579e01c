import ./helpers { played, sequence_of, token_of, tokens_of }

// A capital is a ban, < and > move the cursor, - is Backspace and x is Delete.
fn typed(keys: Str) -> Draft {
  var draft = Draft.new()
  for key in keys.chars {
    match key {
      '<' => draft.move_left()
      '>' => draft.move_right()
      '-' => draft.backspace()
      'x' => draft.delete()
      else => draft.insert(token_of(key))
    }
  }

  draft
}

test "tokens go in at the cursor" {
  expect typed("hm<S").steps() == sequence_of("hSm")
  expect typed("m<<<h>>>b").steps() == sequence_of("hmb")
}

test "Backspace and Delete remove the tokens beside the cursor, if there are any" {
  expect typed("hgm<-").steps() == sequence_of("hm")
  expect typed("hgm<x").steps() == sequence_of("hg")
  expect typed("hx<-").steps() == sequence_of("h")
}

test "a ban without a step on each side is left out, and so is a repeated one" {
  draft = typed("GhSSmB")
  expect draft.steps() == sequence_of("hSm") and draft.actions() == played("hm")
  expect [0, 1, 2, 3, 4, 5].filter(at => draft.is_dangling(at)) == [0, 5]
}

test "a sequence reads back from its tokens" (tokens: List<Token>) {
  steps = Draft.new(tokens).steps()
  expect Draft.new(tokens_of(steps)).steps() == steps
}

test "spelling a line's steps drops just the bans that were left out" {
  expect Draft.spelling(typed("GhSSGm<<B>>B").steps()) == typed("hSBGm")
}
