import ./helpers { FewActions, FewStep, model_contains, played, sequence_of, widened }

fn disagreement(first: Str, second: Str) -> List<Action>? {
  find_disagreement(sequence_of(first), sequence_of(second))
}

test "a missing step, a missing ban or the wrong order is shown by a shortest session" {
  expect disagreement("hSm", "h") == played("h")
  expect disagreement("hSm", "hm") == played("hsm")
  expect disagreement("hm", "mh") == played("hm")
  expect disagreement("hm", "") == played("")
}

test "spellings that mean the same have no disagreement" {
  expect disagreement("hSGm", "hGSm") is none
  expect disagreement("hSm", "hHSMm") is none
  expect disagreement("hm", "Shm") is none
}

test "banning a step's own action can matter in the middle of a sequence" {
  expect disagreement("hSmb", "hSmMb") == played("hmsmb")
}

test "a very long report is told apart quickly" {
  expect disagreement("hSmGbjt", "hSmGbjt" + "Bhm".repeat(2000)) == played("hmbjt")
}

test "the answer agrees with the model" (
  first: List<FewStep>,
  second: List<FewStep>,
  actions: List<FewActions>,
) {
  (one, other) = (widened(first.first_items(3)), widened(second.first_items(3)))
  session: List<Action> = actions.first_items(30).map(action => action)
  if find_disagreement(one, other) is some(found) {
    expect model_contains(found, one) != model_contains(found, other)
  } else {
    expect model_contains(session, one) == model_contains(session, other)
  }
}
