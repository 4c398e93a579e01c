import random
import ./helpers { FewActions, FewStep, sequence_of, widened }
import ./report_search

fn same(first: Str, second: Str) -> Bool { mean_the_same(sequence_of(first), sequence_of(second)) }

test "a ban that no session could notice changes nothing" {
  expect same("hSGm", "hGSm") and same("hSm", "hHSMm") and same("", "")
}

test "a missing step, a missing ban or another order is a difference, either way round" {
  other = each("h", "hm", "mSh", "hSmb", "")
  expect not same("hSm", other) and not same(other, "hSm")
}

test "banning a step's own action can matter in the middle of a sequence" {
  expect not same("hSmb", "hSmMb")
}

// The two have the same actions, since others are hardly ever the same.
test "the answer agrees with the search for a disagreement" (few: List<(FewStep, FewActions?)>) {
  pairs = few.first_items(6)
  first = widened(pairs.map(((step, _)) => step))
  second = widened(pairs.map(((step, without)) => FewStep { ..step, without }))
  expect mean_the_same(first, second) == (report_search.find_disagreement(first, second) is none)
}

test "the longest theories are compared quickly, with many bans" {
  var rng = random.new(1)
  letters = "bcdfghjlmpstBCDFGHJLMPST"
  mashed = List.filled_by(36, _ => "{Char(letters[rng.below(letters.size)])}").join("")
  keys = "h" + each(mashed, "S" + "Hh".repeat(17))
  expect same("{keys}b", "{keys}Bb") and not same("{keys}db", "{keys}dTb")
}
