import ./helpers { model_contains, played, sequence_of }

test "padding fills a session, and keeps a near miss a near miss" (seed: u32) {
  var rng = random.new(seed)
  padded = pad(played("hsm"), 16, [sequence_of("hSm"), sequence_of("hm")], edit rng)
  expect padded.size == 16
  expect model_contains(padded, sequence_of("hsm"))
    and not model_contains(padded, sequence_of("hSm"))
}

test "padding gives up when every action would change the answer" {
  var rng = random.new(1)
  watched = Action.all.map(action => sequence_of("{action.key}"))
  expect pad([], 5, watched, edit rng).is_empty()
}
