import ./helpers { played, sequence_of }

fn sample() -> List<Session> {
  [("hm", true), ("hsm", false), ("ghm", true), ("m", false), ("gm", false)].map(
    ((keys, crashed)) => Session { source: :test_run, actions: played(keys), crashed }
  )
}

test "the counts follow the filter" {
  counts = tally(sample(), sequence_of("gm"))
  expect counts.crashed == Count { matching: 1, total: 2 } and counts.missed_crashes() == 1
  expect counts.clean == Count { matching: 1, total: 3 }
  expect tally(sample(), []).clean.matching == 3
}

test "each shelf lists its sessions, newest first" {
  filter = sequence_of("gm")
  expect Shelf.matching.listing(sample(), filter) == [4, 2]
  expect Shelf.left_out.listing(sample(), filter) == [3, 1, 0]
  expect Shelf.crashes.listing(sample(), filter) == [2, 0]
  expect Shelf.unexplained.listing(sample(), filter) == [4, 0]
  expect Shelf.unexplained.listing(sample(), sequence_of("hSm")).is_empty()
}
