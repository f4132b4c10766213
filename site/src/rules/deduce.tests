import ./samples { shuffle_of }

fn sketch_of(threads: [(Peg, Peg)]) -> Sketch {
  var sketch = Sketch()
  for (from, to) in threads { sketch.tie(from, to) }
  sketch
}

test "with no threads, each tag allows as many shuffles as the textbook says" {
  expect Tag.all.map(tag => candidates(Sketch(), tag).size) == [105, 105, 70, 210, 504, 280, 5040]
}

test "one thread from each swap settles a rope that swaps two pairs" {
  expect only_candidate(sketch_of([(0, 2)]), :two_pairs) is none
  expect only_candidate(sketch_of([(0, 2), (6, 1)]), :two_pairs)
    == shuffle_of([2, 6, 0, 3, 4, 5, 1])
}

test "threads that defy the tag leave nothing" {
  expect candidates(sketch_of([(0, 1), (1, 2)]), :two_pairs).is_empty()
}
