import ./samples { all_shuffles, shuffle_of }

fn sketch_of(threads: [(Peg, Peg)]) -> Sketch {
  var sketch = Sketch()
  for (from, to) in threads { sketch.tie(from, to) }
  sketch
}

test "with no threads, each tag allows as many shuffles as the textbook says" {
  expect Tag.all.map(tag => candidates(Sketch(), tag).size) == [105, 105, 70, 210, 504, 280, 5040]
}

test "one thread from each swap settles a rope that swaps two pairs" {
  expect only_candidate(sketch_of([(0, 2)]), :two_pairs) is none
  expect only_candidate(sketch_of([(0, 2), (6, 1)]), :two_pairs)
    == shuffle_of([2, 6, 0, 3, 4, 5, 1])
}

test "threads that defy the tag leave nothing" {
  expect candidates(sketch_of([(0, 1), (1, 2)]), :two_pairs).is_empty()
}

fn expect_same_as_trying_all(sketch: Sketch, tag: Tag, allowed: [Shuffle]) {
  fitting = allowed.filter(shuffle => sketch.fits(shuffle))
  found = candidates(sketch, tag)
  expect found.size == fitting.size and Set.of(found) == Set.of(fitting)
  expect only_candidate(sketch, tag) == if fitting is [only] { some(only) } else { none }
}

test "any true threads leave the shuffles that trying them all does" {
  set_time_limit(120s)
  tag = each(Tag.all)
  allowed = all_shuffles().filter(shuffle => tag.describes(shuffle))
  truth = allowed[allowed.size / 2]
  for known in 0..128 {
    tied = pegs.filter(peg => (known >> peg) % 2 == 1)
    expect_same_as_trying_all(sketch_of(tied.map(peg => (peg, truth.target(peg)))), tag, allowed)
  }
}

test "guessed threads leave the shuffles that trying them all does" (
  threads: List<(Peg, Peg)>,
  tag: Tag,
) {
  set_time_limit(120s)
  allowed = all_shuffles().filter(shuffle => tag.describes(shuffle))
  expect_same_as_trying_all(sketch_of(threads), tag, allowed)
}
