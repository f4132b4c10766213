fn rings(targets: [Peg; 7]) -> List<Int>? { Shuffle.from_targets(targets)?.ring_sizes() }

test "two masks can't be sent to one peg" {
  expect Shuffle.from_targets([1, 1, 2, 3, 4, 5, 6]) is none
}

test "rings are measured, and masks that stay put are left out" {
  expect rings([0, 1, 2, 3, 4, 5, 6]) == some([])
  expect rings([1, 2, 0, 3, 6, 5, 4]) == some([2, 3])
  expect rings([6, 0, 1, 2, 3, 4, 5]) == some([7])
}
