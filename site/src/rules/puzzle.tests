import ./samples { simple_rigging }

test "a puzzle is refused unless every peg has a route to the tear, and the request moves a mask" {
  var routes: List<Cue> = List.filled_by(7, peg => List.filled(6 - peg, Rope.sun))
  expect Puzzle.checked(simple_rigging(), 6, routes, [:moon]) is not none
  expect Puzzle.checked(simple_rigging(), 5, routes, [:moon]) is none
  expect Puzzle.checked(simple_rigging(), 6, routes, [:moon, :moon]) is none
  routes.truncate(6)
  expect Puzzle.checked(simple_rigging(), 6, routes, [:moon]) is none
}
