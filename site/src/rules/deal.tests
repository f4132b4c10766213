// Lists every sequence of this many pulls, by counting in base three.
fn all_sequences(size: Int) -> List<List<Rope>> {
  List.filled_by(3.pow(size), code => List.filled_by(size, at => Rope.all[code / 3.pow(at) % 3]))
}

test "a request takes just as many pulls as its act says" (act: Act, night: Night) {
  puzzle = deal(act, night)
  for size in 0..=act.pulls {
    is_reached = all_sequences(size).any(pulls => puzzle.rigging.row_after(pulls) == puzzle.request)
    expect is_reached == (size == act.pulls)
  }
}

test "a rope moves as many masks as its tag says" (night: Night) {
  (act, moved) =
    each((Act.rehearsal, [4, 4, 4]), (Act.matinee, [3, 4, 4]), (Act.premiere, [5, 6, 6]))
  shuffles = deal(act, night).rigging.shuffles
  expect shuffles.map(shuffle => pegs.count(peg => shuffle.target(peg) != peg)) == moved
}

test "a night always has the same puzzle, and the next has another" (act: Act) {
  expect deal(act, 7) == deal(act, 7)
  expect deal(act, 7) != deal(act, 8)
}
