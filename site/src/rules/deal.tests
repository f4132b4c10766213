import codec
import sha256

// Lists every sequence of this many pulls, by counting in base three.
fn all_sequences(size: Int) -> List<List<Rope>> {
  List.filled_by(3.pow(size), code => List.filled_by(size, at => Rope.all[code / 3.pow(at) % 3]))
}

test "every request takes just as many pulls as its act says" {
  set_time_limit(5m)
  act = each(Act.all)
  sequences = List.filled_by(act.pulls + 1, all_sequences)
  for night in 1..=last_night {
    puzzle = deal(act, night)
    expect puzzle.solution.size == act.pulls
    for size, of_size in sequences {
      is_reached = of_size.any(pulls => puzzle.rigging.row_after(pulls) == puzzle.request)
      expect is_reached == (size == act.pulls)
    }
  }
}

test "a rope moves as many masks as its tag says" (night: Night) {
  (act, moved) =
    each((Act.rehearsal, [4, 4, 4]), (Act.matinee, [3, 4, 4]), (Act.premiere, [5, 6, 6]))
  shuffles = deal(act, night).rigging.shuffles
  expect shuffles.map(shuffle => pegs.count(peg => shuffle.target(peg) != peg)) == moved
}

test "a night always has the same puzzle, and the next has another" (act: Act) {
  expect deal(act, 7) == deal(act, 7)
  expect deal(act, 7) != deal(act, 8)
}

// All that a player can find out about a puzzle. It doesn't depend on how a puzzle is saved.
fn spelled_out(puzzle: Puzzle) -> Text {
  ropes =
    puzzle.rigging.shuffles.map(shuffle => pegs.map(peg => "{shuffle.target(peg) + 1}").join(""))
  request = puzzle.request.masks.map(mask => "{mask.home + 1}").join("")
  "ropes {ropes.join(" ")}, tear {puzzle.tear + 1}, request {request}"
}

test "the first night is the one that the page tests work out by hand" {
  expect spelled_out(deal(:rehearsal, 1))
    == "ropes 3714562 1574263 1432576, tear 3, request 7413256"
}

// A link holds only an act and a night. So if one of these changes, links that people have already
// shared lead to other puzzles, and it's the dealer that needs mending.
table shared_fingerprint(act: Act) -> Str {
  :rehearsal => "9e64ae494af0d3a2"
  :matinee   => "bc5ebdb440e170aa"
  :premiere  => "0e0841037818b1cc"
  :gala      => "db4f83e1a4cea6ed"
}

fn fingerprint(puzzles: [Text]) -> Text { codec.hex(sha256.sha256(puzzles.join("\n"))[..8]) }

test "every night has a puzzle of its own, and the same one as when it was first shared" {
  set_time_limit(5m)
  act = each(Act.all)
  puzzles = List.filled_by(1001, at => spelled_out(deal(act, at + 1)))
  expect fingerprint(puzzles) == shared_fingerprint(act)
  expect Set.of(puzzles).size == 1001
}
