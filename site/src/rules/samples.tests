// Ropes that are simple enough to follow by hand.
import ./ropes { Rigging }
import ./shuffle { Peg, Shuffle, pegs }

pub fn shuffle_of(targets: [Peg; 7]) -> Shuffle {
  Shuffle.from_targets(targets) else panic("a peg is named twice")
}

// Sun moves every mask one peg to the right, Moon swaps the first two, and Star turns the last
// three.
pub fn simple_rigging() -> Rigging {
  sun = shuffle_of([1, 2, 3, 4, 5, 6, 0])
  moon = shuffle_of([1, 0, 2, 3, 4, 5, 6])
  star = shuffle_of([0, 1, 2, 3, 5, 6, 4])
  Rigging { shuffles: [sun, moon, star] }
}

// All 5,040 ways to rearrange seven masks.
pub fn all_shuffles() -> List<Shuffle> {
  List.filled_by(5040, code => {
    var targets = pegs, rest = code
    for peg in pegs {
      targets.swap(peg, peg + rest % (7 - peg))
      rest /= 7 - peg
    }

    shuffle_of(targets)
  })
}

expect Set.of(all_shuffles()).size == 5040
