// The pegs, and the ways to rearrange what hangs on them.
import json { Json }

pub const peg_count = 7

// Pegs count from 0 here, and from 1 on the page.
pub type Peg = Int where 0 <= it < peg_count

pub const pegs: [Peg; 7] = [0, 1, 2, 3, 4, 5, 6]

// A rearrangement, which carries whatever is on a peg to `targets[peg]`.
pub type Shuffle { targets: [Peg; 7], sources: [Peg; 7] }
  // No two masks land on one peg, and no peg is left bare.
  claim every peg in 0..peg_count { @sources[@targets[peg]] == peg }
  claim every peg in 0..peg_count { @targets[@sources[peg]] == peg }

pub Shuffle is Json

// Returns none unless `targets` names every peg once.
pub fn Shuffle.from_targets(targets: [Peg; 7]) -> Shuffle? {
  claim if result is some(shuffle) {
    every peg: Peg { shuffle.target(peg) == targets[peg] }
  }

  var sources = pegs
  for peg in pegs { sources[targets[peg]] = peg }
  for peg in 0..peg_count {
    if sources[targets[peg]] != peg or targets[sources[peg]] != peg { return none }
  }

  Shuffle { targets, sources }
}

// Where the mask on this peg goes.
pub fn Shuffle.target(self, peg: Peg) -> Peg { @targets[peg] }

// Where the mask that lands on this peg comes from.
pub fn Shuffle.source(self, peg: Peg) -> Peg { @sources[peg] }

// A shuffle moves masks round in rings, and a swap is a ring of two. This gives the rings' sizes,
// smallest first, and leaves out the masks that stay where they are.
pub fn Shuffle.ring_sizes(self) -> List<Int> {
  var sizes = List<Int>(), is_counted = [false; 7]
  for start in pegs {
    var peg = start, size = 0
    while not is_counted[peg] {
      is_counted[peg] = true
      peg = @target(peg)
      size += 1
    }

    if size > 1 { sizes.push(size) }
  }

  sizes.sorted()
}
