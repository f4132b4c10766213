// What the player believes about one rope, as threads from peg to peg.
import json { Json }
import ./shuffle { Peg, Shuffle, peg_count, pegs }

pub type Sketch { targets: [Peg?; 7] = [none; 7] }
  // No two threads end on one peg.
  claim every a in 0..peg_count {
    every b in 0..peg_count { a == b or @targets[a] is none or @targets[a] != @targets[b] }
  }

pub Sketch is Json

pub fn Sketch.new() -> Sketch { Sketch {} }

pub fn Sketch.of_shuffle(shuffle: Shuffle) -> Sketch {
  claim every peg: Peg { result.target(peg) == shuffle.target(peg) }

  var sketch = Sketch()
  for peg in 0..peg_count { sketch.tie(peg, shuffle.target(peg)) }
  sketch
}

pub fn Sketch.target(self, peg: Peg) -> Peg? { @targets[peg] }

pub fn Sketch.source(self, peg: Peg) -> Peg? {
  claim every from: Peg { (result == from) == (@target(from) == peg) }

  for from in 0..peg_count {
    if @targets[from] == peg { return from }
  }

  none
}

// Returns none if a thread is missing.
pub fn Sketch.to_shuffle(self) -> Shuffle? {
  claim every shuffle: Shuffle {
    if @fits(shuffle) { result is none or result == shuffle }
  }

  var targets = pegs
  for peg in pegs { targets[peg] = try @targets[peg] }
  Shuffle.from_targets(targets)
}

pub fn Sketch.is_complete(self) -> Bool { @targets.all(target => target is not none) }

// Whether every thread is true of this shuffle.
pub fn Sketch.fits(self, shuffle: Shuffle) -> Bool {
  claim result == every peg: Peg { @target(peg) is none or @target(peg) == shuffle.target(peg) }

  for peg in 0..peg_count {
    if @targets[peg] is some(to) and to != shuffle.target(peg) { return false }
  }

  true
}

// The new thread replaces any that shared one of its ends.
pub fn Sketch.tie(edit self, from: Peg, to: Peg) {
  claim @target(from) == to
  claim every peg: Peg {
    peg == from or old @target(peg) == to or @target(peg) == old @target(peg)
  }

  claim every peg: Peg {
    peg == from or old @target(peg) != to or @target(peg) is none
  }

  if @source(to) is some(rival) { @targets[rival] = none }
  @targets[from] = to
}

pub fn Sketch.cut(edit self, from: Peg) {
  claim @target(from) is none
  claim every peg: Peg { peg == from or @target(peg) == old @target(peg) }

  @targets[from] = none
}
