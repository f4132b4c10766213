// What a rope's tag adds to the threads that have been tied.
import ./shuffle { Peg, Shuffle, peg_count, pegs }
import ./sketch { Sketch }
import ./tags { Tag }

spec fn suits(shuffle: Shuffle, sketch: Sketch, tag: Tag) -> Bool {
  sketch.fits(shuffle) and tag.describes(shuffle)
}

// Every shuffle that has these threads and matches the tag.
pub fn candidates(sketch: Sketch, tag: Tag) -> List<Shuffle> {
  claim every shuffle: Shuffle {
    if suits(shuffle, sketch, tag) { result.has(shuffle) }
  }

  var found = List<Shuffle>()
  complete(sketch, tag, Int.max_value(), edit found)
  found
}

// The whole shuffle, if the threads and the tag leave just one.
pub fn only_candidate(sketch: Sketch, tag: Tag) -> Shuffle? {
  claim if result is some(shuffle) { sketch.fits(shuffle) }
  claim every shuffle: Shuffle {
    if suits(shuffle, sketch, tag) { result is none or result == shuffle }
  }

  var found = List<Shuffle>()
  complete(sketch, tag, 2, edit found)
  if found.size == 1 { found[0] } else { none }
}

// The pegs that any of these shuffles brings to `to`.
pub fn sources(shuffles: [Shuffle], to: Peg) -> List<Peg> {
  claim every shuffle in shuffles { result.has(shuffle.source(to)) }

  pegs.filter(from => shuffles.any(shuffle => shuffle.target(from) == to))
}

// Tries every way to tie the loose pegs, until it has found `enough`.
fn complete(sketch: Sketch, tag: Tag, enough: Int, edit found: List<Shuffle>) {
  claim every shuffle in found { (old found).has(shuffle) or sketch.fits(shuffle) }
  claim found.size >= old found.size and every shuffle in old found { found.has(shuffle) }
  claim found.size >= enough or every shuffle: Shuffle {
    if suits(shuffle, sketch, tag) { found.has(shuffle) }
  }

  from = pegs.first_where(peg => sketch.target(peg) is none) else {
    if sketch.to_shuffle() is some(shuffle) and tag.describes(shuffle) { found.push(shuffle) }
    return
  }

  for to in 0..peg_count {
    invariant found.size >= enough or every shuffle: Shuffle {
      if suits(shuffle, sketch, tag) and shuffle.target(from) < to { found.has(shuffle) }
    }

    if found.size >= enough { return }
    if sketch.source(to) is not none { continue }
    var fuller = copy sketch
    fuller.tie(from, to)
    complete(fuller, tag, enough, edit found)
  }
}
