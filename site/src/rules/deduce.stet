// What a rope's tag adds to the threads that have been tied.
import ./shuffle { Peg, Shuffle, pegs }
import ./sketch { Sketch }
import ./tags { Tag }

// Every shuffle that has these threads and matches the tag.
pub fn candidates(sketch: Sketch, tag: Tag) -> List<Shuffle> {
  var found = List<Shuffle>()
  complete(sketch, tag, Int.max_value(), edit found)
  found
}

// The whole shuffle, if the threads and the tag leave just one.
pub fn only_candidate(sketch: Sketch, tag: Tag) -> Shuffle? {
  claim if result is some(shuffle) { sketch.fits(shuffle) }

  var found = List<Shuffle>()
  complete(sketch, tag, 2, edit found)
  if found.size == 1 { found[0] } else { none }
}

// Tries every way to tie the loose pegs, until it has found `enough`.
fn complete(sketch: Sketch, tag: Tag, enough: Int, edit found: List<Shuffle>) {
  claim every shuffle in found { (old found).has(shuffle) or sketch.fits(shuffle) }

  from = pegs.first_where(peg => sketch.target(peg) is none) else {
    if sketch.to_shuffle() is some(shuffle) and tag.describes(shuffle) { found.push(shuffle) }
    return
  }

  for to in pegs {
    if found.size >= enough { return }
    if sketch.source(to) is not none { continue }
    var fuller = copy sketch
    fuller.tie(from, to)
    complete(fuller, tag, enough, edit found)
  }
}
