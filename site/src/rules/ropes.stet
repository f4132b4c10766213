// The three ropes, and what a sequence of pulls does.
import ./masks { Row }
import ./shuffle { Peg, Shuffle }

pub const max_pulls = 8

pub table Rope | label: Str {
  sun          | "Sun"
  moon         | "Moon"
  star         | "Star"
}

// A short sequence of pulls, which always starts from the opening row.
pub type Cue = List<Rope> where it.size <= max_pulls

// The secret: what each rope does.
pub data Rigging { shuffles: [Shuffle; 3] }

pub fn Rigging.shuffle(self, rope: Rope) -> Shuffle { @shuffles[Int(rope)] }

// Where these pulls carry the mask that starts on `peg`.
pub fn Rigging.carry(self, peg: Peg, pulls: [Rope]) -> Peg {
  last = pulls.last() else return peg
  @shuffle(last).target(@carry(peg, pulls[..pulls.size - 1]))
}

// The row that these pulls make of the opening row.
pub fn Rigging.row_after(self, pulls: [Rope]) -> Row {
  claim every peg: Peg { result.masks[@carry(peg, pulls)].home == peg }

  var row = Row.opening()
  for rope in pulls { row = row.after(@shuffle(rope)) }

  row
}

// Whatever was pulled before, a rope carries the mask on a given peg to the same place.
pub proof fn rope_never_varies(rigging: Rigging, pulls: [Rope], rope: Rope, peg: Peg) {
  require pulls.last() == rope
  claim rigging.row_after(pulls).masks[rigging.shuffle(rope).target(peg)]
    == rigging.row_after(pulls[..pulls.size - 1]).masks[peg]
}
