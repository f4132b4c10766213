// The seven masks, and a row of them on the pegs.
import json { Json }
import ./shuffle { Peg, Shuffle, peg_count }

// `home` is the mask's peg in the opening row.
pub table Mask | label: Str | home: Peg {
  rage         | "Rage"     | 0
  mischief     | "Mischief" | 1
  joy          | "Joy"      | 2
  fright       | "Fright"   | 3
  grief        | "Grief"    | 4
  slumber      | "Slumber"  | 5
  love         | "Love"     | 6
}

pub type Row { pub readonly masks: [Mask; 7] }
  // Every mask is on a peg, and no mask is on two.
  claim every mask in Mask.all {
    any peg in 0..peg_count { @masks[peg] == mask }
  }
  claim every a in 0..peg_count {
    every b in 0..peg_count { a == b or @masks[a] != @masks[b] }
  }

pub Row is Json

pub fn Row.opening() -> Row {
  claim every mask: Mask { result.masks[mask.home] == mask }

  Row { masks: [:rage, :mischief, :joy, :fright, :grief, :slumber, :love] }
}

pub fn Row.after(self, shuffle: Shuffle) -> Row {
  claim every peg: Peg { result.masks[shuffle.target(peg)] == @masks[peg] }

  var masks = @masks
  for peg in 0..peg_count { masks[peg] = @masks[shuffle.source(peg)] }
  Row { masks }
}
