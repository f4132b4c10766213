// The tag on a rope says what kind of shuffle it makes, but not on which pegs.
import ./shuffle { Shuffle }

pub table Tag   | label: Str {
  two_pairs     | "swaps two pairs"
  three_pairs   | "swaps three pairs"
  ring_of_three | "turns a ring of three"
  ring_of_four  | "turns a ring of four"
  ring_of_five  | "turns a ring of five"
  two_rings     | "turns two rings of three"
  lost          | "has lost its tag"
}

// The sizes of the rings that the tag promises. A lost tag promises nothing.
pub fn Tag.ring_sizes(self) -> List<Int>? {
  match self {
    :two_pairs => [2, 2]
    :three_pairs => [2, 2, 2]
    :ring_of_three => [3]
    :ring_of_four => [4]
    :ring_of_five => [5]
    :two_rings => [3, 3]
    :lost => none
  }
}

pub fn Tag.describes(self, shuffle: Shuffle) -> Bool {
  promised = @ring_sizes() else return true
  shuffle.ring_sizes() == promised
}
