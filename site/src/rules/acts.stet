// The four acts, from the gentlest to the hardest.
import ./ropes { Rope }
import ./tags { Tag }

// The requested row is `pulls` pulls away, and the player starts with `purse` coins. The prompter
// never needs more than `par` peeks.
pub table Act | numeral: Str | title: Str  | pulls: Int | purse: Int | par: Int {
  rehearsal   | "I"          | "Rehearsal" | 3          | 16         | 11
  matinee     | "II"         | "Matinee"   | 4          | 16         | 13
  premiere    | "III"        | "Premiere"  | 5          | 16         | 12
  gala        | "IV"         | "Gala"      | 6          | 20         | 18
}

// In the tutorial, the prompter speaks without being asked, and costs nothing.
pub fn Act.is_tutorial(self) -> Bool { self == :rehearsal }

pub table tag_on(act: Act, rope: Rope) -> Tag {
  :rehearsal | _     => :two_pairs
  :matinee   | :sun  => :ring_of_three
  :matinee   | :moon => :two_pairs
  :matinee   | :star => :ring_of_four
  :premiere  | :sun  => :ring_of_five
  :premiere  | :moon => :three_pairs
  :premiere  | :star => :two_rings
  :gala      | _     => :lost
}
