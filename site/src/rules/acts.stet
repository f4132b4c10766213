// The four acts, from the gentlest to the hardest.
import ./ropes { Rope }
import ./tags { Tag }

// The requested row is `pulls` pulls away, and the player starts with `purse` coins.
pub table Act | numeral: Str | title: Str  | pulls: Int | purse: Int {
  rehearsal   | "I"          | "Rehearsal" | 3          | 16
  matinee     | "II"         | "Matinee"   | 4          | 16
  premiere    | "III"        | "Premiere"  | 5          | 16
  gala        | "IV"         | "Gala"      | 6          | 20
}

pub table tag_on(act: Act, rope: Rope) -> Tag {
  :rehearsal | _     => :two_pairs
  :matinee   | :sun  => :ring_of_three
  :matinee   | :moon => :two_pairs
  :matinee   | :star => :ring_of_four
  :premiere  | :sun  => :ring_of_five
  :premiere  | :moon => :three_pairs
  :premiere  | :star => :two_rings
  :gala      | _     => :lost
}
