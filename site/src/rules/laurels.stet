// What a night's first playing leaves behind: its roses, its record and perhaps a laurel.
import ./acts { Act }

// The record is the number of peeks that the night was won with. A night has none if it was lost
// or given up, or was spent before records were kept.
pub data Honors { roses: Int, record: Int?, has_laurel: Bool }

// The most peeks that can win a laurel.
pub table laurel_target(act: Act) -> Int? {
  :rehearsal            => none
  :matinee or :premiere => 8
  :gala                 => 15
}

pub fn wins_laurel(act: Act, roses: Int, record: Int?) -> Bool {
  claim result
    == (roses == 3
      and act != :rehearsal
      and record is some(peeks)
      and peeks <= if act == :gala { 15 } else { 8 })

  target = laurel_target(act) else return false
  roses == 3 and record is some(peeks) and peeks <= target
}
