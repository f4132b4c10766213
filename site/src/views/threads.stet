// The notes and the forecast both draw threads between rows of seven evenly spaced pegs.
import ../rules/shuffle { Peg, peg_count }

const column_width = 40.0

pub const row_width = column_width * F64(peg_count)

pub fn column_x(peg: Peg) -> F64 { column_width * (F64(peg) + 0.5) }

pub fn curve(from: Peg, top: F64, to: Peg, bottom: F64) -> Text {
  (start, end, middle) = (column_x(from), column_x(to), (top + bottom) / 2.0)
  "M{start} {top}C{start} {middle} {end} {middle} {end} {bottom}"
}
