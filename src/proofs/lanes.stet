// What one lane of the vector code holds at each step, and why its verdict is the label's.
part of batch

// The twelve characters that a lane has.
spec fn characters(columns: [Row; 4], lane: Int) -> [u8] {
  require 0 <= lane < lanes

  at = 4 * lane
  [
    columns[0][at],
    columns[0][at + 1],
    columns[0][at + 2],
    columns[0][at + 3],
    columns[1][at],
    columns[1][at + 1],
    columns[1][at + 2],
    columns[1][at + 3],
    columns[2][at],
    columns[2][at + 1],
    columns[2][at + 2],
    columns[2][at + 3],
  ]
}

spec fn passes(columns: [Row; 4], lane: Int) -> Bool {
  opaque

  require 0 <= lane < lanes

  label.is_label(characters(columns, lane))
}

spec fn has_ending(endings: Row, lane: Int, stride: Stride) -> Bool {
  require 0 <= lane < lanes

  first = if stride == lf_stride { u8('\n') } else { u8('\r') }
  endings[4 * lane] == first
    and endings[4 * lane + 1] == '\n'
    and endings[4 * lane + 2] == first
    and endings[4 * lane + 3] == '\n'
}

// The lane has the verdicts of the line at `start`.
spec fn holds_line(columns: [Row; 4], lane: Int, text: [u8], start: Int, stride: Stride) -> Bool {
  require 0 <= lane < lanes

  has_ending(columns[3], lane, stride) == is_ended(text, start, stride)
    and passes(columns, lane) == has_label(text, start)
}

proof fn lane_holds_its_line(columns: [Row; 4], text: [u8], stride: Stride, lane: Int) {
  require text.size >= reach, are_columns(columns, text, stride), 0 <= lane < lanes
  claim holds_line(columns, lane, text, lane * stride, stride)
}

spec fn are_digits(digits: [Row; 3], columns: [Row; 4]) -> Bool {
  every c in 0..3 {
    every k in 0..row_size { digits[c][k] == columns[c][k] -% '0' }
  }
}

spec fn has_only_digits(digits: [Row; 3], lane: Int) -> Bool {
  require 0 <= lane < lanes

  every c in 0..3 {
    every k in 0..4 { digits[c][4 * lane + k] <= 9 }
  }
}

spec fn has_right_sums(digits: [Row; 3], lane: Int) -> Bool {
  require 0 <= lane < lanes

  total(digits, 0, lane) % 11 == 0 and total(digits, 1, lane) % 11 == 0
}

// This is what the table of weights comes to.
proof fn totals_are(digits: [Row; 3], lane: Int) {
  require 0 <= lane < lanes

  spec a = digits[0]
  spec b = digits[1]
  spec c = digits[2]
  spec at = 4 * lane
  claim total(digits, 0, lane)
    == a[at]
      + 2 * a[at + 1]
      + 3 * a[at + 2]
      + 4 * a[at + 3]
      + 5 * b[at]
      + 6 * b[at + 1]
      + 7 * b[at + 2]
      + 8 * b[at + 3]
      + 9 * c[at]
      + 10 * c[at + 1]
      + 10 * c[at + 2]

  claim total(digits, 1, lane)
    == a[at]
      + 4 * a[at + 1]
      + 9 * a[at + 2]
      + 5 * a[at + 3]
      + 3 * b[at]
      + 3 * b[at + 1]
      + 5 * b[at + 2]
      + 9 * b[at + 3]
      + 4 * c[at]
      + c[at + 1]
      + 10 * c[at + 3]
}

proof fn lane_passes(columns: [Row; 4], digits: [Row; 3], lane: Int) {
  require 0 <= lane < lanes, are_digits(digits, columns)
  claim passes(columns, lane) == (has_only_digits(digits, lane) and has_right_sums(digits, lane))

  totals_are(digits, lane)
  prove label.is_well_formed(characters(columns, lane)) == has_only_digits(digits, lane)
}
