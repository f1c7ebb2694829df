// Checks 16 labels at once, one in each 32-bit lane of a vector.
//
// Nothing searches for a label's line ending. The code supposes that the next 16 lines are all as
// long as a label's, and each lane tests that for its own line. A lane is only believed if all the
// lanes before it had their line endings, since they show that it starts where a line does.
part proofs/lanes, proofs/notes

import masks
import cpu/simd512
import ./label

const lanes = 16
const row_size = 4 * lanes

// The size of a label's line, with LF or with CR LF.
pub type Stride = Int where lf_stride <= it <= crlf_stride

pub const lf_stride = label.size + 1
pub const crlf_stride = label.size + 2

// A batch reads no further than this from its start.
pub const reach = 256

// Sixteen lanes of four bytes each.
type Row = [u8; row_size]

// Each of these has a bit for each lane.
pub data Verdicts {
  unended: u16,  // It has no line ending where a label would.
  failed: u16,   // What it has before that place isn't a label.
}

// Whether the `stride` bytes at `start` end as a label's line would.
pub spec fn is_ended(text: [u8], start: Int, stride: Stride) -> Bool {
  0 <= start
    and start + stride <= text.size
    and text[start + stride - 1] == '\n'
    and (stride == lf_stride or text[start + label.size] == '\r')
}

pub spec fn has_label(text: [u8], start: Int) -> Bool {
  0 <= start and start + label.size <= text.size and label.is_label(text[start..start + label.size])
}

spec fn are_verdicts(verdicts: Verdicts, text: [u8], stride: Stride) -> Bool {
  every lane in 0..lanes {
    has_bit(verdicts.unended, lane) != is_ended(text, lane * stride, stride)
      and has_bit(verdicts.failed, lane) != has_label(text, lane * stride)
  }
}

// Gives each of the 16 lines that `text` may start with the verdict that it would get by itself.
pub inline fn judge(text: [u8], stride: Stride) -> Verdicts {
  require text.size >= reach
  claim are_verdicts(result, text, stride)
  claim same as plain_judge

  simd512.enable()
  columns = side_by_side(text, stride)
  prove every lane in 0..lanes { holds_line(columns, lane, text, lane * stride, stride) } by {
    lane_holds_its_line(columns, text, stride, lane)
  }

  Verdicts { unended: unended_lanes(columns[3], stride), failed: failed_lanes(columns) }
}

inline fn unended_lanes(endings: Row, stride: Stride) -> u16 {
  claim every lane in 0..lanes { has_bit(result, lane) != has_ending(endings, lane, stride) }

  ending: u32 = if stride == lf_stride { 0x0a0a_0a0a } else { 0x0a0d_0a0d }
  masks.bitmask_x16(lane => endings.load_le32(4 * lane) != ending)
}

inline fn failed_lanes(columns: [Row; 4]) -> u16 {
  claim every lane in 0..lanes { has_bit(result, lane) != passes(columns, lane) }

  digits = digits_of(columns)
  strays = strays_among(digits)
  misses = missed_sums(digits)
  prove every lane in 0..lanes {
    ((strays.load_le32(4 * lane) | misses[lane]) == 0) == passes(columns, lane)
  } by {
    lane_passes(columns, digits, lane)
  }

  masks.bitmask_x16(lane => (strays.load_le32(4 * lane) | misses[lane]) != 0)
}

// Turns the characters of the first three columns into their values.
inline fn digits_of(columns: [Row; 4]) -> [Row; 3] {
  claim are_digits(result, columns)

  var digits = [[u8(0); row_size]; 3]
  for column in 0..3 {
    // Any other character comes out above 9.
    for at in 0..row_size { digits[column][at] = columns[column][at] -% '0' }
  }

  digits
}

// Returns 0 in each lane that has nothing but digits.
inline fn strays_among(digits: [Row; 3]) -> Row {
  claim every lane in 0..lanes {
    (result.load_le32(4 * lane) == 0) == has_only_digits(digits, lane)
  }

  var strays = [u8(0); row_size]
  for at in 0..row_size {
    strays[at] = max(max(digits[0][at], digits[1][at]), digits[2][at]).saturating_sub(9)
  }

  strays
}

fn plain_judge(text: [u8], stride: Stride) -> Verdicts {
  require text.size >= reach
  claim are_verdicts(result, text, stride)

  ending = if stride == lf_stride { "\n" } else { "\r\n" }
  var verdicts = Verdicts { unended: 0, failed: 0 }
  for lane in 0..lanes {
    invariant every k in 0..lanes {
      has_bit(verdicts.unended, k) == (k < lane and not is_ended(text, k * stride, stride))
        and has_bit(verdicts.failed, k) == (k < lane and not has_label(text, k * stride))
    }

    line = text[lane * stride..(lane + 1) * stride]
    if not line.ends_with(ending) { verdicts.unended |= u16(1) << lane }
    if label.problem(line[..label.size]) is not none { verdicts.failed |= u16(1) << lane }
  }

  verdicts
}

// Returns four columns. The first three have four characters of each label, and the last has its
// line ending, repeated to fill the lane.
inline fn side_by_side(text: [u8], stride: Stride) -> [Row; 4] {
  require text.size >= reach
  claim same as plain_side_by_side
  claim are_columns(result, text, stride)

  if has_avx512() { by_wide_shuffles(text, stride) } else { by_narrow_shuffles(text, stride) }
}

spec fn are_columns(columns: [Row; 4], text: [u8], stride: Stride) -> Bool {
  every c in 0..4 {
    every k in 0..row_size { columns[c][k] == text[source(c, k, stride)] }
  }
}

spec fn source(column: Int, at: Int, stride: Stride) -> Int {
  if stride == lf_stride {
    at / 4 * 13 + if column < 3 { 4 * column + at % 4 } else { 12 }
  } else {
    at / 4 * 14 + if column < 3 { 4 * column + at % 4 } else { 12 + at % 2 }
  }
}

fn plain_side_by_side(text: [u8], stride: Stride) -> [Row; 4] {
  require text.size >= reach
  claim are_columns(result, text, stride)

  var columns = [[u8(0); row_size]; 4]
  for column in 0..4 {
    for at in 0..row_size {
      in_line = if column < 3 {
        4 * column + at % 4
      } else {
        label.size + at % (stride - label.size)
      }

      columns[column][at] = text[at / 4 * stride + in_line]
    }
  }

  columns
}

// AVX-512 can put a row's bytes in any order with one instruction.
inline fn by_wide_shuffles(text: [u8], stride: Stride) -> [Row; 4] {
  require text.size >= reach
  claim are_columns(result, text, stride)

  // Each row takes four lines, and gives a quarter of itself to each of their columns.
  var rows = [[u8(0); row_size]; 4]
  for row in 0..4 {
    var lines = [u8(0); row_size]
    for at in 0..row_size { lines[at] = text[4 * row * stride + at] }
    for at in 0..row_size {
      in_line = if at < 48 { at / 16 * 4 + at % 4 } else { label.size + at % (stride - label.size) }
      rows[row][at] = lines[at % 16 / 4 * stride + in_line]
    }
  }

  quarters_dealt(quarters_dealt(rows))  // Twice transposes them.
}

// Puts the rows' even quarters in the first two rows, and their odd quarters in the other two.
inline fn quarters_dealt(rows: [Row; 4]) -> [Row; 4] {
  claim every r in 0..4 {
    every k in 0..row_size {
      result[r][k] == rows[r % 2 * 2 + k / 32][k % 32 / 16 * 32 + r / 2 * 16 + k % 16]
    }
  }

  var mixed = [[u8(0); row_size]; 4]
  for row in 0..4 {
    for at in 0..row_size {
      from = at % 32 / 16 * 32 + row / 2 * 16 + at % 16
      mixed[row][at] = if at < 32 { rows[row % 2 * 2][from] } else { rows[row % 2 * 2 + 1][from] }
    }
  }

  mixed
}

// Other processors shuffle best within 16 bytes, so here each quarter of a row loads its own line.
inline fn by_narrow_shuffles(text: [u8], stride: Stride) -> [Row; 4] {
  require text.size >= reach
  claim are_columns(result, text, stride)

  var rows = [[u8(0); row_size]; 4]
  for row in 0..4 {
    for quarter in 0..4 {
      for at in 0..16 {
        rows[row][16 * quarter + at] = text[(4 * quarter + row) * stride + at]
      }
    }
  }

  var columns = lanes_interleaved(lanes_interleaved(rows))  // Twice transposes each quarter.
  endings = columns[3]
  for at in 0..row_size {
    columns[3][at] = endings[at / 4 * 4 + at % (stride - label.size)]
  }

  columns
}

// Within each quarter, interleaves the lanes of the first two rows with those of the last two.
inline fn lanes_interleaved(rows: [Row; 4]) -> [Row; 4] {
  claim every r in 0..4 {
    every k in 0..row_size {
      result[r][k] == rows[r / 2 + k % 8 / 4 * 2][k / 16 * 16 + r % 2 * 8 + k % 16 / 8 * 4 + k % 4]
    }
  }

  var mixed = [[u8(0); row_size]; 4]
  for row in 0..4 {
    for at in 0..row_size {
      from = at / 16 * 16 + row % 2 * 8 + at % 16 / 8 * 4 + at % 4
      mixed[row][at] = if at % 8 < 4 { rows[row / 2][from] } else { rows[row / 2 + 2][from] }
    }
  }

  mixed
}

// The weights of a sum, for each lane of each column. Its own check digit counts as 10, which is -1
// modulo 11, so a good label's total is a multiple of 11.
type Weights = [[i8; row_size]; 3]

const weights = [
  spread(label.first_weights, label.serial_size),
  spread(label.second_weights, label.serial_size + 1),
]

fn spread(serial_weights: label.Weights, check_position: label.Position) -> Weights {
  var by_position = [i8(0); label.size], rows = [[i8(0); row_size]; 3]
  for position, weight in serial_weights { by_position[position] = i8(weight) }
  by_position[check_position] = label.modulus - 1
  for column in 0..3 {
    for at in 0..row_size { rows[column][at] = by_position[4 * column + at % 4] }
  }

  rows
}

// Returns each lane's total for both sums.
inline fn totals_of(digits: [Row; 3]) -> [[i32; lanes]; 2] {
  claim same as totals_by_fours
  claim are_totals(result, digits)

  if has_avx512() { totals_by_fours(digits) } else { totals_by_pairs(digits) }
}

// These are exact sums, so the claims below show that no `+%` there ever wraps.
spec fn are_totals(totals: [[i32; lanes]; 2], digits: [Row; 3]) -> Bool {
  every sum in 0..2 {
    every lane in 0..lanes { totals[sum][lane] == total(digits, sum, lane) }
  }
}

spec fn total(digits: [Row; 3], sum: Int, lane: Int) -> Int {
  require 0 <= sum < 2, 0 <= lane < lanes

  products(digits[0], weights[sum][0], lane)
    + products(digits[1], weights[sum][1], lane)
    + products(digits[2], weights[sum][2], lane)
}

spec fn products(digits: Row, by: [i8; row_size], lane: Int) -> Int {
  Int(digits[4 * lane]) * by[4 * lane]
    + Int(digits[4 * lane + 1]) * by[4 * lane + 1]
    + Int(digits[4 * lane + 2]) * by[4 * lane + 2]
    + Int(digits[4 * lane + 3]) * by[4 * lane + 3]
}

// With AVX-512, adding four products to each lane takes one instruction.
inline fn totals_by_fours(digits: [Row; 3]) -> [[i32; lanes]; 2] {
  claim are_totals(result, digits)

  var totals = [[i32(0); lanes]; 2]
  for sum in 0..2 {
    for column in 0..3 {
      for lane in 0..lanes {
        var four = i32(0)
        for at in 0..4 {
          four +%= i32(digits[column][4 * lane + at]) * i32(weights[sum][column][4 * lane + at])
        }

        totals[sum][lane] +%= four
      }
    }
  }

  totals
}

// AVX2 has an instruction for two products. It's only chosen with the clamp, which changes nothing.
inline fn totals_by_pairs(digits: [Row; 3]) -> [[i32; lanes]; 2] {
  claim are_totals(result, digits)

  var totals = [[i32(0); lanes]; 2]
  for sum in 0..2 {
    var pairs = [i16(0); 2 * lanes]
    for column in 0..3 {
      for at in 0..2 * lanes {
        even = i32(digits[column][2 * at]) * i32(weights[sum][column][2 * at])
        odd = i32(digits[column][2 * at + 1]) * i32(weights[sum][column][2 * at + 1])
        pairs[at] +%= i16((even + odd).clamp(-32_768, 32_767))
      }
    }

    for lane in 0..lanes {
      totals[sum][lane] = i32(pairs[2 * lane]) + i32(pairs[2 * lane + 1])
    }
  }

  totals
}

// Returns 0 in each lane whose two totals are both multiples of 11.
inline fn missed_sums(digits: [Row; 3]) -> [u32; lanes] {
  claim every lane in 0..lanes { (result[lane] == 0) == has_right_sums(digits, lane) }

  // A total is at most 255 * 65, so the two fit in the halves of a lane.
  totals = totals_of(digits)
  var halves = [u16(0); 2 * lanes], misses = [u32(0); lanes]
  for lane in 0..lanes {
    both = totals[0][lane] | (totals[1][lane] <<% 16)
    halves[2 * lane] = u16.wrap(both)
    halves[2 * lane + 1] = u16.wrap(both >> 16)
  }

  prove every lane in 0..lanes {
    halves[2 * lane] == totals[0][lane] and halves[2 * lane + 1] == totals[1][lane]
  }

  spec sums = halves
  for at in 0..2 * lanes { halves[at] = zero_if_multiple(halves[at]) }
  prove every at in 0..2 * lanes { (halves[at] == 0) == (sums[at] % 11 == 0) }
  for lane in 0..lanes {
    misses[lane] = u32(halves[2 * lane]) | (u32(halves[2 * lane + 1]) << 16)
  }

  misses
}

// Vectors can't divide. But 35,747 * 11 is 1 modulo 65,536, so this product divides a multiple of
// 11 exactly, which leaves only the higher results for the other numbers.
inline fn zero_if_multiple(total: u16) -> u16 {
  claim (result == 0) == (total % label.modulus == 0)

  // The product wraps around to the quotient, plus a term that's too large unless the rest is 0.
  spec quotient = Int(total) / 11
  spec rest = Int(total) % 11

  // This is why: 35,747 * 11 is 65,536 * 6 + 1.
  prove Int(total) * 35_747 == 65_536 * 6 * quotient + quotient + 35_747 * rest
  prove Int(total *% 35_747) == (quotient + 35_747 * rest) % 65_536
  (total *% 35_747).saturating_sub(0xffff / label.modulus)
}

// The lines of one batch that didn't pass. Bit k of `lanes` stands for the `size` bytes that start
// k strides after `start`. They end in LF, and may hold other LFs too.
pub data Suspects { start: u32 = 0, lanes: u16 = 0, size: u16 = 0 }

const most_notes = 128

pub type Notes = [Suspects; most_notes]

pub fn blank_notes() -> Notes { [Suspects {}; most_notes] }

pub data Scanned { size: Size, notes: Int where 0 <= it <= most_notes }

// A good label and its line ending.
pub spec fn is_good_line(text: [u8], start: Int, stride: Stride) -> Bool {
  opaque

  is_ended(text, start, stride) and has_label(text, start)
}

// There's nothing but such lines between `from` and `to`.
pub spec fn is_good_run(text: [u8], from: Int, to: Int, stride: Stride) -> Bool {
  decreases max(to - from, 0)
  claim if result { from <= to }

  if to <= from { return to == from }
  is_good_line(text, to - stride, stride) and is_good_run(text, from, to - stride, stride)
}

// It ends in LF, and isn't such a line. The 16 bytes at its start can all be read.
pub spec fn is_suspect(text: [u8], start: Int, size: Int, stride: Stride) -> Bool {
  0 <= start
    and 1 <= size <= 16
    and start + 16 <= text.size
    and text[start + size - 1] == '\n'
    and not is_good_line(text, start, stride)
}

// The highest lane that's in a mask.
pub spec fn last_lane(mask: u16) -> Int {
  opaque

  claim 0 <= result < lanes
  claim mask == 0 or has_bit(mask, result)
  claim every lane in 0..64 { lane <= result or not has_bit(mask, lane) }

  max(mask.bit_width() - 1, 0)
}

// Where the last suspect of the first `count` notes ends.
pub spec fn end_of(notes: Notes, count: Int, stride: Stride) -> Int {
  require 0 <= count <= most_notes

  if count == 0 { return 0 }
  note = notes[count - 1]
  note.start + last_lane(note.lanes) * stride + note.size
}

// From `from` to the note's last suspect, the text is its suspects and good labels, with no gap and
// no overlap. They all end in LF, so each starts where a line does.
pub spec fn is_true_note(text: [u8], from: Int, note: Suspects, stride: Stride) -> Bool {
  opaque

  note.lanes != 0
    and (note.size == stride or note.lanes == 1)
    and is_good_run(text, from, note.start, stride)
    and every lane in 0..last_lane(note.lanes) + 1 {
      if has_bit(note.lanes, lane) {
        is_suspect(text, note.start + lane * stride, note.size, stride)
      } else {
        is_good_line(text, note.start + lane * stride, stride)
      }
    }
}

// The first `count` notes account for every line before `end`.
pub spec fn are_true_notes(text: [u8], notes: Notes, count: Int, end: Int, stride: Stride) -> Bool {
  0 <= count <= most_notes
    and 0 <= end <= text.size
    and (every k in 0..count {
      is_true_note(text, end_of(notes, k, stride), notes[k], stride)
    })
    and is_good_run(text, end_of(notes, count, stride), end, stride)
}

// Goes through some whole lines at the start of `text`, and notes the suspects among them in order.
// All the rest are good labels of `stride` bytes. It stops near the end of `text`, when the notes
// are full, or where the lines stop looking like labels.
pub inline fn scan(text: [u8], stride: Stride, edit notes: Notes) -> Scanned {
  require text.size <= 0xffff_ffff
  claim are_true_notes(text, notes, result.notes, result.size, stride)

  var at: Size = 0, count: Size = 0
  while at + reach <= text.size and count + 2 <= most_notes {
    invariant are_true_notes(text, notes, count, at, stride)

    Verdicts { unended, failed } = judge(text[at..], stride)
    proof lanes_are_lines(text, at, unended, failed, stride)
    spec before = notes

    // Whether a lane failed is hard to predict, and takes long to find out. So a note is always
    // written, with no branch, and only counted if it has a suspect.
    if unended == 0 {
      notes[count] = Suspects { start: u32(at), lanes: failed, size: u16(stride) }
      proof batch_is_noted(text, before, notes, count, at, lanes, stride)
      count += Int(failed != 0)
      at += lanes * stride
      continue
    }

    believed = failed & (unended - 1) & ~unended
    notes[count] = Suspects { start: u32(at), lanes: believed, size: u16(stride) }
    proof batch_is_noted(text, before, notes, count, at, unended.trailing_zeros(), stride)
    count += Int(believed != 0)

    // This line has another length, so the next batch has to start after it.
    at += unended.trailing_zeros() * stride
    line_feeds = masks.bitmask_x16(k => text[at + k] == '\n')
    if unended & 1 != 0 or line_feeds == 0 { break }

    size = line_feeds.trailing_zeros() + 1
    spec earlier = notes
    notes[count] = Suspects { start: u32(at), lanes: 1, size: u16(size) }
    proof line_is_noted(text, earlier, notes, count, at, stride)
    count += 1
    at += size
  }

  Scanned { size: at, notes: count }
}
