// Checks 32 labels at once, one in each lane of a vector.
//
// Nothing searches for line endings. The code supposes that the next 32 lines are all as long as a
// label's, and each lane tests that for its own line. A lane is only believed if all the lanes
// before it passed, since they show that it starts where a line does.
import masks
import ./label

const lanes = 32
const half = lanes / 2  // Vector shuffles keep to 16 bytes, so each half of a row is turned alone.

// A batch reads 16 bytes from the start of each of its lines.
const batch_reach = lanes * half

// The size of a label's line, with LF or with CR LF.
pub type Stride = Int where label.size + 1 <= it <= label.size + 2

type Row = [u8; lanes]
type Block = [Row; half]

// What the digit at each position adds to a sum, modulo 11. The sum's own check digit is taken
// away, so a good label's total is a multiple of 11. A total is at most 110, and fits in a byte.
type Terms = [[u8; 16]; label.size]

const first_terms = terms_for(label.first_weights, label.serial_size)
const second_terms = terms_for(label.second_weights, label.serial_size + 1)

fn terms_for(weights: label.Weights, check_position: label.Position) -> Terms {
  var terms = [[u8(0); 16]; label.size]
  for digit in 0..=9 {
    for position, weight in weights {
      terms[position][digit] = u8(Int(weight) * digit % label.modulus)
    }

    terms[check_position][digit] = u8((-digit).floor_mod(label.modulus))
  }

  terms
}

// Returns how many lines at the start of `text` are good labels that take `stride` bytes each.
pub simd fn count_good(text: [u8], stride: Stride) -> Size {
  tested claim same as plain_count_good

  var count: Size = 0
  loop {
    rest = text[count * stride..]
    run = if rest.size >= batch_reach {
      good_run(rest, stride)
    } else {
      var padded = [u8(0); batch_reach]  // A zero is no digit, so the padding ends the run.
      padded[..rest.size].copy_from(rest)
      good_run(padded, stride)
    }

    // Adding a constant lets the processor start on the next batch before this one's result is in.
    if run < lanes { return count + run }
    count += lanes
  }
}

fn plain_count_good(text: [u8], stride: Stride) -> Size {
  ending = if stride == label.size + 1 { "\n" } else { "\r\n" }
  var count: Size = 0
  while text.slice(count * stride, (count + 1) * stride) is some(line)
      and line.ends_with(ending)
      and label.problem(line[..label.size]) is none {
    count += 1
  }

  count
}

// Returns the number of lanes that pass before the first that doesn't.
inline fn good_run(text: [u8], stride: Stride) -> Size {
  require text.size >= batch_reach

  columns = side_by_side(text, stride)
  var first_sum = [u8(0); lanes], second_sum = [u8(0); lanes], highest = [u8(0); lanes]
  for position in 0..label.size {
    (first, second) = (first_terms[position], second_terms[position])
    for lane in 0..lanes {
      digit = columns[position][lane] -% '0'  // Any other character comes out above 9.
      highest[lane] = max(highest[lane], digit)
      first_sum[lane] +%= first[Int(digit & 15)]
      second_sum[lane] +%= second[Int(digit & 15)]
    }
  }

  is_lf = stride == label.size + 1
  after_label: u8 = if is_lf { '\n' } else { '\r' }
  good = masks.bitmask_x32(lane => {
    (highest[lane] <= 9)
      & (columns[label.size][lane] == after_label)
      & (is_lf | (columns[label.size + 1][lane] == '\n'))
      & is_multiple_of_modulus(first_sum[lane])
      & is_multiple_of_modulus(second_sum[lane])
  })

  (~good).trailing_zeros()
}

// Vectors can't divide. But 163 * 11 is 1 modulo 256, so this product divides a multiple of 11
// exactly, which leaves only the higher results for the other bytes.
inline fn is_multiple_of_modulus(sum: u8) -> Bool {
  claim result == (sum % label.modulus == 0)

  sum *% 163 <= 23
}

// Returns a row for each position in a line, which has that byte of each of the 32 lines.
inline fn side_by_side(text: [u8], stride: Stride) -> Block {
  require text.size >= batch_reach

  var lines = [[u8(0); lanes]; half]
  for row in 0..half {
    for at in 0..half { lines[row][at] = text[row * stride + at] }
    for at in 0..half { lines[row][half + at] = text[(half + row) * stride + at] }
  }

  // Four perfect shuffles transpose a square of 16 by 16.
  shuffled(shuffled(shuffled(shuffled(lines))))
}

// Interleaves the bytes of the first eight rows with those of the last eight.
inline fn shuffled(rows: Block) -> Block {
  var mixed = [[u8(0); lanes]; half]
  for row in 0..half {
    for lane in 0..lanes {
      from = lane / half * half + row % 2 * 8 + lane % half / 2
      mixed[row][lane] = if lane % 2 == 0 { rows[row / 2][from] } else { rows[row / 2 + 8][from] }
    }
  }

  mixed
}
