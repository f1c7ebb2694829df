// The shop's labels, and the check of one label at a time.
//
// A label is a serial number of ten digits, and then two check digits. Each check digit is a
// weighted sum of the serial number's digits, modulo 11.

pub const serial_size = 10
pub const size = serial_size + 2
pub const modulus = 11

pub type Position = Int where 0 <= it < size
pub type Weights = [u8; serial_size]
pub type Digits = [u8; size]

// These are the positions 1 to 10, and their squares modulo 11. No two positions have their weights
// in the same ratio, so two mistakes can't cancel out in both sums.
pub const first_weights: Weights = [1, 2, 3, 4, 5, 6, 7, 8, 9, 10]
pub const second_weights: Weights = [1, 4, 9, 5, 3, 3, 5, 9, 4, 1]

pub type Problem =
  | stray_character(column: Int)  // The first column is 1.
  | too_short
  | too_long
  | wrong_check_digits

pub spec fn is_well_formed(line: [u8]) -> Bool {
  line.size == size and every at in 0..size { '0' <= line[at] <= '9' }
}

spec fn value(line: [u8], at: Int) -> Int { line[at] - '0' }

// The two sums as README.md gives them. They share nothing with the code.
spec fn first_sum(line: [u8]) -> Int {
  value(line, 0)
    + 2 * value(line, 1)
    + 3 * value(line, 2)
    + 4 * value(line, 3)
    + 5 * value(line, 4)
    + 6 * value(line, 5)
    + 7 * value(line, 6)
    + 8 * value(line, 7)
    + 9 * value(line, 8)
    + 10 * value(line, 9)
}

spec fn second_sum(line: [u8]) -> Int {
  value(line, 0)
    + 4 * value(line, 1)
    + 9 * value(line, 2)
    + 5 * value(line, 3)
    + 3 * value(line, 4)
    + 3 * value(line, 5)
    + 5 * value(line, 6)
    + 9 * value(line, 7)
    + 4 * value(line, 8)
    + value(line, 9)
}

pub spec fn is_label(line: [u8]) -> Bool {
  is_well_formed(line)
    and value(line, 10) == first_sum(line) % 11
    and value(line, 11) == second_sum(line) % 11
}

// A malformed line gets one reason: the first stray character among its first 12 bytes, or else its
// length.
pub spec fn problem_of(line: [u8]) -> Problem? {
  opaque

  claim (result is none) == is_label(line)
  claim if result is some(:stray_character(column)) { 1 <= column <= 12 }

  digits = leading_digits(line)
  if digits < min(line.size, 12) { return :stray_character(digits + 1) }
  if line.size < 12 { return :too_short }
  if line.size > 12 { return :too_long }
  if is_label(line) { none } else { :wrong_check_digits }
}

pub spec fn leading_digits(line: [u8]) -> Int {
  claim 0 <= result <= line.size
  claim every at in 0..result { '0' <= line[at] <= '9' }
  claim result == line.size or not ('0' <= line[result] <= '9')

  line.find_where(character => not ('0' <= character <= '9')) else line.size
}

fn digit(character: u8) -> Int { Int(character) - '0' }

// Returns the check digit for the serial number that `digits` starts with. It may be 10.
fn check_digit(digits: [u8], weights: Weights) -> Int {
  require digits.size >= serial_size

  var sum = 0
  for at in 0..serial_size { sum += Int(weights[at]) * digit(digits[at]) }
  sum % modulus
}

// True of a label, and of anything that's one slip from one.
pub fn resembles_label(text: [u8]) -> Bool {
  size - 1 <= text.size <= size + 1 and text.count(character => character.is_digit()) >= size - 1
}

// Returns what's wrong with a line, which comes without its line ending, or none if it's a label.
pub fn problem(line: [u8]) -> Problem? {
  claim result == problem_of(line)
  claim (result is none) == is_label(line)
  claim (result is none or result is some(:wrong_check_digits)) == is_well_formed(line)

  if line.first_items(size).find_where(character => not character.is_digit()) is some(at) {
    return :stray_character(at + 1)
  }

  if line.size < size { return :too_short }
  if line.size > size { return :too_long }

  is_right = digit(line[serial_size]) == check_digit(line, first_weights)
    and digit(line[serial_size + 1]) == check_digit(line, second_weights)
  if is_right { none } else { :wrong_check_digits }
}

// Copies a label out of its line, so that it can be a key.
pub fn digits_of(line: [u8]) -> Digits {
  require line.size == size

  var digits = [u8(0); size]
  digits.copy_from(line)
  digits
}

// Fills in the check digits after a serial number. Returns false if either would be 10, since such
// a serial number has no label.
pub fn set_check_digits(edit digits: [u8]) -> Bool {
  proved require is_well_formed(digits)
  claim result == is_label(digits)
  claim is_well_formed(digits)

  first = check_digit(digits, first_weights)
  second = check_digit(digits, second_weights)
  if first > 9 or second > 9 { return false }

  digits[serial_size] = u8('0' + first)
  digits[serial_size + 1] = u8('0' + second)
  true
}

// A line that differs from a label in one place, or in two, never passes.
pub proof fn one_or_two_mistakes_are_caught(label: [u8], typed: [u8], i: Position, j: Position) {
  require problem(label) is none
  require i != j, typed.size == size, typed != label
  require every at in 0..size { at == i or at == j or typed[at] == label[at] }

  claim problem(typed) is not none

  if is_label(typed) {
    spec x = value(typed, i) - value(label, i)
    spec y = value(typed, j) - value(label, j)
    gaps_move(label, typed, i, j)
    mistakes_never_cancel(i, j, x, y)

    // So if `typed` passed, neither digit changed, and it would be the label itself.
    prove x == 0 and y == 0
  }
}

// A gap is a sum less its check digit, so a label's two gaps are multiples of 11. These say how
// far each gap moves when the digit at a position goes up by 1.
const first_effects = [1, 2, 3, 4, 5, 6, 7, 8, 9, 10, -1, 0]
const second_effects = [1, 4, 9, 5, 3, 3, 5, 9, 4, 1, 0, -1]

spec fn first_gap(line: [u8]) -> Int { first_sum(line) - value(line, 10) }
spec fn second_gap(line: [u8]) -> Int { second_sum(line) - value(line, 11) }

proof fn gaps_move(label: [u8], typed: [u8], i: Position, j: Position) {
  require i != j, label.size == size, typed.size == size
  require every at in 0..size { at == i or at == j or typed[at] == label[at] }

  spec x = value(typed, i) - value(label, i)
  spec y = value(typed, j) - value(label, j)
  claim first_gap(typed) - first_gap(label) == first_effects[i] * x + first_effects[j] * y
  claim second_gap(typed) - second_gap(label) == second_effects[i] * x + second_effects[j] * y
}

proof fn mistakes_never_cancel(i: Position, j: Position, x: Int, y: Int) {
  require i != j, -9 <= x <= 9, -9 <= y <= 9
  require (first_effects[i] * x + first_effects[j] * y) % 11 == 0
  require (second_effects[i] * x + second_effects[j] * y) % 11 == 0

  claim x == 0 and y == 0
}
