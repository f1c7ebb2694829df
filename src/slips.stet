// Works out which labels a wrong line may have been meant for. Going from the line to the labels
// means that no line has to be kept until it's known which of them are missing.
import ./label { Digits }

// Returns each good label that's one slip from the line, some of them more than once. The line
// isn't a good label itself.
pub fn labels_near(line: [u8]) -> List<Digits> {
  if line.size == label.size - 1 { return with_digit_added(line) }
  if line.size == label.size + 1 { return with_byte_dropped(line) }
  if line.size != label.size { return [] }

  typed = label.digits_of(line)
  with_byte_changed(typed) + with_neighbors_swapped(typed)
}

fn with_digit_added(line: [u8]) -> List<Digits> {
  require line.size == label.size - 1

  var near = List<Digits>()
  for at in 0..label.size {
    var digits = [u8(0); label.size]
    digits[..at].copy_from(line[..at])
    digits[at + 1..].copy_from(line[at..])
    try_each_digit(edit near, digits, at)
  }

  near
}

fn with_byte_dropped(line: [u8]) -> List<Digits> {
  require line.size == label.size + 1

  var near = List<Digits>()
  for at in 0..line.size {
    var digits = [u8(0); label.size]
    digits[..at].copy_from(line[..at])
    digits[at..].copy_from(line[at + 1..])
    keep_if_good(edit near, digits)
  }

  near
}

fn with_byte_changed(typed: Digits) -> List<Digits> {
  var near = List<Digits>()
  for at in 0..label.size { try_each_digit(edit near, typed, at) }
  near
}

fn with_neighbors_swapped(typed: Digits) -> List<Digits> {
  var near = List<Digits>()
  for at in 0..label.size - 1 {
    var digits = typed
    digits.swap(at, at + 1)
    keep_if_good(edit near, digits)
  }

  near
}

fn try_each_digit(edit near: List<Digits>, around: Digits, at: label.Position) {
  for value in 0..10 {
    var digits = around
    digits[at] = u8('0' + value)
    keep_if_good(edit near, digits)
  }
}

fn keep_if_good(edit near: List<Digits>, digits: Digits) {
  if label.problem(digits) is none { near.push(digits) }
}
