// Works out which labels a wrong line may have been meant for. Going from the line to the labels
// means that no line has to be kept until it's known which of them are missing.
import ./label { Digits, is_label }
import ./stock_rules { is_changed_at, is_dropped_at, is_one_slip, is_swapped_at }

// Returns each good label that's one slip from the line, some of them more than once. The line
// isn't a good label itself.
pub fn labels_near(line: [u8]) -> List<Digits> {
  claim every meant: Digits {
    result.has(meant) == (is_label(meant) and is_one_slip(meant, line))
  }

  if line.size == label.size - 1 { return with_digit_added(line) }
  if line.size == label.size + 1 { return with_byte_dropped(line) }
  if line.size != label.size { return [] }

  typed = label.digits_of(line)
  with_byte_changed(typed) + with_neighbors_swapped(typed)
}

fn with_digit_added(line: [u8]) -> List<Digits> {
  require line.size == label.size - 1
  claim every meant: Digits {
    result.has(meant) == (is_label(meant) and any k in 0..12 { is_dropped_at(meant, line, k) })
  }

  var near = List<Digits>()
  for at in 0..label.size {
    invariant every meant: Digits {
      near.has(meant) == (is_label(meant) and any k in 0..at { is_dropped_at(meant, line, k) })
    }

    var digits = [u8(0); label.size]
    digits[..at].copy_from(line[..at])
    digits[at + 1..].copy_from(line[at..])
    try_each_digit(edit near, digits, at)
  }

  near
}

fn with_byte_dropped(line: [u8]) -> List<Digits> {
  require line.size == label.size + 1
  claim every meant: Digits {
    result.has(meant) == (is_label(meant) and any k in 0..13 { is_dropped_at(line, meant, k) })
  }

  var near = List<Digits>()
  for at in 0..line.size {
    invariant every meant: Digits {
      near.has(meant) == (is_label(meant) and any k in 0..at { is_dropped_at(line, meant, k) })
    }

    var digits = [u8(0); label.size]
    digits[..at].copy_from(line[..at])
    digits[at..].copy_from(line[at + 1..])
    keep_if_good(edit near, digits)
  }

  near
}

fn with_byte_changed(typed: Digits) -> List<Digits> {
  claim every meant: Digits {
    result.has(meant) == (is_label(meant) and any k in 0..12 { is_changed_at(meant, typed, k) })
  }

  var near = List<Digits>()
  for at in 0..label.size {
    invariant every meant: Digits {
      near.has(meant) == (is_label(meant) and any k in 0..at { is_changed_at(meant, typed, k) })
    }

    try_each_digit(edit near, typed, at)
  }

  near
}

fn with_neighbors_swapped(typed: Digits) -> List<Digits> {
  claim every meant: Digits {
    result.has(meant) == (is_label(meant) and any k in 0..11 { is_swapped_at(meant, typed, k) })
  }

  var near = List<Digits>()
  for at in 0..label.size - 1 {
    invariant every meant: Digits {
      near.has(meant) == (is_label(meant) and any k in 0..at { is_swapped_at(meant, typed, k) })
    }

    var digits = typed
    digits.swap(at, at + 1)
    keep_if_good(edit near, digits)
  }

  near
}

fn try_each_digit(edit near: List<Digits>, around: Digits, at: label.Position) {
  claim every meant: Digits {
    near.has(meant)
      == ((old near).has(meant) or (is_label(meant) and is_changed_at(meant, around, at)))
  }

  for value in 0..10 {
    invariant every meant: Digits {
      near.has(meant)
        == ((old near).has(meant)
          or (is_label(meant) and is_changed_at(meant, around, at) and meant[at] < '0' + value))
    }

    var digits = around
    digits[at] = u8('0' + value)
    keep_if_good(edit near, digits)
  }
}

fn keep_if_good(edit near: List<Digits>, digits: Digits) {
  if label.problem(digits) is none { near.push(digits) }
}
