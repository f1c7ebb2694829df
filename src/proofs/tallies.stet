// What a Tally knows about the lines so far, and why one more line keeps it true.
part of tally

// Lines are numbered from 1, and the skipped ones come first.
spec fn is_number_of(number: Int?, skipped: Int, index: Int?) -> Bool {
  if index is some(at) { number is some(line) and line == skipped + at + 1 } else { number is none }
}

spec fn are_first_lines(
  found_on: [Int?],
  list: [List<u8>],
  skipped: Int,
  typed: [List<u8>],
) -> Bool {
  found_on.size == list.size and every at in 0..list.size {
    is_number_of(found_on[at], skipped, typed.find(label_in(list[at])))
  }
}

spec fn are_first_slips(
  hints: Map<Digits, Int>,
  stock: StockList,
  skipped: Int,
  typed: [List<u8>],
) -> Bool {
  every meant: Digits {
    if stock.places.has(meant) {
      is_number_of(hints.get(meant), skipped, first_slip(typed, meant))
    } else {
      not hints.has(meant)
    }
  }
}

spec fn ReconcileCounts.are_of(self, list: [List<u8>], typed: [List<u8>]) -> Bool {
  @found + @repeated + @unlisted + @mistyped + @malformed == typed.size
    and @unlisted == typed.count(line => label.is_label(line) and not is_listed(list, line))
    and @mistyped == rules.mistyped_count(typed.map(line => rules.outcome(line)))
    and @malformed == rules.malformed_count(typed.map(line => rules.outcome(line)))
}

spec fn has_no_extras(list: [List<u8>], typed: [List<u8>]) -> Bool {
  every line in typed { is_listed(list, line) and typed.count_of(line) == 1 }
}

// One more line is an extra unless it's a listed label that hadn't been typed.
proof fn extras_after(list: [List<u8>], typed: [List<u8>], line: List<u8>) {
  claim has_no_extras(list, typed + [line])
    == (has_no_extras(list, typed) and is_listed(list, line) and not typed.has(line))
}

spec fn Finding.is_true_of(
  self,
  line: [u8],
  list: [List<u8>],
  skipped: Int,
  earlier: [List<u8>],
) -> Bool {
  match self {
    :found(at) => label.is_label(line)
      and at < list.size
      and label_in(list[at]) == line
      and not earlier.has(line)
    :repeated(first) => label.is_label(line)
      and is_listed(list, line)
      and is_number_of(first, skipped, earlier.find(line))
    :unlisted => label.is_label(line) and not is_listed(list, line)
    :wrong(problem) => label.problem_of(line) == problem
  }
}
