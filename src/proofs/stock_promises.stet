// What a clerk can count on in the report that `reconcile` prints. These are worded from NOTES.md,
// so they would fail if the rules themselves lost a label or counted one twice.
part of stock_rules

// A line is found if the report says nothing about it.
spec fn is_found_on(list: [List<u8>], typed: [List<u8>], at: Int, listed: [u8]) -> Bool {
  0 <= at < typed.size
    and typed[at] == label_in(listed)
    and entry(list, typed[..at], typed[at]).size == 0
}

// A listed label is either found on exactly one line or reported missing, and never both.
pub proof fn a_label_is_found_once_or_missing(
  list: [List<u8>],
  typed: [List<u8>],
  listed: List<u8>,
) {
  require is_good_list(list), list.has(listed)

  claim (missing_entry(listed, typed).size == 0)
    == any at in 0..typed.size { is_found_on(list, typed, at, listed) }
  claim every at in 0..typed.size {
    every earlier in 0..at {
      not (is_found_on(list, typed, earlier, listed) and is_found_on(list, typed, at, listed))
    }
  }
}

// A line that `check` reports gets the same words. Any other is found, repeated or unlisted.
pub proof fn a_line_is_wrong_just_when_check_says_so(list: [List<u8>], file: [u8], at: Int) {
  require 0 <= at < rules.lines_of(file).size, at < rules.outcomes(file).size

  spec typed = rules.lines_of(file)
  spec checked = rules.entry(at + 1, rules.outcomes(file)[at])
  claim if checked.size > 0 {
    entry(list, typed[..at], typed[at]) == checked
  } else {
    is_label(typed[at])
  }

  rules.outcomes_are_of_lines(file)
}
