// What a clerk can count on in the report that `reconcile` prints. These are worded from NOTES.md,
// so they would fail if the rules themselves lost a label or counted one twice.
part of stock_rules

// A line is found if the report says nothing about it.
spec fn is_found_on(
  list: [List<u8>],
  skipped: Int,
  typed: [List<u8>],
  at: Int,
  listed: [u8],
) -> Bool {
  0 <= at < typed.size
    and typed[at] == label_in(listed)
    and entry(list, skipped, typed[..at], typed[at]).size == 0
}

// A listed label is either found on exactly one line or reported missing, and never both.
pub proof fn a_label_is_found_once_or_missing(
  list: [List<u8>],
  skipped: Int,
  typed: [List<u8>],
  listed: List<u8>,
) {
  require is_good_list(list), list.has(listed)

  claim (missing_entry(listed, skipped, typed).size == 0)
    == any at in 0..typed.size { is_found_on(list, skipped, typed, at, listed) }
  claim every at in 0..typed.size {
    every earlier in 0..at {
      not (is_found_on(list, skipped, typed, earlier, listed)
        and is_found_on(list, skipped, typed, at, listed))
    }
  }
}

// A line that `check` reports gets the same number and words. Any other is the heading, or is
// found, repeated or unlisted.
pub proof fn a_line_is_wrong_just_when_check_says_so(
  list: [List<u8>],
  file: [u8],
  has_heading: Bool,
  at: Int,
) {
  require 0 <= at < rules.lines_of(file).size, at < rules.outcomes(file).size

  spec lines = rules.lines_of(file)
  spec skipped = heading_lines(lines, has_heading)
  spec checked = rules.entry(at + 1, rules.outcomes(file)[at])
  claim if at >= rules.heading_lines(file, has_heading) and checked.size > 0 {
    at >= skipped and entry(list, skipped, lines[skipped..at], lines[at]) == checked
  } else {
    at < skipped or is_label(lines[at])
  }

  rules.outcomes_are_of_lines(file)
}

// A label is never taken for a stocktake's heading, and nor is a line that's one slip from one.
pub proof fn a_label_is_never_skipped(file: [u8], meant: [u8]) {
  require is_label(meant), rules.lines_of(file).size > 0
  require rules.lines_of(file)[0] == meant or is_one_slip(meant, rules.lines_of(file)[0])
  claim heading_lines(rules.lines_of(file), true) == 0
}

pub proof fn both_commands_skip_the_same_lines(file: [u8], has_heading: Bool) {
  claim heading_lines(rules.lines_of(file), has_heading) == rules.heading_lines(file, has_heading)
}

// Whatever a place holds, it can't close its own quotes or forge a line of the report.
pub proof fn a_shown_place_has_no_quote_or_ascii_control(place: [u8]) {
  decreases place.size
  claim every byte in shown_place(place) { byte >= 32 and byte != 127 and byte != '"' }

  if place.size > 0 {
    a_shown_place_has_no_quote_or_ascii_control(
      place[if utf8_whole(place, 0) { utf8_width(place[0]) } else { 1 }..]
    )
  }
}
