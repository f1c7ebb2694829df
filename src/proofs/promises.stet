// What a clerk can count on in `report_on`, which is the report that's printed, but for any
// heading. These are worded from NOTES.md, so they would fail if the rules skipped or misnumbered a
// line.
part of rules

spec fn is_ending(bytes: [u8]) -> Bool { bytes == "\n" or bytes == "\r\n" }

// The number of the line that comes after `before`, as an editor shows it.
spec fn number_after(before: [u8]) -> Int { before.count(byte => byte == '\n') + 1 }

// Wherever a line is, the report is what it says of the lines before, of that line under its own
// number, and of all the lines after. So no line can hide another, however malformed it is.
pub proof fn each_line_has_its_place(before: [u8], line: [u8], after: [u8]) {
  require is_whole(before), not line.has('\n')

  spec number = number_after(before)
  claim report_on(before + line + "\n" + after)
    == report_on(before)
      + entry(number, outcome(without_cr(line)))
      + entries(number, outcomes(after))

  found = outcome(without_cr(line))
  ended = line + ['\n']
  lines_join(before, ended + after)
  lines_join(ended, after)
  lines_join(before, [])
  prove outcomes(before) == ended_outcomes(before)
  lines_are_counted(before)
  first = outcomes(before) + [found]
  prove outcomes(before + line + "\n" + after) == first + outcomes(after)
  entries_join(first, outcomes(after))
}

// A label that was typed correctly adds nothing to the report.
pub proof fn a_good_label_is_never_listed(
  before: [u8],
  good_label: [u8],
  ending: [u8],
  after: [u8],
) {
  require is_whole(before), label.is_label(good_label), is_ending(ending)
  claim report_on(before + good_label + ending + after)
    == report_on(before) + entries(number_after(before), outcomes(after))

  line = good_label + ending[..ending.size - 1]
  each_line_has_its_place(before, line, after)
}

// A label with one or two wrong digits is listed as mistyped, under its own line's number.
pub proof fn wrong_digits_are_always_listed(
  before: [u8],
  meant: [u8],
  typed: [u8],
  i: label.Position,
  j: label.Position,
  ending: [u8],
  after: [u8],
) {
  require is_whole(before), label.is_label(meant), is_ending(ending)
  require i != j, label.is_well_formed(typed), typed != meant
  require every at in 0..12 { at == i or at == j or typed[at] == meant[at] }

  spec number = number_after(before)
  claim report_on(before + typed + ending + after)
    == report_on(before)
      + (
        "line " + signed_decimal(number) + ": \"" + typed
          + "\" mistyped: the check digits don't match\n"
      )
      + entries(number, outcomes(after))

  label.one_or_two_mistakes_are_caught(meant, typed, i, j)
  prove label.problem_of(typed) == :wrong_check_digits by { unfold label.problem_of(typed) }
  plainly_quoted(typed)
  line = typed + ending[..ending.size - 1]
  prove before + typed + ending + after == before + line + "\n" + after
  prove without_cr(line) == typed
  each_line_has_its_place(before, line, after)
}

// Without `--heading`, every line is reported on and counted.
pub proof fn no_line_is_skipped_unasked(file: [u8]) {
  claim report_below_heading(file, false) == report_on(file)
  claim below_heading(file, false) == outcomes(file)
}

// With it, the report only stops calling line 1 malformed. So no mistyped label is lost, and every
// other line keeps its number.
pub proof fn a_heading_hides_nothing_else(file: [u8]) {
  require lines_of(file).size > 0

  spec first = lines_of(file)[0]
  spec dropped = if can_be_heading(first) { entry(1, outcome(first)) } else { [] }
  claim report_on(file) == dropped + report_below_heading(file, true)
  claim if label.is_well_formed(first) { dropped == [] }

  outcomes_are_of_lines(file)
  entries_join([outcome(first)], outcomes(file)[1..])
}

// A heading is one row of the sheet, even for a program that ends its rows in CR. Its only CR is
// the one in its line ending, so no label can hide behind one.
pub proof fn a_heading_is_one_row(file: [u8], at: Int) {
  require heading_lines(file, true) > 0
  require 0 <= at < file.size, file[at] == '\r', not file[..at].has('\n')
  claim file.get(at + 1) == '\n'
}

// Anything but twelve digits is called malformed.
pub proof fn a_malformed_line_is_called_so(number: Int, line: [u8]) {
  require not label.is_well_formed(line)

  spec start = line_start(number) + quoted(line) + " malformed: "
  claim start.is_prefix_of(entry(number, outcome(line)))

  unfold label.problem_of(line)
}

// Whatever a file holds, a line of it is shown in printable ASCII, so it can't forge a line of the
// report or control a terminal.
pub proof fn a_quoted_line_is_printable(line: [u8]) {
  claim every byte in quoted(line) { 32 <= byte <= 126 }
}

proof fn lines_are_counted(text: [u8]) {
  decreases text.size
  claim ended_outcomes(text).size == text.count(byte => byte == '\n')

  (first, after) = text.cut('\n')
  if after is some(rest) { lines_are_counted(rest) }
}

proof fn entries_join(first: [Outcome], second: [Outcome]) {
  decreases second.size
  claim entries(0, first + second) == entries(0, first) + entries(first.size, second)

  if second.size > 0 { entries_join(first, second[..second.size - 1]) }
}
