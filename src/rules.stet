// What the report has to say about a file, if it's checked one line at a time. Only claims use
// this, and it shares nothing with the code that it judges.
part proofs/lines, proofs/promises

import ./label { Problem }

// What's found in one line. `quoted` is how the report shows it, after the opening quote.
pub spec data Outcome { problem: Problem?, quoted: List<u8> }

pub spec fn good() -> Outcome { Outcome { problem: none, quoted: [] } }

// The line comes without its line ending.
pub spec fn outcome(line: [u8]) -> Outcome {
  opaque

  claim result.problem == label.problem_of(line)
  claim result.quoted == if label.is_label(line) { [] } else { quoted(line) }

  if label.is_label(line) { return good() }
  Outcome { problem: label.problem_of(line), quoted: quoted(line) }
}

pub spec fn quoted(line: [u8]) -> [u8] {
  opaque

  line.first_items(32).flat_map(shown) + "\"" + if line.size > 32 { "..." } else { "" }
}

pub spec fn is_printable(byte: u8) -> Bool { 32 <= byte <= 126 and byte != '"' and byte != '\\' }

pub spec fn shown(byte: u8) -> List<u8> {
  if is_printable(byte) { [byte] } else { escaped(byte) }
}

pub spec fn escaped(byte: u8) -> List<u8> {
  ['\\', 'x', hex_digit(byte / 16), hex_digit(byte % 16)]
}

spec fn hex_digit(value: u8) -> u8 {
  require value < 16

  if value < 10 { '0' + value } else { 'a' + value - 10 }
}

pub spec fn without_cr(line: [u8]) -> [u8] {
  if line.last() == '\r' { line[..line.size - 1] } else { line }
}

// The outcome of each line that ends in LF or CR LF, in order.
pub spec fn ended_outcomes(text: [u8]) -> [Outcome] {
  opaque

  lines = text.parts('\n')
  lines[..lines.size - 1].map(line => outcome(without_cr(line)))
}

// What comes after the last LF.
pub spec fn unended(text: [u8]) -> [u8] {
  opaque

  lines = text.parts('\n')
  lines[lines.size - 1]
}

pub spec fn goods(count: Int) -> [Outcome] {
  opaque

  claim result.size == max(count, 0)
  claim every each in result { each == good() }

  if count <= 0 { [] } else { goods(count - 1) + [good()] }
}

// A line of the report, up to its opening quote.
pub spec fn line_start(number: Int) -> [u8] { "line " + signed_decimal(number) + ": \"" }

pub spec fn verdict(problem: Problem) -> [u8] {
  match problem {
    :stray_character(column) =>
      " malformed: stray character in column " + signed_decimal(column) + "\n"
    :too_short => " malformed: too short\n"
    :too_long => " malformed: too long\n"
    :wrong_check_digits => " mistyped: the check digits don't match\n"
  }
}

// What the report says about one line of the file.
pub spec fn entry(number: Int, found: Outcome) -> [u8] {
  problem = found.problem else return []
  line_start(number) + found.quoted + verdict(problem)
}

// What it says about some lines, if they come after this many others.
pub spec fn entries(earlier: Int, all: [Outcome]) -> [u8] {
  opaque

  last = all.last() else return []
  entries(earlier, all[..all.size - 1]) + entry(earlier + all.size, last)
}

// The outcome of each of a file's lines. The last needs no line ending.
pub spec fn outcomes(file: [u8]) -> [Outcome] {
  ended_outcomes(file) + if unended(file).size == 0 { [] } else { [outcome(unended(file))] }
}

// Those lines themselves, without their line endings.
pub spec fn lines_of(file: [u8]) -> [List<u8>] {
  opaque

  decreases file.size

  if file.size == 0 { return [] }
  (first, after) = file.cut('\n')
  rest = after else return [first]
  [without_cr(first)] + lines_of(rest)
}

// The report on every line of a file.
pub spec fn report_on(file: [u8]) -> [u8] { entries(0, outcomes(file)) }

// A first line like this is never a heading.
pub spec fn is_like_label(text: [u8]) -> Bool {
  opaque

  claim if result { text.size <= 13 }

  11 <= text.size <= 13 and text.count(byte => '0' <= byte <= '9') >= 11
}

// The line comes without its line ending, so any CR in it is a lone one.
pub spec fn has_lone_cr(line: [u8]) -> Bool {
  opaque

  line.has('\r')
}

pub spec fn can_be_heading(line: [u8]) -> Bool { not is_like_label(line) and not has_lone_cr(line) }

pub spec fn top_line(file: [u8]) -> [u8] {
  opaque

  if file.has('\n') { without_cr(file.cut('\n').0) } else { file }
}

// How many lines are skipped as a heading.
pub spec fn heading_lines(file: [u8], has_heading: Bool) -> Int {
  if has_heading and outcomes(file).size > 0 and can_be_heading(top_line(file)) { 1 } else { 0 }
}

// The lines that are reported on and counted.
pub spec fn below_heading(file: [u8], has_heading: Bool) -> [Outcome] {
  outcomes(file)[heading_lines(file, has_heading)..]
}

pub spec fn report_below_heading(file: [u8], has_heading: Bool) -> [u8] {
  entries(heading_lines(file, has_heading), below_heading(file, has_heading))
}

pub spec fn good_count(all: [Outcome]) -> Int { all.count(each => each.problem is none) }

pub spec fn mistyped_count(all: [Outcome]) -> Int {
  all.count(each => each.problem is some(:wrong_check_digits))
}

pub spec fn malformed_count(all: [Outcome]) -> Int {
  all.count(each => each.problem is some(:stray_character(_) | :too_short | :too_long))
}
