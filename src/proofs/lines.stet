// How a text's lines change when it's cut or joined.
part of rules

// The text is nothing but whole lines.
pub spec fn is_whole(text: [u8]) -> Bool { text.size == 0 or text[text.size - 1] == '\n' }

pub proof fn no_line(text: [u8]) {
  require not text.has('\n')
  claim ended_outcomes(text) == [] and unended(text) == text
}

// The lines of `text`, given the LF that it lacks.
pub proof fn with_lf(text: [u8]) {
  claim ended_outcomes(text + ['\n']) == text.parts('\n').map(line => outcome(without_cr(line)))
  claim unended(text + ['\n']) == []
}

pub proof fn lines_join(whole: [u8], more: [u8]) {
  require is_whole(whole)
  claim ended_outcomes(whole + more) == ended_outcomes(whole) + ended_outcomes(more)
  claim unended(whole + more) == unended(more)

  if whole.size > 0 {
    body = whole[..whole.size - 1]
    prove whole == body + ['\n']
  }
}

// The same, for a text that's been checked as far as `at`, and then as far as `end`.
pub proof fn lines_continue(text: [u8], at: Int, end: Int) {
  require 0 <= at <= end <= text.size, at == 0 or text[at - 1] == '\n'
  claim ended_outcomes(text[..end]) == ended_outcomes(text[..at]) + ended_outcomes(text[at..end])

  lines_join(text[..at], text[at..end])
}

// A line with nothing to escape is shown as it is.
pub proof fn plainly_quoted(line: [u8]) {
  require line.size <= 32, every byte in line { is_printable(byte) }
  claim quoted(line) == line + ['"']
}

// A text may be cut anywhere, as long as the line that's cut is carried over.
pub proof fn lines_carry(text: [u8], more: [u8]) {
  decreases text.size
  claim not unended(text).has('\n') and (text.has('\n') or unended(text) == text)
  claim ended_outcomes(text + more) == ended_outcomes(text) + ended_outcomes(unended(text) + more)
  claim unended(text + more) == unended(unended(text) + more)

  cut_is(text, '\n')
  (first, after) = text.cut('\n')
  if after is some(rest) {
    line = first + ['\n']
    lines_carry(rest, more)
    prove text + more == line + (rest + more)
    lines_join(line, rest + more)
  }
}

// A text's top line is settled by its first LF.
pub proof fn top_line_stays(text: [u8], more: [u8]) {
  claim text.has('\n') == (ended_outcomes(text).size > 0)
  claim if text.has('\n') {
    top_line(text + more) == top_line(text)
  } else {
    unended(text) == text and top_line(text) == text
  }

  claim if not text.has('\n') and more.has('\n') {
    top_line(text + more) == without_cr(text + more.cut('\n').0)
  }
}

pub proof fn quoted_is_short(line: [u8]) {
  claim quoted(line).size <= 4 * 32 + 4

  prove every n in 0..min(line.size, 32) + 1 { line[..n].flat_map(shown).size <= 4 * n }
}

// `check` and `reconcile` cut a file into the same lines.
pub proof fn outcomes_are_of_lines(file: [u8]) {
  decreases file.size
  claim outcomes(file) == lines_of(file).map(line => outcome(line))

  cut_is(file, '\n')
  (first, after) = file.cut('\n')
  if after is some(rest) {
    outcomes_are_of_lines(rest)
    lines_join(first + ['\n'], rest)
  }
}

pub proof fn first_line(line: [u8]) {
  require not line.has('\n')
  claim every rest: [u8] {
    lines_of(line + ['\n'] + rest) == [without_cr(line)] + lines_of(rest)
  }
}

pub proof fn last_line(line: [u8]) {
  require not line.has('\n')
  claim lines_of(line) == if line.size == 0 { [] } else { [line] }
}
