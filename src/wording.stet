// How a wrong line is worded in either command's report: its text in quotes, and then its reason.
import ./label
import ./rules

// A label.Problem in one byte. For a stray character, it's the position of that character.
pub type Reason = u8 where it <= too_long

pub const too_short: u8 = label.size
pub const mistyped: u8 = too_short + 1
pub const too_long: u8 = too_short + 2

pub spec fn problem_for(reason: Reason) -> label.Problem {
  if reason == too_short { return :too_short }
  if reason == mistyped { return :wrong_check_digits }
  if reason == too_long { :too_long } else { :stray_character(reason + 1) }
}

pub fn reason_for(problem: label.Problem) -> Reason {
  match problem {
    :stray_character(column) => u8(column - 1)
    :too_short => too_short
    :wrong_check_digits => mistyped
    :too_long => too_long
  }
}

// The report shows this many bytes of a line.
pub const shown_size = 32

const hex_digits = "0123456789abcdef"

// Escapes all but printable ASCII, so that a stray byte can be seen, and can't control a terminal.
// The opening quote is left to the report.
pub fn quote(line: [u8], edit quoted: List<u8>) {
  claim quoted == old quoted + rules.quoted(line)

  for done, byte in line.first_items(shown_size) {
    invariant quoted == old quoted + line.first_items(shown_size)[..done].flat_map(rules.shown)

    if needs_escape(byte) { escape(byte, edit quoted) } else { quoted.push(byte) }
  }

  quoted.push('"')
  if line.size > shown_size { quoted.extend("...") }
}

pub inline fn escape(byte: u8, edit quoted: List<u8>) {
  quoted.extend(['\\', 'x', hex_digits[byte / 16], hex_digits[byte % 16]])
}

pub inline fn needs_escape(byte: u8) -> Bool {
  (byte < ' ') | (byte > '~') | (byte == '"') | (byte == '\\')
}

// The end of a line of the report. It's padded, so that copying it needs no branch on its size.
data Verdict { padded: [u8; 48], size: Int where 0 <= it <= 48 }

const verdicts = List.filled_by(too_long + 1, reason => verdict_for(u8(reason)))

fn verdict_for(reason: Reason) -> Verdict {
  words = if reason == mistyped {
    " mistyped: the check digits don't match\n"
  } else if reason == too_short {
    " malformed: too short\n"
  } else if reason == too_long {
    " malformed: too long\n"
  } else {
    " malformed: stray character in column {reason + 1}\n"
  }

  var padded = [u8(0); 48]
  padded[..words.size].copy_from(words)
  Verdict { padded, size: words.size }
}

pub inline fn extend_verdict(edit text: List<u8>, reason: Reason) {
  claim text == old text + rules.verdict(problem_for(reason))

  verdict = verdicts[reason]
  proof verdicts_are_right(reason)
  extend_short(edit text, verdict.padded, verdict.size, 48)
}

proof fn verdicts_are_right(reason: Reason) {
  claim verdicts[reason].padded[..verdicts[reason].size] == rules.verdict(problem_for(reason)) by {
    cases reason
  }
}

// Appends the first `size` bytes of `from`. It's quicker to copy a fixed `width` and drop the rest.
pub inline fn extend_short(edit text: List<u8>, from: [u8], size: Size, width: Size) {
  proved require size <= from.size
  claim text == old text + from[..size]

  if size <= width <= from.size {
    end = text.size + size
    text.extend(from[..width])
    text.truncate(end)
  } else {
    text.extend(from[..size])
  }
}
