// Joins the parts of a file in order, numbers their failures, and writes a line for each.
part proofs/numbers

import ./checker { Findings, Fragment, Part, Reason }
import ./rules

pub data Counts { good: Size = 0, mistyped: Size = 0, malformed: Size = 0 }

pub fn Counts.lines(self) -> Int { @good + @mistyped + @malformed }

pub fn Counts.summary(self) -> Text {
  lines = @lines().with_noun("line", "lines")
  failures = "{@mistyped.with_commas()} mistyped, {@malformed.with_commas()} malformed"
  "{lines}: {@good.with_commas()} good, {failures}"
}

// The report is written when a buffer of this size may have no room for another line.
const buffer_size = 64 * 1024
const longest_line = 256

// The end of a line of the report. It's padded, so that copying it needs no branch on its size.
data Verdict { padded: [u8; 48], size: Int where 0 <= it <= 48 }

const verdicts = List.filled_by(checker.too_long + 1, reason => verdict_for(u8(reason)))

fn verdict_for(reason: Reason) -> Verdict {
  words = if reason == checker.mistyped {
    " mistyped: the check digits don't match\n"
  } else if reason == checker.too_short {
    " malformed: too short\n"
  } else if reason == checker.too_long {
    " malformed: too long\n"
  } else {
    " malformed: stray character in column {reason + 1}\n"
  }

  var padded = [u8(0); 48]
  padded[..words.size].copy_from(words)
  Verdict { padded, size: words.size }
}

pub type Report {
  counts: Counts = Counts {},
  unfinished: Fragment = Fragment.new(),  // The start of a line whose end hasn't arrived
}

pub fn Report.new() -> Report { Report {} }

// Writes the failures among the lines that end in the file's next part.
pub fn Report.add<E>(edit self, part: Part, write: fn([u8]) fails E) {
  var text = List<u8>()
  text.reserve(buffer_size)
  if part.head is some(head) {
    @unfinished.add(head.bytes)
    @list(Findings.of_line(checker.without_cr(@unfinished.bytes)), edit text, write)
    @unfinished = Fragment.new()
  }

  @list(part.findings, edit text, write)
  @unfinished.add(part.tail.bytes)
  write(text)
}

// Checks the last line, if it had no line ending.
pub fn Report.finish<E>(take self, write: fn([u8]) fails E) -> Counts {
  var text = List<u8>()
  if not @unfinished.bytes.is_empty() {
    @list(Findings.of_line(@unfinished.bytes), edit text, write)
  }

  write(text)
  @counts
}

fn Report.list<E>(edit self, findings: Findings, edit text: List<u8>, write: fn([u8]) fails E) {
  first_number = @counts.lines()
  var number = first_number, mistyped = 0, at: Size = 0, numbering = Numbering {}
  for failure in findings.failures {
    number += Int(failure.good_before) + 1
    mistyped += Int(failure.reason == checker.mistyped)

    numbering.start_line(number, edit text)
    extend_short(edit text, findings.quoted[at..], failure.quoted_size, 16)
    at += failure.quoted_size
    verdict = verdicts[failure.reason]
    extend_short(edit text, verdict.padded, verdict.size, 48)

    if text.size > buffer_size - longest_line {
      write(text)
      text.clear()
    }
  }

  @counts.good += number - first_number - findings.failures.size + findings.good_after
  @counts.mistyped += mistyped
  @counts.malformed += findings.failures.size - mistyped
}

// Failures that are near each other share all but the last three digits of their line numbers, so
// the words up to there are kept ready.
type Numbering {
  thousand: Int = 0,    // The multiple of 1,000 that `lead` is for
  lead: List<u8> = [],  // "line 12" for the lines from 12,000 to 12,999, and then padding
  lead_size: Size = 0,
}
  claim @thousand >= 0 and @thousand % 1000 == 0 and @lead_size <= @lead.size
  claim @thousand == 0 or @lead[..@lead_size] == "line " + signed_decimal(@thousand / 1000)

// Each has three digits, a colon, a space and the opening quote, and then two bytes of padding.
type LastDigits { of: [[u8; 8]; 1000] }
  claim every n in 0..1000 { @of[n][..6] == three_digits(n) + ": \"" }

const last_digits = make_last_digits()

fn make_last_digits() -> LastDigits {
  var of = [[u8(0); 8]; 1000]
  for n in 0..1000 {
    of[n] = [u8('0' + n / 100), u8('0' + n / 10 % 10), u8('0' + n % 10), ':', ' ', '"', ' ', ' ']
  }

  LastDigits { of }
}

// Writes a line of the report up to its opening quote. The numbers have to come in order.
inline fn Numbering.start_line(edit self, number: Int, edit text: List<u8>) {
  proved require number >= @thousand
  claim text == old text + rules.line_start(number)
  claim @thousand <= number

  if number < 1000 { return text.extend("line {number}: \"") }

  if number - @thousand >= 1000 {
    @thousand = number - number % 1000
    @lead.clear()
    @lead.extend("line ")
    @lead.extend_number(number / 1000, 10)
    @lead_size = @lead.size
    @lead.extend([0; 16])
  }

  proof last_three_digits(number)
  extend_short(edit text, @lead, @lead_size, 16)
  extend_short(edit text, last_digits.of[number - @thousand], 6, 8)
}

// Appends the first `size` bytes of `from`. It's quicker to copy a fixed `width` and drop the rest.
inline fn extend_short(edit text: List<u8>, from: [u8], size: Size, width: Size) {
  require size <= from.size
  claim text == old text + from[..size]

  if size <= width <= from.size {
    end = text.size + size
    text.extend(from[..width])
    text.truncate(end)
  } else {
    text.extend(from[..size])
  }
}
