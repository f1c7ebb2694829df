// Plain versions of `check` and `reconcile`, written from their descriptions, and files to try them
// on. They use nothing of the program's.
import random

pub data Outcome { report: List<u8> = [], good: Int = 0, mistyped: Int = 0, malformed: Int = 0 }

// Each of the two is from 0 to 10.
fn check_digits(serial: [u8]) -> (Int, Int) {
  var first = 0, second = 0
  for place in 1..=10 {
    digit = Int(serial[place - 1]) - 48
    first += place * digit
    second += place * place * digit
  }

  (first % 11, second % 11)
}

fn verdict(line: [u8]) -> Text? {
  for at, byte in line {
    if at < 12 and not (48 <= byte <= 57) { return "malformed: stray character in column {at + 1}" }
  }

  if line.size < 12 { return "malformed: too short" }
  if line.size > 12 { return "malformed: too long" }
  if check_digits(line) == (Int(line[10]) - 48, Int(line[11]) - 48) { return none }
  "mistyped: the check digits don't match"
}

fn quoted(line: [u8]) -> Text {
  var text = ""
  for byte in line.first_items(32) {
    is_escaped = byte < 32 or byte > 126 or byte == 34 or byte == 92
    text.add(if is_escaped { "\\x{Int(byte).hex(2)}" } else { "{Char(byte)}" })
  }

  if line.size > 32 { "\"{text}\"..." } else { "\"{text}\"" }
}

fn shown_place(place: [u8]) -> Text {
  var text = "", at = 0
  while at < place.size {
    size = [1, 2, 3, 4].first_where(size => place[at..].first_items(size).utf8() is not none) else 1
    bytes = place[at..at + size]
    is_control = bytes[0] < 32 or bytes[0] == 127 or (bytes is [0xc2, second] and second < 0xa0)
    if bytes.utf8() is some(character) and not is_control and not `"\`.contains(character) {
      text.add(character)
    } else {
      for byte in bytes { text.add("\\x{Int(byte).hex(2)}") }
    }

    at += size
  }

  text
}

pub fn lines(file: [u8]) -> List<List<u8>> {
  var all = List<List<u8>>()
  parts = file.split('\n').list()
  for at, part in parts {
    is_last = at == parts.size - 1
    if is_last and part.is_empty() { break }

    all.push(if not is_last and part.last() == '\r' { part[..part.size - 1] } else { part })
  }

  all
}

fn is_like_label(text: [u8]) -> Bool {
  text.size is 11..=13 and text.filter(byte => 48 <= byte <= 57).size >= 11
}

fn is_heading(line: [u8]) -> Bool { not is_like_label(line) and not line.has('\r') }

fn is_list_heading(line: [u8]) -> Bool { is_heading(line.cut(',').0) and not line.has('\r') }

pub fn check(file: [u8], has_heading: Bool = false) -> Outcome {
  var outcome = Outcome {}
  for at, line in lines(file) {
    if at == 0 and has_heading and is_heading(line) { continue }

    if verdict(line) is some(words) {
      outcome.report.extend("line {at + 1}: {quoted(line)} {words}\n")
      if words.starts_with("mistyped") { outcome.mistyped += 1 } else { outcome.malformed += 1 }
    } else {
      outcome.good += 1
    }
  }

  outcome
}

pub fn any_label(edit rng: random.Rng) -> List<u8> {
  loop {
    serial = rng.below(10_000_000_000).zero_pad(10)
    (first, second) = check_digits(serial)
    if first < 10 and second < 10 { return copy "{serial}{first}{second}".bytes }
  }
}

pub table Ending | text: Str {
  lf             | "\n"
  crlf           | "\r\n"
}

// A run can fill four batches of the vector code and start a fifth.
pub type RunSize = Int where 0 <= it <= 70
pub type Column = Int where 0 <= it < 12
pub type DigitValue = Int where 0 <= it <= 9

pub type Stretch =
  | labels(RunSize, Ending)
  | digit_replaced(Column, DigitValue, Ending)
  | byte_replaced(Column, u8, Ending)
  | digits(RunSize, Ending)
  | unended_label
  | ending(Ending)
  | lone_cr
  | junk(List<u8>)

pub fn file_of(stretches: [Stretch], seed: Int) -> List<u8> {
  var rng = random.new(seed), file = List<u8>()
  for stretch in stretches {
    var line = any_label(edit rng)
    match stretch {
      :labels(count, ending) => for _ in 0..count {
        file.extend(concat([any_label(edit rng), ending.text]))
      }
      :digit_replaced(column, digit, ending) => {
        line[column] = u8(48 + digit)
        file.extend(concat([line, ending.text]))
      }
      :byte_replaced(column, byte, ending) => {
        line[column] = byte
        file.extend(concat([line, ending.text]))
      }
      :digits(count, ending) => file.extend(concat([line.repeat(6)[..count], ending.text]))
      :unended_label => file.extend(line)
      :ending(ending) => file.extend(ending.text)
      :lone_cr => file.push('\r')
      :junk(bytes) => file.extend(bytes)
    }
  }

  file
}

pub type Slip = changed(u8) | dropped | added(u8) | swapped

// The line stays as it is if it's too short for a slip there.
pub fn Slip.made_to(self, line: [u8], at: Int) -> List<u8> {
  var typed = copy line
  match self {
    :changed(byte) => if at < line.size { typed[at] = byte }
    :dropped => if at < line.size { _ = typed.remove(at) }
    :added(byte) => if at <= line.size { typed.insert(at, byte) }
    :swapped => if at + 1 < line.size { typed.swap(at, at + 1) }
  }

  typed
}

fn is_one_slip(meant: [u8], line: [u8]) -> Bool {
  for at in 0..=12 {
    var slips: List<Slip> = [:dropped, :swapped]
    if line.get(at) is some(byte) { slips.extend([:changed(byte), :added(byte)]) }
    if slips.any(slip => slip.made_to(meant, at) == line) { return true }
  }

  false
}

// Returns what's said of a list's first bad line, if it has one.
pub fn refusal(list: [u8], has_heading: Bool) -> Text? {
  rows = lines(list)
  labels = rows.map(line => copy line.cut(',').0)
  for at, text in labels {
    if at == 0 and has_heading and is_list_heading(rows[at]) { continue }

    if rows[at].has('\r') { return "stock list line {at + 1}: has a CR without an LF" }
    if verdict(text) is not none { return "stock list line {at + 1}: not a good label" }
    if labels[..at].find(text) is some(first) {
      return "stock list line {at + 1}: already on line {first + 1}"
    }
  }

  none
}

// Returns the report and the summary, for a list that isn't refused.
pub fn reconcile(
  list: [u8],
  file: [u8],
  has_heading: Bool = false,
  list_has_heading: Bool = false,
) -> (Text, Text) {
  var rows = lines(list)
  if list_has_heading and is_list_heading(rows[0]) { _ = rows.remove(0) }

  listed = rows.map(line => copy line[..12])
  var typed = lines(file), top_row = 1
  if has_heading and typed.first() is some(line) and is_heading(line) {
    _ = typed.remove(0)
    top_row = 2
  }

  var report = "", counts = Map<Text, Int>()
  for at, line in typed {
    first = typed.find(line) else panic("a line is in its own file")
    words: Text = if verdict(line) is some(problem) {
      problem
    } else if not listed.has(line) {
      "unlisted: not on the stock list"
    } else if first < at {
      "repeated: first on line {first + top_row}"
    } else {
      "found"
    }

    counts.increment(words.cut(':').0)
    if words != "found" { report.add("line {at + top_row}: {quoted(line)} {words}\n") }
  }

  for at, line in rows {
    if typed.has(listed[at]) { continue }

    counts.increment("missing")
    report.add("missing: {quoted(listed[at])}")
    if line.size > 13 { report.add(" at \"{shown_place(line[13..])}\"") }
    hint = typed.find_where(other => verdict(other) is not none and is_one_slip(listed[at], other))
    if hint is some(index) { report.add(", maybe line {index + top_row}") }
    report.add("\n")
  }

  if typed.is_empty() { report = "" }

  findings = ["found", "repeated", "unlisted", "mistyped", "malformed", "missing"].map(
    word => "{(counts.get(word) else 0).with_commas()} {word}"
  )
  start = "{typed.size.with_noun("line", "lines")}: {findings[..5].join(", ")}"
  (report, "{start}; {listed.size.with_commas()} listed, {findings[5]}")
}
