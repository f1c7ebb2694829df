// Checks a stocktake file as it arrives, in pieces of any size, and writes a line of the report for
// each failure. Runs of good labels go through the vector code, and the line that ends a run is
// checked by itself.
import ./batch
import ./label

// The report shows this many bytes of a line.
const shown_size = 32

// A line's problem and its report only depend on its start: what's shown, one byte to tell that
// there's more, and one that may turn out to be the CR of a line ending.
const kept_size = shown_size + 2

pub data Counts { good: Size = 0, mistyped: Size = 0, malformed: Size = 0 }

pub fn Counts.lines(self) -> Int { @good + @mistyped + @malformed }

pub fn Counts.summary(self) -> Text {
  lines = @lines().with_noun("line", "lines")
  failures = "{@mistyped.with_commas()} mistyped, {@malformed.with_commas()} malformed"
  "{lines}: {@good.with_commas()} good, {failures}"
}

pub type Checker {
  counts: Counts = Counts {},
  unfinished: List<u8> = [],  // The start of a line whose end hasn't arrived
} where unfinished.size <= kept_size

pub fn Checker.new() -> Checker { Checker {} }

// Checks the lines that end in this piece, and adds their failures to `report`.
pub fn Checker.add(edit self, piece: [u8], edit report: List<u8>) {
  var at: Size = 0
  while at < piece.size {
    if @unfinished.is_empty() and stride_at(piece[at..]) is some(stride) {
      count = batch.count_good(piece[at..], stride)
      @counts.good += count
      at += count * stride
    }

    (line, after) = piece[at..].cut('\n')
    if after is none { return @keep(line) }

    if @unfinished.is_empty() {
      check_line(without_cr(line), edit @counts, edit report)
    } else {
      @keep(line)
      check_line(without_cr(@unfinished), edit @counts, edit report)
      @unfinished.clear()
    }

    at += line.size + 1
  }
}

// Checks the last line, if it had no line ending.
pub fn Checker.finish(take self, edit report: List<u8>) -> Counts {
  if not @unfinished.is_empty() { check_line(@unfinished, edit @counts, edit report) }
  @counts
}

fn Checker.keep(edit self, more: [u8]) {
  @unfinished.extend(more.first_items(kept_size - @unfinished.size))
}

// Returns none unless a line ending starts where a label's would, so that no batch is wasted.
fn stride_at(text: [u8]) -> batch.Stride? {
  match try text.get(label.size) {
    '\n' => label.size + 1
    '\r' => label.size + 2
    else => none
  }
}

fn without_cr(line: [u8]) -> [u8] { line.strip_suffix("\r") else line }

fn check_line(line: [u8], edit counts: Counts, edit report: List<u8>) {
  some(problem) = label.problem(line) else {
    counts.good += 1
    return
  }

  if problem is :wrong_check_digits { counts.mistyped += 1 } else { counts.malformed += 1 }

  report.extend("line {counts.lines()}: ")
  quote(line, edit report)
  match problem {
    :wrong_check_digits => report.extend(" mistyped: the check digits don't match\n")
    :too_short => report.extend(" malformed: too short\n")
    :too_long => report.extend(" malformed: too long\n")
    :stray_character(column) => report.extend(" malformed: stray character in column {column}\n")
  }
}

// Escapes all but printable ASCII, so that a stray byte can be seen, and can't control a terminal.
fn quote(line: [u8], edit report: List<u8>) {
  report.push('"')
  for byte in line.first_items(shown_size) {
    if byte is ' '..='~' and byte != '"' and byte != '\\' {
      report.push(byte)
    } else {
      report.extend("\\x{Int(byte).hex(2)}")
    }
  }

  report.push('"')
  if line.size > shown_size { report.extend("...") }
}
