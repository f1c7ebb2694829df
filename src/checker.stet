// Finds the failures in one part of a stocktake file. A part may start and end anywhere, and needs
// nothing from the others, so the lines at its two edges are left for the report to join up.
import masks
import ./batch { Notes, Stride }
import ./label

// The report shows this many bytes of a line.
const shown_size = 32

// A line's problem and its report only depend on its start: what's shown, one byte to tell that
// there's more, and one that may turn out to be the CR of a line ending.
const kept_size = shown_size + 2

// A part can't be larger, since a Failure counts good labels in 16 bits.
pub const max_part_size = 0xffff * (label.size + 1)

// A part starts with room for this many failures, and grows if it has more.
const usual_failures = 1024

// A label.Problem in one byte. For a stray character, it's the position of that character.
pub type Reason = u8 where it <= too_long

pub const too_short: u8 = label.size
pub const mistyped: u8 = too_short + 1
pub const too_long: u8 = too_short + 2

pub data Failure {
  good_before: u16,  // The good labels between the last failure and this one
  quoted_size: u8,
  reason: Reason,
}

// What was found in some whole lines.
pub type Findings {
  pub readonly failures: List<Failure> = [],
  pub readonly quoted: List<u8> = [],  // Each failure's line as it's shown, one after another
  pub readonly good_after: Size = 0,   // The good labels since the last failure
}

// As much as matters of a line that arrives in pieces.
pub type Fragment { pub readonly bytes: List<u8> = [] } where bytes.size <= kept_size

pub fn Fragment.new() -> Fragment { Fragment {} }

pub fn Fragment.add(edit self, more: [u8]) {
  @bytes.extend(more.first_items(kept_size - @bytes.size))
}

pub type Part {
  pub readonly head: Fragment? = none,  // What comes before the first LF, if there's an LF
  pub readonly findings: Findings = Findings {},
  pub readonly tail: Fragment = Fragment {},  // What comes after the last LF
}

// Parts that start with room of one size can reuse each other's memory. Lists that grow from
// nothing leave blocks of every size behind on each core.
pub fn Part.new() -> Part {
  var part = Part {}
  part.findings.failures.reserve(usual_failures)
  part.findings.quoted.reserve(usual_failures * (label.size + 2))
  part
}

// Checks the lines that end in the part's next piece. Runs of lines that look like labels go
// through the vector code, and the line that ends a run is checked by itself.
pub fn Part.add(edit self, piece: [u8]) {
  (first, after) = piece.cut('\n')
  @tail.add(first)
  if after is none { return }

  if @head is none { @head = @tail } else { @findings.check_line(without_cr(@tail.bytes)) }
  @tail.bytes.clear()

  var at: Size = first.size + 1, notes = batch.blank_notes()
  loop {
    if stride_at(piece[at..]) is some(stride) {
      rest = piece[at..]
      at += if rest.size >= batch.reach {
        @findings.check_run(rest, stride, edit notes)
      } else {
        var padded = [u8(0); 2 * batch.reach]  // This has no LF, so no line reaches into it.
        padded[..rest.size].copy_from(rest)
        @findings.check_run(padded, stride, edit notes)
      }
    }

    (line, next) = piece[at..].cut('\n')
    if next is none { return @tail.add(line) }

    @findings.check_line(without_cr(line))
    at += line.size + 1
  }
}

// Returns none unless a line ending starts where a label's would, so that no batch is wasted.
fn stride_at(text: [u8]) -> Stride? {
  match try text.get(label.size) {
    '\n' => batch.lf_stride
    '\r' => batch.crlf_stride
    else => none
  }
}

pub fn without_cr(line: [u8]) -> [u8] { line.strip_suffix("\r") else line }

// Checks one line, which comes without its line ending.
pub fn Findings.of_line(line: [u8]) -> Findings {
  var findings = Findings {}
  findings.check_line(line)
  findings
}

// Checks some whole lines at the start of `text`, and returns their size.
simd fn Findings.check_run(edit self, text: [u8], stride: Stride, edit notes: Notes) -> Size {
  // Each stride gets its own copy of the code, in which the shuffles are constants.
  if stride == batch.lf_stride {
    @check_run_of(text, batch.lf_stride, edit notes)
  } else {
    @check_run_of(text, batch.crlf_stride, edit notes)
  }
}

inline fn Findings.check_run_of(edit self, text: [u8], stride: Stride, edit notes: Notes) -> Size {
  scanned = batch.scan(text, stride, edit notes)
  var at: Size = 0
  for suspects in notes[..scanned.notes] {
    var lanes = u64(suspects.lanes)
    while lanes != 0 {
      start = suspects.start + masks.first_set_bit(lanes) * stride
      @good_after += u32(start - at) / u32(stride)
      @check_suspect(text[start..], suspects.size, stride)
      at = start + suspects.size
      lanes = masks.clear_first_set_bit(lanes)
    }
  }

  @good_after += (scanned.size - at) / stride
  scanned.size
}

// Checks the first `size` bytes of `text`. Nearly always they're one short line that has the run's
// line ending and nothing to escape, and then its reason is found without a branch.
inline fn Findings.check_suspect(edit self, text: [u8], size: Size, stride: Stride) {
  var start = [u8(0); 16]
  for at in 0..16 { start[at] = text[at] }
  line_size = masks.bitmask_x16(at => needs_escape(start[at])).trailing_zeros()
  if line_size + stride - label.size != size
      or (stride == batch.crlf_stride and text[line_size] != '\r') {
    return @check_lines(text[..size - 1])
  }

  // A line of twelve digits is only a suspect if its sums were wrong.
  digits = masks.bitmask_x16(at => start[at] -% '0' > 9).trailing_zeros()
  reason = simple_reasons[line_size][digits]

  end = @quoted.size + line_size
  @quoted.extend(start)
  @quoted[end] = '"'
  @quoted.truncate(end + 1)
  @add_failure(line_size + 1, reason)
}

// The reason why a short line fails, by its size and the number of digits that it starts with.
const simple_reasons = make_simple_reasons()

fn make_simple_reasons() -> [[Reason; 17]; 17] {
  var reasons: [[Reason; 17]; 17] = [[mistyped; 17]; 17]
  for size in 0..=16 {
    for digits in 0..=size {
      if label.problem("0".repeat(digits) + "?".repeat(size - digits)) is some(problem) {
        reasons[size][digits] = reason_for(problem)
      }
    }
  }

  reasons
}

// Checks some lines, which come without the last one's LF.
fn Findings.check_lines(edit self, lines: [u8]) {
  for line in lines.split('\n') { @check_line(without_cr(line)) }
}

fn Findings.check_line(edit self, line: [u8]) {
  some(problem) = label.problem(line) else {
    @good_after += 1
    return
  }

  size_before = @quoted.size
  quote(line, edit @quoted)
  @add_failure(@quoted.size - size_before, reason_for(problem))
}

fn reason_for(problem: label.Problem) -> Reason {
  match problem {
    :stray_character(column) => u8(column - 1)
    :too_short => too_short
    :wrong_check_digits => mistyped
    :too_long => too_long
  }
}

inline fn Findings.add_failure(edit self, quoted_size: Int, reason: Reason) {
  @failures.push(Failure { good_before: u16(@good_after), quoted_size: u8(quoted_size), reason })
  @good_after = 0
}

// Escapes all but printable ASCII, so that a stray byte can be seen, and can't control a terminal.
// The opening quote is left to the report.
fn quote(line: [u8], edit quoted: List<u8>) {
  for byte in line.first_items(shown_size) {
    if needs_escape(byte) { quoted.extend("\\x{Int(byte).hex(2)}") } else { quoted.push(byte) }
  }

  quoted.push('"')
  if line.size > shown_size { quoted.extend("...") }
}

inline fn needs_escape(byte: u8) -> Bool {
  (byte < ' ') | (byte > '~') | (byte == '"') | (byte == '\\')
}
