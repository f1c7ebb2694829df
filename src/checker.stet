// Finds the failures in one part of a stocktake file. A part may start and end anywhere, and needs
// nothing from the others, so the lines at its two edges are left for the report to join up.
part proofs/findings, proofs/parts

import masks
import ./batch { Notes, Stride, Suspects }
import ./fragments { Fragment, Line, without_cr }
import ./label
import ./rules { Outcome, ended_outcomes, goods, unended }
import ./wording { Reason, problem_for, reason_for }

// A part can't be larger, since a Failure counts good labels in 16 bits.
pub const max_part_size = 0xffff * (label.size + 1)

// A part starts with room for this many failures, and grows if it has more.
const usual_failures = 1024

pub data Failure {
  good_before: u16,  // The good labels between the last failure and this one
  quoted_size: u8,
  reason: Reason,
}

// What was found in some whole lines.
pub type Findings {
  pub readonly failures: List<Failure> = [],
  pub readonly quoted: List<u8> = [],  // Each failure's line as it's shown, one after another
  pub readonly good_after: Size = 0,   // The good labels since the last failure
}
  claim @quoted.size == quoted_size(@failures)
  claim @good_after <= 0xffff

// The outcome of each of those lines, good or bad.
pub spec fn Findings.outcomes(self) -> [Outcome] {
  unpacked(@failures, @quoted) + goods(@good_after)
}

// After these lines too, any count of good labels would fit in a Failure.
spec fn Findings.has_room_for(self, more: [Outcome]) -> Bool {
  rules.good_count(@outcomes()) + rules.good_count(more) <= 0xffff
}

pub spec fn quoted_size(failures: [Failure]) -> Int { failures.sum(failure => failure.quoted_size) }

// The outcomes as far as the last of these failures.
pub spec fn unpacked(failures: [Failure], quoted: [u8]) -> [Outcome] {
  opaque

  last = failures.last() else return []
  start = max(quoted.size - last.quoted_size, 0)
  unpacked(failures[..failures.size - 1], quoted[..start])
    + goods(last.good_before)
    + [Outcome { problem: problem_for(last.reason), quoted: quoted[start..] }]
}

pub type Part {
  pub readonly head: Fragment? = none,  // What comes before the first LF, if there's an LF
  pub readonly findings: Findings = Findings {},
  pub readonly tail: Fragment = Fragment.new(:stocktake),   // What comes after the last LF
  pub readonly text: ProofOnly<List<u8>> = proof_only([]),  // All of the part so far
}
  claim (@head is not none) == @text.has('\n')
  claim if @head is some(first) { first.whole == @text.cut('\n').0 }
  claim @findings.outcomes() == ended_outcomes(after_first_line(@text))
  claim @tail.whole == unended(@text) and @tail.source is :stocktake

pub spec fn after_first_line(text: [u8]) -> [u8] { text.cut('\n').1 else [] }

// Parts that start with room of one size can reuse each other's memory. Lists that grow from
// nothing leave blocks of every size behind on each core.
pub fn Part.new() -> Part {
  claim result.text == []

  var part = Part {}
  part.findings.failures.reserve(usual_failures)
  part.findings.quoted.reserve(usual_failures * (label.size + 2))
  part
}

// Checks the lines that end in the part's next piece.
pub fn Part.add(edit self, piece: [u8]) {
  proved require @text.size + piece.size <= max_part_size
  claim @text == old @text + piece
  claim never panics
  claim terminates

  (first, after) = piece.cut('\n')
  proof piece_is_added(@text, piece)
  @tail.add(first)
  proof labels_take_room(after_first_line(@text + piece))
  @text = proof_only(@text + piece)
  some(rest) = after else return

  if @head is none {
    @head = @tail
  } else {
    line = @tail.line(is_ended: true)
    proof fragments.start_is_enough(line)
    @findings.check_line(line.kept)
  }

  @tail.clear()
  @tail.add(rest[@findings.check_ended(rest)..])
}

// Checks all the lines that end in `text`, and returns their size. Runs of lines that look like
// labels go through the vector code, and the line that ends a run is checked by itself.
fn Findings.check_ended(edit self, text: [u8]) -> Size {
  proved require text.size <= max_part_size
  proved require @has_room_for(ended_outcomes(text))
  claim result <= text.size and text[result..] == unended(text)
  claim @outcomes() == (old self).outcomes() + ended_outcomes(text)
  claim never panics

  var at: Size = 0, notes = batch.blank_notes()
  proof rules.no_line(text[..0])
  loop {
    invariant is_line_start(text, at)
    invariant @outcomes() == (old self).outcomes() + ended_outcomes(text[..at])

    proof lines_split(text, at)
    if stride_at(text[at..]) is some(stride) {
      size = @check_padded_run(text[at..], stride, edit notes)
      prove text[at..][..size] == text[at..at + size]
      proof rules.lines_continue(text, at, at + size)
      at += size
    }

    (line, next) = text[at..].cut('\n')
    proof next_line(text, at)
    proof if next is not none { lines_split(text, at + line.size + 1) }
    if next is none { return at }

    @check_line(without_cr(line))
    at += line.size + 1
  }
}

// Pads `text` if it's too short for a batch.
inline fn Findings.check_padded_run(
  edit self,
  text: [u8],
  stride: Stride,
  edit notes: Notes,
) -> Size {
  proved require text.size <= max_part_size
  proved require @has_room_for(ended_outcomes(text))
  claim is_line_start(text, result)
  claim @outcomes() == (old self).outcomes() + ended_outcomes(text[..result])
  claim never panics

  if text.size >= batch.reach { return @check_run(text, stride, edit notes) }

  var padded = [u8(0); 2 * batch.reach]  // This has no LF, so no line reaches into it.
  padded[..text.size].copy_from(text)
  proof texts_join(text, padded[text.size..])
  @check_run(padded, stride, edit notes)
}

// Returns none unless a line ending starts where a label's would, so that no batch is wasted.
fn stride_at(text: [u8]) -> Stride? {
  match try text.get(label.size) {
    '\n' => batch.lf_stride
    '\r' => batch.crlf_stride
    else => none
  }
}

pub fn Findings.of_line(line: Line) -> Findings {
  claim result.outcomes() == [rules.outcome(line.whole)]

  var findings = Findings {}
  proof fragments.start_is_enough(line)
  findings.check_line(line.kept)
  findings
}

// Checks some whole lines at the start of `text`, and returns their size.
simd fn Findings.check_run(edit self, text: [u8], stride: Stride, edit notes: Notes) -> Size {
  proved require text.size <= max_part_size
  proved require @has_room_for(ended_outcomes(text))
  claim result <= text.size and rules.is_whole(text[..result])
  claim @outcomes() == (old self).outcomes() + ended_outcomes(text[..result])
  claim never panics

  // Each stride gets its own copy of the code, in which the shuffles are constants.
  if stride == batch.lf_stride {
    @check_run_of(text, batch.lf_stride, edit notes)
  } else {
    @check_run_of(text, batch.crlf_stride, edit notes)
  }
}

inline fn Findings.check_run_of(edit self, text: [u8], stride: Stride, edit notes: Notes) -> Size {
  proved require text.size <= max_part_size
  proved require @has_room_for(ended_outcomes(text))
  claim result <= text.size and rules.is_whole(text[..result])
  claim @outcomes() == (old self).outcomes() + ended_outcomes(text[..result])
  claim never panics

  scanned = batch.scan(text, stride, edit notes)
  var at: Size = 0
  proof rules.no_line(text[..0])
  for done, suspects in notes[..scanned.notes] {
    invariant at == batch.end_of(notes, done, stride) and is_line_start(text, at)
    invariant @outcomes() == (old self).outcomes() + ended_outcomes(text[..at])

    spec from = at
    proof lines_split(text, at)
    at = @check_suspects(text, at, suspects, stride)
    proof rules.lines_continue(text, from, at)
  }

  proof run_is_counted(text, at, scanned.size, stride)
  proof rules.lines_continue(text, at, scanned.size)
  proof lines_split(text, scanned.size)
  @add_good((scanned.size - at) / stride)
  scanned.size
}

// Checks the lines from `from` to the end of a note's last suspect, and returns where that is.
inline fn Findings.check_suspects(
  edit self,
  text: [u8],
  from: Size,
  suspects: Suspects,
  stride: Stride,
) -> Size {
  proved require batch.is_true_note(text, from, suspects, stride), is_line_start(text, from)
  proved require text.size <= max_part_size, @has_room_for(ended_outcomes(text[from..]))
  claim result == suspects.start + batch.last_lane(suspects.lanes) * stride + suspects.size
  claim from <= result and is_line_start(text, result)
  claim @outcomes() == (old self).outcomes() + ended_outcomes(text[from..result])
  claim never panics

  var at = from, lanes = u64(suspects.lanes)
  spec var next = 0
  proof unfold batch.is_true_note(text, from, suspects, stride)
  proof rules.no_line(text[from..from])
  while lanes != 0 {
    invariant 0 <= next <= 16 and from <= at and is_line_start(text, at)
    invariant every k in 0..64 {
      has_bit(lanes, k) == (k >= next and has_bit(suspects.lanes, k))
    }

    invariant if next == 0 {
      at == from
    } else {
      has_bit(suspects.lanes, next - 1)
        and at == suspects.start + (next - 1) * stride + suspects.size
    }

    invariant @outcomes() == (old self).outcomes() + ended_outcomes(text[from..at])

    start = suspects.start + masks.first_set_bit(lanes) * stride
    spec lane = masks.first_set_bit(lanes)
    proof next_suspect(text, from, suspects, next, lane, at, stride)
    proof run_is_counted(text, at, start, stride)
    proof suspect_follows(text, from, at, start, suspects.size, stride)
    prove text[from..][..start + suspects.size - from] == text[from..start + suspects.size]
    proof lines_split(text[from..], start + suspects.size - from)
    @add_good(u32(start - at) / u32(stride))
    @check_suspect(text[start..], suspects.size, stride)
    at = start + suspects.size
    lanes = masks.clear_first_set_bit(lanes)
    spec next = lane + 1
  }

  prove not has_bit(lanes, batch.last_lane(suspects.lanes))
  prove next == batch.last_lane(suspects.lanes) + 1
  at
}

// Checks the first `size` bytes of `text`. Nearly always they're one short line that has the run's
// line ending and nothing to escape, and then its reason is found without a branch.
inline fn Findings.check_suspect(edit self, text: [u8], size: Size, stride: Stride) {
  proved require batch.is_suspect(text, 0, size, stride)
  proved require @has_room_for(ended_outcomes(text[..size]))
  claim @outcomes() == (old self).outcomes() + ended_outcomes(text[..size])
  claim never panics

  var start = [u8(0); 16]
  for at in 0..16 { start[at] = text[at] }
  line_size = printable_size(start)
  if line_size + stride - label.size != size
      or (stride == batch.crlf_stride and text[line_size] != '\r') {
    return @check_lines(text[..size - 1])
  }

  // A line of twelve digits is only a suspect if its sums were wrong.
  digits = digit_count(start)
  reason = simple_reasons[line_size][digits]
  proof simple_suspect(text, size, line_size, digits, stride)

  end = @quoted.size + line_size
  @quoted.extend(start)
  @quoted[end] = '"'
  @quoted.truncate(end + 1)
  push_failure(edit @failures, edit @good_after, line_size + 1, reason)
  proof failure_is_added(
    old @failures,
    old @quoted,
    @failures[@failures.size - 1],
    text[..line_size] + ['"'],
  )
}

// Returns how many bytes there are before the first that needs an escape.
inline fn printable_size(start: [u8; 16]) -> Int {
  claim 0 <= result <= 16 and (result == 16 or not rules.is_printable(start[result]))
  claim every at in 0..result { rules.is_printable(start[at]) }

  escapes = masks.bitmask_x16(at => wording.needs_escape(start[at]))
  escapes.trailing_zeros()
}

// Returns how many digits there are before the first byte that isn't one.
inline fn digit_count(start: [u8; 16]) -> Int {
  claim 0 <= result <= 16 and (result == 16 or not ('0' <= start[result] <= '9'))
  claim every at in 0..result { '0' <= start[at] <= '9' }

  others = masks.bitmask_x16(at => start[at] -% '0' > 9)
  others.trailing_zeros()
}

// The reason why a short line fails, by its size and the number of digits that it starts with.
const simple_reasons = make_simple_reasons()

fn make_simple_reasons() -> [[Reason; 17]; 17] {
  var reasons: [[Reason; 17]; 17] = [[wording.mistyped; 17]; 17]
  for size in 0..=16 {
    for digits in 0..=size {
      if label.problem("0".repeat(digits) + "?".repeat(size - digits)) is some(problem) {
        reasons[size][digits] = reason_for(problem)
      }
    }
  }

  reasons
}

// Checks some lines, which come without the last one's LF.
fn Findings.check_lines(edit self, lines: [u8]) {
  proved require @has_room_for(ended_outcomes(lines + ['\n']))
  claim @outcomes() == (old self).outcomes() + ended_outcomes(lines + ['\n'])
  claim never panics

  spec all = ended_outcomes(lines + ['\n'])
  spec var done = 0
  proof rules.with_lf(lines)
  for line in lines.split('\n') {
    invariant 0 <= done <= all.size and _rest.remaining() == lines.parts('\n')[done..]
    invariant @outcomes() == (old self).outcomes() + all[..done]

    prove all[done] == rules.outcome(rules.without_cr(line))
    prove all == all[..done] + [all[done]] + all[done + 1..]
    spec done += 1
    @check_line(without_cr(line))
  }
}

fn Findings.check_line(edit self, line: [u8]) {
  proved require @has_room_for([rules.outcome(line)])
  claim @outcomes() == (old self).outcomes() + [rules.outcome(line)]
  claim never panics

  some(problem) = label.problem(line) else return @add_good(1)

  size_before = @quoted.size
  wording.quote(line, edit @quoted)
  proof rules.quoted_is_short(line)
  push_failure(edit @failures, edit @good_after, @quoted.size - size_before, reason_for(problem))
  proof failure_is_added(
    old @failures,
    old @quoted,
    @failures[@failures.size - 1],
    rules.quoted(line),
  )
}

inline fn Findings.add_good(edit self, count: Size) {
  proved require @has_room_for(goods(count))
  claim @outcomes() == (old self).outcomes() + goods(count)
  claim never panics

  @good_after += count
}

// This can't take the Findings whole, since their claim is broken once the line has been quoted.
inline fn push_failure(edit failures: List<Failure>, edit good: Size, size: Int, reason: Reason) {
  failures.push(Failure { good_before: u16(good), quoted_size: u8(size), reason })
  good = 0
}
