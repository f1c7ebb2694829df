// Why a run's counts and its table of reasons give each line its own outcome.
part of checker

spec fn is_line_start(text: [u8], at: Int) -> Bool {
  0 <= at <= text.size and (at == 0 or text[at - 1] == '\n')
}

proof fn failure_is_added(failures: [Failure], quoted: [u8], failure: Failure, more: [u8]) {
  require more.size == failure.quoted_size
  claim unpacked(failures + [failure], quoted + more)
    == unpacked(failures, quoted)
      + goods(failure.good_before)
      + [Outcome { problem: problem_for(failure.reason), quoted: more }]
}

proof fn good_line_is_good(text: [u8], start: Int, stride: Stride) {
  require batch.is_good_line(text, start, stride)
  claim 0 <= start and is_line_start(text, start + stride)
  claim ended_outcomes(text[start..start + stride]) == [rules.good()]
}

// Dividing a run's size by the stride counts its lines.
proof fn run_is_counted(text: [u8], from: Int, to: Int, stride: Stride) {
  require batch.is_good_run(text, from, to, stride), is_line_start(text, from)
  decreases to - from
  claim is_line_start(text, to)
  claim ended_outcomes(text[from..to]) == goods((to - from) / stride)

  if to > from {
    last = to - stride
    run_is_counted(text, from, last, stride)
    good_line_is_good(text, last, stride)
    rules.lines_join(text[from..last], text[last..to])
  }
}

// After the lanes before `next`, which end at `at`, there are only good labels until `lane`.
proof fn next_suspect(
  text: [u8],
  from: Int,
  note: Suspects,
  next: Int,
  lane: Int,
  at: Int,
  stride: Stride,
) {
  require batch.is_true_note(text, from, note, stride)
  require 0 <= next <= lane, has_bit(note.lanes, lane)
  require every k in next..lane { not has_bit(note.lanes, k) }
  require at == if next == 0 { from } else { note.start + (next - 1) * stride + note.size }
  claim lane < 16
  claim batch.is_good_run(text, at, note.start + lane * stride, stride)
  claim batch.is_suspect(text, note.start + lane * stride, note.size, stride)

  batch.run_grows(text, at, note.start, next, lane, stride)
}

proof fn suspect_follows(text: [u8], from: Int, at: Int, start: Int, size: Int, stride: Stride) {
  require 0 <= from <= at <= start, is_line_start(text, at), is_line_start(text, start)
  require batch.is_suspect(text, start, size, stride)
  claim batch.is_suspect(text[start..], 0, size, stride)
  claim ended_outcomes(text[from..start + size])
    == ended_outcomes(text[from..at])
      + ended_outcomes(text[at..start])
      + ended_outcomes(text[start..][..size])

  rules.lines_join(text[from..at], text[at..start])
  rules.lines_join(text[from..start], text[start..][..size])
}

proof fn table_is_right(size: Int, digits: Int) {
  require 0 <= digits <= size <= 16
  claim simple_reasons[size][digits]
    == if digits < min(size, 12) {
      digits
    } else if size < 12 {
      Int(wording.too_short)
    } else if size > 12 {
      Int(wording.too_long)
    } else {
      Int(wording.mistyped)
    }
}

// A suspect that's one printable line is bad, and the table has its reason.
proof fn simple_suspect(text: [u8], size: Int, line_size: Int, digits: Int, stride: Stride) {
  require batch.is_suspect(text, 0, size, stride), 0 <= line_size, line_size + stride - 12 == size
  require stride == batch.lf_stride or text[line_size] == '\r'
  require every at in 0..line_size { rules.is_printable(text[at]) }
  require 0 <= digits <= 16, digits == 16 or not ('0' <= text[digits] <= '9')
  require every at in 0..digits { '0' <= text[at] <= '9' }
  claim digits <= line_size
  claim ended_outcomes(text[..size]) == [
    Outcome {
      problem: problem_for(simple_reasons[line_size][digits]),
      quoted: text[..line_size] + ['"'],
    },
  ]

  line = text[..line_size]
  table_is_right(line_size, digits)
  prove label.problem_of(line) == problem_for(simple_reasons[line_size][digits])

  rules.plainly_quoted(line)
}
