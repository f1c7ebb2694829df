// Why a run's counts and its table of reasons give each line its own outcome.
part of checker

spec fn is_line_start(text: [u8], at: Int) -> Bool {
  0 <= at <= text.size and (at == 0 or text[at - 1] == '\n')
}

pub proof fn failure_is_added(failures: [Failure], quoted: [u8], failure: Failure, more: [u8]) {
  require more.size == failure.quoted_size
  claim unpacked(failures + [failure], quoted + more)
    == unpacked(failures, quoted)
      + goods(failure.good_before)
      + [Outcome { problem: problem_for(failure.reason), quoted: more }]

  unfold unpacked(failures + [failure], quoted + more)
  prove (failures + [failure])[..failures.size] == failures
  prove (quoted + more)[..quoted.size] == quoted and (quoted + more)[quoted.size..] == more
}

proof fn good_line_is_good(text: [u8], start: Int, stride: Stride) {
  require batch.is_good_line(text, start, stride)
  claim 0 <= start and is_line_start(text, start + stride)
  claim ended_outcomes(text[start..start + stride]) == [rules.good()]

  unfold batch.is_good_line(text, start, stride)
  digits = text[start..start + 12]
  line = text[start..start + stride - 1]
  prove every at in 0..12 { line[at] == digits[at] }
  prove not line.has('\n')
  prove rules.without_cr(line) == digits
  prove text[start..start + stride] == line + ['\n']
  rules.one_line(line)
}

// Dividing a run's size by the stride counts its lines.
proof fn run_is_counted(text: [u8], from: Int, to: Int, stride: Stride) {
  require batch.is_good_run(text, from, to, stride), is_line_start(text, from)
  decreases to - from
  claim is_line_start(text, to)
  claim ended_outcomes(text[from..to]) == goods((to - from) / stride)

  if to == from {
    rules.no_line(text[from..to])
  } else {
    last = to - stride
    run_is_counted(text, from, last, stride)
    good_line_is_good(text, last, stride)
    prove text[from..to] == text[from..last] + text[last..to]
    rules.lines_join(text[from..last], text[last..to])
    prove (to - from) / stride == (last - from) / stride + 1 by { cases stride == 13 }
    unfold goods((to - from) / stride)
  }
}

// After the lanes before `next`, which end at `at`, there are only good labels until `lane`.
proof fn next_suspect(
  text: [u8],
  from: Int,
  note: Suspects,
  next: Int,
  lane: Int,
  at: Int,
  stride: Stride,
) {
  require batch.is_true_note(text, from, note, stride)
  require 0 <= next <= lane, has_bit(note.lanes, lane)
  require every k in next..lane { not has_bit(note.lanes, k) }
  require at == if next == 0 { from } else { note.start + (next - 1) * stride + note.size }
  claim lane < 16
  claim batch.is_good_run(text, at, note.start + lane * stride, stride)
  claim batch.is_suspect(text, note.start + lane * stride, note.size, stride)

  unfold batch.is_true_note(text, from, note, stride)
  prove lane <= batch.last_lane(note.lanes)
  prove next == 0 or note.size == stride
  batch.run_grows(text, at, note.start, next, lane, stride)
}

proof fn suspect_follows(text: [u8], from: Int, at: Int, start: Int, size: Int, stride: Stride) {
  require 0 <= from <= at <= start, is_line_start(text, at), is_line_start(text, start)
  require batch.is_suspect(text, start, size, stride)
  claim batch.is_suspect(text[start..], 0, size, stride)
  claim ended_outcomes(text[from..start + size])
    == ended_outcomes(text[from..at])
      + ended_outcomes(text[at..start])
      + ended_outcomes(text[start..][..size])

  unfold batch.is_good_line(text, start, stride)
  unfold batch.is_good_line(text[start..], 0, stride)
  prove text[start..][0..12] == text[start..start + 12]
  prove text[from..start] == text[from..at] + text[at..start]
  rules.lines_join(text[from..at], text[at..start])
  prove text[from..start + size] == text[from..start] + text[start..][..size]
  rules.lines_join(text[from..start], text[start..][..size])
}

proof fn table_is_right(size: Int, digits: Int) {
  require 0 <= digits <= size <= 16
  claim simple_reasons[size][digits]
      == if digits < min(size, 12) {
        digits
      } else if size < 12 {
        Int(too_short)
      } else if size > 12 {
        Int(too_long)
      } else {
        Int(mistyped)
      } by {
    cases size, digits
  }
}

// A suspect that's one printable line is bad, and the table has its reason.
proof fn simple_suspect(text: [u8], size: Int, line_size: Int, digits: Int, stride: Stride) {
  require batch.is_suspect(text, 0, size, stride), 0 <= line_size, line_size + stride - 12 == size
  require stride == batch.lf_stride or text[line_size] == '\r'
  require every at in 0..line_size { rules.is_printable(text[at]) }
  require 0 <= digits <= 16, digits == 16 or not ('0' <= text[digits] <= '9')
  require every at in 0..digits { '0' <= text[at] <= '9' }
  claim digits <= line_size
  claim ended_outcomes(text[..size]) == [
    Outcome {
      problem: problem_for(simple_reasons[line_size][digits]),
      quoted: text[..line_size] + ['"'],
    },
  ]

  line = text[..line_size]
  prove not ('0' <= text[line_size] <= '9')
  prove label.leading_digits(line) == digits
  unfold batch.is_good_line(text, 0, stride)
  prove not label.is_label(line)
  table_is_right(line_size, digits)
  prove label.problem_of(line) == problem_for(simple_reasons[line_size][digits]) by {
    unfold label.problem_of(line)
  }

  rules.plainly_quoted(line)
  prove rules.without_cr(text[..size - 1]) == line
  prove text[..size] == text[..size - 1] + ['\n']
  rules.one_line(text[..size - 1])
}
