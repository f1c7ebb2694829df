// Why the notes that `scan` adds account for the lines that it passes.
part of batch

// The lane is what a note with this mask says that it is.
spec fn is_as_noted(text: [u8], at: Int, mask: u16, lane: Int, stride: Stride) -> Bool {
  if has_bit(mask, lane) {
    is_suspect(text, at + lane * stride, stride, stride)
  } else {
    is_good_line(text, at + lane * stride, stride)
  }
}

proof fn lanes_are_lines(text: [u8], at: Int, unended: u16, failed: u16, stride: Stride) {
  require 0 <= at, at + reach <= text.size
  require are_verdicts(Verdicts { unended, failed }, text[at..], stride)
  claim every lane in 0..lanes {
    if has_bit(unended, lane) {
      not is_good_line(text, at + lane * stride, stride)
    } else {
      is_as_noted(text, at, failed, lane, stride)
    }
  }
}

// Good lanes make a run longer.
pub proof fn run_grows(text: [u8], from: Int, at: Int, first: Int, end: Int, stride: Stride) {
  require first <= end, is_good_run(text, from, at + first * stride, stride)
  require every lane in first..end { is_good_line(text, at + lane * stride, stride) }
  decreases end - first
  claim is_good_run(text, from, at + end * stride, stride)

  if first < end { run_grows(text, from, at, first, end - 1, stride) }
}

// Writing a note leaves the earlier ones true.
proof fn notes_stay(text: [u8], before: Notes, notes: Notes, count: Int, at: Int, stride: Stride) {
  require are_true_notes(text, before, count, at, stride)
  require every k in 0..count { notes[k] == before[k] }
  claim are_true_notes(text, notes, count, at, stride)
}

proof fn batch_is_noted(
  text: [u8],
  before: Notes,
  notes: Notes,
  count: Int,
  at: Int,
  width: Int,
  stride: Stride,
) {
  require are_true_notes(text, before, count, at, stride), count < most_notes
  require every k in 0..count { notes[k] == before[k] }
  require 0 <= width <= lanes, at + reach <= text.size

  spec note = notes[count]

  require note.start == at, note.size == stride
  require every lane in 0..lanes {
    if lane < width {
      is_as_noted(text, at, note.lanes, lane, stride)
    } else {
      not has_bit(note.lanes, lane)
    }
  }

  claim are_true_notes(text, notes, count + Int(note.lanes != 0), at + width * stride, stride)

  from = end_of(notes, count, stride)
  if note.lanes == 0 {
    run_grows(text, from, at, 0, width, stride)
  } else {
    next = last_lane(note.lanes) + 1
    run_grows(text, at + next * stride, at, next, width, stride)
  }
}

proof fn line_is_noted(
  text: [u8],
  before: Notes,
  notes: Notes,
  count: Int,
  at: Int,
  stride: Stride,
) {
  require are_true_notes(text, before, count, at, stride), count < most_notes
  require every k in 0..count { notes[k] == before[k] }

  spec note = notes[count]

  require note.start == at, note.lanes == 1, is_suspect(text, at, note.size, stride)

  claim are_true_notes(text, notes, count + 1, at + note.size, stride)

  notes_stay(text, before, notes, count, at, stride)
  prove last_lane(note.lanes) == 0
  unfold is_true_note(text, end_of(notes, count, stride), note, stride)
}
