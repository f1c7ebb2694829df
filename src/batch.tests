import random
import ./plain { Ending, Stretch }

const all_good = Verdicts { unended: 0, failed: 0 }

fn stride_of(ending: Ending) -> Stride { label.size + ending.text.size }

fn good_labels(count: Size, ending: Ending) -> List<u8> {
  plain.file_of([:labels(count, ending)], count)
}

fn padded(text: [u8]) -> List<u8> { concat([text, [u8(0); reach]]) }

// Returns the size of the lines that were scanned, and the suspects' text.
fn scanned(text: [u8], stride: Stride) -> (Size, List<List<u8>>) {
  var notes = blank_notes(), lines = List<List<u8>>()
  found = scan(padded(text), stride, edit notes)
  for suspects in notes[..found.notes] {
    for lane in 0..lanes {
      start = Int(suspects.start) + lane * stride
      if (suspects.lanes >> lane) & 1 == 1 { lines.push(text[start..start + suspects.size]) }
    }
  }

  (found.size, lines)
}

test "a scan passes every good label, in full batches and in a last one that isn't" {
  ending = each(Ending.all)
  for count in 0..=70 {
    text = good_labels(count, ending)
    expect scanned(text, stride_of(ending)) == (text.size, [])
  }
}

test "a batch finds a changed byte, in any lane and any column" {
  ending = each(Ending.all)
  stride = stride_of(ending)
  var rng = random.new(1), text = good_labels(lanes + 8, ending)
  for at in 0..(lanes + 1) * stride {
    was = text[at]
    text[at] = if was.is_digit() { '0' + u8((was - '0' + rng.between(1, 9)) % 10) } else { '0' }
    lane = u16.wrap(1 << (at / stride))
    expect judge(text, stride)
      == if was.is_digit() {
        Verdicts { ..all_good, failed: lane }
      } else {
        Verdicts { ..all_good, unended: lane }
      }

    text[at] = was
  }
}

// All of this label's terms are 0, as are those of many stray bytes, so the sums can't catch these.
test "a batch finds every byte that's out of place" {
  ending = each(Ending.all)
  line = "000000000000{ending.text}"
  for column, right in line.bytes {
    var text = copy line.repeat(20).bytes
    for byte in 0..256 {
      text[line.size + column] = u8(byte)
      verdicts = judge(text, line.size)
      expect verdicts.unended | verdicts.failed == if byte == right { 0 } else { 0b10 }
    }
  }
}

test "only one pair of check digits passes, even with the largest sums" {
  for serial in ["9999999999", "4006381333", "1234567890"] {
    for ending in 0..100 {
      line = "{serial}{ending.zero_pad(2)}\n"
      expect Int(judge(padded(line), line.size).failed & 1) == plain.check(line).mistyped
    }
  }
}

test "a scan carries on after a failure, and after a line of another length" {
  ending = each(Ending.all)
  good = good_labels(5, ending)
  bad = ["400683133334", "40063813333", "4006381333344", ""].map(line => concat([
    line,
    ending.text,
  ]))
  text = concat([good, bad.join(good), good])
  expect scanned(text, stride_of(ending)) == (text.size, bad)
}

test "a scan stops when its notes are full" {
  // Each of these takes two notes, and the first line puts them out of step with the limit.
  pair = "400683133334\n40063813333\n"
  text = each("", "400638133334\n4\n") + pair.repeat(most_notes)
  (size, suspects) = scanned(text, lf_stride)
  expect most_notes - 1 <= suspects.size <= most_notes
  expect plain.check(text[..size]).report.count(byte => byte == '\n') == suspects.size
}

test "on generated files, all that isn't suspected is good labels" (
  stretches: List<Stretch>,
  seed: Int,
  stride: Stride,
) {
  file = plain.file_of(stretches, seed)
  (size, suspects) = scanned(file, stride)
  whole = plain.check(file[..size])
  suspected = plain.check(suspects.flatten())
  expect size == 0 or file[size - 1] == '\n'
  expect (whole.mistyped, whole.malformed) == (suspected.mistyped, suspected.malformed)
  expect (whole.good - suspected.good) * stride == size - suspects.flatten().size
}

// A processor only runs one of each of these pairs.
test "the wide and narrow shuffles put every byte in its place" {
  stride: Stride = each(lf_stride, crlf_stride)
  text = List.filled_by(reach, at => u8(at))
  expect by_wide_shuffles(text, stride) == plain_side_by_side(text, stride)
  expect by_narrow_shuffles(text, stride) == plain_side_by_side(text, stride)
}

test "the totals are the same by pairs and by fours" (digits: [Row; 3]) {
  expect totals_by_pairs(digits) == totals_by_fours(digits)
}

expect totals_by_pairs([[255; row_size]; 3]) == [[255 * 65; lanes], [255 * 54; lanes]]
expect totals_by_fours([[255; row_size]; 3]) == [[255 * 65; lanes], [255 * 54; lanes]]
