import random
import ./plain { Ending, Stretch }

fn stride_of(ending: Ending) -> Stride { label.size + ending.text.size }

fn good_labels(count: Size, ending: Ending) -> List<u8> {
  plain.file_of([:labels(count, ending)], count)
}

test "counts every good label, in full batches and in a last one that isn't" {
  ending = each(Ending.all)
  for count in 0..=70 {
    expect count_good(good_labels(count, ending), stride_of(ending)) == count
  }
}

test "stops at a changed byte, in any lane and any column" {
  ending = each(Ending.all)
  stride = stride_of(ending)
  var rng = random.new(1), text = good_labels(lanes + 8, ending)
  for at in 0..(lanes + 1) * stride {
    was = text[at]
    text[at] = if was.is_digit() { '0' + u8((was - '0' + rng.between(1, 9)) % 10) } else { '0' }
    expect count_good(text, stride) == at / stride
    text[at] = was
  }
}

// All of this label's terms are 0, as are those of most stray bytes, so the sums can't catch these.
test "stops at every byte that's out of place" {
  ending = each(Ending.all)
  line = "000000000000{ending.text}"
  for column, right in line.bytes {
    var text = copy line.repeat(2).bytes
    for byte in 0..256 {
      text[line.size + column] = u8(byte)
      expect count_good(text, line.size) == if byte == right { 2 } else { 1 }
    }
  }
}

test "only one pair of check digits passes, even with the largest sums" {
  for serial in ["9999999999", "4006381333", "1234567890"] {
    for ending in 0..100 {
      line = "{serial}{ending.zero_pad(2)}\n"
      expect count_good(line, line.size) == plain.check(line).good
    }
  }
}

test "agrees with the plain count on generated files" (
  stretches: List<Stretch>,
  seed: Int,
  stride: Stride,
) {
  file = plain.file_of(stretches, seed)
  expect count_good(file, stride) == plain_count_good(file, stride)
}
