import random
import ./plain

fn is_near(meant: [u8], line: [u8]) -> Bool { labels_near(line).has(label.digits_of(meant)) }

expect labels_near("") == []
expect not is_near("400638133334", "500638133335")
expect not is_near("400638133334", "400836133334")  // These aren't neighbors.
expect not is_near("400638133334", "006381333344")  // One byte is dropped, and another added.
expect not is_near("400638133334", "4006381333")
expect not is_near("400638133334", "400638133334  ")

test "any slip at any position leads back to the label" (seed: Int, byte: u8) {
  var rng = random.new(seed)
  meant = plain.any_label(edit rng)
  for at in 0..=12 {
    for slip in [plain.Slip.changed(byte), :dropped, :added(byte), :swapped] {
      line = slip.made_to(meant, at)
      expect line == meant or is_near(meant, line)
    }
  }
}
