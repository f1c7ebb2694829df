import ./plain { Outcome, Stretch }

// Passes the file to a Checker in pieces of these sizes, and then passes the rest.
fn check_in_pieces(file: [u8], sizes: [Size]) -> Outcome {
  var checker = Checker.new(), report = List<u8>(), at = 0
  for size in sizes {
    piece = file[at..].first_items(size)
    checker.add(piece, edit report)
    at += piece.size
  }

  checker.add(file[at..], edit report)
  counts = checker.finish(edit report)
  Outcome { report, good: counts.good, mistyped: counts.mistyped, malformed: counts.malformed }
}

fn report_on(file: [u8]) -> Text { check_in_pieces(file, []).report.utf8_lossy() }

expect report_on("") == ""
expect report_on("400638133334\n400638133334\r\n400638133334") == ""
expect report_on("\n") == "line 1: \"\" malformed: too short\n"
expect report_on("400638133334\r") == "line 1: \"400638133334\\x0d\" malformed: too long\n"

expect report_on([0x1b, '"', '\\', 0xff])
  == `line 1: "\x1b\x22\x5c\xff" malformed: stray character in column 1` + "\n"

expect report_on("7".repeat(33)) == "line 1: \"{"7".repeat(32)}\"... malformed: too long\n"

expect Counts { good: 1_000_000, mistyped: 2000, malformed: 3000 }.summary()
  == "1,005,000 lines: 1,000,000 good, 2,000 mistyped, 3,000 malformed"

test "the failures are those of the plain check, however the file is cut" (
  stretches: List<Stretch>,
  seed: Int,
  sizes: List<u8>,
) {
  file = plain.file_of(stretches, seed)
  expected = plain.check(file)
  expect check_in_pieces(file, []) == expected
  expect check_in_pieces(file, sizes.map(size => Size(size))) == expected
}

test "a line of any length may be cut anywhere" {
  for size in 0..40 {
    for ending in ["\n", "\r\n", "\r\r\n", "\r0\n", "\r", ""] {
      file = "0".repeat(size) + ending
      expected = plain.check(file)
      expect check_in_pieces(file, List.filled(file.size, Size(1))) == expected
      for cut in 0..=file.size { expect check_in_pieces(file, [cut]) == expected }
    }
  }
}
