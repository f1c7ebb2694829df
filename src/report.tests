import ./plain { Ending, Stretch }

// Cuts the file into pieces of these sizes, and one more for the rest. Each part gets
// `pieces_per_part` of them.
fn check_in_pieces(
  file: [u8],
  sizes: [Size],
  pieces_per_part: Size = 1,
  has_heading: Bool = false,
) -> plain.Outcome {
  var report = Report.new(has_heading), text = List<u8>(), at = 0
  for group in (sizes.list() + [file.size]).chunks(pieces_per_part) {
    var part = Part.new()
    for size in group {
      piece = file[at..].first_items(size)
      part.add(piece)
      at += piece.size
    }

    report.add(part, more => text.extend(more))
  }

  CheckCounts { good, mistyped, malformed } = report.finish(more => text.extend(more)).counts
  plain.Outcome { report: text, good, mistyped, malformed }
}

fn report_on(file: [u8]) -> Text { check_in_pieces(file, []).report.utf8_lossy() }

expect report_on("") == ""
expect report_on("400638133334\n400638133334\r\n400638133334") == ""
expect report_on("\n") == "line 1: \"\" malformed: too short\n"
expect report_on("400638133334\r") == "line 1: \"400638133334\\x0d\" malformed: too long\n"

expect report_on([0x1b, '"', '\\', 0xff])
  == `line 1: "\x1b\x22\x5c\xff" malformed: stray character in column 1` + "\n"

expect report_on("7".repeat(33)) == "line 1: \"{"7".repeat(32)}\"... malformed: too long\n"

expect CheckCounts { good: 1_000_000, mistyped: 2000, malformed: 3000 }.summary()
  == "1,005,000 lines: 1,000,000 good, 2,000 mistyped, 3,000 malformed"

test "the failures are those of the plain check, however the file is cut" (
  stretches: List<Stretch>,
  seed: Int,
  sizes: List<u8>,
  has_heading: Bool,
) {
  file = plain.file_of(stretches, seed)
  expected = plain.check(file, has_heading)
  expect check_in_pieces(file, [], 1, has_heading) == expected
  for pieces_per_part in [1, 3, 1000] {
    expect check_in_pieces(file, sizes.map(size => Size(size)), pieces_per_part, has_heading)
      == expected
  }
}

test "a line of any length may be cut anywhere" {
  for size in 0..40 {
    for ending in ["\n", "\r\n", "\r\r\n", "\r0\n", "\r", ""] {
      file = "0".repeat(size) + ending
      expected = plain.check(file)
      expect check_in_pieces(file, List.filled(file.size, Size(1))) == expected
      for cut in 0..=file.size { expect check_in_pieces(file, [cut]) == expected }
    }
  }
}

test "a line inside a part may be cut anywhere" {
  for size in [0, 11, 12, 13, 31, 32, 33, 34, 35] {
    for ending in ["\n", "\r\n", "\r\r\n", "\r0\n", "\r", ""] {
      file = "\n" + "0".repeat(size) + ending
      expected = plain.check(file)
      for cut in 0..=file.size { expect check_in_pieces(file, [cut], 2) == expected }
    }
  }
}

test "a heading may be cut anywhere, and only one is skipped" {
  first = each("", "Label", "2027 count, bay 4: labels as read from the shelves", "400683133334")
  file =
    first + each("", "\r", "\n", "\r\r\n", "\r0\n", "\r\n400683133334", "\nLabel\n400638133334\n\n")
  expected = plain.check(file, has_heading: true)
  expect check_in_pieces(file, List.filled(file.size, Size(1)), has_heading: true) == expected
  for cut in 0..=file.size {
    expect check_in_pieces(file, [cut], has_heading: true) == expected
    expect check_in_pieces(file, [cut], 2, has_heading: true) == expected
  }
}

test "a long report is written in pieces, with nothing lost between them" {
  file = "?\n".repeat(3000)
  var part = Part.new(), report = Report.new(has_heading: false), pieces = List<List<u8>>()
  part.add(file)
  report.add(part, piece => pieces.push(piece))
  expect pieces.size == 3
  expect pieces.flatten() == plain.check(file).report
}

// Among labels, a line goes through the vector code, which has its own way to find the reason.
test "a line of any length among labels gets the plain check's reason" {
  ending = each(Ending.all)
  label = "400638133334{ending.text}"
  for size in 0..20 {
    for line_ending in Ending.all {
      line = label.first_bytes(12).repeat(2).first_bytes(size) + line_ending.text
      file = label + label + line + label
      expect check_in_pieces(file, []) == plain.check(file)
    }
  }
}

test "a stray character or LF in any column among labels gets the plain check's reason" {
  ending = each(Ending.all)
  size = each(11, 12, 13, 14)
  good = "400638133334{ending.text}"
  for at in 0..size {
    for stray in "O/: ~\"\\\r\n\u{7f}\u{1f}é".bytes {
      var file = concat([good, good, "4006381333340000"[..size], ending.text, good])
      file[2 * good.size + at] = stray
      expect check_in_pieces(file, []) == plain.check(file)
    }
  }
}

test "a part may have any number of failures in a row, or none" {
  ending = each(Ending.all)
  file = "400683133334{ending.text}".repeat(2100) + "400638133334{ending.text}".repeat(300)
  expect check_in_pieces(file, []) == plain.check(file)
}

test "a line's number is written in full, whatever its size and whatever came before it" (
  steps: List<u16>,
) {
  var numbering = Numbering {}
  for start in [1, 999, 1000, 9999, 99_999_999, 99_999_999_999, 99_999_999_999_999, 1 << 56] {
    for number in [start, start + 1] {
      var text = List<u8>()
      numbering.start_line(number, edit text)
      expect text == "line {number}: \"".bytes
    }
  }

  numbering = Numbering {}
  var number = 1
  for step in steps {
    var text = List<u8>()
    number += step
    numbering.start_line(number, edit text)
    expect text == "line {number}: \"".bytes
  }
}

test "a part of the largest size may be all good labels, up to a failure at its end" {
  set_time_limit(120s)
  count = checker.max_part_size / 13 - 1
  outcome = check_in_pieces("\n" + "400638133334\n".repeat(count) + "40063813333\n", [])
  expect (outcome.good, outcome.malformed) == (count, 2)
  expect outcome.report.ends_with("line {count + 2}: \"40063813333\" malformed: too short\n")
}
