// The lines of the report, and then the summary.
fn reconciled(listed: [Str], typed: [Str]) -> List<Text> {
  var list = StockList.new(), text = List<u8>()
  for line in listed { list.add(line) }

  var tally = Tally.new(list)
  for line in typed { tally.add(line, edit text) }
  for at in 0..tally.listed() { tally.report_if_missing(at, edit text) }
  expect tally.is_perfect() == text.is_empty()
  (text.utf8_lossy() + tally.summary()).lines().map(line => "{line}")
}

test "a perfect count may be in any order" {
  expect reconciled(["400638133334,A", "000000000000"], ["000000000000", "400638133334"])
    == ["2 lines: 2 found, 0 repeated, 0 unlisted, 0 mistyped, 0 malformed; 2 listed, 0 missing"]
}

test "a repeat doesn't make up for a label that was skipped" {
  expect reconciled(["400638133334", "755361038567, "], ["400638133334", "400638133334"]) == [
    `line 2: "400638133334" repeated: first on line 1`,
    `missing: "755361038567" at " "`,
    "2 lines: 1 found, 1 repeated, 0 unlisted, 0 mistyped, 0 malformed; 2 listed, 1 missing",
  ]
}

test "an unlisted label is never called repeated, and a place is quoted and cut" {
  listed = [
    `400638133334,Bay 4, shelf "B"`,
    "755361038567,Cold store 2, aisle 14, rack 7, top shelf",
    "999658040070,",
    "084362283477",
  ]

  (unlisted, repeated) = ("446342387940", "084362283477")
  typed = [unlisted, repeated, unlisted, repeated, repeated, "400638133334,Bay 4"]
  expect reconciled(listed, typed) == [
    `line 1: "446342387940" unlisted: not on the stock list`,
    `line 3: "446342387940" unlisted: not on the stock list`,
    `line 4: "084362283477" repeated: first on line 2`,
    `line 5: "084362283477" repeated: first on line 2`,
    `line 6: "400638133334,Bay 4" malformed: too long`,
    `missing: "400638133334" at "Bay 4, shelf \x22B\x22"`,
    `missing: "755361038567" at "Cold store 2, aisle 14, rack 7, "...`,
    `missing: "999658040070"`,
    "6 lines: 1 found, 2 repeated, 2 unlisted, 0 mistyped, 1 malformed; 4 listed, 3 missing",
  ]
}
