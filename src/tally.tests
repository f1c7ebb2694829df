import ./fragments { whole_line }

// The lines of the report, and then the summary.
fn reconciled(listed: [Str], typed: [Str]) -> List<Text> {
  var list = StockList.new(has_heading: false), text = List<u8>()
  for line in listed { list.add(whole_line(:stock_list, line)) }

  var tally = Tally.new(list, has_heading: false)
  for line in typed { tally.add(whole_line(:stocktake, line), edit text) }
  for at in 0..tally.listed() { tally.report_if_missing(at, edit text) }
  expect tally.is_perfect() == text.is_empty()
  (text.utf8_lossy() + tally.summary()).lines().map(line => "{line}")
}

test "a perfect count may be in any order" {
  expect reconciled(["400638133334,A", "000000000000"], ["000000000000", "400638133334"])
    == ["2 lines: 2 found, 0 repeated, 0 unlisted, 0 mistyped, 0 malformed; 2 listed, 0 missing"]
}

test "a repeat doesn't make up for a label that was skipped" {
  expect reconciled(["400638133334", "755361038567, "], ["400638133334", "400638133334"]) == [
    `line 2: "400638133334" repeated: first on line 1`,
    `missing: "755361038567" at " "`,
    "2 lines: 1 found, 1 repeated, 0 unlisted, 0 mistyped, 0 malformed; 2 listed, 1 missing",
  ]
}

test "an unlisted label is never called repeated, and a place is quoted whole" {
  listed = [
    `400638133334,Bay 4, shelf "B"`,
    "755361038567,Cold store 2, aisle 14, rack 7, top shelf",
    "999658040070,",
    "084362283477",
  ]

  (unlisted, repeated) = ("446342387940", "084362283477")
  typed = [unlisted, repeated, unlisted, repeated, repeated, "400638133334,Bay 4"]
  expect reconciled(listed, typed) == [
    `line 1: "446342387940" unlisted: not on the stock list`,
    `line 3: "446342387940" unlisted: not on the stock list`,
    `line 4: "084362283477" repeated: first on line 2`,
    `line 5: "084362283477" repeated: first on line 2`,
    `line 6: "400638133334,Bay 4" malformed: too long`,
    `missing: "400638133334" at "Bay 4, shelf \x22B\x22"`,
    `missing: "755361038567" at "Cold store 2, aisle 14, rack 7, top shelf"`,
    `missing: "999658040070"`,
    "6 lines: 1 found, 2 repeated, 2 unlisted, 0 mistyped, 1 malformed; 4 listed, 3 missing",
  ]
}

test "a hint names the first wrong line that's one slip away" {
  listed = [
    "400638133334,A1", "755361038567,A2", "999658040070,A3", "446342387940,A4", "084362283477,A5",
    "268982625726,A6",
  ]
  typed = [
    "84362283477", "446342387940 ", "9996580400O0", "755361038568", "75536103856", "500638133335",
    "26898262572", "268982625726",
  ]
  expect reconciled(listed, typed) == [
    `line 1: "84362283477" malformed: too short`,
    `line 2: "446342387940 " malformed: too long`,
    `line 3: "9996580400O0" malformed: stray character in column 11`,
    `line 4: "755361038568" mistyped: the check digits don't match`,
    `line 5: "75536103856" malformed: too short`,
    `line 6: "500638133335" mistyped: the check digits don't match`,
    `line 7: "26898262572" malformed: too short`,
    `missing: "400638133334" at "A1"`,
    `missing: "755361038567" at "A2", maybe line 4`,
    `missing: "999658040070" at "A3", maybe line 3`,
    `missing: "446342387940" at "A4", maybe line 2`,
    `missing: "084362283477" at "A5", maybe line 1`,
    "8 lines: 1 found, 0 repeated, 0 unlisted, 2 mistyped, 5 malformed; 6 listed, 5 missing",
  ]
}

test "one line may be the hint for several labels, which stay missing" {
  listed = ["406381133334,Z-9", "400638133334,A-12"]
  typed = ["40638133334"]
  expect reconciled(listed, typed) == [
    `line 1: "40638133334" malformed: too short`,
    `missing: "406381133334" at "Z-9", maybe line 1`,
    `missing: "400638133334" at "A-12", maybe line 1`,
    "1 line: 0 found, 0 repeated, 0 unlisted, 0 mistyped, 1 malformed; 2 listed, 2 missing",
  ]
}
