import ./fragments { whole_line }

fn places(lines: [Str]) -> List<Text> {
  var stock = StockList.new(has_heading: false)
  for line in lines { stock.add(whole_line(:stock_list, line)) }
  stock.places.map((digits, place) => "{digits.utf8_lossy()}: {place.utf8_lossy()}")
}

test "a place is the rest of the line, and the labels keep their order" {
  expect places(["755361038567,Bay 4, top ", "400638133334", "999658040070,"])
    == ["755361038567: Bay 4, top ", "400638133334: ", "999658040070: "]
}

test "a line has to start with just a good label" {
  line = each("", ",A", "label,place", "755361038568", "755361038567 ,A", "7553610385670", "75536")
  expect places(["400638133334", line]) fails :bad_label(2)
}

test "a label can't be listed twice, even at another place" {
  expect places([
    "999658040070", "400638133334,A", "755361038567", "400638133334,B", "x",
  ]) fails :duplicate(4, 2)
}

test "a lone CR comes before a line's other faults, but not before an earlier line's" {
  line = each("\r", "755361038567\r", "755361038568,A\r", "400638133334,A\rB")
  expect places(["400638133334", line, "x"]) fails :lone_cr(2)
  expect places(["x", line]) fails :bad_label(1)
}
