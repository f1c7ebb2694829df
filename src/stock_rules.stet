// What the report has to say about a stocktake and a stock list. Only claims use this, and it
// shares nothing with the code that it judges.
part proofs/stock_promises

import ./label { is_label }
import ./rules

// A line of the stock list has these two parts.
pub spec fn label_in(listed: [u8]) -> List<u8> { listed.cut(',').0 }
pub spec fn place_in(listed: [u8]) -> [u8] { listed.cut(',').1 else [] }

pub spec fn is_listed(list: [List<u8>], line: [u8]) -> Bool {
  any at in 0..list.size { label_in(list[at]) == line }
}

pub spec fn is_good_list(list: [List<u8>]) -> Bool {
  every at in 0..list.size {
    is_label(label_in(list[at])) and every k in 0..at { label_in(list[k]) != label_in(list[at]) }
  }
}

// Every listed label was typed exactly once, and nothing else was.
pub spec fn is_perfect(list: [List<u8>], typed: [List<u8>]) -> Bool {
  (every listed in list { typed.count_of(label_in(listed)) == 1 })
    and (every line in typed { is_listed(list, line) })
}

// How many of a stocktake's lines are skipped as a heading.
pub spec fn heading_lines(lines: [List<u8>], has_heading: Bool) -> Int {
  if has_heading and lines.size > 0 and rules.can_be_heading(lines[0]) { 1 } else { 0 }
}

pub spec fn list_heading_lines(lines: [List<u8>], has_heading: Bool) -> Int {
  first = lines.first() else return 0
  if has_heading and not rules.is_like_label(label_in(first)) and not rules.has_lone_cr(first) {
    1
  } else {
    0
  }
}

// Here and below, the typed lines are those that come after the `skipped` ones.
pub spec fn report_on(list: [List<u8>], skipped: Int, typed: [List<u8>]) -> [u8] {
  if typed.size == 0 { return [] }
  entries(list, skipped, typed) + missing_entries(list, skipped, typed)
}

pub spec fn entries(list: [List<u8>], skipped: Int, typed: [List<u8>]) -> [u8] {
  opaque

  last = typed.last() else return []
  earlier = typed[..typed.size - 1]
  entries(list, skipped, earlier) + entry(list, skipped, earlier, last)
}

// What the report says about a line of the stocktake. For a wrong one, it's what `check` says.
pub spec fn entry(list: [List<u8>], skipped: Int, earlier: [List<u8>], line: [u8]) -> [u8] {
  number = skipped + earlier.size + 1
  if not is_label(line) { return rules.entry(number, rules.outcome(line)) }

  start = rules.line_start(number) + rules.quoted(line)
  if not is_listed(list, line) { return start + " unlisted: not on the stock list\n" }

  first = earlier.find(line) else return []
  start + " repeated: first on line " + signed_decimal(skipped + first + 1) + "\n"
}

pub spec fn missing_entries(list: [List<u8>], skipped: Int, typed: [List<u8>]) -> [u8] {
  list.flat_map(listed => missing_entry(listed, skipped, typed))
}

// What it says about a line of the stock list.
pub spec fn missing_entry(listed: [u8], skipped: Int, typed: [List<u8>]) -> [u8] {
  opaque

  // Only a line that has the label exactly keeps it from being reported, whatever the hints are.
  claim (result.size == 0) == typed.has(label_in(listed))

  if typed.has(label_in(listed)) { return [] }

  place = if place_in(listed).size == 0 {
    []
  } else {
    " at \"" + shown_place(place_in(listed)) + "\""
  }

  hint = if first_slip(typed, label_in(listed)) is some(at) {
    ", maybe line " + signed_decimal(skipped + at + 1)
  } else {
    []
  }

  "missing: \"" + label_in(listed) + "\"" + place + hint + "\n"
}

// How a place is shown, between its quotes.
pub spec fn shown_place(place: [u8]) -> [u8] {
  opaque

  decreases place.size

  if place.size == 0 { return [] }
  if not utf8_whole(place, 0) { return rules.escaped(place[0]) + shown_place(place[1..]) }

  size = utf8_width(place[0])
  point = utf8_point(place, 0)
  is_escaped = point == '"' or point == '\\' or point < 0x20 or 0x7f <= point <= 0x9f
  (if is_escaped { place[..size].flat_map(rules.escaped) } else { place[..size] })
    + shown_place(place[size..])
}

pub spec fn first_slip(typed: [List<u8>], meant: [u8]) -> Int? {
  typed.find_where(line => not is_label(line) and is_one_slip(meant, line))
}

pub spec fn is_one_slip(meant: [u8], line: [u8]) -> Bool {
  opaque

  claim if result { meant.size - 1 <= line.size <= meant.size + 1 }

  (any at in 0..meant.size { is_changed_at(meant, line, at) })
    or (any at in 0..meant.size { is_dropped_at(meant, line, at) })
    or (any at in 0..line.size { is_dropped_at(line, meant, at) })
    or (any at in 0..meant.size - 1 { is_swapped_at(meant, line, at) })
}

pub spec fn is_changed_at(meant: [u8], line: [u8], at: Int) -> Bool {
  line.size == meant.size and every k in 0..line.size { k == at or line[k] == meant[k] }
}

pub spec fn is_dropped_at(longer: [u8], shorter: [u8], at: Int) -> Bool {
  shorter.size == longer.size - 1 and every k in 0..shorter.size {
    shorter[k] == longer[if k < at { k } else { k + 1 }]
  }
}

pub spec fn is_swapped_at(meant: [u8], line: [u8], at: Int) -> Bool {
  line.size == meant.size
    and 0 <= at < line.size - 1
    and line[at] == meant[at + 1]
    and line[at + 1] == meant[at]
    and every k in 0..line.size { k == at or k == at + 1 or line[k] == meant[k] }
}
