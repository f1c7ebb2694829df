// What the report has to say about a stocktake and a stock list. Only claims use this, and it
// shares nothing with the code that it judges.

pub spec fn is_one_slip(meant: [u8], line: [u8]) -> Bool {
  opaque

  claim if result { meant.size - 1 <= line.size <= meant.size + 1 }

  (any at in 0..meant.size { is_changed_at(meant, line, at) })
    or (any at in 0..meant.size { is_dropped_at(meant, line, at) })
    or (any at in 0..line.size { is_dropped_at(line, meant, at) })
    or (any at in 0..meant.size - 1 { is_swapped_at(meant, line, at) })
}

pub spec fn is_changed_at(meant: [u8], line: [u8], at: Int) -> Bool {
  line.size == meant.size and every k in 0..line.size { k == at or line[k] == meant[k] }
}

pub spec fn is_dropped_at(longer: [u8], shorter: [u8], at: Int) -> Bool {
  shorter.size == longer.size - 1 and every k in 0..shorter.size {
    shorter[k] == longer[if k < at { k } else { k + 1 }]
  }
}

pub spec fn is_swapped_at(meant: [u8], line: [u8], at: Int) -> Bool {
  line.size == meant.size
    and 0 <= at < line.size - 1
    and line[at] == meant[at + 1]
    and line[at + 1] == meant[at]
    and every k in 0..line.size { k == at or k == at + 1 or line[k] == meant[k] }
}
