// What the report has to say about a stocktake and a stock list. Only claims use this, and it
// shares nothing with the code that it judges.
import ./label { is_label }

// A line of the stock list has these two parts.
pub spec fn label_in(listed: [u8]) -> List<u8> { listed.cut(',').0 }
pub spec fn place_in(listed: [u8]) -> [u8] { listed.cut(',').1 else [] }

pub spec fn is_listed(list: [List<u8>], line: [u8]) -> Bool {
  any at in 0..list.size { label_in(list[at]) == line }
}

pub spec fn is_good_list(list: [List<u8>]) -> Bool {
  every at in 0..list.size {
    is_label(label_in(list[at])) and every k in 0..at { label_in(list[k]) != label_in(list[at]) }
  }
}

pub spec fn is_one_slip(meant: [u8], line: [u8]) -> Bool {
  opaque

  claim if result { meant.size - 1 <= line.size <= meant.size + 1 }

  (any at in 0..meant.size { is_changed_at(meant, line, at) })
    or (any at in 0..meant.size { is_dropped_at(meant, line, at) })
    or (any at in 0..line.size { is_dropped_at(line, meant, at) })
    or (any at in 0..meant.size - 1 { is_swapped_at(meant, line, at) })
}

pub spec fn is_changed_at(meant: [u8], line: [u8], at: Int) -> Bool {
  line.size == meant.size and every k in 0..line.size { k == at or line[k] == meant[k] }
}

pub spec fn is_dropped_at(longer: [u8], shorter: [u8], at: Int) -> Bool {
  shorter.size == longer.size - 1 and every k in 0..shorter.size {
    shorter[k] == longer[if k < at { k } else { k + 1 }]
  }
}

pub spec fn is_swapped_at(meant: [u8], line: [u8], at: Int) -> Bool {
  line.size == meant.size
    and 0 <= at < line.size - 1
    and line[at] == meant[at + 1]
    and line[at + 1] == meant[at]
    and every k in 0..line.size { k == at or k == at + 1 or line[k] == meant[k] }
}
