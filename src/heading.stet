// Skips a file's first line if it's a heading. The option may have been given by mistake.
import ./fragments { Line }
import ./label
import ./rules
import ./stock_rules { label_in }

// What's known of a file's heading. One that's skipped has a line number, but isn't counted.
pub table Heading | lines: Size {
  expected        | 0  // The option was given, and the first line is still to come.
  skipped         | 1
  absent          | 0
}

pub fn Heading.new(has_heading: Bool) -> Heading {
  if has_heading { :expected } else { :absent }
}

// Has to be asked about the file's first line, and returns false for any later one.
pub fn Heading.skips(edit self, line: Line) -> Bool {
  claim self == (old self).after(line) and result == (old self).would_skip(line)

  if self is not :expected { return false }

  self = if can_be_skipped(line) { :skipped } else { :absent }
  self is :skipped
}

pub spec fn Heading.would_skip(self, line: Line) -> Bool {
  self is :expected and is_skippable(line)
}

pub spec fn Heading.after(self, line: Line) -> Heading {
  if self is :skipped or @would_skip(line) { :skipped } else { :absent }
}

spec fn is_skippable(line: Line) -> Bool {
  match line.source {
    :stocktake => rules.can_be_heading(line.whole)
    :stock_list =>
      not rules.is_like_label(label_in(line.whole)) and not rules.has_lone_cr(line.whole)
  }
}

// Skipping a line mustn't lose a label, whether that's the line itself or comes after a lone CR.
fn can_be_skipped(line: Line) -> Bool {
  claim result == is_skippable(line)

  proof fragments.start_is_enough(line)  // Its start is like a label just when all of it is.
  text = match line.source {
    :stocktake => line.kept
    :stock_list => line.kept.cut(',').0
  }

  not line.has_lone_cr and not label.resembles_label(text)
}
