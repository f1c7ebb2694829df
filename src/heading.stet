// Which first lines a heading option may skip. It may have been given by mistake.
import ./fragments { Line }
import ./label
import ./rules
import ./stock_rules { label_in }

pub spec fn is_skippable(line: Line) -> Bool {
  match line.source {
    :stocktake => rules.can_be_heading(line.whole)
    :stock_list =>
      not rules.is_like_label(label_in(line.whole)) and not rules.has_lone_cr(line.whole)
  }
}

// Skipping a line mustn't lose a label, whether that's the line itself or comes after a lone CR.
pub fn can_be_skipped(line: Line) -> Bool {
  claim result == is_skippable(line)

  proof fragments.start_is_enough(line)
  text = match line.source {
    :stocktake => line.kept
    :stock_list => line.kept.cut(',').0
  }

  not line.has_lone_cr and not label.resembles_label(text)
}
