// Which first lines a heading option may skip. It may have been given by mistake.
import ./label
import ./rules

// Skipping a line mustn't lose a label, whether that's the line itself or comes after a lone CR.
// `text` is the start of a stocktake's line, or what's before the first comma in a list's.
pub fn can_be_skipped(text: [u8], has_lone_cr: Bool) -> Bool {
  claim result == (not has_lone_cr and not rules.is_like_label(text))

  not has_lone_cr and not label.resembles_label(text)
}
