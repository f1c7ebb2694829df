// A line that arrived in one piece, and was kept whole.
pub fn whole_line(source: Source, text: [u8]) -> Line {
  Line { source, kept: text, has_lone_cr: text.has('\r'), whole: proof_only(text) }
}
