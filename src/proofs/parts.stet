// Why a file may be cut into parts and pieces anywhere.
part of checker

// What's kept of a line has the whole line's outcome.
pub proof fn kept_is_enough(line: [u8]) {
  claim rules.outcome(kept(line)) == rules.outcome(line)
  claim rules.outcome(rules.without_cr(kept(line))) == rules.outcome(rules.without_cr(line))

  if line.size > kept_size {
    long_lines_agree(kept(line), line)
    long_lines_agree(rules.without_cr(kept(line)), rules.without_cr(line))
  }
}

// `start` has all that's shown of the line, and one byte more if there is one.
pub spec fn is_enough_of(start: [u8], line: [u8]) -> Bool {
  start.is_prefix_of(line) and start.size >= min(line.size, wording.shown_size + 1)
}

pub proof fn start_is_enough(start: [u8], line: [u8]) {
  require is_enough_of(start, line)
  claim label.problem_of(start) == label.problem_of(line)
  claim rules.quoted(start) == rules.quoted(line)
  claim rules.is_like_label(start) == rules.is_like_label(line)
  claim start == line or start.size > wording.shown_size
}

// What's kept of a line is enough to tell whether it can be a heading.
pub proof fn fragment_is_enough(line: [u8]) {
  claim rules.is_like_label(kept(line)) == rules.is_like_label(line)
  claim rules.is_like_label(rules.without_cr(kept(line)))
    == rules.is_like_label(rules.without_cr(line))
  claim crs_of(line).has_lone_cr(false) == rules.has_lone_cr(line)
  claim crs_of(line).has_lone_cr(true) == rules.has_lone_cr(rules.without_cr(line))
}

proof fn long_lines_agree(a: [u8], b: [u8]) {
  require a.size > 32, b.size > 32, every at in 0..32 { a[at] == b[at] }
  claim rules.outcome(a) == rules.outcome(b)

  prove a.first_items(32) == b.first_items(32)
}

// The line that starts at `at` is the next one to end, if any does.
proof fn next_line(text: [u8], at: Int) {
  require is_line_start(text, at)

  spec line = text[at..].cut('\n').0
  claim if text[at..].has('\n') {
    is_line_start(text, at + line.size + 1)
      and ended_outcomes(text[..at + line.size + 1])
        == ended_outcomes(text[..at]) + [rules.outcome(rules.without_cr(line))]
  } else {
    ended_outcomes(text) == ended_outcomes(text[..at]) and unended(text) == text[at..]
  }

  if text[at..].has('\n') {
    rules.lines_continue(text, at, at + line.size + 1)
  } else {
    rules.lines_join(text[..at], text[at..])
  }
}

// What follows `text` first finishes the line that `text` left unended.
pub proof fn texts_join(text: [u8], more: [u8]) {
  spec line = unended(text) + more.cut('\n').0
  spec rest = after_first_line(more)
  claim if more.has('\n') {
    ended_outcomes(text + more)
        == ended_outcomes(text) + [rules.outcome(rules.without_cr(line))] + ended_outcomes(rest)
      and unended(text + more) == unended(rest)
      and unended(more) == unended(rest)
  } else {
    ended_outcomes(text + more) == ended_outcomes(text)
      and unended(text + more) == unended(text) + more
      and unended(more) == more
      and ended_outcomes(rest) == []
  }

  cut_is(more, '\n')
  rules.lines_carry(text, more)
  if more.has('\n') { rules.lines_join(line + ['\n'], rest) }
}

proof fn piece_is_added(text: [u8], piece: [u8]) {
  spec whole = text + piece
  spec line = unended(text) + piece.cut('\n').0
  spec rest = after_first_line(piece)
  claim whole.has('\n') == (text.has('\n') or piece.has('\n'))
  claim whole.cut('\n').0 == if text.has('\n') { text.cut('\n').0 } else { line }
  claim unended(whole) == if piece.has('\n') { unended(rest) } else { line }
  claim ended_outcomes(after_first_line(whole))
    == ended_outcomes(after_first_line(text))
      + (if text.has('\n') and piece.has('\n') {
        [rules.outcome(rules.without_cr(line))]
      } else {
        []
      })
      + (if piece.has('\n') { ended_outcomes(rest) } else { [] })

  texts_join(text, piece)
  if text.has('\n') {
    prove whole.find('\n') == text.find('\n')
    texts_join(after_first_line(text), piece)
  }
}

proof fn lines_split(text: [u8], at: Int) {
  require is_line_start(text, at)
  claim ended_outcomes(text) == ended_outcomes(text[..at]) + ended_outcomes(text[at..])

  rules.lines_join(text[..at], text[at..])
}

// A good label takes at least 13 bytes, which limits how many a part can have.
proof fn labels_take_room(text: [u8]) {
  decreases text.size
  claim 13 * rules.good_count(ended_outcomes(text)) <= text.size

  (first, after) = text.cut('\n')
  if after is some(rest) { labels_take_room(rest) }
}
