// Why a file may be cut into parts and pieces anywhere.
part of checker

// The line that starts at `at` is the next one to end, if any does.
proof fn next_line(text: [u8], at: Int) {
  require is_line_start(text, at)

  spec line = text[at..].cut('\n').0
  claim if text[at..].has('\n') {
    is_line_start(text, at + line.size + 1)
      and ended_outcomes(text[..at + line.size + 1])
        == ended_outcomes(text[..at]) + [rules.outcome(rules.without_cr(line))]
  } else {
    ended_outcomes(text) == ended_outcomes(text[..at]) and unended(text) == text[at..]
  }

  if text[at..].has('\n') {
    rules.lines_continue(text, at, at + line.size + 1)
  } else {
    rules.lines_join(text[..at], text[at..])
  }
}

// What follows `text` first finishes the line that `text` left unended.
pub proof fn texts_join(text: [u8], more: [u8]) {
  spec line = unended(text) + more.cut('\n').0
  spec rest = after_first_line(more)
  claim if more.has('\n') {
    ended_outcomes(text + more)
        == ended_outcomes(text) + [rules.outcome(rules.without_cr(line))] + ended_outcomes(rest)
      and unended(text + more) == unended(rest)
      and unended(more) == unended(rest)
  } else {
    ended_outcomes(text + more) == ended_outcomes(text)
      and unended(text + more) == unended(text) + more
      and unended(more) == more
      and ended_outcomes(rest) == []
  }

  cut_is(more, '\n')
  rules.lines_carry(text, more)
  if more.has('\n') { rules.lines_join(line + ['\n'], rest) }
}

proof fn piece_is_added(text: [u8], piece: [u8]) {
  spec whole = text + piece
  spec line = unended(text) + piece.cut('\n').0
  spec rest = after_first_line(piece)
  claim whole.has('\n') == (text.has('\n') or piece.has('\n'))
  claim whole.cut('\n').0 == if text.has('\n') { text.cut('\n').0 } else { line }
  claim unended(whole) == if piece.has('\n') { unended(rest) } else { line }
  claim ended_outcomes(after_first_line(whole))
    == ended_outcomes(after_first_line(text))
      + (if text.has('\n') and piece.has('\n') {
        [rules.outcome(rules.without_cr(line))]
      } else {
        []
      })
      + (if piece.has('\n') { ended_outcomes(rest) } else { [] })

  texts_join(text, piece)
  if text.has('\n') {
    prove whole.find('\n') == text.find('\n')
    texts_join(after_first_line(text), piece)
  }
}

proof fn lines_split(text: [u8], at: Int) {
  require is_line_start(text, at)
  claim ended_outcomes(text) == ended_outcomes(text[..at]) + ended_outcomes(text[at..])

  rules.lines_join(text[..at], text[at..])
}

// A good label takes at least 13 bytes, which limits how many a part can have.
proof fn labels_take_room(text: [u8]) {
  decreases text.size
  claim 13 * rules.good_count(ended_outcomes(text)) <= text.size

  (first, after) = text.cut('\n')
  if after is some(rest) { labels_take_room(rest) }
}
