// Reads a stocktake or a stock list one line at a time, in memory that doesn't grow with either.
import io
import ./checker
import ./input { Watch, byte_order_mark }
import ./label

// Only the start of a line matters. At most, that's a label, a comma and the start of a place.
const kept_size = label.size + 1 + checker.kept_size

pub type LineReader {
  reader: io.Reader,
  watch: Watch,
  pub readonly line: List<u8> = [],  // The start of the current line, without its line ending
}

// Reads standard input if there's no file.
pub fn LineReader.new(file: read io.File?) -> LineReader {
  watch = Watch.new(file)
  var reader = if file is some(opened) { opened.reader() } else { io.stdin() }
  _ = reader.fill(byte_order_mark.size) catch cause { fail watch.explain(cause) }
  if reader.buffered().starts_with(byte_order_mark) { reader.skip(byte_order_mark.size) }

  watch.fail_if_changed()
  LineReader { reader, watch }
}

// Moves on to the next line, or returns false if there is none.
pub fn LineReader.advance(edit self) -> Bool {
  @line.clear()
  loop {
    if @reader.buffered().is_empty() {
      size = @reader.fill(1) catch cause { fail @watch.explain(cause) }
      @watch.fail_if_changed()
      if size == 0 { return not @line.is_empty() }
    }

    (more, after) = @reader.buffered().cut('\n')
    is_ended = after is not none
    @line.extend(more.first_items(kept_size - @line.size))
    @reader.skip(more.size + Int(is_ended))
    if is_ended {
      @line.truncate(checker.without_cr(@line).size)
      return true
    }
  }
}

// True if `advance` won't have to read, so that it can neither wait nor fail.
pub fn LineReader.has_line_ready(self) -> Bool { @reader.buffered().has('\n') }

pub fn LineReader.fail_if_changed(self) { @watch.fail_if_changed() }
