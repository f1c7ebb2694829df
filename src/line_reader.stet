// Reads a stocktake or a stock list one line at a time, in memory that only grows with a place.
import io
import system
import ./crs { Crs, crs_of }
import ./fragments { is_enough_of, kept_size }
import ./input { Watch, byte_order_mark, without_mark }
import ./label
import ./rules { lines_of }

// Only the start of a line matters, unless it's a stock list's and goes on to a place.
pub fn has_place(line: [u8]) -> Bool { line.get(label.size) == ',' }

pub type LineReader {
  reader: io.Reader,
  watch: Watch,
  pub readonly line: List<u8> = [],  // The start of the current line, without its line ending
  pub readonly has_lone_cr: Bool = false,  // Anywhere in that line
  pub readonly whole: ProofOnly<List<u8>> = proof_only([]),  // All of that line
}
  claim @reader.end == system.no_limit

pub spec fn LineReader.name(self) -> Str { @reader.name }

// The lines that are still to come, if the file holds `contents`.
pub spec fn LineReader.lines_left(self, contents: [u8]) -> [List<u8>] {
  lines_of(unread(contents, @reader.position()))
}

spec fn unread(contents: [u8], at: Int) -> [u8] { contents[at.clamp(0, contents.size)..] }

// Reads standard input if there's no file.
pub fn LineReader.new(file: read io.File?) -> LineReader {
  claim if succeeds and file is some(opened) { result.name() == opened.name }
  claim if succeeds {
    io.Reader.fill never failed and Watch.fail_if_changed never failed
  }

  claim every contents: List<u8> {
    if succeeds and io.holds(result.name(), contents) {
      result.lines_left(contents) == lines_of(without_mark(contents))
    }
  }

  watch = Watch.new(file)
  var reader = if file is some(opened) { opened.reader() } else { io.stdin() }
  _ = reader.fill(byte_order_mark.size) catch cause { fail watch.explain(cause) }
  if reader.buffered().starts_with(byte_order_mark) { reader.skip(byte_order_mark.size) }

  watch.fail_if_changed()
  LineReader { reader, watch }
}

// Moves on to the next line, or returns false if there is none. With `keeps_place`, a line that has
// a place is kept whole.
pub fn LineReader.advance(edit self, keeps_place: Bool = false) -> Bool {
  claim @name() == (old self).name()
  claim if succeeds {
    io.Reader.fill never failed and Watch.fail_if_changed never failed
  }

  claim if succeeds and (old self).has_line_ready() { result }
  claim if succeeds and result {
    is_enough_of(@line, @whole) and @has_lone_cr == rules.has_lone_cr(@whole)
  }

  claim if succeeds and result and keeps_place and has_place(@line) { @line == @whole }

  claim every contents: List<u8> {
    if succeeds and io.holds(@name(), contents) {
      (old self).lines_left(contents) == if result { [@whole] + @lines_left(contents) } else { [] }
    }
  }

  spec start = @reader.position()
  var seen = Crs.no_bytes
  @line.clear()
  @whole = proof_only([])
  loop {
    invariant @reader.name == old @reader.name and @reader.end == system.no_limit
    invariant @line
      == if keeps_place and has_place(@line) { @whole } else { fragments.kept_of(@whole) }
    invariant not @whole.has('\n')
    invariant @reader.position() == start + @whole.size and seen == crs_of(@whole)
    invariant if (old self).has_line_ready() { @reader.buffered().has('\n') }
    invariant every contents: List<u8> {
      if io.holds(@reader.name, contents) {
        unread(contents, start) == @whole + unread(contents, @reader.position())
      }
    }

    has_to_read = @reader.buffered().is_empty()
    size = @reader.fill(1) catch cause { fail @watch.explain(cause) }
    if has_to_read { @watch.fail_if_changed() }
    proof rules.last_line(@whole)
    if size == 0 {
      @has_lone_cr = seen.has_lone_cr(is_ended: false)
      return not @line.is_empty()
    }

    (more, after) = @reader.buffered().cut('\n')
    proof cut_is(@reader.buffered(), '\n')
    is_ended = after is not none
    front = more.first_items(max(kept_size - @line.size, 0))
    @line.extend(front)
    if keeps_place and has_place(@line) { @line.extend(more[front.size..]) }
    seen = seen.followed_by(Crs(more))
    proof crs.pieces_join(@whole, more)
    @whole = proof_only(@whole + more)
    @reader.skip(more.size + Int(is_ended))
    if is_ended {
      prove every contents: List<u8> {
        if io.holds(@reader.name, contents) {
          unread(contents, start) == @whole + ['\n'] + unread(contents, @reader.position())
        }
      }

      proof rules.first_line(@whole)
      @line.truncate(fragments.without_cr(@line).size)
      @has_lone_cr = seen.has_lone_cr(is_ended: true)
      @whole = proof_only(rules.without_cr(@whole))
      return true
    }
  }
}

// True if `advance` won't have to read, so that it can neither wait nor fail.
pub fn LineReader.has_line_ready(self) -> Bool { @reader.buffered().has('\n') }

pub fn LineReader.fail_if_changed(self) { @watch.fail_if_changed() }
