// Reads a stocktake or a stock list one line at a time, in memory that only grows with a place.
import io
import system
import ./file_io { Watch, without_mark }
import ./fragments { Fragment, Line, Source }
import ./rules { lines_of }

pub type LineReader {
  reader: io.Reader,
  watch: Watch,
  current: Fragment,
  is_ended: Bool = false,  // The current line has an LF.
}
  claim @reader.end == system.no_limit

pub spec fn LineReader.source(self) -> Source { @current.source }

pub spec fn LineReader.name(self) -> Str { @reader.name }

// The lines that are still to come, if the file holds `contents`.
pub spec fn LineReader.lines_left(self, contents: [u8]) -> [List<u8>] {
  lines_of(unread(contents, @reader.position()))
}

spec fn unread(contents: [u8], at: Int) -> [u8] { contents[at.clamp(0, contents.size)..] }

// Reads standard input if there's no file.
pub fn LineReader.new(file: read io.File?, source: Source) -> LineReader {
  claim if succeeds and file is some(opened) { result.name() == opened.name }
  claim if succeeds { result.source() == source }
  claim if succeeds {
    io.Reader.fill never failed and Watch.fail_if_changed never failed
  }

  claim every contents: List<u8> {
    if succeeds and io.holds(result.name(), contents) {
      result.lines_left(contents) == lines_of(without_mark(contents))
    }
  }

  watch = Watch.new(file)
  var reader = if file is some(opened) { opened.reader() } else { io.stdin() }
  file_io.skip_mark(edit reader, watch)
  watch.fail_if_changed()
  LineReader { reader, watch, current: Fragment.new(source) }
}

// Moves on to the next line, or returns false if there is none.
pub fn LineReader.advance(edit self) -> Bool {
  claim @name() == (old self).name() and @source() == (old self).source()
  claim if succeeds {
    io.Reader.fill never failed and Watch.fail_if_changed never failed
  }

  claim if succeeds and (old self).has_line_ready() { result }
  claim every contents: List<u8> {
    if succeeds and io.holds(@name(), contents) {
      (old self).lines_left(contents)
        == if result { [@line().whole] + @lines_left(contents) } else { [] }
    }
  }

  spec start = @reader.position()
  @current.clear()
  loop {
    invariant @reader.name == old @reader.name and @reader.end == system.no_limit
    invariant @current.source == old @current.source and not @current.whole.has('\n')
    invariant @reader.position() == start + @current.whole.size
    invariant if (old self).has_line_ready() { @reader.buffered().has('\n') }
    invariant every contents: List<u8> {
      if io.holds(@reader.name, contents) {
        unread(contents, start) == @current.whole + unread(contents, @reader.position())
      }
    }

    has_to_read = @reader.buffered().is_empty()
    size = @reader.fill(1) catch cause { fail @watch.explain(cause) }
    if has_to_read { @watch.fail_if_changed() }
    (more, after) = @reader.buffered().cut('\n')
    proof cut_is(@reader.buffered(), '\n')
    proof rules.last_line(@current.whole)
    @is_ended = after is not none
    if size == 0 { return not @current.is_empty() }

    @current.add(more)
    @reader.skip(more.size + Int(@is_ended))
    if @is_ended {
      prove every contents: List<u8> {
        if io.holds(@reader.name, contents) {
          unread(contents, start) == @current.whole + ['\n'] + unread(contents, @reader.position())
        }
      }

      proof rules.first_line(@current.whole)
      return true
    }
  }
}

// The line that `advance` moved on to.
pub fn LineReader.line(self) -> Line { @current.line(@is_ended) }

// True if `advance` won't have to read, so that it can neither wait nor fail.
pub fn LineReader.has_line_ready(self) -> Bool { @reader.buffered().has('\n') }

pub fn LineReader.fail_if_changed(self) { @watch.fail_if_changed() }
