// Runs `reconcile`: reads a stock list and a stocktake, and prints the report on how they differ.
import io
import ./file_io { InputIsOutput, Unreadable, Watch }
import ./line_reader { LineReader }
import ./rules
import ./stock { Refusal, StockList }
import ./stock_rules
import ./tally { Tally }

// The stocktake and the stock list are one file, which could look like a perfect count.
pub data InputIsList {}

// Which files are said to begin with a heading.
pub data Headings { list: Bool = false, typed: Bool = false }

// The missing labels are written once there are this many bytes of them.
const buffer_size = 64 * 1024

spec fn lines_in(contents: [u8]) -> [List<u8>] { rules.lines_of(file_io.without_mark(contents)) }

// The stock list has all of a file's lines but its heading.
spec fn has_listed(list: StockList, lines: [List<u8>], has_heading: Bool) -> Bool {
  list.heading.lines == stock_rules.list_heading_lines(lines, has_heading)
    and list.lines == lines[list.heading.lines..]
}

// The tally has all of a stocktake's lines but its heading.
spec fn has_counted(counted: Tally, lines: [List<u8>], has_heading: Bool) -> Bool {
  counted.heading.lines == stock_rules.heading_lines(lines, has_heading)
    and counted.typed == lines[counted.heading.lines..]
}

// The same, for the lines of that file, unless it changed.
spec fn covers_file(counted: Tally, name: Str, has_heading: Bool) -> Bool {
  every contents: List<u8> {
    if io.holds(name, contents) { has_counted(counted, lines_in(contents), has_heading) }
  }
}

// Reads the stocktake from standard input if it has no path.
pub fn print_reconcile_report(list_path: Path, typed_path: Path?, headings: Headings) -> Tally {
  claim never uses files except [files.read]
  claim if succeeds {
    io.printed() == stock_rules.report_on(result.stock.lines, result.heading.lines, result.typed)
  }

  claim every contents: List<u8> {
    if succeeds and io.holds(list_path.display(), contents) {
      has_listed(result.stock, lines_in(contents), headings.list)
    }
  }

  claim if succeeds {
    any print_lines(_, lines, _) returned _ { covers_file(result, lines.name(), headings.typed) }
  }

  claim if succeeds {
    io.Reader.fill never failed and Watch.fail_if_changed never failed
  }

  // Nothing is read or written until both files have been compared with the output and each other.
  claim before io.write_stdout(_) { LineReader.new returned _ }
  claim before LineReader.new(_, _) {
    file_io.is_standard_output.calls.size == 2
      and not (file_io.is_standard_output returned true)
      and file_io.is_same_regular_file returned false
  }

  list_file = file_io.open(list_path) catch cause { fail Unreadable { cause } }
  typed_file = file_io.open(typed_path) catch cause { fail Unreadable { cause } }
  if file_io.is_standard_output(list_file) or file_io.is_standard_output(typed_file) {
    fail InputIsOutput {}
  }

  if file_io.is_same_regular_file(list_file, typed_file) { fail InputIsList {} }

  var listed = LineReader.new(list_file, :stock_list)
  list = read_list(edit listed, headings.list)
  var typed = LineReader.new(typed_file, :stocktake)
  spec name = typed.name()
  counted = print_lines(list, edit typed, headings.typed)
  prove covers_file(counted, name, headings.typed)

  listed.fail_if_changed()  // It may have been saved while the stocktake was being read.
  if counted.counts.lines() > 0 { print_missing(counted) }
  counted
}

fn read_list(edit lines: LineReader, has_heading: Bool) -> StockList {
  proved require lines.source() is :stock_list
  claim if succeeds {
    io.Reader.fill never failed and Watch.fail_if_changed never failed
  }

  claim every contents: List<u8> {
    if succeeds and io.holds((old lines).name(), contents) {
      has_listed(result, (old lines).lines_left(contents), has_heading)
    }
  }

  var list = StockList.new(has_heading)
  spec var done: [List<u8>] = []
  while lines.advance() {
    invariant lines.name() == (old lines).name() and has_listed(list, done, has_heading)
    invariant lines.source() is :stock_list
    invariant (list.heading is :expected) == (has_heading and done.size == 0)
    invariant every contents: List<u8> {
      if io.holds(lines.name(), contents) {
        done + lines.lines_left(contents) == (old lines).lines_left(contents)
      }
    }

    spec done = done + [lines.line().whole]
    list.add(lines.line())
  }

  if list.places.is_empty() { fail Refusal.empty }
  list
}

fn print_lines(take list: StockList, edit lines: LineReader, has_heading: Bool) -> Tally {
  proved require lines.source() is :stocktake
  claim if succeeds {
    io.Reader.fill never failed and Watch.fail_if_changed never failed
  }

  claim if succeeds { identical(result.stock, old list) }
  claim if succeeds {
    io.printed() == stock_rules.entries(result.stock.lines, result.heading.lines, result.typed)
  }

  claim every contents: List<u8> {
    if succeeds and io.holds((old lines).name(), contents) {
      has_counted(result, (old lines).lines_left(contents), has_heading)
    }
  }

  var counted = Tally.new(list, has_heading), text = List<u8>()
  spec var done: [List<u8>] = []
  while lines.advance() {
    invariant lines.name() == (old lines).name() and identical(counted.stock, old list)
    invariant has_counted(counted, done, has_heading) and lines.source() is :stocktake
    invariant (counted.heading is :expected) == (has_heading and done.size == 0)
    invariant text.is_empty() or lines.has_line_ready()
    invariant io.printed() is some(out)
      and out + text
        == stock_rules.entries(counted.stock.lines, counted.heading.lines, counted.typed)
    invariant every contents: List<u8> {
      if io.holds(lines.name(), contents) {
        done + lines.lines_left(contents) == (old lines).lines_left(contents)
      }
    }

    spec done = done + [lines.line().whole]
    counted.add(lines.line(), edit text)
    if not lines.has_line_ready() { flush(edit text) }
  }

  counted
}

fn print_missing(counted: Tally) {
  claim if succeeds {
    io.printed()
      == stock_rules.missing_entries(counted.stock.lines, counted.heading.lines, counted.typed)
  }

  var text = List<u8>()
  for at in 0..counted.listed() {
    invariant io.printed() is some(out)
      and out + text == stock_rules.missing_entries(
        counted.stock.lines[..at],
        counted.heading.lines,
        counted.typed,
      )

    counted.report_if_missing(at, edit text)
    if text.size >= buffer_size { flush(edit text) }
  }

  flush(edit text)
}

fn flush(edit text: List<u8>) {
  claim if succeeds { io.printed() == old text and text == [] }

  file_io.print(text)
  text.clear()
}
