// Reads a stock list and a stocktake, and prints the report on how they differ.
import io
import ./input { InputIsOutput, Unreadable, Watch }
import ./line_reader { LineReader }
import ./rules
import ./stock { Refusal, StockList }
import ./stock_rules
import ./tally { Tally }

// The stocktake and the stock list are one file, which could look like a perfect count.
pub data InputIsList {}

// The missing labels are written once there are this many bytes of them.
const buffer_size = 64 * 1024

// These are all of that file's lines, unless it changed.
spec fn are_lines_of(lines: [List<u8>], name: Str) -> Bool {
  every contents: List<u8> {
    if io.holds(name, contents) { lines == rules.lines_of(input.without_mark(contents)) }
  }
}

// Reads the stocktake from standard input if it has no path.
pub fn print_report(list_path: Path, typed_path: Path?) -> Tally {
  claim never uses files except [files.read]
  claim if succeeds {
    io.printed() == stock_rules.report_on(result.stock.lines, result.typed)
  }

  claim if succeeds { are_lines_of(result.stock.lines, list_path.display()) }
  claim if succeeds {
    any print_lines(_, lines) returned _ { are_lines_of(result.typed, lines.name()) }
  }

  claim if succeeds {
    io.Reader.fill never failed and Watch.fail_if_changed never failed
  }

  // Nothing is read or written until both files have been compared with the output and each other.
  claim before io.write_stdout(_) { LineReader.new returned _ }
  claim before LineReader.new(_) {
    input.is_standard_output.calls.size == 2
      and not (input.is_standard_output returned true)
      and input.is_same_regular_file returned false
  }

  list_file = input.open(list_path) catch cause { fail Unreadable { cause } }
  typed_file = input.open(typed_path) catch cause { fail Unreadable { cause } }
  if input.is_standard_output(list_file) or input.is_standard_output(typed_file) {
    fail InputIsOutput {}
  }

  if input.is_same_regular_file(list_file, typed_file) { fail InputIsList {} }

  var listed = LineReader.new(list_file)
  list = read_list(edit listed)
  var typed = LineReader.new(typed_file)
  counted = print_lines(list, edit typed)

  listed.fail_if_changed()  // It may have been saved while the stocktake was being read.
  if counted.counts.lines() > 0 { print_missing(counted) }
  counted
}

fn read_list(edit lines: LineReader) -> StockList {
  claim if succeeds {
    io.Reader.fill never failed and Watch.fail_if_changed never failed
  }

  claim every contents: List<u8> {
    if succeeds and io.holds((old lines).name(), contents) {
      result.lines == (old lines).lines_left(contents)
    }
  }

  var list = StockList.new()
  while lines.advance() {
    invariant lines.name() == (old lines).name()
    invariant every contents: List<u8> {
      if io.holds(lines.name(), contents) {
        list.lines + lines.lines_left(contents) == (old lines).lines_left(contents)
      }
    }

    list.add(lines.line, lines.whole)
  }

  if list.places.is_empty() { fail Refusal.empty }
  list
}

fn print_lines(take list: StockList, edit lines: LineReader) -> Tally {
  claim if succeeds {
    io.Reader.fill never failed and Watch.fail_if_changed never failed
  }

  claim if succeeds { result.stock.lines == (old list).lines }
  claim if succeeds {
    io.printed() == stock_rules.entries(result.stock.lines, result.typed)
  }

  claim every contents: List<u8> {
    if succeeds and io.holds((old lines).name(), contents) {
      result.typed == (old lines).lines_left(contents)
    }
  }

  var counted = Tally.new(list), text = List<u8>()
  while lines.advance() {
    invariant lines.name() == (old lines).name() and counted.stock.lines == (old list).lines
    invariant text.is_empty() or lines.has_line_ready()
    invariant io.printed() is some(out)
      and out + text == stock_rules.entries(counted.stock.lines, counted.typed)
    invariant every contents: List<u8> {
      if io.holds(lines.name(), contents) {
        counted.typed + lines.lines_left(contents) == (old lines).lines_left(contents)
      }
    }

    counted.add(lines.line, lines.whole, edit text)
    if not lines.has_line_ready() { flush(edit text) }
  }

  counted
}

fn print_missing(counted: Tally) {
  claim if succeeds {
    io.printed() == stock_rules.missing_entries(counted.stock.lines, counted.typed)
  }

  var text = List<u8>()
  for at in 0..counted.listed() {
    invariant io.printed() is some(out)
      and out + text == stock_rules.missing_entries(counted.stock.lines[..at], counted.typed)

    counted.report_if_missing(at, edit text)
    if text.size >= buffer_size { flush(edit text) }
  }

  flush(edit text)
}

fn flush(edit text: List<u8>) {
  input.print(text)
  text.clear()
}
