// Reads a stock list and a stocktake, and prints the report on how they differ.
import ./input { InputIsOutput, Unreadable }
import ./line_reader { LineReader }
import ./stock { Refusal, StockList }
import ./tally { Tally }

// The stocktake and the stock list are one file, which could look like a perfect count.
pub data InputIsList {}

// The missing labels are written once there are this many bytes of them.
const buffer_size = 64 * 1024

// Reads the stocktake from standard input if it has no path.
pub fn print_report(list_path: Path, typed_path: Path?) -> Tally {
  list_file = input.open(list_path) catch cause { fail Unreadable { cause } }
  typed_file = input.open(typed_path) catch cause { fail Unreadable { cause } }
  if input.is_standard_output(list_file) or input.is_standard_output(typed_file) {
    fail InputIsOutput {}
  }

  if input.is_same_regular_file(list_file, typed_file) { fail InputIsList {} }

  var listed = LineReader.new(list_file)
  list = read_list(edit listed)
  var typed = LineReader.new(typed_file)
  counted = print_lines(list, edit typed)

  // Either may have changed while the report waited.
  listed.fail_if_changed()
  typed.fail_if_changed()
  if counted.counts.lines() > 0 { print_missing(counted) }
  counted
}

fn read_list(edit lines: LineReader) -> StockList {
  var list = StockList.new()
  while lines.advance() { list.add(lines.line, lines.whole) }
  if list.places.is_empty() { fail Refusal.empty }
  list
}

fn print_lines(take list: StockList, edit lines: LineReader) -> Tally {
  var counted = Tally.new(list), text = List<u8>()
  while lines.advance() {
    counted.add(lines.line, lines.whole, edit text)
    if not lines.has_line_ready() { flush(edit text) }
  }

  counted
}

fn print_missing(counted: Tally) {
  var text = List<u8>()
  for at in 0..counted.listed() {
    counted.report_if_missing(at, edit text)
    if text.size >= buffer_size { flush(edit text) }
  }

  flush(edit text)
}

fn flush(edit text: List<u8>) {
  input.print(text)
  text.clear()
}
