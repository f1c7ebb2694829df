// Reads a stocktake file, and prints its report. A large file is cut into parts, which all the
// cores read and check at once. A small one, or a pipe, is checked as it arrives.
import cores
import io
import ./checker { Part }
import ./report { Finished, Report }

// A core reads a part in pieces, each of which stays in its cache while it's checked.
data Sizes { part: Size = 512 * 1024, piece: Size = 64 * 1024 }
  where byte_order_mark.size <= piece <= part <= checker.max_part_size

// Only one core can write at a time, so more than this would just wait for their turn.
const most_cores = 8

// Spreadsheets and some editors start a file with this, and don't show it.
const byte_order_mark: [u8; 3] = [0xef, 0xbb, 0xbf]

// Tells a failure to read from a failure to write, which stays an io.Error.
pub data Unreadable { cause: io.Error }

// Reads standard input if there's no path.
pub fn print_report(path: Path?, sizes: Sizes = Sizes {}) -> Finished {
  opened = open(path) catch cause { fail Unreadable { cause } }
  some(file) = take opened else return check_in_order(io.stdin(), print)

  stat = file.stat() catch cause { fail Unreadable { cause } }
  if stat.kind is :file and stat.size > sizes.part {
    check_on_cores(file, stat.size, sizes)
  } else {
    check_in_order(file.into_reader(), print)
  }
}

// Returns none if standard input isn't a file.
fn open(path: Path?) -> io.File? {
  if path is some(named) { io.open(named) } else { io.open_stdin() }
}

fn print(text: [u8]) {
  if not text.is_empty() { io.write_stdout(text) }
}

fn check_in_order(take reader: io.Reader, write: fn([u8]) fails io.Error) -> Finished {
  _ = reader.fill(byte_order_mark.size) catch cause { fail Unreadable { cause } }
  if reader.buffered().starts_with(byte_order_mark) { reader.skip(byte_order_mark.size) }

  var labels = Report.new()
  loop {
    size = reader.fill(1) catch cause { fail Unreadable { cause } }
    if size == 0 { return labels.finish(write) }

    piece = reader.buffered().first_items(checker.max_part_size)
    var part = Part.new()
    part.add(piece)
    reader.skip(piece.size)
    labels.add(part, write)
  }
}

// Like a Reader, this stops at the size that the file had at first, and fails if it gets shorter.
fn check_on_cores(file: io.File, size: Size, sizes: Sizes) -> Finished {
  cores.at_most(most_cores)
  (labels, _) = cores.fold_stream(
    0,
    (edit next) => if next < size { replace(edit next, next + sizes.part) } else { none },
    :in_order,
    Report.new(),
    (take start) => read_part(file, start, min(start + sizes.part, size), sizes.piece),
    (edit so_far, take part) => so_far.add(part, print),
  )

  labels.finish(print)
}

fn read_part(file: io.File, start: Size, end: Size, piece_size: Size) -> Part {
  require piece_size > 0

  var part = Part.new(), buffer = List.filled(piece_size, u8(0))
  for at in start..end by piece_size {
    edit piece = buffer.first_items(end - at)
    size = file.read_at(at, edit piece) catch cause { fail Unreadable { cause } }
    if size < piece.size { fail Unreadable { cause: file.error(:busy) } }

    part.add(if at == 0 { piece.strip_prefix(byte_order_mark) else piece } else { piece })
  }

  part
}
