// The file handling that `check` and `reconcile` share: opening an input, telling whether two files
// are one, noticing that an input has changed, and printing.
import io
import system

// Spreadsheets and some editors start a file with this, and don't show it.
pub const byte_order_mark: [u8; 3] = [0xef, 0xbb, 0xbf]

pub spec fn without_mark(contents: [u8]) -> [u8] {
  if contents.starts_with([0xef, 0xbb, 0xbf]) { contents[3..] } else { contents }
}

// The reader has to be at the start of its input.
pub fn skip_mark(edit reader: io.Reader, watch: Watch) {
  _ = reader.fill(byte_order_mark.size) catch cause { fail watch.explain(cause) }
  if reader.buffered().starts_with(byte_order_mark) { reader.skip(byte_order_mark.size) }
}

// Tells a failure to read from a failure to write, which stays an io.Error.
pub data Unreadable { cause: io.Error }

// Standard output is the file that was to be checked.
pub data InputIsOutput {}

// Returns none if standard input has to be read in order. It may still be a file, if some of it has
// been read already or it's open for writing too.
pub fn open(path: Path?) -> io.File? {
  if path is some(named) { io.open(named) } else { io.open_stdin() }
}

pub fn is_standard_output(file: read io.File?) -> Bool {
  are_one_file(stat_of(file), stat_if_known("/dev/stdout"))
}

// This goes by the name, or by standard input if there's none, so it works for a file that's never
// opened.
pub fn is_standard_error(path: Path?) -> Bool {
  are_one_file(stat_if_known(path else "/dev/stdin"), stat_if_known("/dev/stderr"))
}

pub fn is_same_regular_file(first: read io.File?, second: read io.File?) -> Bool {
  are_one_file(stat_of(first), stat_of(second))
}

// Only a regular file counts, since a terminal is often both an input and an output. It's false if
// the system can't say what either is.
fn are_one_file(first: io.Stat?, second: io.Stat?) -> Bool {
  (some(one), some(other)) = (first, second) else return false
  one.kind is :file and one.is_same_file(other)
}

fn stat_if_known(path: Path) -> io.Stat? {
  io.stat(path) catch _ { none }
}

// Notices if the input is saved while it's being read. Bytes from before and after that would join
// up into lines that nobody typed, so ask this after each read, before reporting what was read.
pub type Watch {
  file: read io.File?,  // What `open` returned
  at_start: Version?,
}

data Version { size: Size, modified: system.FileTime }

pub fn Watch.new(file: read io.File?) -> Watch { Watch { file, at_start: version_of(file) } }

// A pipe or a terminal has none.
pub fn Watch.size_at_start(self) -> Size? { @at_start?.size }

fn Watch.has_changed(self) -> Bool { @at_start is not none and version_of(@file) != @at_start }

pub fn Watch.fail_if_changed(self) {
  if @has_changed() {
    fail Unreadable {
      cause: io.Error { path: @file?.name else "standard input", reason: :changed },
    }
  }
}

// A Reader that finds its file cut short only says that it's busy.
pub fn Watch.explain(self, cause: io.Error) -> Unreadable {
  Unreadable { cause: if @has_changed() { io.Error { ..cause, reason: :changed } } else { cause } }
}

// A pipe or a terminal has none.
fn version_of(file: read io.File?) -> Version? {
  stat = try stat_of(file)
  if stat.kind is :file { Version { size: stat.size, modified: stat.modified } } else { none }
}

fn stat_of(file: read io.File?) -> io.Stat? {
  (if file is some(opened) { opened.stat() } else { io.stat("/dev/stdin") }) catch cause {
    fail Unreadable { cause }
  }
}

pub fn print(text: [u8]) {
  if not text.is_empty() { io.write_stdout(text) }
}
