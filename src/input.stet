// Reads a stocktake file, and prints its report. A large file is cut into parts, which all the
// cores read and check at once. A small one, or a pipe, is checked as it arrives.
import cores
import io
import system
import ./checker { Part }
import ./report { Finished, Report }

// A core reads a part in pieces, each of which stays in its cache while it's checked.
data Sizes { part: Size = 512 * 1024, piece: Size = 64 * 1024 }
  where byte_order_mark.size <= piece <= part <= checker.max_part_size

// Only one core can write at a time, so more than this would just wait for their turn.
const most_cores = 8

// Spreadsheets and some editors start a file with this, and don't show it.
pub const byte_order_mark: [u8; 3] = [0xef, 0xbb, 0xbf]

pub spec fn without_mark(contents: [u8]) -> [u8] {
  if contents.starts_with([0xef, 0xbb, 0xbf]) { contents[3..] } else { contents }
}

// What's checked of the bytes from `start` to `end`.
spec fn text_between(contents: [u8], start: Int, end: Int) -> [u8] {
  require 0 <= start <= end <= contents.size

  if start == 0 { without_mark(contents[..end]) } else { contents[start..end] }
}

// Tells a failure to read from a failure to write, which stays an io.Error.
pub data Unreadable { cause: io.Error }

// Standard output is the file that was to be checked.
pub data InputIsOutput {}

// Reads standard input if there's no path.
pub fn print_check_report(path: Path?, has_heading: Bool, sizes: Sizes = Sizes {}) -> Finished {
  claim never uses files except [files.read]
  claim before io.write_stdout(_) { is_standard_output returned false }
  claim if succeeds { check_in_order never failed and check_on_cores never failed }
  claim if succeeds {
    io.write_stdout never failed and Watch.fail_if_changed never failed
  }

  claim if succeeds { check_in_order returned _ or check_on_cores returned _ }
  claim if succeeds { result.has_heading == has_heading }

  opened = open(path) catch cause { fail Unreadable { cause } }
  if is_standard_output(opened) { fail InputIsOutput {} }

  watch = Watch.new(opened)
  some(file) = opened else return check_in_order(io.stdin(), watch, has_heading)

  if watch.at_start is some(version) and version.size > sizes.part {
    check_on_cores(file, version.size, watch, has_heading, sizes)
  } else {
    check_in_order(file.reader(), watch, has_heading)
  }
}

// Returns none if standard input has to be read in order. It may still be a file, if some of it has
// been read already or it's open for writing too.
pub fn open(path: Path?) -> io.File? {
  if path is some(named) { io.open(named) } else { io.open_stdin() }
}

// Only a regular file counts, since a terminal is often both. It's false if the system can't say
// where the output goes.
pub fn is_standard_output(file: read io.File?) -> Bool {
  input = stat_of(file) else return false
  if input.kind is not :file { return false }

  output = (io.stat("/dev/stdout") catch _ { none }) else return false
  input.is_same_file(output)
}

// This goes by the name, or by standard input if there's none, so it works for a file that's never
// opened. Only a regular file counts, and it's false if the system can't say.
pub fn is_standard_error(path: Path?) -> Bool {
  input = (io.stat(path else "/dev/stdin") catch _ { none }) else return false
  errors = (io.stat("/dev/stderr") catch _ { none }) else return false
  input.kind is :file and input.is_same_file(errors)
}

pub fn is_same_regular_file(first: read io.File?, second: read io.File?) -> Bool {
  one = stat_of(first) else return false
  other = stat_of(second) else return false
  one.kind is :file and one.is_same_file(other)
}

// Notices if the input is saved while it's being read. Bytes from before and after that would join
// up into lines that nobody typed, so ask this after each read, before reporting what was read.
pub type Watch {
  file: read io.File?,  // What `open` returned
  at_start: Version?,
}

data Version { size: Size, modified: system.FileTime }

pub fn Watch.new(file: read io.File?) -> Watch { Watch { file, at_start: version_of(file) } }

fn Watch.has_changed(self) -> Bool { @at_start is not none and version_of(@file) != @at_start }

pub fn Watch.fail_if_changed(self) {
  if @has_changed() {
    fail Unreadable {
      cause: io.Error { path: @file?.name else "standard input", reason: :changed },
    }
  }
}

// A Reader that finds its file cut short only says that it's busy.
pub fn Watch.explain(self, cause: io.Error) -> Unreadable {
  Unreadable { cause: if @has_changed() { io.Error { ..cause, reason: :changed } } else { cause } }
}

// A pipe or a terminal has none.
fn version_of(file: read io.File?) -> Version? {
  stat = try stat_of(file)
  if stat.kind is :file { Version { size: stat.size, modified: stat.modified } } else { none }
}

fn stat_of(file: read io.File?) -> io.Stat? {
  (if file is some(opened) { opened.stat() } else { io.stat("/dev/stdin") }) catch cause {
    fail Unreadable { cause }
  }
}

pub fn print(text: [u8]) {
  if not text.is_empty() { io.write_stdout(text) }
}

fn check_in_order(take reader: io.Reader, watch: Watch, has_heading: Bool) -> Finished {
  proved require reader.position() == 0 and reader.end == system.no_limit
  claim if succeeds { result.has_heading == has_heading }
  claim if succeeds { io.Reader.fill never failed and io.write_stdout never failed }
  claim if succeeds { Watch.fail_if_changed never failed }
  claim every contents: List<u8> {
    if succeeds and io.holds(reader.name, contents) { result.text == without_mark(contents) }
  }

  spec name = reader.name
  _ = reader.fill(byte_order_mark.size) catch cause { fail watch.explain(cause) }
  if reader.buffered().starts_with(byte_order_mark) { reader.skip(byte_order_mark.size) }

  var labels = Report.new(has_heading)
  loop {
    invariant reader.name == name and reader.end == system.no_limit
    invariant every contents: List<u8> {
      if io.holds(name, contents) {
        reader.position() <= contents.size
          and labels.text + contents[reader.position()..] == without_mark(contents)
      }
    }

    size = reader.fill(1) catch cause { fail watch.explain(cause) }
    watch.fail_if_changed()
    if size == 0 { return labels.finish(print) }

    piece = reader.buffered().first_items(checker.max_part_size)
    var part = Part.new()
    part.add(piece)
    reader.skip(piece.size)
    print_part(edit labels, part)
  }
}

// It's only tested that the parts cover the file and come in order, since a proof can't follow what
// a fold has gathered so far.
fn check_on_cores(
  file: io.File,
  size: Size,
  watch: Watch,
  has_heading: Bool,
  sizes: Sizes,
) -> Finished {
  claim if succeeds {
    read_part never failed and print_part never failed and io.write_stdout never failed
  }

  claim if succeeds { Watch.fail_if_changed never failed }
  claim if succeeds { result.has_heading == has_heading }

  cores.at_most(most_cores)
  (labels, _) = cores.fold_stream(
    0,
    (edit next) => if next < size { replace(edit next, next + sizes.part) } else { none },
    :in_order,
    Report.new(has_heading),
    (take start) => {
      part = read_part(file, start, min(start + sizes.part, size), sizes.piece)
      watch.fail_if_changed()
      part
    },
    (edit so_far, take part) => print_part(edit so_far, part),
  )

  watch.fail_if_changed()  // The cores read ahead, so it may have changed while the report waited.
  labels.finish(print)
}

fn print_part(edit so_far: Report, part: Part) {
  claim if succeeds { so_far.text == old so_far.text + part.text }
  claim if succeeds { io.write_stdout never failed }

  so_far.add(part, print)
}

fn read_part(file: io.File, start: Size, end: Size, piece_size: Size) -> Part {
  require piece_size >= byte_order_mark.size, start < end <= start + checker.max_part_size
  claim if succeeds { io.File.read_at never failed }
  claim every contents: List<u8> {
    if succeeds and io.holds(file.name, contents) {
      end <= contents.size and result.text == text_between(contents, start, end)
    }
  }

  var part = Part.new(), buffer = List.filled(piece_size, u8(0)), at = start
  while at < end {
    invariant buffer.size == piece_size and start <= at <= end and part.text.size <= at - start
    invariant if at == start { part.text == [] } else { at == end or at >= 3 }
    invariant every contents: List<u8> {
      if at > start and io.holds(file.name, contents) {
        at <= contents.size and part.text == text_between(contents, start, at)
      }
    }

    edit piece = buffer.first_items(end - at)
    size = file.read_at(at, edit piece) catch cause { fail Unreadable { cause } }
    if size < piece.size { fail Unreadable { cause: file.error(:changed) } }

    part.add(if at == 0 { piece.strip_prefix(byte_order_mark) else piece } else { piece })
    at += size
  }

  part
}
