// Runs `check`: reads a stocktake, and prints its report. A large file is cut into parts, which all
// the cores read and check at once. A small one, or a pipe, is checked as it arrives.
import cores
import io
import system
import ./checker { Part }
import ./file_io { InputIsOutput, Unreadable, Watch, byte_order_mark, print, without_mark }
import ./report { Finished, Report }

// A core reads a part in pieces, each of which stays in its cache while it's checked.
data Sizes { part: Size = 512 * 1024, piece: Size = 64 * 1024 }
  where byte_order_mark.size <= piece <= part <= checker.max_part_size

// Only one core can write at a time, so more than this would just wait for their turn.
const most_cores = 8

// What's checked of the bytes from `start` to `end`.
spec fn text_between(contents: [u8], start: Int, end: Int) -> [u8] {
  require 0 <= start <= end <= contents.size

  if start == 0 { without_mark(contents[..end]) } else { contents[start..end] }
}

// Reads standard input if there's no path.
pub fn print_check_report(path: Path?, has_heading: Bool, sizes: Sizes = Sizes {}) -> Finished {
  claim never uses files except [files.read]
  claim before io.write_stdout(_) { file_io.is_standard_output returned false }
  claim if succeeds { check_in_order never failed and check_on_cores never failed }
  claim if succeeds {
    io.write_stdout never failed and Watch.fail_if_changed never failed
  }

  claim if succeeds { check_in_order returned _ or check_on_cores returned _ }
  claim if succeeds { result.has_heading == has_heading }

  opened = file_io.open(path) catch cause { fail Unreadable { cause } }
  if file_io.is_standard_output(opened) { fail InputIsOutput {} }

  watch = Watch.new(opened)
  some(file) = opened else return check_in_order(io.stdin(), watch, has_heading)

  if watch.size_at_start() is some(size) and size > sizes.part {
    check_on_cores(file, size, watch, has_heading, sizes)
  } else {
    check_in_order(file.reader(), watch, has_heading)
  }
}

fn check_in_order(take reader: io.Reader, watch: Watch, has_heading: Bool) -> Finished {
  proved require reader.position() == 0 and reader.end == system.no_limit
  claim if succeeds { result.has_heading == has_heading }
  claim if succeeds { io.Reader.fill never failed and io.write_stdout never failed }
  claim if succeeds { Watch.fail_if_changed never failed }
  claim every contents: List<u8> {
    if succeeds and io.holds(reader.name, contents) { result.text == without_mark(contents) }
  }

  spec name = reader.name
  file_io.skip_mark(edit reader, watch)

  var labels = Report.new(has_heading)
  loop {
    invariant reader.name == name and reader.end == system.no_limit
    invariant every contents: List<u8> {
      if io.holds(name, contents) {
        reader.position() <= contents.size
          and labels.text + contents[reader.position()..] == without_mark(contents)
      }
    }

    size = reader.fill(1) catch cause { fail watch.explain(cause) }
    watch.fail_if_changed()
    if size == 0 { return labels.finish(print) }

    piece = reader.buffered().first_items(checker.max_part_size)
    var part = Part.new()
    part.add(piece)
    reader.skip(piece.size)
    print_part(edit labels, part)
  }
}

// It's only tested that the parts cover the file and come in order, since a proof can't follow what
// a fold has gathered so far.
fn check_on_cores(
  file: io.File,
  size: Size,
  watch: Watch,
  has_heading: Bool,
  sizes: Sizes,
) -> Finished {
  claim if succeeds {
    read_part never failed and print_part never failed and io.write_stdout never failed
  }

  claim if succeeds { Watch.fail_if_changed never failed }
  claim if succeeds { result.has_heading == has_heading }

  cores.at_most(most_cores)
  (labels, _) = cores.fold_stream(
    0,
    (edit next) => if next < size { replace(edit next, next + sizes.part) } else { none },
    :in_order,
    Report.new(has_heading),
    (take start) => {
      part = read_part(file, start, min(start + sizes.part, size), sizes.piece)
      watch.fail_if_changed()
      part
    },
    (edit so_far, take part) => print_part(edit so_far, part),
  )

  watch.fail_if_changed()  // The cores read ahead, so it may have changed while the report waited.
  labels.finish(print)
}

fn print_part(edit so_far: Report, part: Part) {
  claim if succeeds { so_far.text == old so_far.text + part.text }
  claim if succeeds { io.write_stdout never failed }

  so_far.add(part, print)
}

fn read_part(file: io.File, start: Size, end: Size, piece_size: Size) -> Part {
  require piece_size >= byte_order_mark.size, start < end <= start + checker.max_part_size
  claim if succeeds { io.File.read_at never failed }
  claim every contents: List<u8> {
    if succeeds and io.holds(file.name, contents) {
      end <= contents.size and result.text == text_between(contents, start, end)
    }
  }

  var part = Part.new(), buffer = List.filled(piece_size, u8(0)), at = start
  while at < end {
    invariant buffer.size == piece_size and start <= at <= end and part.text.size <= at - start
    invariant if at == start { part.text == [] } else { at == end or at >= 3 }
    invariant every contents: List<u8> {
      if at > start and io.holds(file.name, contents) {
        at <= contents.size and part.text == text_between(contents, start, at)
      }
    }

    edit piece = buffer.first_items(end - at)
    size = file.read_at(at, edit piece) catch cause { fail Unreadable { cause } }
    if size < piece.size { fail Unreadable { cause: file.error(:changed) } }

    part.add(if at == 0 { piece.strip_prefix(byte_order_mark) else piece } else { piece })
    at += size
  }

  part
}
