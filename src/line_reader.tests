import system { FakeDisk, FakeStdin }
import ./file_io { Unreadable }
import ./plain { Stretch }

with Fs, Disk, FileInfo, FileControl = FakeDisk.new(), Stdin = FakeStdin.new("")

fn all_lines(file: read io.File?, source: Source = :stocktake) -> List<List<u8>> {
  var lines = LineReader.new(file, source), all = List<List<u8>>()
  while lines.advance() { all.push(lines.line().kept) }
  all
}

fn read_back(text: [u8]) -> List<Text> {
  Fs.files["labels"] = text
  file = io.open("labels")
  all_lines(file).map(line => line.utf8_lossy())
}

test "line endings and a byte-order mark are dropped" {
  expect read_back("\u{feff}a\r\n\n\u{feff}b\r\r\nc\r") == ["a", "", "\u{feff}b\r", "c\r"]
  expect read_back("a\n") == ["a"]
  expect read_back(each("", "\u{feff}")) == []
}

test "only the start of a long line is kept" {
  expect read_back("a".repeat(200_000) + "\nb") == ["a".repeat(34), "b"]
}

test "a line with a place is only kept whole in a stock list, wherever a pipe cuts it" {
  (placed, other) = ("400638133334," + "a".repeat(50), "4006381333340," + "a".repeat(50))
  source = each(Source.all)
  text = "{placed}\r\n{other}\n"
  for at, piece in text.bytes.chunks(each(1..=70)).list() { Stdin.after(1ms * (at + 1), piece) }

  expect all_lines(none, source).map(line => line.utf8_lossy())
    == [if source is :stock_list { "{placed}" } else { "{placed[..34]}" }, "{other[..34]}"]
}

test "the lines start as the plain ones do, in whatever pieces a pipe gives them" (
  stretches: List<Stretch>,
  seed: Int,
  piece: u8,
) {
  text = plain.file_of(stretches, seed)
  for at, bytes in text.chunks(Int(piece) + 1).list() { Stdin.after(1ms * (at + 1), bytes) }

  // A report depends on 32 bytes of a line, and whether there's another.
  expect all_lines(none).map(line => copy line.first_items(33))
    == plain.lines(text).map(line => copy line.first_items(33))
}

test "a lone CR is noticed however far along it is, wherever a pipe cuts its line" {
  text = "x".repeat(each(0, 60)) + each("\r", "\r\n", "\r\r\n", "\rx\n", "\r\nx", "\rx\r\nx\n")
  cut = max(text.size - each(0..6), 0)
  for at, piece in [text[..cut], text[cut..]] {
    if not piece.is_empty() { Stdin.after(1ms * (at + 1), piece) }
  }

  var lines = LineReader.new(none, :stocktake)
  for line in plain.lines(text) {
    expect lines.advance() and lines.line().has_lone_cr == line.has('\r')
  }
}

test "a file that's cut short or added to isn't read to an end" {
  Fs.files["labels"] = copy "400638133334\n".repeat(1000).bytes
  file = io.open("labels")
  var lines = LineReader.new(file, :stocktake)
  Fs.files["labels"] = copy "400638133334\n".repeat(each(0, 500, 1001)).bytes
  while lines.has_line_ready() { expect lines.advance() }
  expect lines.advance() fails Unreadable { cause: io.Error { reason: :changed, .. } }
}
