import system { FakeDisk, FakeStdin, FakeStdout }
import tasks
import ./plain { Outcome, Stretch }
import ./report { CheckCounts }

with Fs, Disk, FileInfo, FileControl = FakeDisk.new(),
  Stdout, Console = FakeStdout.new(),
  Stdin = FakeStdin.new("")

fn outcome_of(file: [u8], sizes: Sizes, has_heading: Bool = false) -> Outcome {
  Fs.files["labels"] = file
  CheckCounts { good, mistyped, malformed } =
    print_check_report("labels", has_heading, sizes).counts
  Outcome { report: Stdout.out, good, mistyped, malformed }
}

test "the cores print what the plain check finds, with parts and pieces of any size" (
  stretches: List<Stretch>,
  seed: Int,
  piece: u8,
  more: u8,
  has_heading: Bool,
) {
  file = plain.file_of(stretches, seed)
  sizes = Sizes { piece: Int(piece) + 3, part: Int(piece) + 3 + Int(more) }
  expect outcome_of(file, sizes, has_heading) == plain.check(file, has_heading)
}

const mixed = "400638133334\n400683133334\n4006381333\n".repeat(4)

test "no byte is left out or read twice, wherever the last part and piece end" {
  file = mixed.bytes[..each(0..=40)]
  sizes = Sizes { part: each(5..=14), piece: each(3..=5) }
  expect outcome_of(file, sizes) == plain.check(file)
}

test "the report is in order, whichever core finishes first" {
  outcome = simulate(only: [], () => outcome_of(mixed, Sizes { part: 20, piece: 8 }))
  expect outcome == plain.check(mixed)
}

test "whatever goes wrong on the cores, the report is whole, or a true start of it and a failure" {
  expected = plain.check(mixed)
  outcome = simulate(() => outcome_of(mixed, Sizes { part: 20, piece: 8 })) catch _ {
    expect expected.report.starts_with(Stdout.out)
    return
  }

  expect outcome == expected
}

test "whatever goes wrong with a small file, the report is whole, or a true start and a failure" {
  file = mixed + "400638133334\n".repeat(400) + mixed  // This takes more than one read.
  expected = plain.check(file)
  outcome = simulate(() => outcome_of(file, Sizes {})) catch _ {
    expect expected.report.starts_with(Stdout.out)
    return
  }

  expect outcome == expected
}

test "a byte-order mark isn't skipped at the start of a later part or piece" {
  line = concat([byte_order_mark, "400638133334\n"])
  file = line.repeat(4)
  expect outcome_of(file, Sizes { part: 2 * line.size, piece: line.size }) == plain.check(file[3..])
}

test "a heading may follow a byte-order mark, and fill several parts" {
  file = "x".repeat(each(0, 1, 16, 17, 100)) + "\n" + mixed
  outcome = outcome_of("\u{feff}" + file, Sizes { part: 20, piece: 8 }, has_heading: true)
  expect outcome == plain.check(file, has_heading: true)
}

test "a first line isn't skipped if a lone CR is in any of its parts" {
  file = "x".repeat(each(0..=60)) + "\r" + "x".repeat(each(0, 50)) + "\r\n400683133334\n"
  outcome = outcome_of(file, Sizes { part: 20, piece: 8 }, has_heading: true)
  expect outcome == plain.check(file)
}

test "a file is still checked if the system won't say where the output goes" {
  Fs.denied = ["/dev/stdout"]
  expect io.stat("/dev/stdout") fails io.Error { reason: :denied, .. }
  expect outcome_of(mixed, Sizes {}) == plain.check(mixed)
}

test "a file that's emptied while it's read doesn't pass as clean" {
  Fs.files["labels"] = copy "400638133334\n".repeat(10_000).bytes
  file = io.open("labels")
  watch = Watch.new(file)
  var reader = file.reader()
  expect reader.fill(1) > 0
  Fs.files["labels"] = []
  expect check_in_order(reader, watch, false) fails Unreadable {
    cause: io.Error { reason: :changed, .. },
  }
}

test "a file that's cut short under the cores is a failed read, and its failures stay printed" {
  Fs.files["labels"] = copy "400683133334\n".repeat(5).bytes
  file = io.open("labels")
  expect check_on_cores(file, 1300, Watch.new(file), false, Sizes {
    part: 26,
    piece: 13,
  }) fails Unreadable { cause: io.Error { reason: :changed, .. } }

  expect Stdout.out == plain.check("400683133334\n".repeat(4)).report
}

test "a file that grows under the cores is a failed read, since it isn't read to its end" {
  Fs.files["labels"] = copy "400638133334\n".repeat(5).bytes
  file = io.open("labels")
  watch = Watch.new(file)
  Fs.files["labels"] = copy "400638133334\n".repeat(100).bytes
  expect check_on_cores(file, 65, watch, false, Sizes { part: 26, piece: 20 }) fails Unreadable {
    cause: io.Error { reason: :changed, .. },
  }
}

test "a read that fails keeps its own reason if the file hasn't changed" {
  reason: system.FsError = each(:busy, :other)
  sizes = each(Sizes {}, Sizes { part: 20, piece: 8 })
  Disk.read_at_yielding.answer_next(:failed(reason))
  expect outcome_of(mixed, sizes) fails Unreadable { cause: io.error("labels", reason) }
}

// Another program saves the file, after the check has had this many turns.
fn save_after(turns: Int, contents: [u8]) {
  for _ in 0..turns { _ = tasks.sleep(0s) }
  Fs.write_file("labels", contents)
}

type Edit = replaced(u8) | inserted(u8) | removed | moved_to_end | cut_short | appended(List<u8>)

fn Edit.made_to(self, file: [u8], at: Int) -> List<u8> {
  match self {
    :replaced(byte) => concat([file[..at], [byte], file[at + 1..]])
    :inserted(byte) => concat([file[..at], [byte], file[at..]])
    :removed => concat([file[..at], file[at + 1..]])
    :moved_to_end => concat([file[..at], file[at + 1..], [file[at]]])  // The size stays the same.
    :cut_short => copy file[..at]
    :appended(more) => concat([file, more])
  }
}

test "however and whenever a file is changed, what's printed is true of one version of it" (
  change: Edit,
  place: u16,
  turns: u8,
) {
  before = mixed.bytes.repeat(30)  // This takes more than one read.
  after = change.made_to(before, Int(place) % before.size)
  sizes = each(Sizes {}, Sizes { part: 500, piece: 200 })
  Fs.write_file("labels", before)
  _ = tasks.sleep(1s)
  (finished, _) = simulate(
    only: [],
    () => tasks.all(
      () => print_check_report("labels", false, sizes),
      () => save_after(Int(turns) % 64, after),
    ),
  ) catch Unreadable(failure) {
    expect "{failure.cause}" == `"labels": it has changed since it was read`
    expect [before, after].any(version => plain.check(version).report.starts_with(Stdout.out))
    return
  }

  CheckCounts { good, mistyped, malformed } = finished.counts
  outcome = Outcome { report: Stdout.out, good, mistyped, malformed }
  expect outcome == plain.check(before) or outcome == plain.check(after)
}
