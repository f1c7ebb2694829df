import random
import system { FakeDisk, FakeStdin, FakeStdout }
import tasks
import ./plain { Ending, Slip, Stretch }

with Fs, Disk, FileInfo, FileControl = FakeDisk.new(),
  Stdout, Console = FakeStdout.new(),
  Stdin = FakeStdin.new("")

fn report_and_summary(headings: Headings = Headings {}) -> (Text, Text) {
  summary = print_reconcile_report("stock", "typed", headings).summary()
  (Stdout.out.utf8_lossy(), summary)
}

fn outcome_of(list: [u8], typed: [u8], headings: Headings = Headings {}) -> (Text, Text) {
  Fs.files["stock"] = list
  Fs.files["typed"] = typed
  report_and_summary(headings)
}

fn expect_plain_outcome(list: [u8], typed: [u8], headings: Headings = Headings {}) {
  Stdout.out.clear()
  outcome = outcome_of(list, typed, headings) catch Refusal(refusal) {
    expect plain.refusal(list, headings.list) == refusal.message()
    return
  }

  expect plain.refusal(list, headings.list) is none
  expect outcome == plain.reconcile(list, typed, headings.typed, headings.list)
}

// The files draw on a few labels, so that each is often listed, repeated and mistyped.
type Choice = Int where 0 <= it < 6
type Gap = Int where 0 <= it <= 12
type Typed = label(Choice, Ending) | slips(Choice, Slip, Gap, Slip?, Ending) | other(Stretch)

fn few_labels(seed: Int) -> List<List<u8>> {
  var rng = random.new(seed)
  near_each_other = ["400638133334", "406381133334"].map(text => copy text.bytes)
  near_each_other + List.filled_by(4, _ => plain.any_label(edit rng))
}

fn Typed.text(self, seed: Int) -> List<u8> {
  match self {
    :label(choice, ending) => concat([few_labels(seed)[choice], ending.text])
    :slips(choice, slip, at, another, ending) => {
      var line = slip.made_to(few_labels(seed)[choice], at)
      if another is some(second) { line = second.made_to(line, seed.floor_mod(13)) }
      concat([line, ending.text])
    }
    :other(stretch) => plain.file_of([stretch], seed)
  }
}

test "the report and the summary are the plain version's" (
  entries: Map<Choice, (List<u8>?, Ending)>,
  lines: List<Typed>,
  seed: Int,
  headings: Headings,
  list_heading: List<u8>?,
) {
  var list = List<u8>()
  if headings.list and list_heading is some(text) {
    list.extend(concat([text.filter(byte => byte != '\n'), "\n"]))
  }

  list.extend("000000000000\n")
  for choice, (place, ending) in entries {
    list.extend(few_labels(seed)[choice])
    if place is some(text) {
      list.extend(concat([",", text.filter(byte => byte != '\n')]))
    }

    list.extend(ending.text)
  }

  expect_plain_outcome(list, lines.flat_map(line => line.text(seed)), headings)
}

// How a program might end a row of the list.
table RowEnd | text: Str | has_lone_cr: Bool {
  lf         | "\n"      | false
  crlf       | "\r\n"    | false
  cr         | "\r"      | true
  crcrlf     | "\r\r\n"  | true
}

// A place can be longer than a read.
type PlaceSize = Int where 0 <= it <= 5000

test "however its rows end, each label is listed, or the first row with a lone CR is named" (
  rows: Map<Choice, (PlaceSize?, RowEnd)>,
  seed: Int,
) {
  var list = copy "000000000000\n".bytes
  for choice, (place, end) in rows {
    list.extend(few_labels(seed)[choice])
    if place is some(size) { list.extend("," + "x".repeat(size)) }
    list.extend(end.text)
  }

  if rows.values().find_where(((_, end)) => end.has_lone_cr) is some(at) {
    said = outcome_of(list, "000000000000").1 catch Refusal(refusal) { refusal.message() }
    expect said == "stock list line {at + 2}: has a CR without an LF"
  } else {
    expect outcome_of(list, "000000000000").1
      .ends_with("; {rows.size + 1} listed, {rows.size} missing")
  }
}

test "a label where the list's heading should be can't be listed again" {
  list = "000000000000\n000000000000\n"
  expect outcome_of(list, "", Headings { list: true }) fails Refusal.duplicate(2, 1)
}

test "a place is whole, and a line is cut at the same byte, whatever ends it" {
  line = "400638133334," + "x".repeat(each(0..40)) + each("", "\r", "\n", "\r\n", "\r\r\n", "\ry\n")
  expect_plain_outcome(line, line)
  expect_plain_outcome("400638133334", line)
}

// A place is made of these. The characters are near each end of each size of UTF-8.
type Edge = Int where 0 <= it < 8

type Piece =
  | character(Char)
  | near_edge(Edge, i8)
  | cut_off(Char)
  | bytes(List<u8>)
  | run(PlaceSize)

const edges = [0x20, 0x7f, 0xa0, 0x800, 0xd800, 0xe000, 0x10000, 0x110000]

fn Piece.text(self) -> List<u8> {
  match self {
    :character(character) => copy "{character}".bytes
    :near_edge(edge, step) => {
      point = Char.of(u32(edges[edge] + step % 3)) else return []
      copy "{point}".bytes
    }
    :cut_off(character) => copy "{character}".bytes[..character.utf8_size() - 1]
    :bytes(bytes) => bytes
    :run(size) => copy "x".repeat(size).bytes
  }
}

fn is_control(character: Char) -> Bool { Int(character) is 0..0x20 | 0x7f..=0x9f }

test "any place can be read back whole, and only what has to be is escaped" (pieces: List<Piece>) {
  place = concat(["A", pieces.flat_map(piece => piece.text()).filter(byte => not "\r\n".has(byte))])
  _ = outcome_of(concat(["000000000000\n400638133334,", place, "\r\n"]), "000000000000")
  start = `missing: "400638133334" at "`
  expect Stdout.out.starts_with(start) and Stdout.out.ends_with("\"\n")
  shown = Stdout.out[start.size..Stdout.out.size - 2].utf8() else panic("it should be UTF-8")
  expect not shown.chars.any(character => character == '"' or is_control(character))

  var read_back = List<u8>()
  for at, text in shown.split('\\').list() {
    if at > 0 {
      if place.decode_char(read_back.size) is some((escaped, _)) {
        expect escaped is '"' | '\\' or is_control(escaped)
      }

      expect text.starts_with("x")
      read_back.push(u8(text[1..3].parse_digits(16) else panic("it should be hexadecimal")))
    }

    read_back.extend(if at > 0 { text[3..] } else { text })
  }

  expect read_back == place
}

// Each of these takes more than one read.
const long_list = "400638133334,{"A".repeat(5000)}\n755361038567,B\n999658040070\n"
const long_count = "400683133334\n755361038567\n{"x".repeat(5000)}\n755361038567\n"

test "whatever goes wrong, the report is either whole, or a true start of it and a failure" {
  expected = plain.reconcile(long_list, long_count)
  outcome = simulate(() => outcome_of(long_list, long_count)) catch failure {
    expect expected.0.bytes.starts_with(Stdout.out)
    if failure is Unreadable(_) { expect not Stdout.out.contains("missing") }
    return
  }

  expect outcome == expected
}

test "whenever either file is changed, the report is true of one version, or nothing is missing" {
  (name, list, typed) = each(
    ("stock", "{long_list}000000000000\n", "{long_count}"),
    ("stock", "{long_list[..20]}", "{long_count}"),
    ("stock", long_list.replace("A", "C"), "{long_count}"),
    ("typed", "{long_list}", "{long_count}999658040070\n"),
    ("typed", "{long_list}", "{long_count[..20]}"),
    ("typed", "{long_list}", long_count.replace("683", "638")),
  )

  turns = each(0..8)
  Fs.write_file("stock", long_list)
  Fs.write_file("typed", long_count)
  _ = tasks.sleep(1s)
  versions = [plain.reconcile(long_list, long_count), plain.reconcile(list, typed)]
  (outcome, _) = simulate(
    only: [],
    () => tasks.all(
      () => report_and_summary(),
      () => {
        for _ in 0..turns { _ = tasks.sleep(0s) }
        Fs.write_file(name, if name == "stock" { list } else { typed })
      },
    ),
  ) catch Unreadable(failure) {
    expect "{failure.cause}" == "\"{name}\": it has changed since it was read"
    expect versions.any(version => version.0.bytes.starts_with(Stdout.out))
    expect not Stdout.out.contains("missing")
    return
  }

  expect versions.has(outcome)
}
