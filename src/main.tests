// These tests run the real main on a simulated machine.
import random
import server/scenarios { CommandResult, run_command, start_command, write_file }
import ./plain { Ending, Slip, Stretch }

const stocktake = "400638133334\n400683133334\n4006381333\n40O638133334\n000000000000\n"

const failures = """
  line 2: "400683133334" mistyped: the check digits don't match
  line 3: "4006381333" malformed: too short
  line 4: "40O638133334" malformed: stray character in column 3

  """

fn with_tool(scene: fn()) {
  scenarios.run(main, autostart: false, files: [("in", stocktake)], scene)
}

test "check lists the failures of a file or of standard input" with scenarios {
  with_tool(() => {
    expected = CommandResult {
      exit_code: 1,
      stdout: failures,
      stderr: "5 lines: 2 good, 1 mistyped, 2 malformed\n",
    }

    expect run_command("check in") == expected
    expect run_command("check", input: stocktake) == expected
    expect run_command("check -", input: stocktake) == expected
  })
}

test "a file with no failures exits with 0" with scenarios {
  with_tool(() => {
    expect run_command("check", input: "400638133334")
      == CommandResult { stderr: "1 line: 1 good, 0 mistyped, 0 malformed\n" }
  })
}

test "a repeated label passes, and so does one of zeros" with scenarios {
  with_tool(() => {
    write_file("labels", "\u{feff}400638133334\n400638133334\n000000000000")
    expect run_command("check labels")
      == CommandResult { stderr: "3 lines: 3 good, 0 mistyped, 0 malformed\n" }
  })
}

test "an input with no lines is refused" with scenarios {
  nothing = each("", "\u{feff}")
  with_tool(() => {
    refusal = CommandResult { exit_code: 2, stderr: "stocktake: the input is empty\n" }
    write_file("labels", nothing)
    expect run_command("check labels", input: "400638133334\n") == refusal
    expect run_command("check", input: nothing) == refusal
    expect run_command("check -", input: nothing) == refusal
  })
}

test "a blank line is still a line, and so is a second byte-order mark" with scenarios {
  with_tool(() => {
    stderr = "1 line: 0 good, 0 mistyped, 1 malformed\n"
    expect run_command("check", input: "\u{feff}\r\n")
      == CommandResult { exit_code: 1, stdout: "line 1: \"\" malformed: too short\n", stderr }
    expect run_command("check", input: "\u{feff}\u{feff}") == CommandResult {
      exit_code: 1,
      stdout: `line 1: "\xef\xbb\xbf" malformed: stray character in column 1` + "\n",
      stderr,
    }
  })
}

test "a byte-order mark is only skipped at the start of the file" with scenarios {
  with_tool(() => {
    write_file("marked", "\u{feff}400638133334\r\n".repeat(2))
    expect run_command("check marked").stdout
      == `line 2: "\xef\xbb\xbf400638133334" malformed: stray character in column 1` + "\n"
  })
}

test "check prints what the plain check finds" (stretches: List<Stretch>, seed: Int)
    with scenarios {
  // The good labels in front take the file past the size of the first read.
  file = concat(["400638133334\n".repeat(310), plain.file_of(stretches, seed)])
  expected = plain.check(file)
  with_tool(() => {
    write_file("labels", file)
    result = run_command("check labels")
    expect result.stdout.bytes == expected.report
    expect result.exit_code == if expected.report.is_empty() { 0 } else { 1 }
  })
}

test "a file that can't be read exits with 2, and has no summary" with scenarios {
  with_tool(() => {
    expect run_command("check x")
      == CommandResult { exit_code: 2, stderr: "stocktake: \"x\": no such file or folder\n" }
  })
}

test "a reader that goes away ends check with 141" with scenarios {
  with_tool(() => {
    process = start_command("check in")
    process.close_output()
    expect process.wait_for_exit(1m) == 141
  })
}

// Returns the start of each line of a report or a key, which has its number and what was typed.
fn lines_named(text: Str) -> List<Text> { text.lines().map(line => "{line.cut_last('"').0}") }

test "check finds just the lines in a sample's key" with scenarios {
  with_tool(() => {
    labels = run_command("sample 500 --errors 40 --seed 3").stdout
    key = run_command("sample 500 --errors 40 --seed 3 --key").stdout
    expect (labels.lines().size, key.lines().size) == (500, 40)
    expect lines_named(run_command("check", input: labels).stdout) == lines_named(key)
  })
}

test "sample refuses numbers that make no sense" with scenarios {
  with_tool(() => {
    expect run_command("sample 0") == CommandResult {}
    expect run_command("sample 3 --errors 4").stderr.contains("--errors is more than COUNT")
    for arguments in ["3 --errors 4", "3 --errors -1", "-1", "many", ""] {
      result = run_command("sample {arguments}")
      expect (result.exit_code, result.stdout) == (2, "")
    }
  })
}

fn run_reconcile(list: [u8], typed: [u8], options: Str = "") -> CommandResult {
  write_file("stock", list)
  write_file("typed", typed)
  run_command("reconcile {options} stock typed")
}

fn refused(message: Str) -> CommandResult {
  CommandResult { exit_code: 2, stderr: "stocktake: {message}\n" }
}

const differences = """
  line 2: "400683133334" mistyped: the check digits don't match
  line 3: "446342387940" unlisted: not on the stock list
  line 4: "755361038567" repeated: first on line 1
  line 5: "hello" malformed: stray character in column 1
  missing: "400638133334" at "A-12", maybe line 2
  missing: "999658040070"

  """

test "reconcile reports the stocktake's lines, and then what's missing" with scenarios {
  with_tool(() => {
    list = "400638133334,A-12\n755361038567,B-03\n999658040070\n"
    typed = "755361038567\n400683133334\n446342387940\n755361038567\nhello\n"
    findings = "1 found, 1 repeated, 1 unlisted, 1 mistyped, 1 malformed"
    stderr = "5 lines: {findings}; 3 listed, 2 missing\n"
    expect run_reconcile(list, typed) == CommandResult { exit_code: 1, stdout: differences, stderr }
  })
}

test "a perfect count exits with 0, from a file or standard input" with scenarios {
  with_tool(() => {
    list = "\u{feff}400638133334,A-12\r\n755361038567,\r\n999658040070"
    typed = "999658040070\r\n400638133334\n755361038567"
    findings = "3 found, 0 repeated, 0 unlisted, 0 mistyped, 0 malformed"
    expected = CommandResult { stderr: "3 lines: {findings}; 3 listed, 0 missing\n" }
    expect run_reconcile(list, typed) == expected
    expect run_command("reconcile stock", input: typed) == expected
    expect run_command("reconcile stock -", input: "\u{feff}{typed}") == expected
  })
}

test "a list is refused at its first bad line, or if it has none at all" with scenarios {
  typed = each("400638133334\nx\n", "")
  with_tool(() => {
    repeating = "400638133334,A-12\n755361038567,B-03\n400638133334,C-01\n400683133334\n"
    expect run_reconcile(repeating, typed) == refused("stock list line 3: already on line 1")
    for list in ["400638133334,A-12\n755361038568,B-03\n", "400638133334\n\n"] {
      expect run_reconcile(list, typed) == refused("stock list line 2: not a good label")
    }

    for list in ["", "\u{feff}"] {
      expect run_reconcile(list, typed) == refused("the stock list is empty")
    }
  })
}

test "an empty stocktake is refused, and nothing is called missing" with scenarios {
  nothing = each("", "\u{feff}")
  with_tool(() => {
    expect run_reconcile("400638133334,A-12\n", nothing) == refused("the input is empty")
    expect run_command("reconcile stock", input: nothing) == refused("the input is empty")
  })
}

test "reconcile needs two different files, whatever they hold" with scenarios {
  with_tool(() => {
    expect run_command("reconcile in ./in") == refused("the input is also the stock list")
    for files in ["x in", "in x", "x y"] {
      expect run_command("reconcile {files}") == refused(`"x": no such file or folder`)
    }

    for files in ["", "- in"] {
      result = run_command("reconcile {files}", input: "400638133334\n")
      expect (result.exit_code, result.stdout) == (2, "")
    }
  })
}

test "a line is reconciled as it arrives, and a reader that goes away gives 141" with scenarios {
  with_tool(() => {
    write_file("stock", "400638133334\n")
    process = start_command("reconcile stock")
    process.type_text("000000000000\n4006")
    entry = "line 1: \"000000000000\" unlisted: not on the stock list\n"
    expect scenarios.becomes_true(1s, () => process.stdout() == entry)

    process.close_output()
    process.close_input()
    expect process.wait_for_exit(1m) == 141
    expect process.stderr() == ""
  })
}

test "a heading isn't reported or counted, but is still line 1" with scenarios {
  heading = each("Label", "", "\u{feff}", "2027 count, bay 4", "4006381333", "40063813333400")
  with_tool(() => {
    expect run_command("check --heading", input: "{heading}\n400638133334\n400683133334\n")
      == CommandResult {
        exit_code: 1,
        stdout: "line 3: \"400683133334\" mistyped: the check digits don't match\n",
        stderr: "2 lines: 1 good, 1 mistyped, 0 malformed\n",
      }
  })
}

test "a perfect stocktake with a heading exits with 0" with scenarios {
  with_tool(() => {
    heading = "\u{feff}2027 count, bay 4: labels as read from the shelves"
    write_file("typed", "{heading}\r\n400638133334\r\n755361038567")
    expect run_command("check --heading typed")
      == CommandResult { stderr: "2 lines: 2 good, 0 mistyped, 0 malformed\n" }
  })
}

test "a heading further down is malformed" with scenarios {
  with_tool(() => {
    expect run_command("check --heading -", input: "\nLabel\n400638133334\n") == CommandResult {
      exit_code: 1,
      stdout: "line 2: \"Label\" malformed: stray character in column 1\n",
      stderr: "2 lines: 1 good, 0 mistyped, 1 malformed\n",
    }
  })
}

test "a heading with nothing below it is an empty input" with scenarios {
  input = each("", "\u{feff}", "\n", "Label", "Label\r\n")
  with_tool(() => {
    expect run_command("check --heading", input: input) == refused("the input is empty")
  })
}

test "a mistyped label is caught where the heading should be" with scenarios {
  with_tool(() => {
    expect run_command("check --heading", input: "400638133335\n755361038567\n") == CommandResult {
      exit_code: 1,
      stdout: "line 1: \"400638133335\" mistyped: the check digits don't match\n",
      stderr: "2 lines: 1 good, 1 mistyped, 0 malformed\n",
    }
  })
}

test "reconcile numbers the lines below a heading from 2" with scenarios {
  heading = each("Label", "", "\u{feff}4006381333", "x".repeat(10_000))
  with_tool(() => {
    typed = "{heading}\r\n755361038567\n400683133334\n755361038567\n"
    stdout = """
      line 3: "400683133334" mistyped: the check digits don't match
      line 4: "755361038567" repeated: first on line 2
      missing: "400638133334", maybe line 3

      """

    findings = "1 found, 1 repeated, 0 unlisted, 1 mistyped, 0 malformed"
    stderr = "3 lines: {findings}; 2 listed, 1 missing\n"
    expected = CommandResult { exit_code: 1, stdout, stderr }
    expect run_reconcile("400638133334\n755361038567\n", typed, "--heading") == expected
    expect run_command("reconcile --heading stock", input: typed) == expected
  })
}

test "--heading doesn't skip the list's heading" with scenarios {
  with_tool(() => {
    expect run_reconcile("Label,Place\n400638133334,A-12\n", "Label\n400638133334\n", "--heading")
      == refused("stock list line 1: not a good label")
  })
}

test "a stocktake of just a heading is empty, and nothing is called missing" with scenarios {
  typed = each("", "\n", "Label", "\u{feff}Label\r\n")
  with_tool(() => {
    expect run_reconcile("400638133334\n", typed, "--heading") == refused("the input is empty")
  })
}

test "reconcile doesn't lose a label where the stocktake's heading should be" with scenarios {
  // These are found, repeated, unlisted and mistyped.
  typed = each("400638133334", "755361038567", "446342387940", "400683133334") + "\n755361038567\n"
  with_tool(() => {
    list = "400638133334\n755361038567\n"
    expect run_reconcile(list, typed, "--heading") == run_reconcile(list, typed)
  })
}

test "both files may have a heading" with scenarios {
  with_tool(() => {
    list = "Label,Place\n400638133334,A-12\n755361038567,B-03\n999658040070\n"
    typed = "Label\n755361038567\n400683133334\n446342387940\n755361038567\nhello\n"
    stdout = """
      line 3: "400683133334" mistyped: the check digits don't match
      line 4: "446342387940" unlisted: not on the stock list
      line 5: "755361038567" repeated: first on line 2
      line 6: "hello" malformed: stray character in column 1
      missing: "400638133334" at "A-12", maybe line 3
      missing: "999658040070"

      """

    findings = "1 found, 1 repeated, 1 unlisted, 1 mistyped, 1 malformed"
    stderr = "5 lines: {findings}; 3 listed, 2 missing\n"
    expect run_reconcile(list, typed, "--heading --list-heading")
      == CommandResult { exit_code: 1, stdout, stderr }
  })
}

test "the list alone may have a heading" with scenarios {
  heading = each("\u{feff}Label,Place", "", ",", "2027 count, bay 4", "7".repeat(10_000))
  with_tool(() => {
    write_file("stock", "{heading}\r\n400638133334,A-12\r\n755361038567,B-03\r\n")
    findings = "2 found, 0 repeated, 0 unlisted, 0 mistyped, 0 malformed"
    expect run_command("reconcile --list-heading stock", input: "755361038567\n400638133334\n")
      == CommandResult { stderr: "2 lines: {findings}; 2 listed, 0 missing\n" }
  })
}

test "--list-heading doesn't skip the stocktake's heading" with scenarios {
  with_tool(() => {
    list = "Label,Place\n400638133334,A-12\n"
    findings = "1 found, 0 repeated, 0 unlisted, 0 mistyped, 1 malformed"
    expect run_reconcile(list, "Label\n400638133334\n", "--list-heading") == CommandResult {
      exit_code: 1,
      stdout: "line 1: \"Label\" malformed: stray character in column 1\n",
      stderr: "2 lines: {findings}; 1 listed, 0 missing\n",
    }
  })
}

test "a list's refusals count its heading as line 1" with scenarios {
  (rows, message) = each(
    (
      "400638133334,A-12\n755361038567,B-03\n400638133334,C-01\n",
      "stock list line 4: already on line 2",
    ),
    ("Label,Place\n400638133334\n", "stock list line 2: not a good label"),
    ("400638133334\nLabel,Place\n", "stock list line 3: not a good label"),
    ("", "the stock list is empty"),
  )

  with_tool(() => {
    expect run_reconcile("Label,Place\n{rows}", "400638133334\n", "--list-heading")
      == refused(message)
  })
}

test "a label isn't lost where the list's heading should be" with scenarios {
  list = each("400638133334", "400683133334") + each("", ",A-12") + "\r\n755361038567\r\n"
  with_tool(() => {
    typed = "755361038567\n"
    expect run_reconcile(list, typed, "--list-heading") == run_reconcile(list, typed)
  })
}

test "each command takes and describes just its own heading options" with scenarios {
  with_tool(() => {
    expect run_command("check --help").stdout.contains("--heading")
    help = run_command("reconcile --help").stdout
    expect help.contains("--heading") and help.contains("--list-heading")
    for command in ["check --list-heading in", "sample 1 --heading", "sample 1 --list-heading"] {
      result = run_command(command)
      expect (result.exit_code, result.stdout) == (2, "")
    }
  })
}

test "a malformed label is caught where the heading should be" with scenarios {
  with_tool(() => {
    expect run_command("check --heading", input: "4O0638133334\n755361038567\n") == CommandResult {
      exit_code: 1,
      stdout: "line 1: \"4O0638133334\" malformed: stray character in column 2\n",
      stderr: "2 lines: 1 good, 0 mistyped, 1 malformed\n",
    }
  })
}

test "a good label is counted where the heading should be" with scenarios {
  with_tool(() => {
    write_file("typed", "\u{feff}400638133334\r\n")
    expect run_command("check --heading typed")
      == CommandResult { stderr: "1 line: 1 good, 0 mistyped, 0 malformed\n" }
  })
}

test "a hint may name a short label where the heading should be" with scenarios {
  with_tool(() => {
    list = "Wk 2027010616,Place\r\n400638133334,A-12\r\n755361038567,B-03\r\n"
    stdout = """
      line 1: "40063813333" malformed: too short
      missing: "400638133334" at "A-12", maybe line 1

      """

    findings = "1 found, 0 repeated, 0 unlisted, 0 mistyped, 1 malformed"
    stderr = "2 lines: {findings}; 2 listed, 1 missing\n"
    expect run_reconcile(list, "40063813333\n755361038567\n", "--heading --list-heading")
      == CommandResult { exit_code: 1, stdout, stderr }
  })
}

test "a malformed label is refused where the list's heading should be" with scenarios {
  with_tool(() => {
    list = "755361038567 ,B-03\n400638133334,A-12\n"
    expect run_reconcile(list, "400638133334\n", "--list-heading")
      == refused("stock list line 1: not a good label")
  })
}

// The heading options change nothing for a stocktake that starts with `typed`, or for a list that
// starts with `listed`.
fn expect_nothing_skipped(typed: [u8], listed: [u8], ending: Ending) {
  rest = "{ending.text}755361038567\n"
  write_file("typed", concat([typed, rest]))
  write_file("stock", concat([listed, rest]))
  write_file("good", "400638133334\n755361038567\n")
  expect run_command("check --heading typed") == run_command("check typed")
  expect run_command("reconcile --heading good typed") == run_command("reconcile good typed")
  expect run_command("reconcile --list-heading stock good") == run_command("reconcile stock good")
}

test "a label is never skipped, with any slip or none" (
  seed: Int,
  slip: Slip?,
  at: u8,
  ending: Ending,
  has_place: Bool,
) with scenarios {
  var rng = random.new(seed)
  meant = plain.any_label(edit rng)
  typed = if slip is some(made) { made.made_to(meant, at % 13) } else { meant }

  // An LF would make two lines of it, and in a list a comma would start its place.
  line = typed.replace("\n", "?")
  listed = concat([line.replace(",", "?"), if has_place { ",A-12" } else { "" }])
  with_tool(() => expect_nothing_skipped(line, listed, ending))
}

test "a first line of 11 to 13 bytes with 11 digits is kept, and one just outside that is skipped"
    with scenarios {
  (digits, others) = (each(10..=14), each(0..=3))
  line = "?".repeat(others) + "7".repeat(digits)
  with_tool(() => {
    if digits >= 11 and line.size <= 13 {
      return expect_nothing_skipped(line, "{line},A-12", :crlf)
    }

    write_file("typed", "{line}\r\n755361038567\n")
    write_file("stock", "{line},Place\r\n755361038567\n")
    expect run_command("check --heading typed").exit_code == 0
    expect run_command("reconcile --heading --list-heading stock typed").exit_code == 0
  })
}

test "a list with CR line endings is refused" with scenarios {
  with_tool(() => {
    expect run_reconcile("400638133334,A-12\r755361038567,B-03\r", "400638133334\n")
      == refused("stock list line 1: has a CR without an LF")

    place = "Warehouse North, Aisle 12, Rack 4, Shelf 3"
    write_file("stock", "999658040070\r\n400638133334,{place}\r755361038567,B-03\r")
    expect run_command("reconcile stock", input: "999658040070\n400638133334\n")
      == refused("stock list line 2: has a CR without an LF")
  })
}

test "a heading doesn't take the labels after a lone CR with it" with scenarios {
  with_tool(() => {
    heading = "2027 count, bay 4: labels as read from the shelves"
    expect run_command("check --heading", input: "{heading}\r400683133334\r\n755361038567\n")
      == CommandResult {
        exit_code: 1,
        stdout: "line 1: \"{heading[..32]}\"... malformed: stray character in column 5\n",
        stderr: "2 lines: 1 good, 0 mistyped, 1 malformed\n",
      }
  })
}

test "a sheet with only CR endings is one malformed line" with scenarios {
  with_tool(() => {
    expect run_command("check --heading", input: "Label\r400683133334\r") == CommandResult {
      exit_code: 1,
      stdout: `line 1: "Label\x0d400683133334\x0d" malformed: stray character in column 1` + "\n",
      stderr: "1 line: 0 good, 0 mistyped, 1 malformed\n",
    }
  })
}

test "a list's heading is refused if it has a lone CR" with scenarios {
  with_tool(() => {
    list = "Label,Place\r755361038567,B-03\r\n400638133334,A-12\n"
    expect run_reconcile(list, "400638133334\n", "--list-heading")
      == refused("stock list line 1: has a CR without an LF")
  })
}

test "a first line with a lone CR is never skipped, however far along that is" (
  before: List<u8>,
  padding: u16,
  after: List<u8>,
  ending: Ending,
) with scenarios {
  start = concat([before, "x".repeat(Int(padding) % 5000)])  // It can be longer than a read.
  line = concat([start, "\r", after, "400683133334"]).replace("\n", "?")
  with_tool(() => expect_nothing_skipped(line, line, ending))
}

test "a place is shown whole and in its own letters, but a stocktake's line isn't" with scenarios {
  with_tool(() => {
    list = """
      400638133334,Warehouse North, Aisle 12, Rack 4, Shelf 3
      755361038567,Kühlraum 2
      999658040070,Склад 4, 倉庫 📦
      446342387940,A\t"B"\\\u{1b}\u{7f}\u{85}é

      """

    stdout = """
      line 1: "400683133334" mistyped: the check digits don't match
      line 2: "K\\xc3\\xbchl" malformed: stray character in column 1
      missing: "400638133334" at "Warehouse North, Aisle 12, Rack 4, Shelf 3", maybe line 1
      missing: "755361038567" at "Kühlraum 2"
      missing: "999658040070" at "Склад 4, 倉庫 📦"
      missing: "446342387940" at "A\\x09\\x22B\\x22\\x5c\\x1b\\x7f\\xc2\\x85é"

      """

    findings = "0 found, 0 repeated, 0 unlisted, 1 mistyped, 1 malformed"
    stderr = "2 lines: {findings}; 4 listed, 4 missing\n"
    expect run_reconcile(list, "400683133334\nKühl\n")
      == CommandResult { exit_code: 1, stdout, stderr }
  })
}
