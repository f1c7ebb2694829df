// Which lines --heading and --list-heading skip.
import random
import server/scenarios { CommandResult, run_command, write_file }
import ../main { refused, run_reconcile, with_tool }
import ../plain { Ending, Slip }

// The heading options change nothing for a stocktake that starts with `typed`, or for a list that
// starts with `listed`.
fn expect_nothing_skipped(typed: [u8], listed: [u8], ending: Ending) {
  rest = "{ending.text}755361038567\n"
  write_file("typed", concat([typed, rest]))
  write_file("stock", concat([listed, rest]))
  write_file("good", "400638133334\n755361038567\n")
  expect run_command("check --heading typed") == run_command("check typed")
  expect run_command("reconcile --heading good typed") == run_command("reconcile good typed")
  expect run_command("reconcile --list-heading stock good") == run_command("reconcile stock good")
}

// A heading is skipped, and is still line 1.

test "a heading isn't reported or counted, but is still line 1" with scenarios {
  heading = each("Label", "", "\u{feff}", "2027 count, bay 4", "4006381333", "40063813333400")
  with_tool(() => {
    expect run_command("check --heading", input: "{heading}\n400638133334\n400683133334\n")
      == CommandResult {
        exit_code: 1,
        stdout: "line 3: \"400683133334\" mistyped: the check digits don't match\n",
        stderr: "2 lines: 1 good, 1 mistyped, 0 malformed\n",
      }
  })
}

test "a perfect stocktake with a heading exits with 0" with scenarios {
  with_tool(() => {
    heading = "\u{feff}2027 count, bay 4: labels as read from the shelves"
    write_file("typed", "{heading}\r\n400638133334\r\n755361038567")
    expect run_command("check --heading typed")
      == CommandResult { stderr: "2 lines: 2 good, 0 mistyped, 0 malformed\n" }
  })
}

test "reconcile numbers the lines below a heading from 2" with scenarios {
  heading = each("Label", "", "\u{feff}4006381333", "x".repeat(10_000))
  with_tool(() => {
    typed = "{heading}\r\n755361038567\n400683133334\n755361038567\n"
    stdout = """
      line 3: "400683133334" mistyped: the check digits don't match
      line 4: "755361038567" repeated: first on line 2
      missing: "400638133334", maybe line 3

      """

    findings = "1 found, 1 repeated, 0 unlisted, 1 mistyped, 0 malformed"
    stderr = "3 lines: {findings}; 2 listed, 1 missing\n"
    expected = CommandResult { exit_code: 1, stdout, stderr }
    expect run_reconcile("400638133334\n755361038567\n", typed, "--heading") == expected
    expect run_command("reconcile --heading stock", input: typed) == expected
  })
}

test "the list alone may have a heading" with scenarios {
  heading = each("\u{feff}Label,Place", "", ",", "2027 count, bay 4", "7".repeat(10_000))
  with_tool(() => {
    write_file("stock", "{heading}\r\n400638133334,A-12\r\n755361038567,B-03\r\n")
    findings = "2 found, 0 repeated, 0 unlisted, 0 mistyped, 0 malformed"
    expect run_command("reconcile --list-heading stock", input: "755361038567\n400638133334\n")
      == CommandResult { stderr: "2 lines: {findings}; 2 listed, 0 missing\n" }
  })
}

test "both files may have a heading" with scenarios {
  with_tool(() => {
    list = "Label,Place\n400638133334,A-12\n755361038567,B-03\n999658040070\n"
    typed = "Label\n755361038567\n400683133334\n446342387940\n755361038567\nhello\n"
    stdout = """
      line 3: "400683133334" mistyped: the check digits don't match
      line 4: "446342387940" unlisted: not on the stock list
      line 5: "755361038567" repeated: first on line 2
      line 6: "hello" malformed: stray character in column 1
      missing: "400638133334" at "A-12", maybe line 3
      missing: "999658040070"

      """

    findings = "1 found, 1 repeated, 1 unlisted, 1 mistyped, 1 malformed"
    stderr = "5 lines: {findings}; 3 listed, 2 missing\n"
    expect run_reconcile(list, typed, "--heading --list-heading")
      == CommandResult { exit_code: 1, stdout, stderr }
  })
}

// Each option only skips its own file's first line.

test "a heading further down is malformed" with scenarios {
  with_tool(() => {
    expect run_command("check --heading -", input: "\nLabel\n400638133334\n") == CommandResult {
      exit_code: 1,
      stdout: "line 2: \"Label\" malformed: stray character in column 1\n",
      stderr: "2 lines: 1 good, 0 mistyped, 1 malformed\n",
    }
  })
}

test "--heading doesn't skip the list's heading" with scenarios {
  with_tool(() => {
    expect run_reconcile("Label,Place\n400638133334,A-12\n", "Label\n400638133334\n", "--heading")
      == refused("stock list line 1: not a good label")
  })
}

test "--list-heading doesn't skip the stocktake's heading" with scenarios {
  with_tool(() => {
    list = "Label,Place\n400638133334,A-12\n"
    findings = "1 found, 0 repeated, 0 unlisted, 0 mistyped, 1 malformed"
    expect run_reconcile(list, "Label\n400638133334\n", "--list-heading") == CommandResult {
      exit_code: 1,
      stdout: "line 1: \"Label\" malformed: stray character in column 1\n",
      stderr: "2 lines: {findings}; 1 listed, 0 missing\n",
    }
  })
}

// A line that's like a label isn't a heading.

test "a good label is counted where the heading should be" with scenarios {
  with_tool(() => {
    write_file("typed", "\u{feff}400638133334\r\n")
    expect run_command("check --heading typed")
      == CommandResult { stderr: "1 line: 1 good, 0 mistyped, 0 malformed\n" }
  })
}

test "a mistyped label is caught where the heading should be" with scenarios {
  with_tool(() => {
    expect run_command("check --heading", input: "400638133335\n755361038567\n") == CommandResult {
      exit_code: 1,
      stdout: "line 1: \"400638133335\" mistyped: the check digits don't match\n",
      stderr: "2 lines: 1 good, 1 mistyped, 0 malformed\n",
    }
  })
}

test "a malformed label is caught where the heading should be" with scenarios {
  with_tool(() => {
    expect run_command("check --heading", input: "4O0638133334\n755361038567\n") == CommandResult {
      exit_code: 1,
      stdout: "line 1: \"4O0638133334\" malformed: stray character in column 2\n",
      stderr: "2 lines: 1 good, 0 mistyped, 1 malformed\n",
    }
  })
}

test "reconcile doesn't lose a label where the stocktake's heading should be" with scenarios {
  // These are found, repeated, unlisted and mistyped.
  typed = each("400638133334", "755361038567", "446342387940", "400683133334") + "\n755361038567\n"
  with_tool(() => {
    list = "400638133334\n755361038567\n"
    expect run_reconcile(list, typed, "--heading") == run_reconcile(list, typed)
  })
}

test "a hint may name a short label where the heading should be" with scenarios {
  with_tool(() => {
    list = "Wk 2027010616,Place\r\n400638133334,A-12\r\n755361038567,B-03\r\n"
    stdout = """
      line 1: "40063813333" malformed: too short
      missing: "400638133334" at "A-12", maybe line 1

      """

    findings = "1 found, 0 repeated, 0 unlisted, 0 mistyped, 1 malformed"
    stderr = "2 lines: {findings}; 2 listed, 1 missing\n"
    expect run_reconcile(list, "40063813333\n755361038567\n", "--heading --list-heading")
      == CommandResult { exit_code: 1, stdout, stderr }
  })
}

test "a label isn't lost where the list's heading should be" with scenarios {
  list = each("400638133334", "400683133334") + each("", ",A-12") + "\r\n755361038567\r\n"
  with_tool(() => {
    typed = "755361038567\n"
    expect run_reconcile(list, typed, "--list-heading") == run_reconcile(list, typed)
  })
}

test "a malformed label is refused where the list's heading should be" with scenarios {
  with_tool(() => {
    list = "755361038567 ,B-03\n400638133334,A-12\n"
    expect run_reconcile(list, "400638133334\n", "--list-heading")
      == refused("stock list line 1: not a good label")
  })
}

test "a label is never skipped, with any slip or none" (
  seed: Int,
  slip: Slip?,
  at: u8,
  ending: Ending,
  has_place: Bool,
) with scenarios {
  var rng = random.new(seed)
  meant = plain.any_label(edit rng)
  typed = if slip is some(made) { made.made_to(meant, at % 13) } else { meant }

  // An LF would make two lines of it, and in a list a comma would start its place.
  line = typed.replace("\n", "?")
  listed = concat([line.replace(",", "?"), if has_place { ",A-12" } else { "" }])
  with_tool(() => expect_nothing_skipped(line, listed, ending))
}

test "a first line of 11 to 13 bytes with 11 digits is kept, and one just outside that is skipped"
    with scenarios {
  (digits, others) = (each(10..=14), each(0..=3))
  line = "?".repeat(others) + "7".repeat(digits)
  with_tool(() => {
    if digits >= 11 and line.size <= 13 {
      return expect_nothing_skipped(line, "{line},A-12", :crlf)
    }

    write_file("typed", "{line}\r\n755361038567\n")
    write_file("stock", "{line},Place\r\n755361038567\n")
    expect run_command("check --heading typed").exit_code == 0
    expect run_command("reconcile --heading --list-heading stock typed").exit_code == 0
  })
}

// A line with a lone CR isn't a heading.

test "a heading doesn't take the labels after a lone CR with it" with scenarios {
  with_tool(() => {
    heading = "2027 count, bay 4: labels as read from the shelves"
    expect run_command("check --heading", input: "{heading}\r400683133334\r\n755361038567\n")
      == CommandResult {
        exit_code: 1,
        stdout: "line 1: \"{heading[..32]}\"... malformed: stray character in column 5\n",
        stderr: "2 lines: 1 good, 0 mistyped, 1 malformed\n",
      }
  })
}

test "a sheet with only CR endings is one malformed line" with scenarios {
  with_tool(() => {
    expect run_command("check --heading", input: "Label\r400683133334\r") == CommandResult {
      exit_code: 1,
      stdout: `line 1: "Label\x0d400683133334\x0d" malformed: stray character in column 1` + "\n",
      stderr: "1 line: 0 good, 0 mistyped, 1 malformed\n",
    }
  })
}

test "a list's heading is refused if it has a lone CR" with scenarios {
  with_tool(() => {
    list = "Label,Place\r755361038567,B-03\r\n400638133334,A-12\n"
    expect run_reconcile(list, "400638133334\n", "--list-heading")
      == refused("stock list line 1: has a CR without an LF")
  })
}

test "a first line with a lone CR is never skipped, however far along that is" (
  before: List<u8>,
  padding: u16,
  after: List<u8>,
  ending: Ending,
) with scenarios {
  start = concat([before, "x".repeat(Int(padding) % 5000)])  // It can be longer than a read.
  line = concat([start, "\r", after, "400683133334"]).replace("\n", "?")
  with_tool(() => expect_nothing_skipped(line, line, ending))
}

test "a lone CR in the stocktake's heading doesn't keep the list's from being skipped"
    with scenarios {
  with_tool(() => {
    place = "Warehouse North, Aisle 12, Rack 4, Shelf 3"
    heading = "Label number,Place on the shelves, by aisle and rack"
    write_file("stock", "{heading}\r\n400638133334,A-12\r\n755361038567,{place}\r\n")
    input = "2027 count, bay 4: labels as read from the shelves\r400638133334\r\n755361038576\n"
    stdout = """
      line 1: "2027 count, bay 4: labels as rea"... malformed: stray character in column 5
      line 2: "755361038576" mistyped: the check digits don't match
      missing: "400638133334" at "A-12"
      missing: "755361038567" at "{place}", maybe line 2

      """

    findings = "0 found, 0 repeated, 0 unlisted, 1 mistyped, 1 malformed"
    stderr = "2 lines: {findings}; 2 listed, 2 missing\n"
    expect run_command("reconcile --heading --list-heading stock", input: input)
      == CommandResult { exit_code: 1, stdout, stderr }
  })
}
