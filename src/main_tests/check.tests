// What `check` reports.
import server/scenarios { CommandResult, run_command, start_command, write_file }
import ../main { stocktake, with_tool }
import ../plain { Stretch }

const failures = """
  line 2: "400683133334" mistyped: the check digits don't match
  line 3: "4006381333" malformed: too short
  line 4: "40O638133334" malformed: stray character in column 3

  """

test "check lists the failures of a file or of standard input" with scenarios {
  with_tool(() => {
    expected = CommandResult {
      exit_code: 1,
      stdout: failures,
      stderr: "5 lines: 2 good, 1 mistyped, 2 malformed\n",
    }

    expect run_command("check in") == expected
    expect run_command("check", input: stocktake) == expected
    expect run_command("check -", input: stocktake) == expected
  })
}

test "a file with no failures exits with 0" with scenarios {
  with_tool(() => {
    expect run_command("check", input: "400638133334")
      == CommandResult { stderr: "1 line: 1 good, 0 mistyped, 0 malformed\n" }
  })
}

test "a repeated label passes, and so does one of zeros" with scenarios {
  with_tool(() => {
    write_file("labels", "\u{feff}400638133334\n400638133334\n000000000000")
    expect run_command("check labels")
      == CommandResult { stderr: "3 lines: 3 good, 0 mistyped, 0 malformed\n" }
  })
}

test "a blank line is still a line, and so is a second byte-order mark" with scenarios {
  with_tool(() => {
    stderr = "1 line: 0 good, 0 mistyped, 1 malformed\n"
    expect run_command("check", input: "\u{feff}\r\n")
      == CommandResult { exit_code: 1, stdout: "line 1: \"\" malformed: too short\n", stderr }
    expect run_command("check", input: "\u{feff}\u{feff}") == CommandResult {
      exit_code: 1,
      stdout: `line 1: "\xef\xbb\xbf" malformed: stray character in column 1` + "\n",
      stderr,
    }
  })
}

test "a byte-order mark is only skipped at the start of the file" with scenarios {
  with_tool(() => {
    write_file("marked", "\u{feff}400638133334\r\n".repeat(2))
    expect run_command("check marked").stdout
      == `line 2: "\xef\xbb\xbf400638133334" malformed: stray character in column 1` + "\n"
  })
}

test "check prints what the plain check finds" (stretches: List<Stretch>, seed: Int)
    with scenarios {
  // The good labels in front take the file past the size of the first read.
  file = concat(["400638133334\n".repeat(310), plain.file_of(stretches, seed)])
  expected = plain.check(file)
  with_tool(() => {
    write_file("labels", file)
    result = run_command("check labels")
    expect result.stdout.bytes == expected.report
    expect result.exit_code == if expected.report.is_empty() { 0 } else { 1 }
  })
}

test "a reader that goes away ends check with 141" with scenarios {
  with_tool(() => {
    process = start_command("check in")
    process.close_output()
    expect process.wait_for_exit(1m) == 141
  })
}
