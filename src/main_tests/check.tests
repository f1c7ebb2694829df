// What `check` reports.
import server/scenarios { CommandResult, run_command, start_command, write_file }
import ../main { stocktake, with_tool }
import ../plain { Stretch }

const failures = """
  line 2: "400683133334" mistyped: the check digits don't match
  line 3: "4006381333" malformed: too short
  line 4: "40O638133334" malformed: stray character in column 3

  """

test "check lists the failures of a file or of standard input" with scenarios {
  with_tool(() => {
    expected = CommandResult {
      exit_code: 1,
      stdout: failures,
      stderr: "5 lines: 2 good, 1 mistyped, 2 malformed\n",
    }

    expect run_command("check in") == expected
    expect run_command("check", input: stocktake) == expected
    expect run_command("check -", input: stocktake) == expected
  })
}

test "a file with no failures exits with 0" with scenarios {
  with_tool(() => {
    expect run_command("check", input: "400638133334")
      == CommandResult { stderr: "1 line: 1 good, 0 mistyped, 0 malformed\n" }
  })
}

test "a repeated label passes, and so does one of zeros" with scenarios {
  with_tool(() => {
    write_file("labels", "\u{feff}400638133334\n400638133334\n000000000000")
    expect run_command("check labels")
      == CommandResult { stderr: "3 lines: 3 good, 0 mistyped, 0 malformed\n" }
  })
}

test "a blank line is still a line, and so is a second byte-order mark" with scenarios {
  with_tool(() => {
    stderr = "1 line: 0 good, 0 mistyped, 1 malformed\n"
    expect run_command("check", input: "\u{feff}\r\n")
      == CommandResult { exit_code: 1, stdout: "line 1: \"\" malformed: too short\n", stderr }
    expect run_command("check", input: "\u{feff}\u{feff}") == CommandResult {
      exit_code: 1,
      stdout: `line 1: "\xef\xbb\xbf" malformed: stray character in column 1` + "\n",
      stderr,
    }
  })
}

test "a byte-order mark is only skipped at the start of the file" with scenarios {
  with_tool(() => {
    write_file("marked", "\u{feff}400638133334\r\n".repeat(2))
    expect run_command("check marked").stdout
      == `line 2: "\xef\xbb\xbf400638133334" malformed: stray character in column 1` + "\n"
  })
}

test "check prints what the plain check finds" (stretches: List<Stretch>, seed: Int)
    with scenarios {
  // The good labels in front take the file past the size of the first read.
  file = concat(["400638133334\n".repeat(310), plain.file_of(stretches, seed)])
  expected = plain.check(file)
  with_tool(() => {
    write_file("labels", file)
    result = run_command("check labels")
    expect result.stdout.bytes == expected.report
    expect result.exit_code == if expected.report.is_empty() { 0 } else { 1 }
  })
}

test "a reader that goes away ends check with 141" with scenarios {
  with_tool(() => {
    process = start_command("check in")
    process.close_output()
    expect process.wait_for_exit(1m) == 141
  })
}

test "check finds the failures in long runs of labels, with LF and then CR LF" with scenarios {
  good = [
    "530878613504", "599602448902", "066560085851", "028568017734", "823755418599", "328634837604",
    "954310884426",
  ]

  bad = Map.of_pairs([
    (17, "400683133334"),
    (18, "40063813333"),
    (999, "4006381333340"),
    (1000, "400683133334"),
    (1001, "40063813333O"),
  ])

  var typed = ""
  for number in 1..=1040 {
    typed.add(bad.get(number) else good[(number - 1) % good.size])
    typed.add(if number <= 500 { "\n" } else { "\r\n" })
  }

  with_tool(() => {
    stdout = """
      line 17: "400683133334" mistyped: the check digits don't match
      line 18: "40063813333" malformed: too short
      line 999: "4006381333340" malformed: too long
      line 1000: "400683133334" mistyped: the check digits don't match
      line 1001: "40063813333O" malformed: stray character in column 12

      """

    stderr = "1,040 lines: 1,035 good, 2 mistyped, 3 malformed\n"
    write_file("typed", typed)
    expect run_command("check typed") == CommandResult { exit_code: 1, stdout, stderr }
  })
}

test "check shows a line's first 32 bytes, with escapes and nothing trimmed" with scenarios {
  with_tool(() => {
    sevens = "7".repeat(32)
    input = "{sevens}\r\n{sevens}7\n4006\"38\\13\t3\n400638133334 \n400638133334\r"
    stdout = """
      line 1: "{sevens}" malformed: too long
      line 2: "{sevens}"... malformed: too long
      line 3: "4006\\x2238\\x5c13\\x093" malformed: stray character in column 5
      line 4: "400638133334 " malformed: too long
      line 5: "400638133334\\x0d" malformed: too long

      """

    stderr = "5 lines: 0 good, 0 mistyped, 5 malformed\n"
    expect run_command("check", input: input) == CommandResult { exit_code: 1, stdout, stderr }
  })
}
