// What `reconcile` reports.
import server/scenarios { CommandResult, run_command, start_command, write_file }
import ../main { run_reconcile, with_tool }

const differences = """
  line 2: "400683133334" mistyped: the check digits don't match
  line 3: "446342387940" unlisted: not on the stock list
  line 4: "755361038567" repeated: first on line 1
  line 5: "hello" malformed: stray character in column 1
  missing: "400638133334" at "A-12", maybe line 2
  missing: "999658040070"

  """

test "reconcile reports the stocktake's lines, and then what's missing" with scenarios {
  with_tool(() => {
    list = "400638133334,A-12\n755361038567,B-03\n999658040070\n"
    typed = "755361038567\n400683133334\n446342387940\n755361038567\nhello\n"
    findings = "1 found, 1 repeated, 1 unlisted, 1 mistyped, 1 malformed"
    stderr = "5 lines: {findings}; 3 listed, 2 missing\n"
    expect run_reconcile(list, typed) == CommandResult { exit_code: 1, stdout: differences, stderr }
  })
}

test "a perfect count exits with 0, from a file or standard input" with scenarios {
  with_tool(() => {
    list = "\u{feff}400638133334,A-12\r\n755361038567,\r\n999658040070"
    typed = "999658040070\r\n400638133334\n755361038567"
    findings = "3 found, 0 repeated, 0 unlisted, 0 mistyped, 0 malformed"
    expected = CommandResult { stderr: "3 lines: {findings}; 3 listed, 0 missing\n" }
    expect run_reconcile(list, typed) == expected
    expect run_command("reconcile stock", input: typed) == expected
    expect run_command("reconcile stock -", input: "\u{feff}{typed}") == expected
  })
}

test "a place is shown whole and in its own letters, but a stocktake's line isn't" with scenarios {
  with_tool(() => {
    list = """
      400638133334,Warehouse North, Aisle 12, Rack 4, Shelf 3
      755361038567,Kühlraum 2
      999658040070,Склад 4, 倉庫 📦
      446342387940,A\t"B"\\\u{1b}\u{7f}\u{85}é

      """

    stdout = """
      line 1: "400683133334" mistyped: the check digits don't match
      line 2: "K\\xc3\\xbchl" malformed: stray character in column 1
      missing: "400638133334" at "Warehouse North, Aisle 12, Rack 4, Shelf 3", maybe line 1
      missing: "755361038567" at "Kühlraum 2"
      missing: "999658040070" at "Склад 4, 倉庫 📦"
      missing: "446342387940" at "A\\x09\\x22B\\x22\\x5c\\x1b\\x7f\\xc2\\x85é"

      """

    findings = "0 found, 0 repeated, 0 unlisted, 1 mistyped, 1 malformed"
    stderr = "2 lines: {findings}; 4 listed, 4 missing\n"
    expect run_reconcile(list, "400683133334\nKühl\n")
      == CommandResult { exit_code: 1, stdout, stderr }
  })
}

test "a line is reconciled as it arrives, and a reader that goes away gives 141" with scenarios {
  with_tool(() => {
    write_file("stock", "400638133334\n")
    process = start_command("reconcile stock")
    process.type_text("000000000000\n4006")
    entry = "line 1: \"000000000000\" unlisted: not on the stock list\n"
    expect scenarios.becomes_true(1s, () => process.stdout() == entry)

    process.close_output()
    process.close_input()
    expect process.wait_for_exit(1m) == 141
    expect process.stderr() == ""
  })
}
