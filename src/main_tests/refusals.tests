// What each command refuses to work on. A first line that can't be skipped is in headings.tests.
import server/scenarios { CommandResult, run_command, write_file }
import ../main { refused, run_reconcile, with_tool }

// The command line

test "sample refuses numbers that make no sense" with scenarios {
  with_tool(() => {
    expect run_command("sample 0") == CommandResult {}
    expect run_command("sample 3 --errors 4").stderr.contains("--errors is more than COUNT")
    for arguments in ["3 --errors 4", "3 --errors -1", "-1", "many", ""] {
      result = run_command("sample {arguments}")
      expect (result.exit_code, result.stdout) == (2, "")
    }
  })
}

test "each command takes and describes just its own heading options" with scenarios {
  with_tool(() => {
    expect run_command("check --help").stdout.contains("--heading")
    help = run_command("reconcile --help").stdout
    expect help.contains("--heading") and help.contains("--list-heading")
    for command in ["check --list-heading in", "sample 1 --heading", "sample 1 --list-heading"] {
      result = run_command(command)
      expect (result.exit_code, result.stdout) == (2, "")
    }
  })
}

// The files

test "a file that can't be read exits with 2, and has no summary" with scenarios {
  with_tool(() => {
    expect run_command("check x") == refused(`"x": no such file or folder`)
  })
}

test "reconcile needs two different files, whatever they hold" with scenarios {
  with_tool(() => {
    expect run_command("reconcile in ./in") == refused("the input is also the stock list")
    for files in ["x in", "in x", "x y"] {
      expect run_command("reconcile {files}") == refused(`"x": no such file or folder`)
    }

    for files in ["", "- in"] {
      result = run_command("reconcile {files}", input: "400638133334\n")
      expect (result.exit_code, result.stdout) == (2, "")
    }
  })
}

test "a good list can't be its own stocktake" with scenarios {
  with_tool(() => {
    write_file("stock", "400638133334\n")
    expect run_command("reconcile stock ./stock") == refused("the input is also the stock list")
  })
}

test "a missing stocktake is refused before a bad list is" with scenarios {
  with_tool(() => {
    write_file("stock", "hello\n")
    expect run_command("reconcile stock typed") == refused(`"typed": no such file or folder`)
  })
}

// An empty stocktake

test "an input with no lines is refused" with scenarios {
  nothing = each("", "\u{feff}")
  with_tool(() => {
    refusal = refused("the input is empty")
    write_file("labels", nothing)
    expect run_command("check labels", input: "400638133334\n") == refusal
    expect run_command("check", input: nothing) == refusal
    expect run_command("check -", input: nothing) == refusal
  })
}

test "a heading with nothing below it is an empty input" with scenarios {
  input = each("", "\u{feff}", "\n", "Label", "Label\r\n")
  with_tool(() => {
    expect run_command("check --heading", input: input) == refused("the input is empty")
  })
}

test "an empty stocktake is refused, and nothing is called missing" with scenarios {
  nothing = each("", "\u{feff}")
  with_tool(() => {
    expect run_reconcile("400638133334,A-12\n", nothing) == refused("the input is empty")
    expect run_command("reconcile stock", input: nothing) == refused("the input is empty")
  })
}

test "a stocktake of just a heading is empty, and nothing is called missing" with scenarios {
  typed = each("", "\n", "Label", "\u{feff}Label\r\n")
  with_tool(() => {
    expect run_reconcile("400638133334\n", typed, "--heading") == refused("the input is empty")
  })
}

// A bad stock list

test "a list is refused at its first bad line, or if it has none at all" with scenarios {
  typed = each("400638133334\nx\n", "")
  with_tool(() => {
    repeating = "400638133334,A-12\n755361038567,B-03\n400638133334,C-01\n400683133334\n"
    expect run_reconcile(repeating, typed) == refused("stock list line 3: already on line 1")
    for list in ["400638133334,A-12\n755361038568,B-03\n", "400638133334\n\n"] {
      expect run_reconcile(list, typed) == refused("stock list line 2: not a good label")
    }

    for list in ["", "\u{feff}"] {
      expect run_reconcile(list, typed) == refused("the stock list is empty")
    }
  })
}

test "a list with CR line endings is refused" with scenarios {
  with_tool(() => {
    expect run_reconcile("400638133334,A-12\r755361038567,B-03\r", "400638133334\n")
      == refused("stock list line 1: has a CR without an LF")

    place = "Warehouse North, Aisle 12, Rack 4, Shelf 3"
    write_file("stock", "999658040070\r\n400638133334,{place}\r755361038567,B-03\r")
    expect run_command("reconcile stock", input: "999658040070\n400638133334\n")
      == refused("stock list line 2: has a CR without an LF")
  })
}

test "a list's refusals count its heading as line 1" with scenarios {
  (rows, message) = each(
    (
      "400638133334,A-12\n755361038567,B-03\n400638133334,C-01\n",
      "stock list line 4: already on line 2",
    ),
    ("Label,Place\n400638133334\n", "stock list line 2: not a good label"),
    ("400638133334\nLabel,Place\n", "stock list line 3: not a good label"),
    ("", "the stock list is empty"),
  )

  with_tool(() => {
    expect run_reconcile("Label,Place\n{rows}", "400638133334\n", "--list-heading")
      == refused(message)
  })
}

test "a list of just a heading is empty" with scenarios {
  with_tool(() => {
    write_file("stock", "Label,Place\r\n")
    expect run_command("reconcile --list-heading stock", input: "400638133334\n")
      == refused("the stock list is empty")
  })
}
