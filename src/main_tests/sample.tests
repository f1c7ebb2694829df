// What `sample` makes.
import server/scenarios { CommandResult, run_command }
import ../main { with_tool }

// Returns the start of each line of a report or a key, which has its number and what was typed.
fn lines_named(text: Str) -> List<Text> { text.lines().map(line => "{line.cut_last('"').0}") }

test "check finds just the lines in a sample's key" with scenarios {
  with_tool(() => {
    labels = run_command("sample 500 --errors 40 --seed 3").stdout
    key = run_command("sample 500 --errors 40 --seed 3 --key").stdout
    expect (labels.lines().size, key.lines().size) == (500, 40)
    expect lines_named(run_command("check", input: labels).stdout) == lines_named(key)
  })
}

test "a seed always gives the same sample and the same key" with scenarios {
  with_tool(() => {
    labels = """
      728998014190
      57845241161
      166271 51441
      8251600787605
      159739923641
      17235676.270
      00457350215I
      811549087593

      """

    key = """
      line 2: "57845241161" is 579845241161 with a digit dropped
      line 3: "166271 51441" is 166271051441 with a stray character
      line 4: "8251600787605" is 825160787605 with a digit doubled
      line 6: "17235676.270" is 172356763270 with a stray character
      line 7: "00457350215I" is 004573502154 with a stray character

      """

    expect run_command("sample 8 --errors 5 --seed 7") == CommandResult { stdout: labels }
    expect run_command("sample 8 --errors 5 --seed 7 --key") == CommandResult { stdout: key }
  })
}
