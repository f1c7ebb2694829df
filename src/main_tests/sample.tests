// What `sample` makes.
import server/scenarios { run_command }
import ../main { with_tool }

// Returns the start of each line of a report or a key, which has its number and what was typed.
fn lines_named(text: Str) -> List<Text> { text.lines().map(line => "{line.cut_last('"').0}") }

test "check finds just the lines in a sample's key" with scenarios {
  with_tool(() => {
    labels = run_command("sample 500 --errors 40 --seed 3").stdout
    key = run_command("sample 500 --errors 40 --seed 3 --key").stdout
    expect (labels.lines().size, key.lines().size) == (500, 40)
    expect lines_named(run_command("check", input: labels).stdout) == lines_named(key)
  })
}
