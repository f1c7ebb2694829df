// Helpers for the tests in main_tests/, which run the real main on a simulated machine.
import server/scenarios { CommandResult, run_command, write_file }

pub const stocktake = "400638133334\n400683133334\n4006381333\n40O638133334\n000000000000\n"

// The machine starts with that stocktake in the file `in`.
pub fn with_tool(scene: fn()) {
  scenarios.run(main, autostart: false, files: [("in", stocktake)], scene)
}

pub fn run_reconcile(list: [u8], typed: [u8], options: Str = "") -> CommandResult {
  write_file("stock", list)
  write_file("typed", typed)
  run_command("reconcile {options} stock typed")
}

pub fn refused(message: Str) -> CommandResult {
  CommandResult { exit_code: 2, stderr: "stocktake: {message}\n" }
}
