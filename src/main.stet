// The stocktake command.
import cli
import io
import system
import ./check_driver { print_check_report }
import ./file_io { InputIsOutput, Unreadable }
import ./reconciler { Headings, InputIsList, print_reconcile_report }
import ./rules
import ./sample
import ./stock
import ./stock_rules

// Finds the mistyped labels in a stocktake.
// After the command, --heading skips a stocktake's heading, and --list-heading a stock list's.
type Command =
  | check(Check)          // list the lines to read again, from FILE or standard input
  | reconcile(Reconcile)  // compare FILE or standard input with the stock list in LIST
  | sample(Sample)        // print COUNT made-up labels, with errors planted among them

data Check {
  file: cli.FileOrDash?,
  heading: Bool,  // skip the heading on the stocktake's first line
}

data Reconcile {
  list: cli.File,
  file: cli.FileOrDash?,
  heading: Bool,       // skip the heading on the stocktake's first line
  list_heading: Bool,  // skip the heading on the stock list's first line
}

data Sample {
  count: Size,
  errors: Size = 0,  // how many lines have an error
  seed: Int = 1,     // the same seed gives the same file
  key: Bool,         // list the planted errors instead of printing the labels
} where errors <= count, "--errors is more than COUNT"

Command is cli.Cli
Check is cli.Cli { file as "FILE" }
Reconcile is cli.Cli { list as "LIST", file as "FILE" }
Sample is cli.Cli { count as "COUNT" }

const exit_found_failures = 1
const exit_bad_input = 2
const exit_output_lost = 3
const exit_output_closed = 141  // What a shell shows for a program that SIGPIPE ended

// What goes to standard error. It's dropped if that's one of the files that the command reads.
type Messages { are_dropped: Bool }

fn Messages.summarize(self, summary: Str) {
  if not @are_dropped { io.print_error(summary) }
}

fn Messages.report_error(self, exit_code: u8, message: Str) -> u8 {
  if @are_dropped { return exit_code }
  io.report(exit_code, "stocktake: {system.unquoted_line(message)}")
}

fn Command.reads_standard_error(self) -> Bool {
  match self {
    :check(options) => file_io.is_standard_error(options.file?.path())
    :reconcile(options) => file_io.is_standard_error(options.list.path())
      or file_io.is_standard_error(options.file?.path())
    :sample(_) => false
  }
}

spec fn exit_code_for(file: [u8], has_heading: Bool) -> Int {
  lines = rules.below_heading(file, has_heading)
  if lines.size == 0 { return 2 }
  if lines.all(line => line.problem is none) { 0 } else { 1 }
}

spec fn is_clean(file: [u8], has_heading: Bool) -> Bool {
  lines = rules.below_heading(file, has_heading)
  lines.size >= 1 and rules.good_count(lines) == lines.size
}

fn check(options: Check, messages: Messages) -> u8 {
  claim if succeeds {
    print_check_report returned _ and every print_check_report(_, _, _) returned report {
      result == exit_code_for(report.text, report.has_heading)
    }
  }

  claim every print_check_report(_, _, _) returned report { report.has_heading == options.heading }

  // There's no summary unless the whole report was written.
  claim before io.print_error(_) { print_check_report returned _ }

  counts = print_check_report(options.file?.path(), options.heading).counts
  if counts.lines() == 0 {
    return messages.report_error(exit_bad_input, "the input is empty")
  }

  messages.summarize(counts.summary())
  if counts.good == counts.lines() { 0 } else { exit_found_failures }
}

spec fn exit_code_against(list: [List<u8>], typed: [List<u8>]) -> Int {
  if typed.size == 0 { 2 } else if stock_rules.is_perfect(list, typed) { 0 } else { 1 }
}

fn reconcile(options: Reconcile, messages: Messages) -> u8 {
  claim if succeeds {
    print_reconcile_report returned _ and every print_reconcile_report(_, _, _) returned tally {
      result == exit_code_against(tally.stock.lines, tally.typed)
    }
  }

  claim before io.print_error(_) {
    any print_reconcile_report(_, _, _) returned tally { tally.typed.size > 0 }
  }

  headings = Headings { list: options.list_heading, typed: options.heading }
  tally = print_reconcile_report(options.list.path(), options.file?.path(), headings)
  if tally.counts.lines() == 0 {
    return messages.report_error(exit_bad_input, "the input is empty")
  }

  messages.summarize(tally.summary())
  if tally.is_perfect() { 0 } else { exit_found_failures }
}

fn print_sample(options: Sample) -> u8 {
  var text = List<u8>()
  sample.each_line(options.count, options.errors, options.seed, line => {
    if not options.key {
      text.extend(line.typed)
      text.push('\n')
    } else if line.key_entry() is some(entry) {
      text.extend(entry)
    }

    if text.size >= 64 * 1024 {
      io.write_stdout(text)
      text.clear()
    }
  })

  if not text.is_empty() { io.write_stdout(text) }
  0
}

fn main() -> u8 {
  // A file that wasn't read to its end, or a report that was lost, never looks like a result.
  claim if result <= 1 { print_check_report never failed }
  claim every print_check_report(_, _, _) returned report {
    result == exit_code_for(report.text, report.has_heading)
  }

  // A script is only told to carry on if some label was checked, and every line was good.
  claim every print_check_report(_, _, _) returned report {
    result != 0 or is_clean(report.text, report.has_heading)
  }

  // With `reconcile`, that takes every listed label exactly once, and nothing else.
  claim if result <= 1 { print_reconcile_report never failed }
  claim every print_reconcile_report(_, _, _) returned tally {
    result == exit_code_against(tally.stock.lines, tally.typed)
  }

  // Once the command line is understood, nothing goes to a standard error that's one of the inputs.
  claim never uses Log except [cli.report, io.print_error, io.report]
  claim before cli.report(_) { cli.read failed _ }
  claim before io.print_error(_) { last Command.reads_standard_error returned false }
  claim before io.report(_, _) { last Command.reads_standard_error returned false }

  command = cli.read<Command>("stocktake") catch e { return cli.report(e) }
  messages = Messages { are_dropped: command.reads_standard_error() }
  match command {
    :check(options) => check(options, messages)
    :reconcile(options) => reconcile(options, messages)
    :sample(options) => print_sample(options)
  } catch failure {
    match failure {
      Unreadable(unreadable) => messages.report_error(exit_bad_input, "{unreadable.cause}")
      InputIsOutput(_) => messages.report_error(exit_bad_input, "the input is also the output")
      InputIsList(_) => messages.report_error(exit_bad_input, "the input is also the stock list")
      stock.Refusal(refusal) => messages.report_error(exit_bad_input, refusal.message())
      io.Error { reason: :closed, .. } => exit_output_closed
      io.Error(cause) =>
        messages.report_error(exit_output_lost, "the output is incomplete: {cause}")
    }
  }
}
