// borrowsim [SCRIPT]
//
// Exits with 1 for a mistake in the script, with 2 for a wrong option or a script that can't be
// read, and with 3 if output was lost.
import cli
import io
import system
import ./borrower
import ./cluster { Detail }
import ./driver
import ./protocol
import ./script
import ./store

// These two functions have each message proved true of the node that sends it.
claim never uses protocol.Outbox.send except [borrower.Borrower.send, store.Store.send]

// Runs a script on a simulated cluster, and reports why each result is still held.
data Options {
  script: cli.File?,       // standard input if it's left out
  seed: Int = 0,           // picks the random faults
  show: Detail = :events,  // how much to print
}

Options is cli.Cli { script as "SCRIPT", show as "--show" }

fn report_error(exit_code: u8, message: Str) -> u8 {
  io.report(exit_code, "borrowsim: {system.unquoted_line(message)}")
}

fn main() -> u8 {
  options = cli.read<Options>("borrowsim") catch e { return cli.report(e) }
  input = io.reader_or_stdin(options.script?.path()).read_all() catch e {
    return report_error(2, "{e}")
  }

  lines = script.parse(input.utf8_lossy()) catch mistake {
    return report_error(1, "line {mistake.line_number}: {mistake.message}")
  }

  io.with_stdout(
    add => driver.run(lines, options.seed, options.show, text => add("{text}\n"))
  ) catch e {
    return report_error(3, "the output is incomplete: {e}")
  }

  0
}
