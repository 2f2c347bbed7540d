// spacing LENS... --object MM --magnification M --length MM
//
// Exits with 0 if it found an arrangement, 1 if it found none, 2 for a mistake in the command line
// and 3 if output was lost.
import cli
import io
import system
import ./report
import ./request { Options, Request }
import ./search

// Prints the message on standard error, with any control characters escaped, and returns the code.
fn report_error(exit_code: u8, message: Str) -> u8 {
  io.report(exit_code, "spacing: {system.unquoted_line(message)}")
}

fn report_lost_output(e: io.Error) -> u8 { report_error(3, "the output is incomplete: {e.text()}") }

// std/cli can print the help itself, but then it exits with 101 if that's lost.
fn print_help(lines: [LogLine]) -> u8 {
  io.with_stdout(add => for line in lines { add("{line}\n") }) catch e {
    return report_lost_output(e)
  }

  0
}

fn main() -> u8 {
  // The report is about the numbers that were typed.
  claim before report.write(shown, _, _) {
    any cli.read<Options>(_, _, _, _, _) returned typed { shown.is_as_typed(typed) }
  }

  // It has all that the search found for them.
  claim before report.write(shown, all, _) {
    any search.search(stock, target, beam) returned found {
      stock == shown.stock and target == shown.target and beam == shown.beam and found == all
    }
  }

  options = cli.read<Options>("spacing", prints_help: false) catch e {
    return if e.reason is :help { print_help(e.help) } else { cli.report(e) }
  }

  job = Request.of(options) catch mistake { return report_error(2, mistake.message) }
  findings = search.search(job.stock, job.target, job.beam)
  io.with_stdout(add => report.write(job, findings, add)) catch e { return report_lost_output(e) }

  if findings.offers.is_empty() { 1 } else { 0 }
}
