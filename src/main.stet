// joinbound [--explain] [--short] [FILE]
//
// Reads the description of a join, and prints a report on how big it can get.
import cli
import io
import system
import ./analysis
import ./description
import ./report
import ./simplex

// Proves ceilings on the size of a join, from its tables' sizes, keys and limits.
data Options {
  file: cli.FileOrDash?,  // the description, or standard input if it's left out
  explain: Bool,          // show how each step's weights account for its columns
  short: Bool,            // round big ceilings up to a short form, such as 4.8 trillion
}

Options is cli.Cli { file as "FILE" }

fn report_error(exit_code: u8, message: Str) -> u8 {
  io.report(exit_code, "joinbound: {system.unquoted_line(message)}")
}

fn main() -> u8 {
  options = cli.read<Options>("joinbound") catch e { return cli.report(e) }
  input = io.reader_or_stdin(options.file?.path()).read_all() catch e {
    return report_error(2, "{e}")
  }

  described = description.parse(input) catch e {
    return report_error(1, "line {e.line}, column {e.column}: {e.message}")
  }

  found = analysis.analyze(described) catch simplex.ExponentTooLarge(_) {
    return report_error(4, "this join needs exponents above 2^31, which are too large to work out")
  }

  output = report.render(found, options.explain, if options.short { :short } else { :full })
  io.with_stdout(add => add(output)) catch e {
    return report_error(3, "the output is incomplete: {e}")
  }

  0
}
