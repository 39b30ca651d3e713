// The command line, the input file and the exit codes.
import cli
import io
import system
import ./parse
import ./plan
import ./report
import ./team { Mistake }

// Picks a small set of desktop setups that covers every workable pair of options, and shares them
// among testers. FILE lists the options, the forbidden combinations and the testers' machines.
data Options { file: cli.FileOrDash }

Options is cli.Cli { file as "FILE" }

const mistake_in_file: u8 = 1
const unreadable_file: u8 = 2
const lost_output: u8 = 3

fn output_for(input: [u8]) -> Text {
  text = input.utf8() else fail Mistake { line_number: none, message: "the file isn't UTF-8 text" }
  team = parse.read_team(text)
  report.whole_plan(team, plan.make_plan(team))
}

// Prints the message on standard error, with any control characters escaped, and returns the code.
fn report_error(exit_code: u8, message: Str) -> u8 {
  io.report(exit_code, "combos: {system.unquoted_line(message)}")
}

fn main() -> u8 {
  options = cli.read<Options>("combos") catch e { return cli.report(e) }
  input = io.reader_or_stdin(options.file.path()).read_all() catch e {
    return report_error(unreadable_file, "{e}")
  }

  output = output_for(input) catch mistake {
    place = if mistake.line_number is some(number) { "line {number}: " } else { "" }
    return report_error(mistake_in_file, "{place}{mistake.message}")
  }

  io.with_stdout(add => add(output)) catch e {
    return report_error(lost_output, "the output is incomplete: {e}")
  }

  0
}
