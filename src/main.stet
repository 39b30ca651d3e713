// The command line, the input file and the exit codes.
import cli
import io
import system
import ./parse
import ./plan
import ./report
import ./team { Mistake }
import ./worksheet

// Picks a small set of desktop setups that covers every workable pair of options, and shares them
// among testers. FILE lists the options, the forbidden combinations and the testers' machines.
data Options {
  file: cli.FileOrDash,
  tester: Text?,  // print only this tester's worksheet
  save: Bool,     // print only the lines that make FILE remember this plan
} where not save or tester is none, "--save can't be used with --tester"

Options is cli.Cli { file as "FILE", tester as "--tester NAME" }

internal type Wanted = whole_plan | worksheet(tester: Str) | saved_lines

fn Options.wanted(self) -> Wanted {
  if @tester is some(name) { :worksheet(name) } else if @save { :saved_lines } else { :whole_plan }
}

const mistake_in_file: u8 = 1
const wrong_arguments: u8 = 2  // This includes a file that can't be read.
const lost_output: u8 = 3

data UnknownTester { message: Text }

// The warnings are lines for standard error.
internal data Output { text: Text, warnings: List<Text> = [] }

// This can't reach a clock or a fresh random seed, so the same file always gives the same plan.
internal fn output_for(input: [u8], wanted: Wanted) -> Output uses nothing {
  text = input.utf8() else fail Mistake { line_number: none, message: "the file isn't UTF-8 text" }
  team = parse.read_team(text)
  saved = parse.read_saved(team, text)
  match wanted {
    :whole_plan => Output { text: report.whole_plan(team, plan.make_plan(team, saved)) }
    :saved_lines => {
      made = plan.make_plan(team, saved)
      lines = report.saved_lines(team, made.jobs)

      // With `--save >> FILE`, the first line mustn't join the file's last.
      start = if text.ends_with("\n") or lines.is_empty() { "" } else { "\n" }
      warnings = report.limit_lines(team, made) + report.dropped_lines(made)
      Output { text: start + lines, warnings }
    }
    :worksheet(name) => {
      tester = parse.find_tester(team, name) else fail UnknownTester {
        message: "there's no tester called \"{name}\", only {team.testers.join(", ")}",
      }

      Output { text: worksheet.for_tester(team, plan.make_plan(team, saved).jobs, tester) }
    }
  }
}

// Prints the message on standard error, with any control characters escaped, and returns the code.
fn report_error(exit_code: u8, message: Str) -> u8 {
  io.report(exit_code, "combos: {system.unquoted_line(message)}")
}

fn main() -> u8 {
  options = cli.read<Options>("combos") catch e { return cli.report(e) }
  input = io.reader_or_stdin(options.file.path()).read_all() catch e {
    return report_error(wrong_arguments, "{e}")
  }

  output = output_for(input, options.wanted()) catch e {
    return match e {
      Mistake(mistake) => {
        place = if mistake.line_number is some(number) { "line {number}: " } else { "" }
        report_error(mistake_in_file, "{place}{mistake.message}")
      }
      UnknownTester(unknown) => report_error(wrong_arguments, unknown.message)
    }
  }

  // These come first, so that a closed pipe can't hide them.
  for warning in output.warnings { io.print_error(warning) }

  io.with_stdout(add => add(output.text)) catch e {
    return report_error(lost_output, "the output is incomplete: {e}")
  }

  0
}
