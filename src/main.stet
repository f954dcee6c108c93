// The command. Only this module reads or writes anything.
import cli
import io
import system
import ./analysis { analyze }
import ./report
import ./sheet
import ./study { Study }

// Divides the variation in a gauge study among parts, inspectors, their interaction and repetition.
data Options {
  file: cli.FileOrDash?,  // a CSV file with the columns part, inspector and reading
}

Options is cli.Cli { file as "FILE" }

table Outcome | exit_code: u8 {
  analyzed    | 0
  incomplete  | 1
  bad_input   | 2
  output_lost | 3
}

data Failure { outcome: Outcome, message: Text }

fn bad_input(message: Str) -> Failure { Failure { outcome: :bad_input, message } }

fn read_study(path: Path?) -> Study {
  bytes = io.reader_or_stdin(path).read_all() catch e { fail bad_input("{e}") }
  text = bytes.utf8() else fail bad_input("the input isn't UTF-8")
  Study.of(sheet.parse(text)) catch problem { fail bad_input(problem.message()) }
}

fn run(options: Options) -> Outcome {
  study = read_study(options.file?.path())
  analysis = analyze(study)
  io.with_stdout(add => add(report.write(study, analysis))) catch e {
    fail Failure { outcome: :output_lost, message: "{e}" }
  }

  if analysis is none { :incomplete } else { :analyzed }
}

fn main() -> u8 {
  options = cli.read<Options>("variation") catch e { return cli.report(e) }
  outcome = run(options) catch failure {
    return io.report(
      failure.outcome.exit_code,
      "variation: {system.unquoted_line(failure.message)}",
    )
  }

  outcome.exit_code
}
