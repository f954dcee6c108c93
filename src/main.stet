// The command. Only this module reads or writes anything.
import cli
import io
import system
import ./analysis { analyze }
import ./limits { Limits }
import ./picture
import ./report
import ./sheet
import ./study { Study }

// Enough for an SVG's closing tag, and any blank lines after it.
const picture_ending_bytes = 256

// Divides the variation in a gauge study among parts, inspectors, their interaction and repetition.
data Options {
  file: cli.FileOrDash?,  // a CSV file with the columns part, inspector and reading
  svg: cli.File?,         // save the chart in this file
  lower: Text?,           // the drawing's lower limit, to judge the gauge and the parts against
  upper: Text?,           // the drawing's upper limit
  guard: Text?,           // a guard band to call the parts by, in place of the margin
}

Options is cli.Cli {
  file as "FILE",
  svg as "--svg OUT",
  lower as "--lower L",
  upper as "--upper U",
  guard as "--guard G"
}

table Outcome | exit_code: u8 {
  analyzed    | 0
  incomplete  | 1
  bad_input   | 2
  output_lost | 3
}

data Failure { outcome: Outcome, message: Text }

fn bad_input(message: Str) -> Failure { Failure { outcome: :bad_input, message } }

fn output_lost(error: io.Error) -> Failure { Failure { outcome: :output_lost, message: "{error}" } }

fn read_study(path: Path?) -> Study {
  bytes = io.reader_or_stdin(path).read_all() catch e { fail bad_input("{e}") }
  text = bytes.utf8() else fail bad_input("the input isn't UTF-8")
  Study.of(sheet.parse(text)) catch problem { fail bad_input(problem.message()) }
}

// Standard input may be a file too, but that only shows before any of it has been read.
fn is_input(out: Path, input: Path?) -> Bool {
  if input is some(path) { return io.is_same_file(path, out) }
  io.open_stdin() is some(file)
    and io.stat(out) is some(existing)
    and existing.is_same_file(file.stat())
}

// Readings that come through a pipe may be from any file, in any form. So only an earlier picture
// is safe to replace.
fn is_safe_to_replace(out: Path) -> Bool {
  existing = io.stat(out) else return true
  if existing.kind != :file or existing.size == 0 { return true }
  file = io.open(out)
  length = min(existing.size, picture_ending_bytes)
  file.read_exact(0, 1) is some(['<'])
    and file.read_exact(existing.size - length, length) is some(ending)
    and ending.trim_end().ends_with("</svg>")
}

fn check_output(out: Path, input: Path?) {
  if is_input(out, input) { fail bad_input("--svg would overwrite the readings") }
  if not is_safe_to_replace(out) {
    fail bad_input("--svg would overwrite a file that isn't an SVG")
  }
}

fn run(options: Options) -> Outcome {
  limits = Limits.parse(options.lower, options.upper, options.guard) catch problem {
    fail bad_input(problem.message())
  }

  input = options.file?.path()
  if options.svg is some(out) {
    check_output(out.path(), input) catch io.Error(e) { fail bad_input("{e}") }
  }

  study = read_study(input)
  analysis = analyze(study, limits)
  if options.svg is some(out) {
    image = picture.draw(study, analysis)
    io.save_or_print(out.path(), add => add(image)) catch e { fail output_lost(e) }
  }

  io.with_stdout(add => add(report.write(study, analysis))) catch e { fail output_lost(e) }
  if analysis is :incomplete(_) { :incomplete } else { :analyzed }
}

fn main() -> u8 {
  options = cli.read<Options>("variation") catch e { return cli.report(e) }
  outcome = run(options) catch failure {
    return io.report(
      failure.outcome.exit_code,
      "variation: {system.unquoted_line(failure.message)}",
    )
  }

  outcome.exit_code
}
