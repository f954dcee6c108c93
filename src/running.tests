// Runs the program for the other tests, and reads back what it printed.
import server/scenarios { CommandResult, read_file, run_command }
import ./analysis { analyze }
import ./drawing { Drawing }
import ./fixtures { fine_csv, study_of }
import ./limits { Limits }
import ./main
import ./report

pub fn report_on(
  rows: [Text],
  lower: Text? = none,
  upper: Text? = none,
  guard: Text? = none,
) -> Text {
  study = study_of(rows)
  report.write(study, analyze(study, Limits.parse(lower, upper, guard)))
}

// Returns the sentences about particular parts.
pub fn findings_on(rows: [Text]) -> List<Text> {
  report_on(rows).split_text("\n\n").last()?.lines().map(line => "{line}") else []
}

// Runs the real main on a simulated machine, which has a study in in.csv.
pub fn with_tool(scene: fn()) {
  scenarios.run(main.main, autostart: false, files: [("in.csv", fine_csv)], scene)
}

pub fn refusal(message: Str) -> CommandResult {
  CommandResult { exit_code: 2, stderr: "variation: {message}\n" }
}

// All that one run gives its user.
pub data Output { exit_code: Int, report: Text, picture: Drawing }

pub fn output_for(csv: Str, options: Str = "") -> Output {
  ran = run_command("--svg out.svg {options}", input: csv)
  expect ran.stderr == ""
  source = read_file("out.svg") else panic("there's no picture")
  Output { exit_code: ran.exit_code, report: ran.stdout, picture: Drawing { source } }
}

// The report's sections are its title, its verdict, its table and who struggles.
pub fn Output.section(self, at: Size) -> List<Text> {
  text = @report.split_text("\n\n").get(at) else return []
  text.lines().map(line => line.words().list().join(" "))
}

// Returns the headline, which the picture has to have too, in the color for this tone.
pub fn Output.headline(self, tone: Str) -> Text {
  headline = @section(1)[0]
  drawn = @picture.elements("heading {tone}'").map(text => text.label())
  expect drawn == [headline]
  headline
}

// Returns each part's name and call from the report, as in "P3 too low".
pub fn Output.calls(self) -> List<Text> {
  @section(5).filter(row => row != "Part Average Call").map(row => {
    words = row.words().list()
    "{words[0]} {words[2..].join(" ")}"
  })
}

pub fn tenths_in(share: Str) -> Int {
  share.trim_suffix("%").replace(".", "").to_int() else panic("not a share")
}
