// The command's input, output and exit codes. Each other rule is tested beside its own module.
import tasks
import server/scenarios { CommandResult, read_file, run_command, start_command, write_file }
import ./fixtures { csv_of, fine_csv, no_limits }
import ./running { refusal, with_tool }

test "a study comes from a file or from standard input" with scenarios {
  with_tool(() => {
    from_file = run_command("in.csv")
    expect from_file.exit_code == 0 and from_file.stdout.contains("Acceptable")
    expect run_command("", input: fine_csv) == from_file
    expect run_command("-", input: fine_csv) == from_file
  })
}

test "input that can't be used exits with 2" with scenarios {
  with_tool(() => {
    expect run_command("x") == refusal("\"x\": no such file or folder")
    expect run_command("", input: "") == refusal("there are no readings")
    expect run_command("", input: "{fine_csv}P1,Ana,n/a\n")
      == refusal("line 10: can't use \"n/a\" as a reading")
    expect run_command("", input: "a,b\n") == refusal("the first row needs a column named part")
    write_file("latin1.csv", [u8(0xe9)])
    expect run_command("latin1.csv") == refusal("the input isn't UTF-8")
  })
}

test "--svg saves the picture as well as printing the report" with scenarios {
  with_tool(() => {
    expect run_command("in.csv --svg out.svg") == run_command("in.csv")
    expect read_file("out.svg") is some(image) and image.count("<circle") == 8
  })
}

test "a spreadsheet's export gets its report, and a dot for each reading" with scenarios {
  exported = """
    Trial;Operator;Measurement;Part
    1;Ann;10,01;1
    2;Ann;10,03;1
    1;Ben;10,04;1
    2;Ben;10,05;1
    1;Ann;10,52;2
    2;Ann;10,50;2
    1;Ben;10,53;2
    2;Ben;10,55;2
    1;Ann;9,76;3
    2;Ann;9,75;3
    1;Ben;9,77;3
    2;Ben;9,79;3

    """
  with_tool(() => {
    write_file("study.csv", exported.replace("\n", "\r\n"))
    expect run_command("study.csv --svg chart.svg") == CommandResult {
      exit_code: 0,
      stdout: """
        Where the variation comes from: 3 parts, 2 inspectors, 12 readings

        Acceptable: the measuring can tell these parts apart.
        Measuring accounts for 0.3% of the variance (gauge R&R is 5.8% of the standard
        deviation). Up to 1% of the variance is acceptable, and up to 9% is marginal.

        Source        Share  Std dev
        Parts         99.7%   0.3844  real differences between parts
        Inspectors     0.2%   0.0188  some read higher than others
        Interaction    0.0%   0.0000  disagreement on particular parts
        Repetition     0.1%   0.0122  noise in the gauge
        Total        100.0%   0.3851

        No inspector stands out on any particular part.

        """,
    }

    expect read_file("chart.svg") is some(image) and image.count("<circle") == 12
  })
}

test "the picture never replaces the readings" with scenarios {
  with_tool(() => {
    expect run_command("in.csv --svg ./in.csv") == refusal("--svg would overwrite the readings")
    expect read_file("in.csv") == fine_csv
  })
}

test "the picture doesn't replace readings that come through a pipe" with scenarios {
  with_tool(() => {
    expect run_command("--svg in.csv", input: fine_csv).exit_code == 2
    expect read_file("in.csv") == fine_csv
  })
}

// A pipe may have converted the readings on their way, so the file could hold them in any form.
test "whatever is being read, a file that isn't a picture is left as it was" (
  first: u8,
  rest: List<u8>,
) with scenarios {
  if first == '<' and rest.contains("</svg>") { return }  // This may really be a picture.
  contents = each(
    concat([fine_csv]),
    concat(["<part>,<svg>\n", fine_csv]),
    concat(["<?xml version='1.0'?>\n<Workbook>", fine_csv, "</Workbook>\n"]),
    concat([[first], rest]),
  )

  with_tool(() => {
    write_file("kept", contents)
    ran = run_command("{each("", "-", "in.csv")} --svg kept", input: fine_csv)
    expect ran.exit_code == 2 and ran.stdout == ""
    expect scenarios.read_file_bytes("kept") == contents
  })
}

test "readings with a picture after them aren't taken for a picture" with scenarios {
  with_tool(() => {
    contents = each("{fine_csv}<svg></svg>\n", "\u{0}</svg>")
    write_file("kept", contents)
    expect run_command("in.csv --svg kept").exit_code == 2 and read_file("kept") == contents
  })
}

test "an earlier picture or an empty file is replaced" with scenarios {
  with_tool(() => {
    _ = run_command("--svg earlier.svg", input: csv_of(fixtures.textbook))
    earlier = read_file("earlier.svg") else panic("there's no picture")
    write_file(
      "out.svg",
      each("", earlier, "<?xml version='1.0'?>\r\n{earlier}\r\n", "<svg></svg>"),
    )
    expect run_command("in.csv --svg out.svg").exit_code == 0
    expect read_file("out.svg") is some(image) and image.count("<circle") == 8
  })
}

test "a picture that can't be saved exits with 3" with scenarios {
  with_tool(() => {
    expect run_command("in.csv --svg nowhere/out.svg").exit_code == 3
  })
}

// Changes one byte of a valid input, or truncates the input there.
test "damaged input doesn't hang or crash the program" (position: u16, new_byte: u8?) {
  var input = copy fine_csv.bytes
  index = Int(position) % input.size
  if new_byte is some(byte) { input[index] = byte } else { input.truncate(index) }
  _ = tasks.isolated(limits: tasks.Limits { cpu: :total(1s), memory: 1 << 28 }, () => {
    study = Study.of(sheet.parse(input.utf8_lossy())) catch _ { return 0 }
    analysis = analyze(study, no_limits())
    report.write(study, analysis).size + picture.draw(study, analysis).size
  })
}

test "a reader that goes away ends the tool with 141" with scenarios {
  with_tool(() => {
    process = start_command("in.csv")
    process.close_output()
    expect process.wait_for_exit(1m) == 141
  })
}
