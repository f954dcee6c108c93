// These tests run the real main on a simulated machine.
import tasks
import server/scenarios { CommandResult, read_file, run_command, start_command, write_file }
import ./fixtures { csv_of }

const complete = csv_of(["10 11 | 10 11", "90.5 91 | 91 9e1"])

fn with_tool(scene: fn()) {
  scenarios.run(main, autostart: false, files: [("in.csv", complete)], scene)
}

fn refusal(message: Str) -> CommandResult {
  CommandResult { exit_code: 2, stderr: "variation: {message}\n" }
}

test "a study comes from a file or from standard input" with scenarios {
  with_tool(() => {
    from_file = run_command("in.csv")
    expect from_file.exit_code == 0 and from_file.stdout.contains("Acceptable")
    expect run_command("", input: complete) == from_file
    expect run_command("-", input: complete) == from_file
  })
}

test "an incomplete study exits with 1" with scenarios {
  with_tool(() => {
    ran = run_command("", input: "{complete}P3,Ana,\n")
    expect ran.exit_code == 1
    expect ran.stdout.ends_with(
      "P3    Ana        0 of 2    2 missing\nP3    Ben        0 of 2    2 missing\n"
    )
  })
}

test "input that can't be used exits with 2" with scenarios {
  with_tool(() => {
    expect run_command("x") == refusal("\"x\": no such file or folder")
    expect run_command("", input: "") == refusal("there are no readings")
    expect run_command("", input: "{complete}P1,Ana,n/a\n")
      == refusal("line 10: can't use \"n/a\" as a reading")
    expect run_command("", input: "a,b\n") == refusal("the first row needs a column named part")
    write_file("latin1.csv", [u8(0xe9)])
    expect run_command("latin1.csv") == refusal("the input isn't UTF-8")
  })
}

test "--svg saves the picture as well as printing the report" with scenarios {
  with_tool(() => {
    expect run_command("in.csv --svg out.svg") == run_command("in.csv")
    expect read_file("out.svg") is some(image) and image.count("<circle") == 8
  })
}

test "the picture never replaces the readings" with scenarios {
  with_tool(() => {
    expect run_command("in.csv --svg ./in.csv") == refusal("--svg would overwrite the readings")
    expect read_file("in.csv") == complete
  })
}

test "a picture that can't be saved exits with 3" with scenarios {
  with_tool(() => {
    expect run_command("in.csv --svg nowhere/out.svg").exit_code == 3
  })
}

// Changes one byte of a valid input, or truncates the input there.
test "damaged input doesn't hang or crash the program" (position: u16, new_byte: u8?) {
  var input = copy complete.bytes
  index = Int(position) % input.size
  if new_byte is some(byte) { input[index] = byte } else { input.truncate(index) }
  _ = tasks.isolated(limits: tasks.Limits { cpu: :total(1s), memory: 1 << 28 }, () => {
    study = Study.of(sheet.parse(input.utf8_lossy())) catch _ { return 0 }
    analysis = analyze(study)
    report.write(study, analysis).size + picture.draw(study, analysis).size
  })
}

test "a reader that goes away ends the tool with 141" with scenarios {
  with_tool(() => {
    process = start_command("in.csv")
    process.close_output()
    expect process.wait_for_exit(1m) == 141
  })
}
