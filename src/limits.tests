// Bad limits and guard bands are refused. Good limits are shown as written, and leave an incomplete
// study's report alone.
import server/scenarios { read_file, run_command }
import ./fixtures { Bounds, csv_of }
import ./running { refusal, report_on, with_tool }

test "a bad limit is named, and nothing is printed or saved" with scenarios {
  (options, message) = each(
    ("--lower 25 --upper 25.0", "--lower has to be below --upper"),
    ("--lower -1 --upper -2", "--lower has to be below --upper"),
    ("--lower 24,95 --upper 26", "--lower: can't use \"24,95\" as a limit"),
    ("--lower 1 --upper inf", "--upper: can't use \"inf\" as a limit"),
    ("--upper 1e325", "--upper: can't use \"1e325\" as a limit"),
    ("--lower=", "--lower: can't use \"\" as a limit"),
  )

  with_tool(() => {
    expect run_command("in.csv --svg out.svg {options}") == refusal(message)
    expect read_file("out.svg") is none
  })
}

test "a bad guard band is named, whatever the study, and nothing is printed or saved"
    with scenarios {
  not_valid = "--guard has to be a number of zero or more, not"
  (options, message) = each(
    ("--upper 25.05 --guard -0.005", "{not_valid} \"-0.005\""),
    ("--upper 25.05 --guard -1e-324", "{not_valid} \"-1e-324\""),
    ("--lower 1 --guard 0,005", "{not_valid} \"0,005\""),
    ("--lower 1 --guard inf", "{not_valid} \"inf\""),
    ("--lower 1 --guard=", "{not_valid} \"\""),
    ("--guard 0.005", "--guard needs --lower or --upper"),
    ("--guard 0", "--guard needs --lower or --upper"),
  )

  csv = csv_of(["1 2 | 1 1", each("5 6 | 5 6", "5 5 | 5 5", "5 6 | 5")])
  with_tool(() => {
    expect run_command("--svg out.svg {options}", input: csv) == refusal(message)
    expect read_file("out.svg") is none
  })
}

expect report_on(["5 5 | 5 5", "5 5 | 5 5"], lower: " +.50", upper: "1E1")
  .ends_with("\n\nLimits: +.50 to 1E1. The gauge is too coarse to call any part.\n")

test "limits don't change an incomplete study's report" (bounds: Bounds) with scenarios {
  csv = csv_of(["10.1 10.2 | 10.1 10.3", "12.0 12.1 | ", "14.2 14.1 | 14.3 14.2"])
  with_tool(() => {
    ran = run_command(each("--lower 9 --upper 15", bounds.options()), input: csv)
    expect ran.exit_code == 1 and ran == run_command("", input: csv)
  })
}
