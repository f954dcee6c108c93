// The report's layout, which no name can upset. Each rule that it shows is tested beside its
// module.
import ./analysis { analyze }
import ./fixtures { copied_by_ana, no_limits }
import ./limits { Limits }
import ./running { report_on }
import ./sheet

test "a complete study" {
  expect report_on(["10 11 | 11 12", "20 21 | 21 22"]) == """
    Where the variation comes from: 2 parts, 2 inspectors, 8 readings

    Marginal: don't rely on the measuring for close calls.
    Measuring accounts for 2.0% of the variance (gauge R&R is 14.0% of the standard
    deviation). Up to 1% of the variance is acceptable, and up to 9% is marginal.

    Source        Share  Std dev
    Parts         98.0%    7.071  real differences between parts
    Inspectors     1.0%    0.707  some read higher than others
    Interaction    0.0%    0.000  disagreement on particular parts
    Repetition     1.0%    0.707  noise in the gauge
    Total        100.0%    7.141

    No inspector stands out on any particular part.

    """
}

test "a name can't forge a line of the report" {
  text = fixtures.csv_of(fixtures.textbook).replace("Ben", "\"\u{1b}\nForged\"")
    + each("", "P11,Ana,1\n")
  study = Study.of(sheet.parse(text))
  printed = write(study, analyze(study, no_limits()))
  expect printed.contains("\u{fffd}\u{fffd}Forged") and not printed.contains("\nForged")
}

test "an unvarying inspector's name can't forge a line of the report" {
  study = Study.of(sheet.parse(fixtures.csv_of(copied_by_ana).replace("Ana", "\"A\nForged\"")))
  expect write(study, analyze(study, no_limits()))
    .contains("\nA\u{fffd}Forged's repeats are identical")
}

test "a part's name can't forge a call" {
  study = Study.of(sheet.parse(fixtures.csv_of(copied_by_ana).replace("P5", "\"5\nForged\"")))
  expect write(study, analyze(study, Limits.parse("0", none, none))).contains("\n5\u{fffd}Forged  ")
}
