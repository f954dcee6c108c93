import ./analysis { analyze }
import ./fixtures { copied_by_ana, no_limits }
import ./limits { Limits }
import ./running { report_on }
import ./sheet

test "a complete study" {
  expect report_on(["10 11 | 11 12", "20 21 | 21 22"]) == """
    Where the variation comes from: 2 parts, 2 inspectors, 8 readings

    Marginal: don't rely on the measuring for close calls.
    Measuring accounts for 2.0% of the variance (gauge R&R is 14.0% of the standard
    deviation). Up to 1% of the variance is acceptable, and up to 9% is marginal.

    Source        Share  Std dev
    Parts         98.0%    7.071  real differences between parts
    Inspectors     1.0%    0.707  some read higher than others
    Interaction    0.0%    0.000  disagreement on particular parts
    Repetition     1.0%    0.707  noise in the gauge
    Total        100.0%    7.141

    No inspector stands out on any particular part.

    """
}

test "a name can't forge a line of the report" {
  text = fixtures.csv_of(fixtures.textbook).replace("Ben", "\"\u{1b}\nForged\"")
    + each("", "P11,Ana,1\n")
  study = Study.of(sheet.parse(text))
  printed = write(study, analyze(study, no_limits()))
  expect printed.contains("\u{fffd}\u{fffd}Forged") and not printed.contains("\nForged")
}

test "float error doesn't get a gauge that never varies praised" {
  calculated = report_on([
    "10.3 10.299999999999999  | 10.300000000000011 10.3",
    "12.1 12.099999999999994  | 12.1 12.100000000000001",
    "0 1.4210854715202004e-14 | 0 0",
  ])
  expect calculated == """
    Where the variation comes from: 3 parts, 2 inspectors, 12 readings

    Too coarse: the gauge's repeatability is unknown.
    The repeats are identical in 6 of 6 combinations of part and inspector, so the
    gauge's steps hide its noise. Use a finer gauge, or record more digits.

    Source        Share  Std dev
    Parts        100.0%    6.529  real differences between parts
    Inspectors     0.0%    0.000  some read higher than others
    Interaction    0.0%    0.000  disagreement on particular parts
    Repetition     0.0%    0.000  hidden by the coarse gauge
    Total        100.0%    6.529

    No inspector stands out on any particular part.

    """
}

test "float error gets nobody named, for itself or for a flicker of one step" {
  calculated = report_on([
    "10.3 10.299999999999999 10.3 | 10.3 10.4 10.300000000000011 | 10.3 10.3 10.3",
    "12.1 12.099999999999994 12.1 | 12.1 12.1 12.1               | 12.1 12.100000000000001 12.1",
    "14.5 14.5 14.5               | 14.499999999999998 14.5 14.5 | 14.5 14.5 14.5",
  ])
  expect calculated.contains("identical in 8 of 9")
  expect calculated.ends_with("2.102\n\nNo inspector stands out on any particular part.\n")
}

test "readings that really are long keep their digits" {
  long = report_on([
    "10000000.0000123 10000000.0000125 | 10000000.0000124 10000000.0000121",
    "10000000.0000461 10000000.0000464 | 10000000.0000465 10000000.0000463",
    "10000000.0000902 10000000.0000899 | 10000000.0000900 10000000.0000902",
  ])
  expect long == """
    Where the variation comes from: 3 parts, 2 inspectors, 12 readings

    Acceptable: the measuring can tell these parts apart.
    Measuring accounts for 0.0% of the variance (gauge R&R is 0.5% of the standard
    deviation). Up to 1% of the variance is acceptable, and up to 9% is marginal.

    Source        Share     Std dev
    Parts        100.0%  0.00003898  real differences between parts
    Inspectors     0.0%  0.00000000  some read higher than others
    Interaction    0.0%  0.00000000  disagreement on particular parts
    Repetition     0.0%  0.00000018  noise in the gauge
    Total        100.0%  0.00003898

    No inspector stands out on any particular part.

    """
}

test "an unvarying inspector's name can't forge a line of the report" {
  study = Study.of(sheet.parse(fixtures.csv_of(copied_by_ana).replace("Ana", "\"A\nForged\"")))
  expect write(study, analyze(study, no_limits()))
    .contains("\nA\u{fffd}Forged's repeats are identical")
}

test "float error doesn't put a reading outside a limit that it's on" {
  rows: List<Text> = [
    "11.3 11.4 11.2 | 11.3 11.4 10.299999999999999",
    "12.0 12.1 12.2 | 12.1 12.2 12.0",
    "11.6 11.7 11.5 | 11.5 11.6 11.7",
    "11.8 11.9 12.0 | 12.0 11.9 11.8",
  ]
  text = report_on(rows, lower: "10.3")
  expect text == """
    Where the variation comes from: 4 parts, 2 inspectors, 24 readings

    Unacceptable: fix the measuring, and trust only the clear calls.
    Measuring accounts for 25.0% of the variance (gauge R&R is 50.0% of the standard
    deviation). Up to 1% of the variance is acceptable, and up to 9% is marginal.

    Source        Share  Std dev
    Parts         75.0%   0.4062  real differences between parts
    Inspectors     0.0%   0.0000  some read higher than others
    Interaction    0.0%   0.0000  disagreement on particular parts
    Repetition    25.0%   0.2345  noise in the gauge
    Total        100.0%   0.4690

    Ben's repeats on part P1 scatter widely, over a range of 1.1.

    Limit: at least 10.3. A reading can be off by 0.704.

    Part  Average  Call
    P1     11.150  good
    P2     12.100  good
    P3     11.600  good
    P4     11.900  good

    """
}

test "a part's name can't forge a call" {
  study = Study.of(sheet.parse(fixtures.csv_of(copied_by_ana).replace("P5", "\"5\nForged\"")))
  expect write(study, analyze(study, Limits.parse("0", none, none))).contains("\n5\u{fffd}Forged  ")
}
