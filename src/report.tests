import ./analysis { analyze }
import ./fixtures { copied_by_ana, no_limits }
import ./limits { Limits }
import ./running { report_on }
import ./sheet

test "a complete study" {
  expect report_on(["10 11 | 11 12", "20 21 | 21 22"]) == """
    Where the variation comes from: 2 parts, 2 inspectors, 8 readings

    Marginal: don't rely on the measuring for close calls.
    Measuring accounts for 2.0% of the variance (gauge R&R is 14.0% of the standard
    deviation). Up to 1% of the variance is acceptable, and up to 9% is marginal.

    Source        Share  Std dev
    Parts         98.0%    7.071  real differences between parts
    Inspectors     1.0%    0.707  some read higher than others
    Interaction    0.0%    0.000  disagreement on particular parts
    Repetition     1.0%    0.707  noise in the gauge
    Total        100.0%    7.141

    No inspector stands out on any particular part.

    """
}

test "a name can't forge a line of the report" {
  text = fixtures.csv_of(fixtures.textbook).replace("Ben", "\"\u{1b}\nForged\"")
    + each("", "P11,Ana,1\n")
  study = Study.of(sheet.parse(text))
  printed = write(study, analyze(study, no_limits()))
  expect printed.contains("\u{fffd}\u{fffd}Forged") and not printed.contains("\nForged")
}

test "float error doesn't get a gauge that never varies praised" {
  calculated = report_on([
    "10.3 10.299999999999999  | 10.300000000000011 10.3",
    "12.1 12.099999999999994  | 12.1 12.100000000000001",
    "0 1.4210854715202004e-14 | 0 0",
  ])
  expect calculated == """
    Where the variation comes from: 3 parts, 2 inspectors, 12 readings

    Too coarse: the gauge's repeatability is unknown.
    The repeats are identical in 6 of 6 combinations of part and inspector, so the
    gauge's steps hide its noise. Use a finer gauge, or record more digits.

    Source        Share  Std dev
    Parts        100.0%    6.529  real differences between parts
    Inspectors     0.0%    0.000  some read higher than others
    Interaction    0.0%    0.000  disagreement on particular parts
    Repetition     0.0%    0.000  hidden by the coarse gauge
    Total        100.0%    6.529

    No inspector stands out on any particular part.

    """
}

test "float error gets nobody named, for itself or for a flicker of one step" {
  calculated = report_on([
    "10.3 10.299999999999999 10.3 | 10.3 10.4 10.300000000000011 | 10.3 10.3 10.3",
    "12.1 12.099999999999994 12.1 | 12.1 12.1 12.1               | 12.1 12.100000000000001 12.1",
    "14.5 14.5 14.5               | 14.499999999999998 14.5 14.5 | 14.5 14.5 14.5",
  ])
  expect calculated.contains("identical in 8 of 9")
  expect calculated.ends_with("2.102\n\nNo inspector stands out on any particular part.\n")
}

test "readings that really are long keep their digits" {
  long = report_on([
    "10000000.0000123 10000000.0000125 | 10000000.0000124 10000000.0000121",
    "10000000.0000461 10000000.0000464 | 10000000.0000465 10000000.0000463",
    "10000000.0000902 10000000.0000899 | 10000000.0000900 10000000.0000902",
  ])
  expect long == """
    Where the variation comes from: 3 parts, 2 inspectors, 12 readings

    Acceptable: the measuring can tell these parts apart.
    Measuring accounts for 0.0% of the variance (gauge R&R is 0.5% of the standard
    deviation). Up to 1% of the variance is acceptable, and up to 9% is marginal.

    Source        Share     Std dev
    Parts        100.0%  0.00003898  real differences between parts
    Inspectors     0.0%  0.00000000  some read higher than others
    Interaction    0.0%  0.00000000  disagreement on particular parts
    Repetition     0.0%  0.00000018  noise in the gauge
    Total        100.0%  0.00003898

    No inspector stands out on any particular part.

    """
}

test "an unvarying inspector's name can't forge a line of the report" {
  study = Study.of(sheet.parse(fixtures.csv_of(copied_by_ana).replace("Ana", "\"A\nForged\"")))
  expect write(study, analyze(study, no_limits()))
    .contains("\nA\u{fffd}Forged's repeats are identical")
}

test "float error doesn't put a reading outside a limit that it's on" {
  rows: List<Text> = [
    "11.3 11.4 11.2 | 11.3 11.4 10.299999999999999",
    "12.0 12.1 12.2 | 12.1 12.2 12.0",
    "11.6 11.7 11.5 | 11.5 11.6 11.7",
    "11.8 11.9 12.0 | 12.0 11.9 11.8",
  ]
  text = report_on(rows, lower: "10.3")
  expect text == """
    Where the variation comes from: 4 parts, 2 inspectors, 24 readings

    Unacceptable: fix the measuring, and trust only the clear calls.
    Measuring accounts for 25.0% of the variance (gauge R&R is 50.0% of the standard
    deviation). Up to 1% of the variance is acceptable, and up to 9% is marginal.

    Source        Share  Std dev
    Parts         75.0%   0.4062  real differences between parts
    Inspectors     0.0%   0.0000  some read higher than others
    Interaction    0.0%   0.0000  disagreement on particular parts
    Repetition    25.0%   0.2345  noise in the gauge
    Total        100.0%   0.4690

    Ben's repeats on part P1 scatter widely, over a range of 1.1.

    Limit: at least 10.3. A reading can be off by 0.704.

    Part  Average  Call
    P1     11.150  good
    P2     12.100  good
    P3     11.600  good
    P4     11.900  good

    """
}

expect report_on(["5 5 | 5 5", "5 5 | 5 5"], lower: " +.50", upper: "1E1")
  .ends_with("\n\nLimits: +.50 to 1E1. The gauge is too coarse to call any part.\n")

test "a part's name can't forge a call" {
  study = Study.of(sheet.parse(fixtures.csv_of(copied_by_ana).replace("P5", "\"5\nForged\"")))
  expect write(study, analyze(study, Limits.parse("0", none, none))).contains("\n5\u{fffd}Forged  ")
}

const near_the_limits: List<Text> = [
  "24.938 24.944 | 24.936 24.942",
  "24.957 24.963 | 24.962 24.956",
  "25.004 24.996 | 25.001 25.007",
  "25.044 25.049 | 25.043 25.048",
  "25.057 25.063 | 25.064 25.058",
  "25.051 25.056 | 25.052 25.055",
]

test "a guard band below the margin settles more parts" {
  text = report_on(near_the_limits, lower: "24.95", upper: "25.05", guard: "0.005")
  expect text == """
    Where the variation comes from: 6 parts, 2 inspectors, 24 readings

    Marginal: don't rely on the measuring for close calls.
    Gauge R&R takes 24.5% of the tolerance. Up to 10% is acceptable, and up to 30%
    is marginal. Measuring accounts for 0.6% of the variance (gauge R&R is 7.9% of
    the standard deviation).

    Source        Share  Std dev
    Parts         99.4%  0.05147  real differences between parts
    Inspectors     0.0%  0.00000  some read higher than others
    Interaction    0.0%  0.00000  disagreement on particular parts
    Repetition     0.6%  0.00408  noise in the gauge
    Total        100.0%  0.05163

    No inspector stands out on any particular part.

    Limits: 24.95 to 25.05. A reading can be off by 0.0122. The calls use a guard
    band of 0.005.

    Part  Average  Call
    P1    24.9400  too low
    P2    24.9595  good
    P3    25.0020  good
    P4    25.0460  in doubt
    P5    25.0605  too high
    P6    25.0535  in doubt

    """
}

test "a guard band above the margin leaves more parts in doubt" {
  text = report_on(near_the_limits, lower: "24.9", upper: "25.1", guard: "0.05")
  expect text == """
    Where the variation comes from: 6 parts, 2 inspectors, 24 readings

    Marginal: don't rely on the measuring for close calls.
    Gauge R&R takes 12.3% of the tolerance. Up to 10% is acceptable, and up to 30%
    is marginal. Measuring accounts for 0.6% of the variance (gauge R&R is 7.9% of
    the standard deviation).

    Source        Share  Std dev
    Parts         99.4%  0.05147  real differences between parts
    Inspectors     0.0%  0.00000  some read higher than others
    Interaction    0.0%  0.00000  disagreement on particular parts
    Repetition     0.6%  0.00408  noise in the gauge
    Total        100.0%  0.05163

    No inspector stands out on any particular part.

    Limits: 24.9 to 25.1. A reading can be off by 0.0122. The calls use a guard band
    of 0.05.

    Part  Average  Call
    P1    24.9400  in doubt
    P2    24.9595  good
    P3    25.0020  good
    P4    25.0460  good
    P5    25.0605  in doubt
    P6    25.0535  in doubt

    """
}

test "exactly a guard band away is a clear call, and the band is shown as written" {
  rows: List<Text> = [
    "-2.15 -2.05 | -2.12 -2.08",
    "-1.95 -1.85 | -1.92 -1.88",
    "-1.95 -1.85 | -1.92 -1.89",
    "1.85 1.95 | 1.88 1.92",
    "2.05 2.15 | 2.08 2.12",
    "2.05 2.15 | 2.08 2.11",
  ]
  text = report_on(rows, lower: "-2", upper: "2", guard: "0.10")
  expect text == """
    Where the variation comes from: 6 parts, 2 inspectors, 24 readings

    Acceptable: the measuring can tell good parts from bad.
    Gauge R&R takes 8.0% of the tolerance. Up to 10% is acceptable, and up to 30% is
    marginal. Measuring accounts for 0.1% of the variance (gauge R&R is 2.4% of the
    standard deviation).

    Source        Share  Std dev
    Parts         99.9%    2.193  real differences between parts
    Inspectors     0.0%    0.001  some read higher than others
    Interaction    0.0%    0.000  disagreement on particular parts
    Repetition     0.1%    0.053  noise in the gauge
    Total        100.0%    2.194

    No inspector stands out on any particular part.

    Limits: -2 to 2. A reading can be off by 0.160. The calls use a guard band of
    0.10.

    Part  Average  Call
    P1     -2.100  too low
    P2     -1.900  good
    P3     -1.903  in doubt
    P4      1.900  good
    P5      2.100  too high
    P6      2.098  in doubt

    """
}

test "with a guard band of zero, a part on the limit is good" {
  rows: List<Text> = [
    "10.3 10.3 | 10.3 10.3",
    "10.1 10.2 | 10.2 10.1",
    "10.4 10.5 | 10.3 10.4",
    "12.0 12.1 | 12.2 12.1",
  ]
  text = report_on(rows, lower: "10.3", guard: "0")
  expect text == """
    Where the variation comes from: 4 parts, 2 inspectors, 16 readings

    Acceptable: the measuring can tell these parts apart.
    Measuring accounts for 0.6% of the variance (gauge R&R is 7.9% of the standard
    deviation). Up to 1% of the variance is acceptable, and up to 9% is marginal.

    Source        Share  Std dev
    Parts         99.4%   0.9132  real differences between parts
    Inspectors     0.0%   0.0000  some read higher than others
    Interaction    0.2%   0.0382  disagreement on particular parts
    Repetition     0.4%   0.0612  noise in the gauge
    Total        100.0%   0.9161

    No inspector stands out on any particular part.

    Limit: at least 10.3. A reading can be off by 0.217. The calls use a guard band
    of 0.

    Part  Average  Call
    P1     10.300  good
    P2     10.150  too low
    P3     10.400  good
    P4     12.100  good

    """
}

test "a guard band gets no part called by a coarse gauge" {
  text = report_on(
    ["24.9 24.9 | 24.9 24.9", "25.0 25.0 | 25.0 25.0", "25.1 25.1 | 25.1 25.1"],
    lower: "24.95",
    upper: "25.05",
    guard: "0.01",
  )
  expect text == """
    Where the variation comes from: 3 parts, 2 inspectors, 12 readings

    Too coarse: the gauge's repeatability is unknown.
    The repeats are identical in 6 of 6 combinations of part and inspector, so the
    gauge's steps hide its noise. Use a finer gauge, or record more digits.

    Source        Share  Std dev
    Parts        100.0%   0.1000  real differences between parts
    Inspectors     0.0%   0.0000  some read higher than others
    Interaction    0.0%   0.0000  disagreement on particular parts
    Repetition     0.0%   0.0000  hidden by the coarse gauge
    Total        100.0%   0.1000

    No inspector stands out on any particular part.

    Limits: 24.95 to 25.05. The gauge is too coarse to call any part.

    """
}

test "a guard band isn't mentioned for an incomplete study" {
  text = report_on(
    ["10.1 10.2 | 10.1 10.3", "12.0 12.1 | 12.1", "14.2 14.1 | 14.3 14.2"],
    upper: "15",
    guard: "0.5",
  )
  expect text == """
    Where the variation comes from: 3 parts, 2 inspectors, 11 readings

    Incomplete: this study can't judge the gauge yet.
    Every inspector should measure every part 2 times. That isn't so for 1
    combination of 6.

    Part  Inspector  Readings
    P2    Ben        1 of 2    1 missing

    """
}

test "a guard band never gets a part called against one of its readings" {
  rows: List<Text> = ["4.0 4.1 | 4.2 5.1", "6.0 5.9 | 5.8 4.9", "3.0 3.1 | 3.1 3.0"]
  guard = each("0", "0.5")
  expect report_on(rows, upper: "5", guard: guard)
    .ends_with("P1       4.35  in doubt\nP2       5.65  in doubt\nP3       3.05  good\n")
  expect report_on(rows, lower: "5", guard: guard)
    .ends_with("P1       4.35  in doubt\nP2       5.65  in doubt\nP3       3.05  too low\n")
}

test "a guard band is never rounded" {
  rows: List<Text> = ["-1 0 1 | -1 0 1", "9 10 11 | 9 10 11"]
  expect report_on(rows, upper: "5", guard: "5").ends_with("0.00  good\nP2      10.00  too high\n")
  expect report_on(rows, upper: "5", guard: "5.00000000000000000000000001")
    .ends_with("0.00  in doubt\nP2      10.00  in doubt\n")
}

test "a guard band is shown as written, less the spaces around it" {
  guard = each("+.50", "5E-3", "-0.0")
  expect report_on(near_the_limits, lower: "0", guard: " {guard} ").contains("band of\n{guard}.\n")
}

test "the headline doesn't ask for trust in calls by a guard band below the margin" {
  rows: List<Text> = [
    "4.1 4.2 4.0 | 4.1 4.0 5.1",
    "3.0 3.1 3.2 | 3.1 3.2 3.0",
    "6.4 6.5 6.6 | 6.5 6.6 6.4",
    "3.6 3.7 3.5 | 3.5 3.6 3.7",
  ]
  expect report_on(rows, lower: "2", upper: "5", guard: "0.5") == """
    Where the variation comes from: 4 parts, 2 inspectors, 24 readings

    Unacceptable: fix the measuring. The guard band doesn't cover its error.
    Gauge R&R takes 47.0% of the tolerance. Up to 10% is acceptable, and up to 30%
    is marginal. Measuring accounts for 2.4% of the variance (gauge R&R is 15.5% of
    the standard deviation).

    Source        Share  Std dev
    Parts         97.6%    1.499  real differences between parts
    Inspectors     0.0%    0.000  some read higher than others
    Interaction    0.0%    0.000  disagreement on particular parts
    Repetition     2.4%    0.235  noise in the gauge
    Total        100.0%    1.517

    Ben's repeats on part P1 scatter widely, over a range of 1.1.

    Limits: 2 to 5. A reading can be off by 0.704. The calls use a guard band of
    0.5.

    Part  Average  Call
    P1      4.250  in doubt
    P2      3.100  good
    P3      6.500  too high
    P4      3.600  good

    """

  // The margin is 0.70356, and only rounds to 0.704.
  expect report_on(rows, lower: "2", upper: "5", guard: "0.7035")
    .contains("doesn't cover its error")
  expect report_on(rows, lower: "2", upper: "5", guard: "0.7036")
    .contains("trust only the clear calls")
}

test "a guard band of exactly the margin covers the error" {
  rows: List<Text> = ["12 13 14 | 12 13 14", "17 18 19 | 17 18 19", "23 24 25 | 23 24 25"]
  expect report_on(rows, lower: "10", upper: "20", guard: "3") == """
    Where the variation comes from: 3 parts, 2 inspectors, 18 readings

    Unacceptable: fix the measuring, and trust only the clear calls.
    Gauge R&R takes 60.0% of the tolerance. Up to 10% is acceptable, and up to 30%
    is marginal. Measuring accounts for 3.2% of the variance (gauge R&R is 17.9% of
    the standard deviation).

    Source        Share  Std dev
    Parts         96.8%    5.508  real differences between parts
    Inspectors     0.0%    0.000  some read higher than others
    Interaction    0.0%    0.000  disagreement on particular parts
    Repetition     3.2%    1.000  noise in the gauge
    Total        100.0%    5.598

    No inspector stands out on any particular part.

    Limits: 10 to 20. A reading can be off by 3.00. The calls use a guard band of 3.

    Part  Average  Call
    P1      13.00  good
    P2      18.00  in doubt
    P3      24.00  too high

    """
}
