// A guard band takes the place of the margin in the calls, and changes no verdict.
import server/scenarios
import ./by_hand { call_by_hand, is_too_coarse, squared_margin }
import ./fixtures { Bounds, GuardWidth, Mix, csv_of, csv_of_grid }
import ./running { output_for, report_on, with_tool }

const near_the_limits: List<Text> = [
  "24.938 24.944 | 24.936 24.942",
  "24.957 24.963 | 24.962 24.956",
  "25.004 24.996 | 25.001 25.007",
  "25.044 25.049 | 25.043 25.048",
  "25.057 25.063 | 25.064 25.058",
  "25.051 25.056 | 25.052 25.055",
]

test "a guard band below the margin settles more parts" {
  text = report_on(near_the_limits, lower: "24.95", upper: "25.05", guard: "0.005")
  expect text == """
    Where the variation comes from: 6 parts, 2 inspectors, 24 readings

    Marginal: don't rely on the measuring for close calls.
    Gauge R&R takes 24.5% of the tolerance. Up to 10% is acceptable, and up to 30%
    is marginal. Measuring accounts for 0.6% of the variance (gauge R&R is 7.9% of
    the standard deviation).

    Source        Share  Std dev
    Parts         99.4%  0.05147  real differences between parts
    Inspectors     0.0%  0.00000  some read higher than others
    Interaction    0.0%  0.00000  disagreement on particular parts
    Repetition     0.6%  0.00408  noise in the gauge
    Total        100.0%  0.05163

    No inspector stands out on any particular part.

    Limits: 24.95 to 25.05. A reading can be off by 0.0122. The calls use a guard
    band of 0.005.

    Part  Average  Call
    P1    24.9400  too low
    P2    24.9595  good
    P3    25.0020  good
    P4    25.0460  in doubt
    P5    25.0605  too high
    P6    25.0535  in doubt

    """
}

test "a guard band above the margin leaves more parts in doubt" {
  text = report_on(near_the_limits, lower: "24.9", upper: "25.1", guard: "0.05")
  expect text == """
    Where the variation comes from: 6 parts, 2 inspectors, 24 readings

    Marginal: don't rely on the measuring for close calls.
    Gauge R&R takes 12.3% of the tolerance. Up to 10% is acceptable, and up to 30%
    is marginal. Measuring accounts for 0.6% of the variance (gauge R&R is 7.9% of
    the standard deviation).

    Source        Share  Std dev
    Parts         99.4%  0.05147  real differences between parts
    Inspectors     0.0%  0.00000  some read higher than others
    Interaction    0.0%  0.00000  disagreement on particular parts
    Repetition     0.6%  0.00408  noise in the gauge
    Total        100.0%  0.05163

    No inspector stands out on any particular part.

    Limits: 24.9 to 25.1. A reading can be off by 0.0122. The calls use a guard band
    of 0.05.

    Part  Average  Call
    P1    24.9400  in doubt
    P2    24.9595  good
    P3    25.0020  good
    P4    25.0460  good
    P5    25.0605  in doubt
    P6    25.0535  in doubt

    """
}

test "exactly a guard band away is a clear call, and the band is shown as written" {
  rows: List<Text> = [
    "-2.15 -2.05 | -2.12 -2.08",
    "-1.95 -1.85 | -1.92 -1.88",
    "-1.95 -1.85 | -1.92 -1.89",
    "1.85 1.95 | 1.88 1.92",
    "2.05 2.15 | 2.08 2.12",
    "2.05 2.15 | 2.08 2.11",
  ]
  text = report_on(rows, lower: "-2", upper: "2", guard: "0.10")
  expect text == """
    Where the variation comes from: 6 parts, 2 inspectors, 24 readings

    Acceptable: the measuring can tell good parts from bad.
    Gauge R&R takes 8.0% of the tolerance. Up to 10% is acceptable, and up to 30% is
    marginal. Measuring accounts for 0.1% of the variance (gauge R&R is 2.4% of the
    standard deviation).

    Source        Share  Std dev
    Parts         99.9%    2.193  real differences between parts
    Inspectors     0.0%    0.001  some read higher than others
    Interaction    0.0%    0.000  disagreement on particular parts
    Repetition     0.1%    0.053  noise in the gauge
    Total        100.0%    2.194

    No inspector stands out on any particular part.

    Limits: -2 to 2. A reading can be off by 0.160. The calls use a guard band of
    0.10.

    Part  Average  Call
    P1     -2.100  too low
    P2     -1.900  good
    P3     -1.903  in doubt
    P4      1.900  good
    P5      2.100  too high
    P6      2.098  in doubt

    """
}

test "with a guard band of zero, a part on the limit is good" {
  rows: List<Text> = [
    "10.3 10.3 | 10.3 10.3",
    "10.1 10.2 | 10.2 10.1",
    "10.4 10.5 | 10.3 10.4",
    "12.0 12.1 | 12.2 12.1",
  ]
  text = report_on(rows, lower: "10.3", guard: "0")
  expect text == """
    Where the variation comes from: 4 parts, 2 inspectors, 16 readings

    Acceptable: the measuring can tell these parts apart.
    Measuring accounts for 0.6% of the variance (gauge R&R is 7.9% of the standard
    deviation). Up to 1% of the variance is acceptable, and up to 9% is marginal.

    Source        Share  Std dev
    Parts         99.4%   0.9132  real differences between parts
    Inspectors     0.0%   0.0000  some read higher than others
    Interaction    0.2%   0.0382  disagreement on particular parts
    Repetition     0.4%   0.0612  noise in the gauge
    Total        100.0%   0.9161

    No inspector stands out on any particular part.

    Limit: at least 10.3. A reading can be off by 0.217. The calls use a guard band
    of 0.

    Part  Average  Call
    P1     10.300  good
    P2     10.150  too low
    P3     10.400  good
    P4     12.100  good

    """
}

test "a guard band never gets a part called against one of its readings" {
  rows: List<Text> = ["4.0 4.1 | 4.2 5.1", "6.0 5.9 | 5.8 4.9", "3.0 3.1 | 3.1 3.0"]
  guard = each("0", "0.5")
  expect report_on(rows, upper: "5", guard: guard)
    .ends_with("P1       4.35  in doubt\nP2       5.65  in doubt\nP3       3.05  good\n")
  expect report_on(rows, lower: "5", guard: guard)
    .ends_with("P1       4.35  in doubt\nP2       5.65  in doubt\nP3       3.05  too low\n")
}

test "a guard band is never rounded" {
  rows: List<Text> = ["-1 0 1 | -1 0 1", "9 10 11 | 9 10 11"]
  expect report_on(rows, upper: "5", guard: "5").ends_with("0.00  good\nP2      10.00  too high\n")
  expect report_on(rows, upper: "5", guard: "5.00000000000000000000000001")
    .ends_with("0.00  in doubt\nP2      10.00  in doubt\n")
}

test "a guard band is shown as written, less the spaces around it" {
  guard = each("+.50", "5E-3", "-0.0")
  expect report_on(near_the_limits, lower: "0", guard: " {guard} ").contains("band of\n{guard}.\n")
}

test "a guard band takes the margin's place in the calls, and changes nothing else but the advice" (
  mix: Mix,
  bounds: Bounds,
  guard: GuardWidth,
  wild: i8,
) with scenarios {
  var grid = mix.grid(each(10, 150))
  grid[0][0][0] += each(0, Int(wild))
  readings = grid.map(row => row.flat_map(cell => cell))

  with_tool(() => {
    plain = output_for(csv_of_grid(grid), bounds.options())
    output = output_for(csv_of_grid(grid), "{bounds.options()} --guard {guard}")
    if is_too_coarse(grid) {
      expect output == plain
      return
    }

    expect output.calls() == List.filled_by(
      grid.size,
      at => "P{at + 1} {call_by_hand(readings[at], bounds, grid, guard)}",
    )
    expect output.picture.calls() == output.calls()

    line = "{plain.section(4).join(" ")} The calls use a guard band of {guard}."
    expect output.section(4).join(" ") == line and output.picture.words().contains(line)

    expect output.exit_code == plain.exit_code and output.picture.bars() == plain.picture.bars()
    expect output.picture.flags("struggle") == plain.picture.flags("struggle")
    for at in [0, 2, 3] { expect output.section(at) == plain.section(at) }
    expect output.section(1)[1..] == plain.section(1)[1..]

    (square, scale) = squared_margin(grid)
    if plain.section(1)[0].starts_with("Unacceptable") and guard * guard * scale < square {
      expect output.headline("unacceptable")
        == "Unacceptable: fix the measuring. The guard band doesn't cover its error."
    } else {
      expect output.section(1)[0] == plain.section(1)[0]
    }

    // A call that's to be trusted is one that the margin would give too.
    if output.report.contains("trust") or output.picture.words().contains("trust") {
      expect output.calls().all(call => call.ends_with("in doubt") or plain.calls().has(call))
    }

    for at, row in plain.section(5) {
      expect output.section(5)[at].words().get(1) == row.words().get(1)
    }
  })
}

test "the headline doesn't ask for trust in calls by a guard band below the margin" {
  rows: List<Text> = [
    "4.1 4.2 4.0 | 4.1 4.0 5.1",
    "3.0 3.1 3.2 | 3.1 3.2 3.0",
    "6.4 6.5 6.6 | 6.5 6.6 6.4",
    "3.6 3.7 3.5 | 3.5 3.6 3.7",
  ]
  expect report_on(rows, lower: "2", upper: "5", guard: "0.5") == """
    Where the variation comes from: 4 parts, 2 inspectors, 24 readings

    Unacceptable: fix the measuring. The guard band doesn't cover its error.
    Gauge R&R takes 47.0% of the tolerance. Up to 10% is acceptable, and up to 30%
    is marginal. Measuring accounts for 2.4% of the variance (gauge R&R is 15.5% of
    the standard deviation).

    Source        Share  Std dev
    Parts         97.6%    1.499  real differences between parts
    Inspectors     0.0%    0.000  some read higher than others
    Interaction    0.0%    0.000  disagreement on particular parts
    Repetition     2.4%    0.235  noise in the gauge
    Total        100.0%    1.517

    Ben's repeats on part P1 scatter widely, over a range of 1.1.

    Limits: 2 to 5. A reading can be off by 0.704. The calls use a guard band of
    0.5.

    Part  Average  Call
    P1      4.250  in doubt
    P2      3.100  good
    P3      6.500  too high
    P4      3.600  good

    """

  // The margin is 0.70356, and only rounds to 0.704.
  expect report_on(rows, lower: "2", upper: "5", guard: "0.7035")
    .contains("doesn't cover its error")
  expect report_on(rows, lower: "2", upper: "5", guard: "0.7036")
    .contains("trust only the clear calls")
}

test "a guard band of exactly the margin covers the error" {
  rows: List<Text> = ["12 13 14 | 12 13 14", "17 18 19 | 17 18 19", "23 24 25 | 23 24 25"]
  expect report_on(rows, lower: "10", upper: "20", guard: "3") == """
    Where the variation comes from: 3 parts, 2 inspectors, 18 readings

    Unacceptable: fix the measuring, and trust only the clear calls.
    Gauge R&R takes 60.0% of the tolerance. Up to 10% is acceptable, and up to 30%
    is marginal. Measuring accounts for 3.2% of the variance (gauge R&R is 17.9% of
    the standard deviation).

    Source        Share  Std dev
    Parts         96.8%    5.508  real differences between parts
    Inspectors     0.0%    0.000  some read higher than others
    Interaction    0.0%    0.000  disagreement on particular parts
    Repetition     3.2%    1.000  noise in the gauge
    Total        100.0%    5.598

    No inspector stands out on any particular part.

    Limits: 10 to 20. A reading can be off by 3.00. The calls use a guard band of 3.

    Part  Average  Call
    P1      13.00  good
    P2      18.00  in doubt
    P3      24.00  too high

    """
}

test "a guard band gets no part called by a coarse gauge" {
  text = report_on(
    ["24.9 24.9 | 24.9 24.9", "25.0 25.0 | 25.0 25.0", "25.1 25.1 | 25.1 25.1"],
    lower: "24.95",
    upper: "25.05",
    guard: "0.01",
  )
  expect text == """
    Where the variation comes from: 3 parts, 2 inspectors, 12 readings

    Too coarse: the gauge's repeatability is unknown.
    The repeats are identical in 6 of 6 combinations of part and inspector, so the
    gauge's steps hide its noise. Use a finer gauge, or record more digits.

    Source        Share  Std dev
    Parts        100.0%   0.1000  real differences between parts
    Inspectors     0.0%   0.0000  some read higher than others
    Interaction    0.0%   0.0000  disagreement on particular parts
    Repetition     0.0%   0.0000  hidden by the coarse gauge
    Total        100.0%   0.1000

    No inspector stands out on any particular part.

    Limits: 24.95 to 25.05. The gauge is too coarse to call any part.

    """
}

test "a guard band isn't mentioned for an incomplete study" {
  text = report_on(
    ["10.1 10.2 | 10.1 10.3", "12.0 12.1 | 12.1", "14.2 14.1 | 14.3 14.2"],
    upper: "15",
    guard: "0.5",
  )
  expect text == """
    Where the variation comes from: 3 parts, 2 inspectors, 11 readings

    Incomplete: this study can't judge the gauge yet.
    Every inspector should measure every part 2 times. That isn't so for 1
    combination of 6.

    Part  Inspector  Readings
    P2    Ben        1 of 2    1 missing

    """
}

test "a guard band changes nothing for an incomplete study" (bounds: Bounds, guard: GuardWidth)
    with scenarios {
  csv = csv_of(["10.1 10.2 | 10.1 10.3", "12.0 12.1 | 12.1", "14.2 14.1 | 14.3 14.2"])
  limits = each("--upper 15", bounds.options())
  with_tool(() => {
    output = output_for(csv, "{limits} --guard {guard}")
    expect output.exit_code == 1 and output == output_for(csv, limits)
  })
}
