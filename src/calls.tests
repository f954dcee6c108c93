// Each part gets the call that its readings and the margin call for.
import server/scenarios
import ./by_hand { call_by_hand, is_too_coarse, squared_margin }
import ./fixtures {
  Bounds, GuardWidth, Mix, Width, csv_of, csv_of_grid, options_for, rows_of, shuffled,
}
import ./running { output_for, report_on, with_tool }

test "exactly 30% is marginal, and exactly a margin away is a clear call" {
  rows: List<Text> = [
    "102 103 104 | 104 103 102",
    "122 123 124 | 123 124 122",
    "117 118 119 | 118 117 119",
    "96 97 98 | 97 96 98",
    "97 98 99 | 99 98 97",
  ]
  text = report_on(rows, lower: "100", upper: "120")
  expect text == """
    Where the variation comes from: 5 parts, 2 inspectors, 30 readings

    Marginal: don't rely on the measuring for close calls.
    Gauge R&R takes 30.0% of the tolerance. Up to 10% is acceptable, and up to 30%
    is marginal. Measuring accounts for 0.7% of the variance (gauge R&R is 8.3% of
    the standard deviation).

    Source        Share  Std dev
    Parts         99.3%    11.95  real differences between parts
    Inspectors     0.0%     0.00  some read higher than others
    Interaction    0.0%     0.00  disagreement on particular parts
    Repetition     0.7%     1.00  noise in the gauge
    Total        100.0%    11.99

    No inspector stands out on any particular part.

    Limits: 100 to 120. A reading can be off by 3.00.

    Part  Average  Call
    P1     103.00  good
    P2     123.00  too high
    P3     118.00  in doubt
    P4      97.00  too low
    P5      98.00  in doubt

    """
}

test "one reading over the limit puts a part in doubt" {
  rows: List<Text> = [
    "4.1 4.2 4.0 | 4.1 4.0 5.1",
    "3.0 3.1 3.2 | 3.1 3.2 3.0",
    "6.4 6.5 6.6 | 6.5 6.6 6.4",
    "3.6 3.7 3.5 | 3.5 3.6 3.7",
  ]
  text = report_on(rows, upper: "5")
  expect text == """
    Where the variation comes from: 4 parts, 2 inspectors, 24 readings

    Marginal: don't rely on the measuring for close calls.
    Measuring accounts for 2.4% of the variance (gauge R&R is 15.5% of the standard
    deviation). Up to 1% of the variance is acceptable, and up to 9% is marginal.

    Source        Share  Std dev
    Parts         97.6%    1.499  real differences between parts
    Inspectors     0.0%    0.000  some read higher than others
    Interaction    0.0%    0.000  disagreement on particular parts
    Repetition     2.4%    0.235  noise in the gauge
    Total        100.0%    1.517

    Ben's repeats on part P1 scatter widely, over a range of 1.1.

    Limit: at most 5. A reading can be off by 0.704.

    Part  Average  Call
    P1      4.250  in doubt
    P2      3.100  good
    P3      6.500  too high
    P4      3.600  good

    """
}

test "a reading on a limit is within it, however far off the average is" {
  var rows: List<Text> = List.filled(20, "0 1 | 0 1")
  rows.push("100 150 | 150 150")
  expect report_on(rows, upper: "100").ends_with("137.5  in doubt\n")
  expect report_on(rows, upper: "99.9").ends_with("137.5  too high\n")
  expect report_on(rows, lower: "100").ends_with("137.5  good\n")
  expect report_on(rows, lower: "100.1").ends_with("137.5  in doubt\n")
}

test "parts are called before the average and the margin are rounded" {
  // The margin is 3, and the averages are 0.005 and -10.005.
  rows: List<Text> = [
    "-0.995 0.005 1.005 | -0.995 0.005 1.005",
    "-11.005 -10.005 -9.005 | -11.005 -10.005 -9.005",
  ]
  expect report_on(rows, lower: "-7.005", upper: "3.005")
    .ends_with("P1       0.01  good\nP2     -10.01  too low\n")
  expect report_on(
    rows,
    lower: "-7.00500000000000000000000001",
    upper: "3.00499999999999999999999999",
  ).ends_with("P1       0.01  in doubt\nP2     -10.01  in doubt\n")
}

test "a coarse gauge calls no part" {
  rows: List<Text> = [
    "10 10 | 10 10",
    "20 20 | 20 21",
    "30 30 | 30 30",
  ]
  text = report_on(rows, lower: "18", upper: "22")
  expect text == """
    Where the variation comes from: 3 parts, 2 inspectors, 12 readings

    Too coarse: the gauge's repeatability is unknown.
    The repeats are identical in 5 of 6 combinations of part and inspector, so the
    gauge's steps hide its noise. Use a finer gauge, or record more digits. The
    measuring error that does show is already unacceptable.

    Source        Share  Std dev
    Parts         99.9%    10.00  real differences between parts
    Inspectors     0.0%     0.00  some read higher than others
    Interaction    0.0%     0.00  disagreement on particular parts
    Repetition     0.1%     0.29  hidden by the coarse gauge
    Total        100.0%    10.00

    No inspector stands out on any particular part.

    Limits: 18 to 22. The gauge is too coarse to call any part.

    """
}

test "each part gets the call that its readings call for, unless the gauge is too coarse" (
  mix: Mix,
  bounds: Bounds,
  wild: i8,
) with scenarios {
  var grid = mix.grid(each(10, 150))
  grid[0][0][0] += each(0, Int(wild))
  (square, scale) = squared_margin(grid)
  readings = grid.map(row => row.flat_map(cell => cell))

  with_tool(() => {
    output = output_for(csv_of_grid(grid), bounds.options())
    line = output.section(if output.report.contains("Share") { 4 } else { 3 }).join(" ")
    expect output.picture.words().contains(line) and output.picture.calls() == output.calls()
    expect output.picture.elements("key").is_empty()
      == output.picture.elements("margin'").is_empty()
    if is_too_coarse(grid) {
      expect output.picture.elements("margin'").is_empty()
      expect output.report.ends_with(". The gauge is too coarse to call any part.\n")
      expect line.starts_with("Limit") and not output.report.contains("Call")
      return
    }

    expect output.calls()
      == List.filled_by(grid.size, at => "P{at + 1} {call_by_hand(readings[at], bounds, grid)}")

    margin = line.cut_last(' ').1?.trim_suffix(".") else panic("there's no margin")
    places = margin.cut('.').1?.size else 0
    half_unit = 0.5000001 / 10.0.powi(places)
    expect margin.to_float() is some(shown)
      and (shown - (F64(square) / F64(scale)).sqrt()).abs() < half_unit
    for at, values in readings {
      expect output.section(5)[at + 1].words().get(1) is some(average)
        and (average.cut('.').1?.size else 0) == places
        and average.to_float() is some(shown)
        and (shown - F64(values.sum()) / F64(values.size)).abs() < half_unit
    }
  })
}

test "moving readings and limits to another unit or zero point changes no call or verdict" (
  mix: Mix,
  bounds: Bounds,
  guard: GuardWidth,
  factor: Width,
  zero_point: i32,
  exponent: i8,
) with scenarios {
  grid = mix.grid(each(10, 150))
  (band, moved_band) = each(("", ""), ("--guard {guard}", "--guard {guard * factor}e{exponent}"))
  moved = csv_of(rows_of(grid, value => "{value * factor + zero_point}e{exponent}"))
  options = options_for(
    bounds.lower().map(limit => "{limit * factor + zero_point}e{exponent}"),
    bounds.upper().map(limit => "{limit * factor + zero_point}e{exponent}"),
  )

  with_tool(() => {
    before = output_for(csv_of_grid(grid), "{bounds.options()} {band}")
    after = output_for(shuffled(moved, mix.seed), "{options} {moved_band}")
    expect after.section(1) == before.section(1)
      and after.calls().sorted() == before.calls().sorted()
  })
}
