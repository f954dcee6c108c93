// Decimal marks are read rightly or refused, and float error misleads nobody.
import random
import server/scenarios { run_command }
import ./fixtures { Grid, Mix, csv_of, rows_of }
import ./running { output_for, report_on, with_tool }
import ./sheet

test "a decimal comma is read only between semicolons" {
  expect sheet.parse("part;inspector;reading\n1;Ana;2,5\n").readings[0].value
    == fraction.ratio(5, 2)
  expect sheet.parse("part\tinspector\treading\n1\tAna\t2,500\n") fails :not_a_number(2, "2,500")
}

fn semicolon_sheet(written: [Text]) -> Text {
  "part;inspector;reading\n" + written.map(value => "1;Ana;{value}\n").join("")
}

test "a point is a decimal one if any reading shows that it can't mark thousands" {
  other = each("0.998", "-0.998", ".998", "1.01", "1.0021", "1002.001", "1.2e3")
  expect sheet.parse(semicolon_sheet(["1.002", "1", other])).readings[0].value
    == fraction.ratio(1002, 1000)
}

// Writes a number of thousandths as a spreadsheet might, with or without its trailing zeros.
fn spelled(thousandths: Int, thousands_mark: Str, decimal_mark: Str, is_fixed: Bool) -> Text {
  whole = (thousandths.abs() / 1000).with_commas().replace(",", thousands_mark)
  decimals = ".{(thousandths.abs() % 1000).zero_pad(3)}"
  shown = if is_fixed { decimals } else { "0{decimals}".without_trailing_zeros()[1..] }
  "{if thousandths < 0 { "-" } else { "" }}{whole}{shown.replace(".", decimal_mark)}"
}

test "readings on both sides of 1000 get their true values, or are refused" (
  below: u16,
  above: u16,
  more: List<i8>,
) {
  (sign, unit) = (each(1, -1), each(1000, 100, 1))
  (thousands_mark, decimal_mark) = each((".", ","), (",", "."), ("'", "."), ("", ","), ("", "."))
  offsets = [-1 - Int(below) % 500, Int(above)] + more.map(offset => Int(offset))
  values = offsets.map(offset => sign * (1_000_000 + offset * unit))
  written = values.map(value => spelled(value, thousands_mark, decimal_mark, false))

  // With no point in sight, nothing tells this from a sheet with decimal commas.
  if not written.any(value => value.contains(".")) and thousands_mark == "," { return }
  parsed = sheet.parse(semicolon_sheet(written)) catch _ { return }
  expect parsed.readings.map(reading => reading.value)
    == values.map(value => fraction.ratio(value, 1000))
}

test "decimals are read between semicolons, however much they look like thousands" (
  offsets: List<i16>,
) {
  (mark, is_fixed) = (each(",", "."), each(true, false))

  // Where points drop their trailing zeros, it takes one such as 25.01 to show what they are.
  first: List<Int> = if mark == "." and not is_fixed {
    [25_012, 25_000, 25_010]
  } else {
    [25_012, 25_000]
  }

  values = first + offsets.map(offset => 25_000 + Int(offset))
  parsed = sheet.parse(semicolon_sheet(values.map(value => spelled(value, "", mark, is_fixed))))
  expect parsed.readings.map(reading => reading.value)
    == values.map(value => fraction.ratio(value, 1000))
}

test "a point that marks thousands doesn't get a poor gauge praised" with scenarios {
  // Read as 1001 to 1005, the second part is too close to the first for this gauge.
  csv = csv_of(["996 999 | 995 998", "1.001 1.004 | 1.002 1.005"]).replace(",", ";")
  with_tool(() => {
    ran = run_command("", input: csv)
    expect ran.exit_code == 2 and ran.stdout == "" and ran.stderr.contains("line 6: ")
  })
}

// The other reading sets the range.
test "a long reading is rounded at the tenth digit of the range, with halves away from zero" {
  (written, other, counted) = each(
    ("1.234567891234", "5.4", "1.234567891"),
    ("1.234567891234", "11.3", "1.23456789"),
    ("1.234567891234", "2.2", "1.2345678912"),
    ("1.234567891234", "11.234567891234", "1.23456789"),
    ("1.234567891234", "11.234567891233", "1.234567891"),
    ("100.0000000025", "104", "100.000000003"),
    ("-100.0000000025", "-104", "-100.000000003"),
    ("100.00000000249", "104", "100.000000002"),
    ("1234567890150", "0", "1234567890150"),
    ("1234567890501", "0", "1234567891000"),
    ("-1.4210854715202004e-14", "4", "0"),
    ("1234567891234e-12", "5.4", "1.234567891"),

    // These have 12 significant digits or fewer.
    ("1.23456789123", "5.4", "1.23456789123"),
    ("+001.234567891230000", "5.4", "1.23456789123"),
    ("0.000123456789123", "5.4", "0.000123456789123"),
    ("1.42109E-14", "5.4", "1.42109e-14"),

    // The range is zero.
    ("1.234567891234", "1.2345678912340", "1.234567891234"),
  )
  mark = each(".", ",")
  parsed = sheet.parse(semicolon_sheet([written, other].map(value => "{value}".replace(".", mark))))
  expect parsed.readings[0].value == fraction.parse(counted)
  expect parsed.readings[0].written == written.replace(".", mark)
}

test "float error doesn't get a gauge that never varies praised" {
  calculated = report_on([
    "10.3 10.299999999999999  | 10.300000000000011 10.3",
    "12.1 12.099999999999994  | 12.1 12.100000000000001",
    "0 1.4210854715202004e-14 | 0 0",
  ])
  expect calculated == """
    Where the variation comes from: 3 parts, 2 inspectors, 12 readings

    Too coarse: the gauge's repeatability is unknown.
    The repeats are identical in 6 of 6 combinations of part and inspector, so the
    gauge's steps hide its noise. Use a finer gauge, or record more digits.

    Source        Share  Std dev
    Parts        100.0%    6.529  real differences between parts
    Inspectors     0.0%    0.000  some read higher than others
    Interaction    0.0%    0.000  disagreement on particular parts
    Repetition     0.0%    0.000  hidden by the coarse gauge
    Total        100.0%    6.529

    No inspector stands out on any particular part.

    """
}

test "float error gets nobody named, for itself or for a flicker of one step" {
  calculated = report_on([
    "10.3 10.299999999999999 10.3 | 10.3 10.4 10.300000000000011 | 10.3 10.3 10.3",
    "12.1 12.099999999999994 12.1 | 12.1 12.1 12.1               | 12.1 12.100000000000001 12.1",
    "14.5 14.5 14.5               | 14.499999999999998 14.5 14.5 | 14.5 14.5 14.5",
  ])
  expect calculated.contains("identical in 8 of 9")
  expect calculated.ends_with("2.102\n\nNo inspector stands out on any particular part.\n")
}

test "readings that really are long keep their digits" {
  long = report_on([
    "10000000.0000123 10000000.0000125 | 10000000.0000124 10000000.0000121",
    "10000000.0000461 10000000.0000464 | 10000000.0000465 10000000.0000463",
    "10000000.0000902 10000000.0000899 | 10000000.0000900 10000000.0000902",
  ])
  expect long == """
    Where the variation comes from: 3 parts, 2 inspectors, 12 readings

    Acceptable: the measuring can tell these parts apart.
    Measuring accounts for 0.0% of the variance (gauge R&R is 0.5% of the standard
    deviation). Up to 1% of the variance is acceptable, and up to 9% is marginal.

    Source        Share     Std dev
    Parts        100.0%  0.00003898  real differences between parts
    Inspectors     0.0%  0.00000000  some read higher than others
    Interaction    0.0%  0.00000000  disagreement on particular parts
    Repetition     0.0%  0.00000018  noise in the gauge
    Total        100.0%  0.00003898

    No inspector stands out on any particular part.

    """
}

test "float error doesn't put a reading outside a limit that it's on" {
  rows: List<Text> = [
    "11.3 11.4 11.2 | 11.3 11.4 10.299999999999999",
    "12.0 12.1 12.2 | 12.1 12.2 12.0",
    "11.6 11.7 11.5 | 11.5 11.6 11.7",
    "11.8 11.9 12.0 | 12.0 11.9 11.8",
  ]
  text = report_on(rows, lower: "10.3")
  expect text == """
    Where the variation comes from: 4 parts, 2 inspectors, 24 readings

    Unacceptable: fix the measuring, and trust only the clear calls.
    Measuring accounts for 25.0% of the variance (gauge R&R is 50.0% of the standard
    deviation). Up to 1% of the variance is acceptable, and up to 9% is marginal.

    Source        Share  Std dev
    Parts         75.0%   0.4062  real differences between parts
    Inspectors     0.0%   0.0000  some read higher than others
    Interaction    0.0%   0.0000  disagreement on particular parts
    Repetition    25.0%   0.2345  noise in the gauge
    Total        100.0%   0.4690

    Ben's repeats on part P1 scatter widely, over a range of 1.1.

    Limit: at least 10.3. A reading can be off by 0.704.

    Part  Average  Call
    P1     11.150  good
    P2     12.100  good
    P3     11.600  good
    P4     11.900  good

    """
}

// Weighs each reading, in tenths, in a container of its own, and takes the tare off as a script
// would.
fn net_weights(grid: Grid, seed: u64) -> Text {
  var rng = random.new(seed)
  csv_of(rows_of(grid, tenths => {
    tare = rng.below(1000)
    "{F64(tenths + tare) / 10.0 - F64(tare) / 10.0}"
  }))
}

test "calculated readings get the report and the picture that tidy ones get" (mix: Mix)
    with scenarios {
  // The coarse gauge's steps hide most of the noise.
  step = each(1, 5)
  var grid = mix.grid(100).map(row => row.map(cell => cell.map(value => value.floor_div(step))))
  grid[0] = grid[0].map(cell => cell.map(value => value + 300))  // So the range isn't just error.
  gap = each("", "P1,Zoe,\n")
  tidy = csv_of(rows_of(grid, tenths => "{tenths}e-1")) + gap
  calculated = net_weights(grid, mix.seed) + gap

  with_tool(() => {
    (expected, output) = (output_for(tidy), output_for(calculated))
    expect output.report == expected.report
    expect output.picture.without_tooltips() == expected.picture.without_tooltips()
    for dot in output.picture.elements("reading") {
      line = dot.between("(line ", ")").to_int() else panic("not a line number")
      expect calculated.lines()[line - 1].ends_with(",{dot.between(": ", " ")}")
    }
  })
}
