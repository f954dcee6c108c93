import ./sheet

test "a decimal comma is read only between semicolons" {
  expect sheet.parse("part;inspector;reading\n1;Ana;2,5\n").readings[0].value
    == fraction.ratio(5, 2)
  expect sheet.parse("part\tinspector\treading\n1\tAna\t2,500\n") fails :not_a_number(2, "2,500")
}

fn semicolon_sheet(written: [Text]) -> Text {
  "part;inspector;reading\n" + written.map(value => "1;Ana;{value}\n").join("")
}

test "a point is a decimal one if any reading shows that it can't mark thousands" {
  other = each("0.998", "-0.998", ".998", "1.01", "1.0021", "1002.001", "1.2e3")
  expect sheet.parse(semicolon_sheet(["1.002", "1", other])).readings[0].value
    == fraction.ratio(1002, 1000)
}

// Writes a number of thousandths as a spreadsheet might, with or without its trailing zeros.
fn spelled(thousandths: Int, thousands_mark: Str, decimal_mark: Str, is_fixed: Bool) -> Text {
  whole = (thousandths.abs() / 1000).with_commas().replace(",", thousands_mark)
  decimals = ".{(thousandths.abs() % 1000).zero_pad(3)}"
  shown = if is_fixed { decimals } else { "0{decimals}".without_trailing_zeros()[1..] }
  "{if thousandths < 0 { "-" } else { "" }}{whole}{shown.replace(".", decimal_mark)}"
}

test "readings on both sides of 1000 get their true values, or are refused" (
  below: u16,
  above: u16,
  more: List<i8>,
) {
  (sign, unit) = (each(1, -1), each(1000, 100, 1))
  (thousands_mark, decimal_mark) = each((".", ","), (",", "."), ("'", "."), ("", ","), ("", "."))
  offsets = [-1 - Int(below) % 500, Int(above)] + more.map(offset => Int(offset))
  values = offsets.map(offset => sign * (1_000_000 + offset * unit))
  written = values.map(value => spelled(value, thousands_mark, decimal_mark, false))

  // With no point in sight, nothing tells this from a sheet with decimal commas.
  if not written.any(value => value.contains(".")) and thousands_mark == "," { return }
  parsed = sheet.parse(semicolon_sheet(written)) catch _ { return }
  expect parsed.readings.map(reading => reading.value)
    == values.map(value => fraction.ratio(value, 1000))
}

test "decimals are read between semicolons, however much they look like thousands" (
  offsets: List<i16>,
) {
  (mark, is_fixed) = (each(",", "."), each(true, false))

  // Where points drop their trailing zeros, it takes one such as 25.01 to show what they are.
  first: List<Int> = if mark == "." and not is_fixed {
    [25_012, 25_000, 25_010]
  } else {
    [25_012, 25_000]
  }

  values = first + offsets.map(offset => 25_000 + Int(offset))
  parsed = sheet.parse(semicolon_sheet(values.map(value => spelled(value, "", mark, is_fixed))))
  expect parsed.readings.map(reading => reading.value)
    == values.map(value => fraction.ratio(value, 1000))
}

// The other reading sets the range.
test "a long reading is rounded at the tenth digit of the range, with halves away from zero" {
  (written, other, counted) = each(
    ("1.234567891234", "5.4", "1.234567891"),
    ("1.234567891234", "11.3", "1.23456789"),
    ("1.234567891234", "2.2", "1.2345678912"),
    ("1.234567891234", "11.234567891234", "1.23456789"),
    ("1.234567891234", "11.234567891233", "1.234567891"),
    ("100.0000000025", "104", "100.000000003"),
    ("-100.0000000025", "-104", "-100.000000003"),
    ("100.00000000249", "104", "100.000000002"),
    ("1234567890150", "0", "1234567890150"),
    ("1234567890501", "0", "1234567891000"),
    ("-1.4210854715202004e-14", "4", "0"),
    ("1234567891234e-12", "5.4", "1.234567891"),

    // These have 12 significant digits or fewer.
    ("1.23456789123", "5.4", "1.23456789123"),
    ("+001.234567891230000", "5.4", "1.23456789123"),
    ("0.000123456789123", "5.4", "0.000123456789123"),
    ("1.42109E-14", "5.4", "1.42109e-14"),

    // The range is zero.
    ("1.234567891234", "1.2345678912340", "1.234567891234"),
  )
  mark = each(".", ",")
  parsed = sheet.parse(semicolon_sheet([written, other].map(value => "{value}".replace(".", mark))))
  expect parsed.readings[0].value == fraction.parse(counted)
  expect parsed.readings[0].written == written.replace(".", mark)
}
