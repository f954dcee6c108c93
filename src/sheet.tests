const header = "part,inspector,reading\n"

test "columns are found by name, in any order, and others are ignored" {
  sheet = parse("\u{feff}Trial, Value ,OPERATOR,Part\r\n1, 2.50 , Ana ,\"Pin, long\"\r\n,,,\r\n")
  value = fraction.ratio(5, 2)
  expect sheet.readings
    == [Reading { line: 2, part: "Pin, long", inspector: "Ana", value, written: "2.50" }]
}

test "other columns are ignored even if they share a name" {
  expect parse("part,note,inspector,note,reading\n1,worn,Ana,new,2\n").readings.size == 1
}

test "separators in a quoted note don't change how the sheet is split" {
  (note, two_lines) = (quote(:separated), quote(:two_lines))
  text = "part,{note},,,,inspector,reading\n1,,{note},{two_lines},{note},Ana,2\n"
  expect parse(text).readings.size == 1
}

test "a decimal comma is read only between semicolons" {
  expect parse("part;inspector;reading\n1;Ana;2,5\n").readings[0].value == fraction.ratio(5, 2)
  expect parse("part\tinspector\treading\n1\tAna\t2,500\n") fails :not_a_number(2, "2,500")
}

fn semicolon_sheet(written: [Text]) -> Text {
  "part;inspector;reading\n" + written.map(value => "1;Ana;{value}\n").join("")
}

test "a point is a decimal one if any reading shows that it can't mark thousands" {
  other = each("0.998", "-0.998", ".998", "1.01", "1.0021", "1002.001", "1.2e3")
  expect parse(semicolon_sheet(["1.002", "1", other])).readings[0].value
    == fraction.ratio(1002, 1000)
}

// Writes a number of thousandths as a spreadsheet might, with or without its trailing zeros.
fn spelled(thousandths: Int, thousands_mark: Str, decimal_mark: Str, is_fixed: Bool) -> Text {
  whole = (thousandths.abs() / 1000).with_commas().replace(",", thousands_mark)
  decimals = ".{(thousandths.abs() % 1000).zero_pad(3)}"
  shown = if is_fixed { decimals } else { "0{decimals}".without_trailing_zeros()[1..] }
  "{if thousandths < 0 { "-" } else { "" }}{whole}{shown.replace(".", decimal_mark)}"
}

test "readings on both sides of 1000 get their true values, or are refused" (
  below: u16,
  above: u16,
  more: List<i8>,
) {
  (sign, unit) = (each(1, -1), each(1000, 100, 1))
  (thousands_mark, decimal_mark) = each((".", ","), (",", "."), ("'", "."), ("", ","), ("", "."))
  offsets = [-1 - Int(below) % 500, Int(above)] + more.map(offset => Int(offset))
  values = offsets.map(offset => sign * (1_000_000 + offset * unit))
  written = values.map(value => spelled(value, thousands_mark, decimal_mark, false))

  // With no point in sight, nothing tells this from a sheet with decimal commas.
  if not written.any(value => value.contains(".")) and thousands_mark == "," { return }
  sheet = parse(semicolon_sheet(written)) catch _ { return }
  expect sheet.readings.map(reading => reading.value)
    == values.map(value => fraction.ratio(value, 1000))
}

test "decimals are read between semicolons, however much they look like thousands" (
  offsets: List<i16>,
) {
  (mark, is_fixed) = (each(",", "."), each(true, false))

  // Where points drop their trailing zeros, it takes one such as 25.01 to show what they are.
  first: List<Int> = if mark == "." and not is_fixed {
    [25_012, 25_000, 25_010]
  } else {
    [25_012, 25_000]
  }

  values = first + offsets.map(offset => 25_000 + Int(offset))
  sheet = parse(semicolon_sheet(values.map(value => spelled(value, "", mark, is_fixed))))
  expect sheet.readings.map(reading => reading.value)
    == values.map(value => fraction.ratio(value, 1000))
}

// The other reading sets the range.
test "a long reading is rounded at the tenth digit of the range, with halves away from zero" {
  (written, other, counted) = each(
    ("1.234567891234", "5.4", "1.234567891"),
    ("1.234567891234", "11.3", "1.23456789"),
    ("1.234567891234", "2.2", "1.2345678912"),
    ("1.234567891234", "11.234567891234", "1.23456789"),
    ("1.234567891234", "11.234567891233", "1.234567891"),
    ("100.0000000025", "104", "100.000000003"),
    ("-100.0000000025", "-104", "-100.000000003"),
    ("100.00000000249", "104", "100.000000002"),
    ("1234567890150", "0", "1234567890150"),
    ("1234567890501", "0", "1234567891000"),
    ("-1.4210854715202004e-14", "4", "0"),
    ("1234567891234e-12", "5.4", "1.234567891"),

    // These have 12 significant digits or fewer.
    ("1.23456789123", "5.4", "1.23456789123"),
    ("+001.234567891230000", "5.4", "1.23456789123"),
    ("0.000123456789123", "5.4", "0.000123456789123"),
    ("1.42109E-14", "5.4", "1.42109e-14"),

    // The range is zero.
    ("1.234567891234", "1.2345678912340", "1.234567891234"),
  )
  mark = each(".", ",")
  sheet = parse(semicolon_sheet([written, other].map(value => "{value}".replace(".", mark))))
  expect sheet.readings[0].value == fraction.parse(counted)
  expect sheet.readings[0].written == written.replace(".", mark)
}

test "a blank reading wasn't taken, but its part and inspector belong to the study" {
  sheet = parse("{header}9,Zoe,1\n2,Ben,\n")
  expect sheet.parts == ["9", "2"]
  expect sheet.inspectors == ["Zoe", "Ben"]
  expect sheet.readings.size == 1
}

test "case tells names apart, and the way that an accent was typed doesn't" {
  sheet = parse("{header}a,Zo\u{eb},1\nA,Zoe\u{308},1\n")
  expect sheet.parts == ["a", "A"]
  expect sheet.inspectors == ["Zo\u{eb}"]
}

expect parse("") fails :no_readings
expect parse("{header}1,Ana,\n") fails :no_readings
expect parse("part,reading\n1,2\n") fails :no_column(:inspector)
expect parse("part,inspector,value,reading\n1,Ana,2,3\n") fails :two_columns(:reading)
expect parse("{header}1,Ana,2\n ,Ana,2\n") fails :no_name(3, :part)
expect parse("{header}1,,2\n") fails :no_name(2, :inspector)
expect parse("{header}1,Ana,NaN\n") fails :not_a_number(2, "NaN")
expect parse("{header}1,Ana,2,5\n") fails :not_csv(_)
expect parse("{header}1,Ana\n") fails :not_csv(_)

// Names that a careless reader would split, skip or take for one another.
table Name  | text: Str {
  digit     | "1"
  padded    | "01"
  comment   | "#1"
  heading   | "part"
  separated | "a,b;c|d\te"
  quoted    | "3\" pin"
  two_lines | "a\nb"
}

data Row { part: Name, inspector: Name, tenths: i8? }

fn quote(name: Name) -> Text { "\"{name.text.replace("\"", "\"\"")}\"" }

data OtherColumn { position: u8, heading: Name?, cell: Name? }

test "no other columns change what's read" (others: List<OtherColumn>) {
  var headings: List<Text> = ["part", "inspector", "reading"], cells: List<Text> = ["1", "Ana", "2"]
  for other in others {
    if other.heading is some(:heading | :two_lines) { continue }
    at = Int(other.position) % (headings.size + 1)
    headings.insert(at, other.heading.map(name => quote(name)) else "")
    cells.insert(at, other.cell.map(name => quote(name)) else "")
  }

  separator = each(",", ";", "\t", "|")
  expect parse("{headings.join(separator)}\n{cells.join(separator)}\n")
    == parse("{header}1,Ana,2\n")
}

test "each row with a value becomes one reading, and each name is listed once" (rows: List<Row>) {
  (separator, line_end) = (each(",", ";", "\t", "|"), each("\n", "\r\n"))
  var text = ["part", "inspector", "reading"].join(separator) + line_end
  var parts = List<Text>(), inspectors = List<Text>(), readings = List<Reading>()
  var blanks = List<(Text, Text)>()
  for row in rows {
    (part, inspector) = (row.part.text, row.inspector.text)
    parts.push_unique(part)
    inspectors.push_unique(inspector)
    written = row.tenths.map(tenths => "{tenths}e-1") else ""
    if row.tenths is some(tenths) {
      line = text.count("\n") + 1
      readings.push(Reading { line, part, inspector, value: fraction.ratio(tenths, 10), written })
    } else {
      blanks.push((part, inspector))
    }

    text.add([quote(row.part), quote(row.inspector), written].join(separator) + line_end)
  }

  if readings.is_empty() {
    expect parse(text) fails :no_readings
  } else {
    expect parse(text) == Sheet { parts, inspectors, readings, blanks }
  }
}

// A row as it's typed by hand, with a ditto mark in at most one of its cells.
data TypedRow { ditto_at: u8? }

type NoteCount = Int where 0 <= it <= 2

// The first row holds the headings.
test "whichever cells have ditto marks, every row is read or the sheet is refused" (
  rows: List<TypedRow>,
  notes_before: NoteCount,
  notes_after: NoteCount,
) {
  (separator, line_end) = (each(",", ";", "\t", "|"), each("\n", "\r\n"))
  var text = ""
  for at, row in rows {
    named: List<Text> = if at == 0 {
      ["part", "inspector", "reading"]
    } else {
      ["1", "Ana", "{at}"]
    }

    var cells = List.filled(notes_before, Text("")) + named + List.filled(notes_after, Text(""))
    if row.ditto_at is some(position) { cells[Int(position) % cells.size] = "\"" }
    text.add(cells.join(separator) + line_end)
  }

  sheet = parse(text) catch _ {
    expect rows.size < 2 or rows.any(row => row.ditto_at is not none)
    return
  }

  expect sheet.readings.map(reading => reading.written)
    == List.filled_by(rows.size - 1, at => "{at + 1}")
}

test "a note is refused just if it has a line break, and a row's worth of the sheet's separator" {
  separators_in_note = each(0..=4)
  (separator, other) = each((",", ";"), (";", ","), ("\t", "|"), ("|", "\t"))
  line_break = each("", "\n", "\r\n", "\r")
  note = "\"worn{separator.repeat(separators_in_note)}{line_break}{other.repeat(4)}\""
  rows = [
    "part,inspector,reading,note",
    "1,Ana,1,\"two\nlines\"",
    each("1,Ana,2,NOTE", "NOTE,Ana,2,"),
  ]
  text = rows.join("\n").replace(",", separator).replace("NOTE", note)
  if separators_in_note >= 3 and not line_break.is_empty() {
    expect parse(text) fails :joined_rows(4)
  } else {
    expect parse(text).readings.size == 2
  }
}

// The joined row would otherwise be skipped as blank, or be said to have too many cells.
expect parse("part\tinspector\treading\n1\tAna\t2\n\t\t\"\n\t\t\"\n") fails :joined_rows(3)
expect parse("part,inspector,reading,note\n1,Ana,1,\"\n1,Ana,2,\n\",Ana,3,\n") fails :joined_rows(2)

// Each pair of lines makes one row of seven cells, and no cell has more than two separators.
test "a ditto mark in the headings can't raise their number, and so get joined rows read" {
  expect parse(
    "part,inspector,reading,,\"\n1,Ana,\",,\n1,Ana,2,\",\n1,\",3,,\n"
  ) fails :joined_rows(1)
}

expect parse("part,inspector,reading,\"note,\nif any\n\"\n1,Ana,2,ok\n").readings.size == 1
