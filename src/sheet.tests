import ./fraction

const header = "part,inspector,reading\n"

test "columns are found by name, in any order, and others are ignored" {
  sheet = parse("\u{feff}Trial, Value ,OPERATOR,Part\r\n1, 2.50 , Ana ,\"Pin, long\"\r\n,,,\r\n")
  value = fraction.ratio(5, 2)
  expect sheet.readings
    == [Reading { line: 2, part: "Pin, long", inspector: "Ana", value, written: "2.50" }]
}

test "other columns are ignored even if they share a name" {
  expect parse("part,note,inspector,note,reading\n1,worn,Ana,new,2\n").readings.size == 1
}

test "separators in a quoted note don't change how the sheet is split" {
  (note, two_lines) = (quote(:separated), quote(:two_lines))
  text = "part,{note},,,,inspector,reading\n1,,{note},{two_lines},{note},Ana,2\n"
  expect parse(text).readings.size == 1
}

test "a blank reading wasn't taken, but its part and inspector belong to the study" {
  sheet = parse("{header}9,Zoe,1\n2,Ben,\n")
  expect sheet.parts == ["9", "2"]
  expect sheet.inspectors == ["Zoe", "Ben"]
  expect sheet.readings.size == 1
}

test "case tells names apart, and the way that an accent was typed doesn't" {
  sheet = parse("{header}a,Zo\u{eb},1\nA,Zoe\u{308},1\n")
  expect sheet.parts == ["a", "A"]
  expect sheet.inspectors == ["Zo\u{eb}"]
}

expect parse("") fails :no_readings
expect parse("{header}1,Ana,\n") fails :no_readings
expect parse("part,reading\n1,2\n") fails :no_column(:inspector)
expect parse("part,inspector,value,reading\n1,Ana,2,3\n") fails :two_columns(:reading)
expect parse("{header}1,Ana,2\n ,Ana,2\n") fails :no_name(3, :part)
expect parse("{header}1,,2\n") fails :no_name(2, :inspector)
expect parse("{header}1,Ana,NaN\n") fails :not_a_number(2, "NaN")
expect parse("{header}1,Ana,2,5\n") fails :not_csv(_)
expect parse("{header}1,Ana\n") fails :not_csv(_)

// Names that a careless reader would split, skip or take for one another.
table Name  | text: Str {
  digit     | "1"
  padded    | "01"
  comment   | "#1"
  heading   | "part"
  separated | "a,b;c|d\te"
  quoted    | "3\" pin"
  two_lines | "a\nb"
}

data Row { part: Name, inspector: Name, tenths: i8? }

fn quote(name: Name) -> Text { "\"{name.text.replace("\"", "\"\"")}\"" }

data OtherColumn { position: u8, heading: Name?, cell: Name? }

test "no other columns change what's read" (others: List<OtherColumn>) {
  var headings: List<Text> = ["part", "inspector", "reading"], cells: List<Text> = ["1", "Ana", "2"]
  for other in others {
    if other.heading is some(:heading | :two_lines) { continue }
    at = Int(other.position) % (headings.size + 1)
    headings.insert(at, other.heading.map(name => quote(name)) else "")
    cells.insert(at, other.cell.map(name => quote(name)) else "")
  }

  separator = each(",", ";", "\t", "|")
  expect parse("{headings.join(separator)}\n{cells.join(separator)}\n")
    == parse("{header}1,Ana,2\n")
}

test "each row with a value becomes one reading, and each name is listed once" (rows: List<Row>) {
  (separator, line_end) = (each(",", ";", "\t", "|"), each("\n", "\r\n"))
  var text = ["part", "inspector", "reading"].join(separator) + line_end
  var parts = List<Text>(), inspectors = List<Text>(), readings = List<Reading>()
  var blanks = List<(Text, Text)>()
  for row in rows {
    (part, inspector) = (row.part.text, row.inspector.text)
    parts.push_unique(part)
    inspectors.push_unique(inspector)
    written = row.tenths.map(tenths => "{tenths}e-1") else ""
    if row.tenths is some(tenths) {
      line = text.count("\n") + 1
      readings.push(Reading { line, part, inspector, value: fraction.ratio(tenths, 10), written })
    } else {
      blanks.push((part, inspector))
    }

    text.add([quote(row.part), quote(row.inspector), written].join(separator) + line_end)
  }

  if readings.is_empty() {
    expect parse(text) fails :no_readings
  } else {
    expect parse(text) == Sheet { parts, inspectors, readings, blanks }
  }
}
