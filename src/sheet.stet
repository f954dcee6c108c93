// Reads the CSV sheet that the readings were written down in.
import csv
import unicode
import ./joined_rows { are_headings_joined, has_taken_in_a_row }
import ./reading { DecimalMarks, Reading, round_off_float_error }

const separators: [csv.Separator] = [',', ';', '\t', '|']

// The names are in order of first appearance, and include those on rows whose reading is blank.
pub type Sheet {
  pub readonly parts: List<Text>,
  pub readonly inspectors: List<Text>,
  pub readonly readings: List<Reading>,
  pub readonly blanks: List<(Text, Text)>,  // The part and inspector of each row with no reading.
}
  claim @parts.all_distinct(name => name) and @inspectors.all_distinct(name => name)
  claim every reading in @readings {
    @parts.has(reading.part) and @inspectors.has(reading.inspector)
  }

pub table Column | headings: [Str] {
  part           | ["part"]
  inspector      | ["inspector", "operator", "appraiser"]
  reading        | ["reading", "value", "measurement"]
}

fn Column.is_named(self, heading: Str) -> Bool {
  @headings.any(name => name == unicode.name_key(heading))
}

// How many columns the sheet has, and the positions of those that are read.
data Layout { columns: Size, part: Size, inspector: Size, reading: Size }

pub type Problem =
  | not_csv(csv.ParseError)
  | joined_rows(line: Size)
  | no_column(Column)
  | two_columns(Column)
  | no_name(line: Size, column: Column)
  | not_a_number(line: Size, written: Text)
  | unclear_mark(line: Size, written: Text)
  | no_readings

pub fn Problem.message(self) -> Text {
  match self {
    :not_csv(reason) => "{reason}"
    :joined_rows(line) => "line {line}: a quote mark may have joined rows into one cell"
    :no_column(column) => "the first row needs a column named {column.headings.join(" or ")}"
    :two_columns(column) => "more than one column is named {column.headings.join(" or ")}"
    :no_name(line, column) => "line {line}: the {column.name} is blank"
    :not_a_number(line, written) => "line {line}: can't use \"{written}\" as a reading"
    :unclear_mark(line, written) => "line {line}: \"{written}\" may have a thousands mark. Write "
      + "the readings without those, and with a comma before any decimals"
    :no_readings => "there are no readings"
  }
}

pub fn parse(text: Str) -> Sheet {
  if text.is_blank() { fail Problem.no_readings }
  separator = find_separator(text)

  // Spreadsheets separate by semicolons where people write a decimal comma. In any other file, a
  // comma might mark thousands, so it's refused.
  marks: DecimalMarks = if separator == ';' { :point_or_comma } else { :point }
  var sheet = read_rows(text, separator, marks) catch csv.ParseError(reason) {
    fail Problem.not_csv(reason)
  }

  if sheet.readings.is_empty() { fail Problem.no_readings }
  if marks.first_unclear(sheet.readings) is some(unclear) {
    fail Problem.unclear_mark(unclear.line, unclear.written)
  }

  round_off_float_error(edit sheet.readings, marks)
  sheet
}

// The headings show which separator is right. If none gives them, a guess picks the error to
// report.
fn find_separator(text: Str) -> csv.Separator {
  for separator in separators {
    var reader = csv.reader(text, separator)
    _ = reader.next() catch _ { continue }
    if Column.all.all(column => reader.row.any(heading => column.is_named(heading))) {
      return separator
    }
  }

  csv.guess_separator(text)
}

fn read_rows(text: Str, separator: csv.Separator, marks: DecimalMarks) -> Sheet {
  // A named reader would refuse a heading that's repeated, even among the columns that are ignored.
  var reader = csv.reader(text, separator)
  if not reader.next() { fail Problem.no_readings }
  if are_headings_joined(reader.row, separator) { fail Problem.joined_rows(reader.line) }
  layout = Layout.of(reader.row)

  var parts = Set<Text>(), inspectors = Set<Text>(), readings = List<Reading>()
  var blanks = List<(Text, Text)>()
  while reader.next() {
    invariant every reading in readings {
      parts.has(reading.part) and inspectors.has(reading.inspector)
    }

    line = reader.line
    if has_taken_in_a_row(reader.row, layout.columns, separator) { fail Problem.joined_rows(line) }
    if reader.row.all(cell => cell.is_blank()) { continue }
    (part, inspector, written) = layout.cells_of(reader.row, line)
    parts.add(part)
    inspectors.add(inspector)
    if written.is_empty() {
      blanks.push((part, inspector))
      continue
    }

    value = marks.parse(written) else fail Problem.not_a_number(line, written)
    readings.push(Reading { line, part, inspector, value, written })
  }

  Sheet { parts: parts.keys(), inspectors: inspectors.keys(), readings, blanks }
}

fn Layout.of(headings: [Text]) -> Layout {
  Layout {
    columns: headings.size,
    part: find_column(headings, :part),
    inspector: find_column(headings, :inspector),
    reading: find_column(headings, :reading),
  }
}

fn find_column(headings: [Text], column: Column) -> Size {
  matches = headings.map(heading => column.is_named(heading))
  if matches.count(is_match => is_match) > 1 { fail Problem.two_columns(column) }
  matches.find(true) else fail Problem.no_column(column)
}

// Returns a row's part, its inspector, and its reading as it's written.
fn Layout.cells_of(self, row: [Text], line: Size) -> (Text, Text, Str) {
  if row.size != @columns { fail csv.ParseError { line, kind: :wrong_cell_count } }
  part = parse_name(row[@part]) else fail Problem.no_name(line, :part)
  inspector = parse_name(row[@inspector]) else fail Problem.no_name(line, :inspector)
  (part, inspector, unicode.trim(row[@reading]))
}

fn parse_name(cell: Str) -> Text? {
  name = unicode.trim(cell)
  if name.is_empty() { none } else { unicode.nfc(name) }
}
