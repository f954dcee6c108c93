// Reads the CSV sheet that the readings were written down in.
import csv
import decimal
import unicode
import ./fraction { Fraction }
import ./statistics

const separators: [csv.Separator] = [',', ';', '\t', '|']

// A reading with more significant digits than this may end in float error.
const most_trusted_digits = 12

// Such a reading is rounded at the place of this significant digit of the study's range.
const last_digit_of_range = 10

pub data Reading {
  line: Size,
  part: Text,
  inspector: Text,
  value: Fraction,
  written: Text,  // The value as the sheet has it, with any trailing zeros or float error.
}

// The names are in order of first appearance, and include those on rows whose reading is blank.
pub type Sheet {
  pub readonly parts: List<Text>,
  pub readonly inspectors: List<Text>,
  pub readonly readings: List<Reading>,
  pub readonly blanks: List<(Text, Text)>,  // The part and inspector of each row with no reading.
}
  claim @parts.all_distinct(name => name) and @inspectors.all_distinct(name => name)
  claim every reading in @readings {
    @parts.has(reading.part) and @inspectors.has(reading.inspector)
  }

pub table Column | headings: [Str] {
  part           | ["part"]
  inspector      | ["inspector", "operator", "appraiser"]
  reading        | ["reading", "value", "measurement"]
}

fn Column.is_named(self, heading: Str) -> Bool {
  @headings.any(name => name == unicode.name_key(heading))
}

pub type Problem =
  | not_csv(csv.ParseError)
  | joined_rows(line: Size)
  | no_column(Column)
  | two_columns(Column)
  | no_name(line: Size, column: Column)
  | not_a_number(line: Size, written: Text)
  | unclear_mark(line: Size, written: Text)
  | no_readings

pub fn Problem.message(self) -> Text {
  match self {
    :not_csv(reason) => "{reason}"
    :joined_rows(line) => "line {line}: a quote mark may have joined rows into one cell"
    :no_column(column) => "the first row needs a column named {column.headings.join(" or ")}"
    :two_columns(column) => "more than one column is named {column.headings.join(" or ")}"
    :no_name(line, column) => "line {line}: the {column.name} is blank"
    :not_a_number(line, written) => "line {line}: can't use \"{written}\" as a reading"
    :unclear_mark(line, written) => "line {line}: \"{written}\" may have a thousands mark. Write "
      + "the readings without those, and with a comma before any decimals"
    :no_readings => "there are no readings"
  }
}

pub fn parse(text: Str) -> Sheet {
  if text.is_blank() { fail Problem.no_readings }
  separator = find_separator(text)
  sheet = read_rows(text, separator) catch csv.ParseError(reason) { fail Problem.not_csv(reason) }
  if sheet.readings.is_empty() { fail Problem.no_readings }
  if separator == ';' { check_marks(sheet.readings) }
  sheet
}

// The headings show which separator is right. If none gives them, a guess picks the error to
// report.
fn find_separator(text: Str) -> csv.Separator {
  for separator in separators {
    var reader = csv.reader(text, separator)
    _ = reader.next() catch _ { continue }
    if Column.all.all(column => reader.row.any(heading => column.is_named(heading))) {
      return separator
    }
  }

  csv.guess_separator(text)
}

fn read_rows(text: Str, separator: csv.Separator) -> Sheet {
  // A named reader would refuse a heading that's repeated, even among the columns that are ignored.
  var reader = csv.reader(text, separator)
  if not reader.next() { fail Problem.no_readings }
  headings = copy reader.row
  check_not_joined(reader, headings.size, separator)

  // Headings that have taken in part of a row would set the bar too high for that check.
  if headings.any(heading => is_between_ditto_marks(heading, separator)) {
    fail Problem.joined_rows(reader.line)
  }

  part_at = find_column(headings, :part)
  inspector_at = find_column(headings, :inspector)
  reading_at = find_column(headings, :reading)

  var parts = Set<Text>(), inspectors = Set<Text>(), readings = List<Reading>()
  var blanks = List<(Text, Text)>()
  while reader.next() {
    invariant every reading in readings {
      parts.has(reading.part) and inspectors.has(reading.inspector)
    }

    check_not_joined(reader, headings.size, separator)
    if reader.row.all(cell => cell.is_blank()) { continue }
    line = reader.line
    if reader.row.size != headings.size { fail csv.ParseError { line, kind: :wrong_cell_count } }
    part = parse_name(reader.row[part_at]) else fail Problem.no_name(line, :part)
    inspector = parse_name(reader.row[inspector_at]) else fail Problem.no_name(line, :inspector)
    parts.add(part)
    inspectors.add(inspector)

    written = unicode.trim(reader.row[reading_at])
    if written.is_empty() {
      blanks.push((part, inspector))
      continue
    }

    value = parse_value(written, separator) else fail Problem.not_a_number(line, written)
    readings.push(Reading { line, part, inspector, value, written })
  }

  round_off_float_error(edit readings)
  Sheet { parts: parts.keys(), inspectors: inspectors.keys(), readings, blanks }
}

// A lone quote mark, such as a ditto mark, opens a cell that runs on to the next one. That's valid
// CSV, and only shows in that the cell has taken in a whole row's separators.
fn check_not_joined(reader: csv.Reader, columns: Size, separator: csv.Separator) {
  for cell in reader.row {
    has_line_break = cell.has('\n') or cell.has('\r')
    if has_line_break and cell.bytes.count(byte => byte == separator) >= columns - 1 {
      fail Problem.joined_rows(reader.line)
    }
  }
}

// True if the cell has several lines, and each of its quote marks stood alone in a cell of one.
fn is_between_ditto_marks(cell: Str, separator: csv.Separator) -> Bool {
  cell.has('\n')
    and [cell[0], cell[cell.size - 1]].all(byte => byte == separator or byte is '\r' | '\n')
}

fn find_column(headings: [Text], column: Column) -> Size {
  matches = headings.map(heading => column.is_named(heading))
  if matches.count(is_match => is_match) > 1 { fail Problem.two_columns(column) }
  matches.find(true) else fail Problem.no_column(column)
}

fn parse_name(cell: Str) -> Text? {
  name = unicode.trim(cell)
  if name.is_empty() { none } else { unicode.nfc(name) }
}

// Spreadsheets separate by semicolons where people write a decimal comma. In any other file, a
// comma might mark thousands, so it's refused.
fn parse_value(written: Str, separator: csv.Separator) -> Fraction? {
  if separator == ';' { fraction.parse(written.replace(",", ".")) } else { fraction.parse(written) }
}

// Gross minus tare can give 10.299999999999999, which would pass for a different reading from 10.3.
// The range sets the place, since a reading's own size says nothing about which digits are real:
// 1.4210854715202004e-14 may be all error, and 10000000.0000123 may have none.
fn round_off_float_error(edit readings: [Reading]) {
  // Only values change, so every reading keeps its place, its names and what was written.
  claim every at, reading in readings {
    reading == Reading { ..(old readings)[at], value: reading.value }
  }

  if not readings.any(reading => reading.is_long()) { return }
  range = statistics.range(readings.map(reading => reading.value))
  if range == fraction.zero { return }
  place = fraction.power_of_ten(range.order_of_magnitude() - (last_digit_of_range - 1))
  for edit reading in readings {
    if reading.is_long() { reading.value = reading.value.div(place).round().mul(place) }
  }
}

fn Reading.is_long(self) -> Bool {
  if @written.size <= most_trusted_digits { return false }
  with_point = @written.replace(",", ".")
  number = decimal.split(with_point) else panic("a reading is a number")
  number.significant().0.size > most_trusted_digits
}

// Between semicolons, either mark is read as a decimal one, so 1.002 would be far from 998. If
// every reading has the mark, mistaking it only changes the unit. A comma is doubted only beside a
// point.
fn check_marks(readings: [Reading]) {
  points = readings.count(reading => reading.written.has('.'))
  if points == 0 or points == readings.size { return }
  for mark in [".", ","] {
    first = readings.first_where(reading => reading.written.contains(mark)) else continue
    if readings.all(it => not it.written.contains(mark) or may_mark_thousands(it.written, mark)) {
      fail Problem.unclear_mark(first.line, first.written)
    }
  }
}

fn may_mark_thousands(written: Str, mark: Str) -> Bool {
  (thousands, some(units)) =
    written.trim_prefix("-").trim_prefix("+").cut_text(mark) else return false
  1 <= thousands.size <= 3
    and not thousands.starts_with("0")
    and units.size == 3
    and units.bytes.all(byte => byte.is_digit())
}
