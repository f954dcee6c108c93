// Understands the numbers in a sheet: their decimal marks, and any float error at their ends.
import decimal
import ./fraction { Fraction }
import ./statistics

// A reading with more significant digits than this may end in float error.
const most_trusted_digits = 12

// Such a reading is rounded at the place of this significant digit of the study's range.
const last_digit_of_range = 10

pub data Reading {
  line: Size,
  part: Text,
  inspector: Text,
  value: Fraction,
  written: Text,  // The value as the sheet has it, with any trailing zeros or float error.
}

// What a sheet's readings may have before their decimals.
pub type DecimalMarks = point | point_or_comma

fn DecimalMarks.with_point(self, written: Str) -> Text {
  match self {
    :point => written
    :point_or_comma => written.replace(",", ".")
  }
}

pub fn DecimalMarks.parse(self, written: Str) -> Fraction? { fraction.parse(@with_point(written)) }

// Returns the first reading whose mark may stand for thousands. Where either mark is read as a
// decimal one, 1.002 would be far from 998. If every reading has the mark, mistaking it only
// changes the unit. A comma is doubted only beside a point.
pub fn DecimalMarks.first_unclear(self, readings: [Reading]) -> read Reading? {
  if self == :point { return none }
  points = readings.count(reading => reading.written.has('.'))
  if points == 0 or points == readings.size { return none }
  for mark in [".", ","] {
    first = readings.first_where(reading => reading.written.contains(mark)) else continue
    if readings.all(it => not it.written.contains(mark) or may_mark_thousands(it.written, mark)) {
      return first
    }
  }

  none
}

fn may_mark_thousands(written: Str, mark: Str) -> Bool {
  (thousands, some(units)) =
    written.trim_prefix("-").trim_prefix("+").cut_text(mark) else return false
  1 <= thousands.size <= 3
    and not thousands.starts_with("0")
    and units.size == 3
    and units.bytes.all(byte => byte.is_digit())
}

// Gross minus tare can give 10.299999999999999, which would pass for a different reading from 10.3.
// The range sets the place, since a reading's own size says nothing about which digits are real:
// 1.4210854715202004e-14 may be all error, and 10000000.0000123 may have none.
pub fn round_off_float_error(edit readings: [Reading], marks: DecimalMarks) {
  // Only values change, so every reading keeps its place, its names and what was written.
  claim every at, reading in readings {
    reading == Reading { ..(old readings)[at], value: reading.value }
  }

  if not readings.any(reading => reading.is_long(marks)) { return }
  range = statistics.range(readings.map(reading => reading.value))
  if range == fraction.zero { return }
  place = fraction.power_of_ten(range.order_of_magnitude() - (last_digit_of_range - 1))
  for edit reading in readings {
    if reading.is_long(marks) { reading.value = reading.value.div(place).round().mul(place) }
  }
}

fn Reading.is_long(self, marks: DecimalMarks) -> Bool {
  if @written.size <= most_trusted_digits { return false }
  with_point = marks.with_point(@written)
  number = decimal.split(with_point) else panic("a reading is a number")
  number.significant().0.size > most_trusted_digits
}
