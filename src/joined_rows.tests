// No row is silently lost inside another.
import server/scenarios { CommandResult, read_file, run_command }
import ./running { refusal, with_tool }
import ./sheet

// A row as it's typed by hand, with a ditto mark in at most one of its cells.
data TypedRow { ditto_at: u8? }

type NoteCount = Int where 0 <= it <= 2

// The first row holds the headings.
test "whichever cells have ditto marks, every row is read or the sheet is refused" (
  rows: List<TypedRow>,
  notes_before: NoteCount,
  notes_after: NoteCount,
) {
  (separator, line_end) = (each(",", ";", "\t", "|"), each("\n", "\r\n"))
  var text = ""
  for at, row in rows {
    named: List<Text> = if at == 0 {
      ["part", "inspector", "reading"]
    } else {
      ["1", "Ana", "{at}"]
    }

    var cells = List.filled(notes_before, Text("")) + named + List.filled(notes_after, Text(""))
    if row.ditto_at is some(position) { cells[Int(position) % cells.size] = "\"" }
    text.add(cells.join(separator) + line_end)
  }

  parsed = sheet.parse(text) catch _ {
    expect rows.size < 2 or rows.any(row => row.ditto_at is not none)
    return
  }

  expect parsed.readings.map(reading => reading.written)
    == List.filled_by(rows.size - 1, at => "{at + 1}")
}

test "a note is refused just if it has a line break, and a row's worth of the sheet's separator" {
  separators_in_note = each(0..=4)
  (separator, other) = each((",", ";"), (";", ","), ("\t", "|"), ("|", "\t"))
  line_break = each("", "\n", "\r\n", "\r")
  note = "\"worn{separator.repeat(separators_in_note)}{line_break}{other.repeat(4)}\""
  rows = [
    "part,inspector,reading,note",
    "1,Ana,1,\"two\nlines\"",
    each("1,Ana,2,NOTE", "NOTE,Ana,2,"),
  ]
  text = rows.join("\n").replace(",", separator).replace("NOTE", note)
  if separators_in_note >= 3 and not line_break.is_empty() {
    expect sheet.parse(text) fails :joined_rows(4)
  } else {
    expect sheet.parse(text).readings.size == 2
  }
}

// The joined row would otherwise be skipped as blank, or be said to have too many cells.
expect sheet.parse("part\tinspector\treading\n1\tAna\t2\n\t\t\"\n\t\t\"\n") fails :joined_rows(3)

expect sheet.parse(
  "part,inspector,reading,note\n1,Ana,1,\"\n1,Ana,2,\n\",Ana,3,\n"
) fails :joined_rows(2)

// Each pair of lines makes one row of seven cells, and no cell has more than two separators.
test "a ditto mark in the headings can't raise their number, and so get joined rows read" {
  expect sheet.parse(
    "part,inspector,reading,,\"\n1,Ana,\",,\n1,Ana,2,\",\n1,\",3,,\n"
  ) fails :joined_rows(1)
}

expect sheet.parse("part,inspector,reading,\"note,\nif any\n\"\n1,Ana,2,ok\n").readings.size == 1

test "a CR with no LF doesn't put a heading between ditto marks" {
  expect sheet.parse("part,inspector,reading,\",\r,\"\n1,Ana,2,\n").readings.size == 1
  expect sheet.parse("part,inspector,reading,\",\n,\"\n1,Ana,2,\n") fails :joined_rows(1)
}

// Each combination has three readings, with these notes.
fn sheet_with_notes(notes: [Str], has_blank_row: Bool) -> Text {
  var text = "part,inspector,reading,note\n"
  for part in [1, 2] {
    for inspector in ["Ann", "Ben"] {
      for at, offset in [0, 1, 60] {
        text.add("{part},{inspector},{100 * part + offset},{notes[at]}\n")
      }

      if has_blank_row { text.add("{part},{inspector},,\n") }
    }
  }

  text
}

test "ditto marks that join rows are refused, and no picture is saved" with scenarios {
  with_tool(() => {
    expect run_command("--svg out.svg", input: sheet_with_notes(["ok", "\"", "\""], false))
      == refusal("line 3: a quote mark may have joined rows into one cell")
    expect read_file("out.svg") is none
  })
}

test "a note of two lines with fewer separators than a row is still read" with scenarios {
  csv = sheet_with_notes(["ok", "", "\"burr, dent, rust\nchecked twice\""], true)
  with_tool(() => {
    expect run_command("", input: csv) == CommandResult {
      exit_code: 0,
      stdout: """
        Where the variation comes from: 2 parts, 2 inspectors, 12 readings

        Unacceptable: fix the measuring before rejecting any parts.
        Measuring accounts for 19.1% of the variance (gauge R&R is 43.7% of the standard
        deviation). Up to 1% of the variance is acceptable, and up to 9% is marginal.

        Source        Share  Std dev
        Parts         80.9%    70.71  real differences between parts
        Inspectors     0.0%     0.00  some read higher than others
        Interaction    0.0%     0.00  disagreement on particular parts
        Repetition    19.1%    34.36  noise in the gauge
        Total        100.0%    78.62

        No inspector stands out on any particular part.

        """,
    }
  })
}
