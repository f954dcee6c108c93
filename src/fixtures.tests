// Studies for the other tests to use.
import ./sheet
import ./study { Study }

const inspectors: [Str] = ["Ana", "Ben", "Cy", "Dee", "Eli"]

// Each row is a part, with bars between inspectors and spaces between repeats, as in "1 2 | 1 3".
pub fn csv_of(rows: [Text]) -> Text {
  var text = "part,inspector,reading\n"
  for part, row in rows {
    for inspector, cell in row.split('|').list() {
      for value in cell.words() { text.add("P{part + 1},{inspectors[inspector]},{value}\n") }
    }
  }

  text
}

pub fn study_of(rows: [Text]) -> Study { Study.of(sheet.parse(csv_of(rows))) }
