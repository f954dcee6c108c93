import ./fixtures { Few, study_of }

test "readings find their cell, however the rows are ordered" {
  study = Study.of(sheet.parse("part,inspector,reading\nx,Ana,1\ny,Ben,2\nx,Ben,3\nx,Ana,1\n"))
  expect study.cell(0, 0).map(reading => reading.line) == [2, 5]
  expect study.cell(0, 1).map(reading => reading.line) == [4]
  expect study.cell(1, 0).is_empty()
  expect study.cell(1, 1).map(reading => reading.line) == [3]
}

test "missing, short and overfull cells are all gaps" {
  study = study_of(["1 2 3 | 1 2 3", "1 2 | ", "1 2 3 4 | 1 2 3"])
  expect not study.is_complete()
  expect study.repeats() == 3
  expect study.gaps(3) == [
    Gap { part: 1, inspector: 0, found: 2 },
    Gap { part: 1, inspector: 1, found: 0 },
    Gap { part: 2, inspector: 0, found: 4 },
  ]
}

expect study_of(["1 2 | 1 2 3", "1 2 | 1 2 3"]).repeats() == 3
expect study_of(["1 2 3 | | ", " | 1 2 3 | ", " | | 1 2"]).repeats() == 3
expect study_of(["1 2 | 1 2", "1 2 | 1 2"]).is_complete()
expect not study_of(["1 | 1", "2 | 2"]).is_complete()
expect not study_of(["1 2 | 1 2"]).is_complete()
expect not study_of(["1 2", "1 2"]).is_complete()

// Takes the numbers of readings and of blank rows for each combination of two parts and two
// inspectors.
fn study_with(readings: [Few; 4], blanks: [Few]) -> Study {
  var text = "part,inspector,reading\n"
  for at, names in ["1,Ana", "1,Ben", "2,Ana", "2,Ben"] {
    text.add("{names},1\n".repeat(readings[at]) + "{names},\n".repeat(blanks[at]))
  }

  Study.of(sheet.parse(text))
}

test "if every combination has the same number of rows, no reading is one too many" (
  readings: [Few; 4],
) {
  if readings.sum() == 0 { return }
  study = study_with(readings, readings.map(taken => Few(4 - taken)))
  expect study.gaps(study.repeats()).all(gap => gap.found < study.repeats())
}

test "blank rows for combinations that have readings never change whether a study is complete" (
  drawn: [Few; 4],
  blanks: [Few; 4],
) {
  readings = each(drawn, [drawn[0]; 4])
  if readings.has(0) { return }
  expect study_with(readings, blanks).is_complete() == study_with(readings, [0; 4]).is_complete()
}
