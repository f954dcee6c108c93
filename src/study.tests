import ./fixtures { study_of }

test "readings find their cell, however the rows are ordered" {
  study = Study.of(sheet.parse("part,inspector,reading\nx,Ana,1\ny,Ben,2\nx,Ben,3\nx,Ana,1\n"))
  expect study.cell(0, 0).map(reading => reading.line) == [2, 5]
  expect study.cell(0, 1).map(reading => reading.line) == [4]
  expect study.cell(1, 0).is_empty()
  expect study.cell(1, 1).map(reading => reading.line) == [3]
}

test "missing, short and overfull cells are all gaps" {
  study = study_of(["1 2 3 | 1 2 3", "1 2 | ", "1 2 3 4 | 1 2 3"])
  expect not study.is_complete()
  expect study.repeats() == 3
  expect study.gaps(3) == [
    Gap { part: 1, inspector: 0, found: 2 },
    Gap { part: 1, inspector: 1, found: 0 },
    Gap { part: 2, inspector: 0, found: 4 },
  ]
}

expect study_of(["1 2 | 1 2 3", "1 2 | 1 2 3"]).repeats() == 3
expect study_of(["1 2 3 | | ", " | 1 2 3 | ", " | | 1 2"]).repeats() == 3
expect study_of(["1 2 | 1 2", "1 2 | 1 2"]).is_complete()
expect not study_of(["1 | 1", "2 | 2"]).is_complete()
expect not study_of(["1 2 | 1 2"]).is_complete()
expect not study_of(["1 2", "1 2"]).is_complete()
