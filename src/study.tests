// Readings are filed under their own names, and an incomplete study is reported with all of its
// gaps.
import server/scenarios { CommandResult, run_command }
import ./fixtures { Few, csv_of, fine_csv, shuffled, study_of }
import ./running { output_for, report_on, with_tool }

test "readings find their cell, however the rows are ordered" {
  study = Study.of(sheet.parse("part,inspector,reading\nx,Ana,1\ny,Ben,2\nx,Ben,3\nx,Ana,1\n"))
  expect study.cell(0, 0).map(reading => reading.line) == [2, 5]
  expect study.cell(0, 1).map(reading => reading.line) == [4]
  expect study.cell(1, 0).is_empty()
  expect study.cell(1, 1).map(reading => reading.line) == [3]
}

test "missing, short and overfull cells are all gaps" {
  study = study_of(["1 2 3 | 1 2 3", "1 2 | ", "1 2 3 4 | 1 2 3"])
  expect not study.is_complete()
  expect study.repeats() == 3
  expect study.gaps(3) == [
    Gap { part: 1, inspector: 0, found: 2 },
    Gap { part: 1, inspector: 1, found: 0 },
    Gap { part: 2, inspector: 0, found: 4 },
  ]
}

expect study_of(["1 2 | 1 2 3", "1 2 | 1 2 3"]).repeats() == 3
expect study_of(["1 2 3 | | ", " | 1 2 3 | ", " | | 1 2"]).repeats() == 3
expect study_of(["1 2 | 1 2", "1 2 | 1 2"]).is_complete()
expect not study_of(["1 | 1", "2 | 2"]).is_complete()
expect not study_of(["1 2 | 1 2"]).is_complete()
expect not study_of(["1 2", "1 2"]).is_complete()

// Takes the numbers of readings and of blank rows for each combination of two parts and two
// inspectors.
fn study_with(readings: [Few; 4], blanks: [Few]) -> Study {
  var text = "part,inspector,reading\n"
  for at, names in ["1,Ana", "1,Ben", "2,Ana", "2,Ben"] {
    text.add("{names},1\n".repeat(readings[at]) + "{names},\n".repeat(blanks[at]))
  }

  Study.of(sheet.parse(text))
}

test "if every combination has the same number of rows, no reading is one too many" (
  readings: [Few; 4],
) {
  if readings.sum() == 0 { return }
  study = study_with(readings, readings.map(taken => Few(4 - taken)))
  expect study.gaps(study.repeats()).all(gap => gap.found < study.repeats())
}

test "blank rows for combinations that have readings never change whether a study is complete" (
  drawn: [Few; 4],
  blanks: [Few; 4],
) {
  readings = each(drawn, [drawn[0]; 4])
  if readings.has(0) { return }
  expect study_with(readings, blanks).is_complete() == study_with(readings, [0; 4]).is_complete()
}

test "an incomplete study" {
  expect report_on(["1 2 3 | 1 2 3", "1 2 | ", "1 2 3 4 | 1 2 3"]) == """
    Where the variation comes from: 3 parts, 2 inspectors, 15 readings

    Incomplete: this study can't judge the gauge yet.
    Every inspector should measure every part 3 times. That isn't so for 3
    combinations of 6.

    Part  Inspector  Readings
    P2    Ana        2 of 3    1 missing
    P2    Ben        0 of 3    3 missing
    P3    Ana        4 of 3    1 too many

    """
}

expect report_on(["1 2"]).ends_with("It needs a second part. It needs a second inspector.\n")

test "a reading too many and a combination with no rows are both listed" with scenarios {
  csv = csv_of(["10 11 | 10 11 12", "20 21 | ", "30 31 | 31 30"])
  with_tool(() => {
    expect run_command("", input: csv) == CommandResult {
      exit_code: 1,
      stdout: """
        Where the variation comes from: 3 parts, 2 inspectors, 11 readings

        Incomplete: this study can't judge the gauge yet.
        Every inspector should measure every part 2 times. That isn't so for 2
        combinations of 6.

        Part  Inspector  Readings
        P1    Ben        3 of 2    1 too many
        P2    Ben        0 of 2    2 missing

        """,
    }
  })
}

test "an incomplete study exits with 1" with scenarios {
  with_tool(() => {
    ran = run_command("", input: "{fine_csv}P3,Ana,\n")
    expect ran.exit_code == 1
    expect ran.stdout.ends_with(
      "P3    Ana        0 of 2    2 missing\nP3    Ben        0 of 2    2 missing\n"
    )
  })
}

type PartNumber = Int where 1 <= it <= 9
data Exception { part: PartNumber, inspector: Few, readings: Few }
type Exceptions = List<Exception> where it.size <= 8

// A study with the usual number of readings in most combinations. Nine parts wrap the chart.
data Ragged {
  last_part: PartNumber,
  last_inspector: Few,
  usual: Few,
  exceptions: Exceptions,
  seed: u64,
}

// Blank rows fill each combination up to the planned number.
fn Ragged.csv(self, planned_rows: Int) -> Text {
  var text = "part,inspector,reading\n"
  for part in 1..=@last_part {
    for inspector in 0..=@last_inspector {
      exception = @exceptions.first_where(it => it.part == part and it.inspector == inspector)
      readings = exception?.readings else @usual
      fewest = if part == 1 and inspector == 0 { 1 } else { 0 }  // A sheet with none is refused.
      for value in 0..max(readings, fewest) { text.add("P{part},I{inspector},{value}\n") }

      // A reading that wasn't taken may be left blank, or have no row at all.
      if (part + inspector) % 2 == 0 { text.add("P{part},I{inspector},\n") }
      for _ in max(readings, fewest)..planned_rows { text.add("P{part},I{inspector},\n") }
    }
  }

  shuffled(text, @seed)
}

data Combination { names: Text, rows: Int, found: Int }

// Counts the rows and the readings of each combination straight from the text.
fn combinations_in(csv: Str) -> List<List<Combination>> {
  rows = csv.lines()[1..].map(line => line.split(',').list())
  (parts, inspectors) = (Set.of(rows.map(row => row[0])), Set.of(rows.map(row => row[1])))
  parts.map(part => inspectors.map(inspector => {
    own = rows.filter(row => row[0] == part and row[1] == inspector)
    Combination {
      names: "{part} {inspector}",
      rows: own.size,
      found: own.count(row => row[2] != ""),
    }
  }))
}

test "the report and the chart show every gap once, and only a study with none is judged" (
  study: Ragged,
) with scenarios {
  csv = study.csv(each(0, 3, 5))
  grid = combinations_in(csv)
  combinations = grid.flat_map(row => row)
  frequency =
    List.filled_by(6, size => combinations.count(cell => cell.found > 0 and cell.rows == size))
  commonest = [1, 2, 3, 4, 5].max_by(size => (frequency[size], size)) else panic("there are sizes")
  most = combinations.map(cell => cell.found).max() else panic("there's a combination")
  wanted = max(min(commonest, most), 2)
  gaps = combinations.filter(cell => cell.found != wanted)

  with_tool(() => {
    output = output_for(csv)
    expect output.picture.flags("incomplete") == gaps.map(gap => "{gap.names} {gap.found}/{wanted}")
    expect output.picture.elements("reading").size == combinations.sum(cell => cell.found)
    if gaps.is_empty() and grid.size >= 2 and grid[0].size >= 2 {
      expect output.exit_code == 0 and not output.report.contains("Incomplete")
      return
    }

    expect output.exit_code == 1
    expect output.headline("incomplete") == "Incomplete: this study can't judge the gauge yet."
    expect not output.report.contains("%") and output.picture.elements("bar").is_empty()
    expect output.report.contains("second part") == (grid.size < 2)
    expect output.section(1).join(" ").contains("second inspector") == (grid[0].size < 2)
    expect output.section(2).filter(line => line != "Part Inspector Readings") == gaps.map(gap => {
      problem = if gap.found < wanted {
        "{wanted - gap.found} missing"
      } else {
        "{gap.found - wanted} too many"
      }

      "{gap.names} {gap.found} of {wanted} {problem}"
    })
  })
}

test "a third round that has only begun is missing readings, and has none too many" with scenarios {
  csv = csv_of(["100 101 102 | 100 101", "200 201 | 200 201"]) + "P1,Ben,\nP2,Ana,\nP2,Ben,\n"
  with_tool(() => {
    output = output_for(csv)
    expect output.exit_code == 1
    expect output.report == """
      Where the variation comes from: 2 parts, 2 inspectors, 9 readings

      Incomplete: this study can't judge the gauge yet.
      Every inspector should measure every part 3 times. That isn't so for 3
      combinations of 4.

      Part  Inspector  Readings
      P1    Ben        2 of 3    1 missing
      P2    Ana        2 of 3    1 missing
      P2    Ben        2 of 3    1 missing

      """
    expect output.picture.flags("incomplete") == ["P1 Ben 2/3", "P2 Ana 2/3", "P2 Ben 2/3"]
  })
}

test "a third round that's blank for everyone still gets a verdict" with scenarios {
  with_tool(() => {
    output = output_for("{fine_csv}P1,Ana,\nP1,Ben,\nP2,Ana,\nP2,Ben,\n")
    expect output.exit_code == 0 and output == output_for(fine_csv)
  })
}
