// A study's readings, grouped into cells. A cell holds one inspector's repeats on one part.
import ./fraction { Fraction }
import ./reading { Reading }
import ./sheet { Sheet }

// It takes two parts, two inspectors or two repeats to see a difference between them.
pub const fewest_to_compare = 2

pub type Study {
  pub readonly parts: List<Text>,
  pub readonly inspectors: List<Text>,
  pub readonly reading_count: Size,
  pub readonly blanks: List<(Text, Text)>,  // The part and inspector of each row with no reading.
  cells: Map<(Text, Text), List<Reading>>,
}
  // Walking the two lists of names reaches every cell, and reaches it once.
  claim @parts.all_distinct(name => name) and @inspectors.all_distinct(name => name)
  claim every names, cell in @cells {
    @parts.has(names.0) and @inspectors.has(names.1) and not cell.is_empty()
  }

// A combination of a part and an inspector that has too few readings, or too many.
pub data Gap { part: Size, inspector: Size, found: Size }

pub fn Study.of(sheet: Sheet) -> Study {
  claim result.parts == sheet.parts and result.inspectors == sheet.inspectors
  claim result.reading_count == sheet.readings.size and result.blanks == sheet.blanks

  // A cell holds each reading of its own part and inspector once, and no others.
  claim every part: Text {
    every inspector: Text {
      result.readings_of(part, inspector)
        == sheet.readings.filter(reading => reading.part == part and reading.inspector == inspector)
    }
  }

  // The analysis and the chart reach cells by position. That way too, they meet each reading as
  // often as the sheet has it, under its own names and nowhere else.
  claim every reading in sheet.readings {
    result.parts.find(reading.part) is some(own_part)
      and result.inspectors.find(reading.inspector) is some(own_inspector)
      and every part in 0..result.parts.size {
        every inspector in 0..result.inspectors.size {
          result.cell(part, inspector).count_of(reading)
            == if part == own_part and inspector == own_inspector {
              sheet.readings.count_of(reading)
            } else {
              0
            }
        }
      }
  }

  var cells = Map<(Text, Text), List<Reading>>()
  for reading in sheet.readings {
    cells.get_or_insert((reading.part, reading.inspector), []).push(reading)
  }

  Study {
    parts: sheet.parts,
    inspectors: sheet.inspectors,
    reading_count: sheet.readings.size,
    blanks: sheet.blanks,
    cells,
  }
}

pub fn Study.readings_of(self, part: Text, inspector: Text) -> [Reading] {
  @cells.get((part, inspector)) else []
}

pub fn Study.cell(self, part: Size, inspector: Size) -> [Reading] {
  claim result == @readings_at(part, inspector)

  @readings_of(@parts[part], @inspectors[inspector])
}

// Lists the positions of this many parts or inspectors.
pub fn positions(count: Size) -> List<Size> { List.filled_by(count, at => at) }

pub fn Study.cell_count(self) -> Int { @parts.size * @inspectors.size }

pub fn Study.values(self, part: Size, inspector: Size) -> List<Fraction> {
  @cell(part, inspector).map(reading => reading.value)
}

pub fn Study.all_values(self) -> List<Fraction> {
  var values = List<Fraction>()
  for _, cell in @cells { values.append(cell.map(reading => reading.value)) }
  values
}

pub spec fn all_agree(cell: [Reading]) -> Bool {
  every one in cell {
    every other in cell { one.value == other.value }
  }
}

pub fn is_flat(cell: [Reading]) -> Bool {
  claim result == all_agree(cell)

  cell.all(reading => reading.value == cell[0].value)
}

// Summarizes each cell's values, in a row for each part.
pub fn Study.map_cells<T: Owned>(self, summarize: fn([Fraction]) -> T) -> List<List<T>> {
  List.filled_by(@parts.size, part => {
    List.filled_by(@inspectors.size, inspector => summarize(@values(part, inspector)))
  })
}

// True if there are parts and inspectors to compare, and every cell has the same number of repeats.
pub spec fn Study.is_balanced(self) -> Bool {
  @parts.size >= 2
    and @inspectors.size >= 2
    and @size_of(0, 0) >= 2
    and every part in 0..@parts.size {
      every inspector in 0..@inspectors.size { @size_of(part, inspector) == @size_of(0, 0) }
    }
}

spec fn Study.size_of(self, part: Int, inspector: Int) -> Int { @readings_at(part, inspector).size }

// This is `cell` for claims, which need a result for any position.
pub spec fn Study.readings_at(self, part: Int, inspector: Int) -> [Reading] {
  if not (0 <= part < @parts.size and 0 <= inspector < @inspectors.size) { return [] }
  @cells.get((@parts[part], @inspectors[inspector])) else []
}

spec fn Study.rows_of(self, names: (Text, Text), cell: [Reading]) -> Int {
  cell.size + @blanks.count_of(names)
}

// Cells with no reading aren't kept, so they aren't counted.
spec fn Study.cells_with_rows(self, rows: Int) -> Int {
  @cells.entry_list().count(entry => @rows_of(entry.key, entry.value) == rows)
}

// True if no other number of rows is commoner, or as common and larger.
spec fn Study.is_commonest(self, rows: Int) -> Bool {
  every names, cell in @cells {
    other = @rows_of(names, cell)
    (@cells_with_rows(other), other) <= (@cells_with_rows(rows), rows)
  }
}

// Returns how many readings each cell should have. The sheet doesn't say, so this goes by its rows,
// blank ones included. A round that nobody has begun isn't asked for.
pub fn Study.repeats(self) -> Size {
  claim result == max(2, min(@commonest_rows(), @most_readings()))

  // A study that has the same number of readings everywhere is never asked for another number,
  // whatever blank rows it has.
  claim if @is_balanced() { result == @size_of(0, 0) }

  // Every cell lies under one of the parts and one of the inspectors.
  prove if @is_balanced() {
    every _, cell in @cells { cell.size == @size_of(0, 0) }
  }

  max(min(@commonest_rows(), @most_readings()), fewest_to_compare)
}

// A tie goes to the larger number, since a reading is likelier to be skipped than added.
fn Study.commonest_rows(self) -> Int {
  claim @is_commonest(result)
  claim @cells.is_empty() or @cells_with_rows(result) > 0

  var blanks = Map<(Text, Text), Int>()
  for names in @blanks { blanks.increment(names) }

  prove every names: (Text, Text) { (blanks.get(names) else 0) == @blanks.count_of(names) }

  var cells_by_rows = Map<Int, Int>()
  for names, cell in @cells {
    invariant every rows: Int {
      (cells_by_rows.get(rows) else 0)
          + _rest.entry_list().count(entry => @rows_of(entry.key, entry.value) == rows)
        == @cells_with_rows(rows)
    }

    cells_by_rows.increment(cell.size + (blanks.get(names) else 0))
  }

  prove every rows: Int { (cells_by_rows.get(rows) else 0) == @cells_with_rows(rows) }
  cells_by_rows.entry_list().max_by(entry => (entry.value, entry.key))?.key else 0
}

fn Study.most_readings(self) -> Size {
  claim every _, cell in @cells { cell.size <= result }
  claim @cells.is_empty() or @cells.any((_, cell) => cell.size == result)

  @cells.map((_, cell) => cell.size).max() else 0
}

// Lists the cells that don't have this many readings.
pub fn Study.gaps(self, repeats: Size) -> List<Gap> {
  claim every part in 0..@parts.size {
    every inspector in 0..@inspectors.size {
      @size_of(part, inspector) == repeats
        or result.has(Gap { part, inspector, found: @size_of(part, inspector) })
    }
  }

  claim every gap in result {
    gap.part < @parts.size
      and gap.inspector < @inspectors.size
      and gap.found != repeats
      and gap.found == @size_of(gap.part, gap.inspector)
  }

  // They're in order of part and inspector, so none is listed twice.
  claim every at, gap in result {
    every earlier in result[..at] {
      (earlier.part, earlier.inspector) < (gap.part, gap.inspector)
    }
  }

  var gaps = List<Gap>()
  for part in 0..@parts.size {
    for inspector in 0..@inspectors.size {
      found = @cell(part, inspector).size
      if found != repeats { gaps.push(Gap { part, inspector, found }) }
    }
  }

  gaps
}

pub fn Study.is_complete(self) -> Bool {
  claim result == @is_balanced()

  @parts.size >= fewest_to_compare
    and @inspectors.size >= fewest_to_compare
    and @gaps(@repeats()).is_empty()
}
