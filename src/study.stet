// A study's readings, grouped into cells. A cell holds one inspector's repeats on one part.
import ./fraction { Fraction }
import ./sheet { Reading, Sheet }

// It takes two parts, two inspectors or two repeats to see a difference between them.
pub const fewest_to_compare = 2

pub type Study {
  pub readonly parts: List<Text>,
  pub readonly inspectors: List<Text>,
  pub readonly reading_count: Size,
  cells: Map<(Text, Text), List<Reading>>,
}
  // Walking the two lists of names reaches every cell, and reaches it once.
  claim @parts.all_distinct(name => name) and @inspectors.all_distinct(name => name)
  claim every names, cell in @cells {
    @parts.has(names.0) and @inspectors.has(names.1) and not cell.is_empty()
  }

// A combination of a part and an inspector that has too few readings, or too many.
pub data Gap { part: Size, inspector: Size, found: Size }

pub fn Study.of(sheet: Sheet) -> Study {
  claim result.parts == sheet.parts and result.inspectors == sheet.inspectors
  claim result.reading_count == sheet.readings.size

  // A cell holds each reading of its own part and inspector once, and no others.
  claim every part: Text {
    every inspector: Text {
      result.readings_of(part, inspector)
        == sheet.readings.filter(reading => reading.part == part and reading.inspector == inspector)
    }
  }

  // The analysis and the chart reach cells by position. That way too, they meet each reading as
  // often as the sheet has it, under its own names and nowhere else.
  claim every reading in sheet.readings {
    result.parts.find(reading.part) is some(own_part)
      and result.inspectors.find(reading.inspector) is some(own_inspector)
      and every part in 0..result.parts.size {
        every inspector in 0..result.inspectors.size {
          result.cell(part, inspector).count_of(reading)
            == if part == own_part and inspector == own_inspector {
              sheet.readings.count_of(reading)
            } else {
              0
            }
        }
      }
  }

  var cells = Map<(Text, Text), List<Reading>>()
  for reading in sheet.readings {
    cells.get_or_insert((reading.part, reading.inspector), []).push(reading)
  }

  Study {
    parts: sheet.parts,
    inspectors: sheet.inspectors,
    reading_count: sheet.readings.size,
    cells,
  }
}

pub fn Study.readings_of(self, part: Text, inspector: Text) -> [Reading] {
  @cells.get((part, inspector)) else []
}

pub fn Study.cell(self, part: Size, inspector: Size) -> [Reading] {
  claim result == @readings_at(part, inspector)

  @readings_of(@parts[part], @inspectors[inspector])
}

pub fn Study.cell_count(self) -> Int { @parts.size * @inspectors.size }

pub fn Study.values(self, part: Size, inspector: Size) -> List<Fraction> {
  @cell(part, inspector).map(reading => reading.value)
}

pub fn Study.all_values(self) -> List<Fraction> {
  var values = List<Fraction>()
  for _, cell in @cells { values.append(cell.map(reading => reading.value)) }
  values
}

pub spec fn all_agree(cell: [Reading]) -> Bool {
  every one in cell {
    every other in cell { one.value == other.value }
  }
}

pub fn is_flat(cell: [Reading]) -> Bool {
  claim result == all_agree(cell)

  cell.all(reading => reading.value == cell[0].value)
}

// Summarizes each cell's values, in a row for each part.
pub fn Study.map_cells<T: Owned>(self, summarize: fn([Fraction]) -> T) -> List<List<T>> {
  List.filled_by(@parts.size, part => {
    List.filled_by(@inspectors.size, inspector => summarize(@values(part, inspector)))
  })
}

// True if there are parts and inspectors to compare, and every cell has the same number of repeats.
pub spec fn Study.is_balanced(self) -> Bool {
  @parts.size >= 2
    and @inspectors.size >= 2
    and @size_of(0, 0) >= 2
    and every part in 0..@parts.size {
      every inspector in 0..@inspectors.size { @size_of(part, inspector) == @size_of(0, 0) }
    }
}

spec fn Study.size_of(self, part: Int, inspector: Int) -> Int { @readings_at(part, inspector).size }

// This is `cell` for claims, which need a result for any position.
pub spec fn Study.readings_at(self, part: Int, inspector: Int) -> [Reading] {
  if not (0 <= part < @parts.size and 0 <= inspector < @inspectors.size) { return [] }
  @cells.get((@parts[part], @inspectors[inspector])) else []
}

// Empty cells aren't kept, so they aren't counted.
spec fn Study.cells_of_size(self, size: Int) -> Int {
  @cells.entry_list().count(entry => entry.value.size == size)
}

// True if no other size is commoner, or as common and larger.
spec fn Study.is_commonest(self, size: Int) -> Bool {
  every _, cell in @cells {
    (@cells_of_size(cell.size), cell.size) <= (@cells_of_size(size), size)
  }
}

// Returns how many readings each cell should have. The sheet doesn't say, so this is the commonest
// number, or the larger in a tie, since a reading is likelier to be skipped than added.
pub fn Study.repeats(self) -> Size {
  claim result >= 2
  claim @is_commonest(result) or (result == 2 and @is_commonest(1))

  // A study that has the same number of readings everywhere is never asked for another number.
  claim if @is_balanced() { result == @size_of(0, 0) }

  var cells_by_size = Map<Size, Int>()
  for _, cell in @cells { cells_by_size.increment(cell.size) }

  // Every cell lies under one of the parts and one of the inspectors.
  prove if @is_balanced() {
    every _, cell in @cells { cell.size == @size_of(0, 0) }
  }

  prove every size: Size { (cells_by_size.get(size) else 0) == @cells_of_size(size) }
  commonest = cells_by_size.entry_list().max_by(entry => (entry.value, entry.key))
    else return fewest_to_compare
  max(commonest.key, fewest_to_compare)
}

// Lists the cells that don't have this many readings.
pub fn Study.gaps(self, repeats: Size) -> List<Gap> {
  claim every part in 0..@parts.size {
    every inspector in 0..@inspectors.size {
      @size_of(part, inspector) == repeats
        or result.has(Gap { part, inspector, found: @size_of(part, inspector) })
    }
  }

  claim every gap in result {
    gap.part < @parts.size
      and gap.inspector < @inspectors.size
      and gap.found != repeats
      and gap.found == @size_of(gap.part, gap.inspector)
  }

  // They're in order of part and inspector, so none is listed twice.
  claim every at, gap in result {
    every earlier in result[..at] {
      (earlier.part, earlier.inspector) < (gap.part, gap.inspector)
    }
  }

  var gaps = List<Gap>()
  for part in 0..@parts.size {
    for inspector in 0..@inspectors.size {
      found = @cell(part, inspector).size
      if found != repeats { gaps.push(Gap { part, inspector, found }) }
    }
  }

  gaps
}

pub fn Study.is_complete(self) -> Bool {
  claim result == @is_balanced()

  @parts.size >= fewest_to_compare
    and @inspectors.size >= fewest_to_compare
    and @gaps(@repeats()).is_empty()
}
