// Studies in which nobody struggles, and faults to plant in them, for the tests of who is named.
import random
import ./fixtures { Count, Grid, study_of_grid }
import ./struggles

// Lists the struggles by the positions of the part and the inspector, as in "4/1 strays".
pub fn found_in(grid: Grid) -> Text {
  found = struggles.find(study_of_grid(grid))
  found.map(struggle => "{struggle.part}/{struggle.inspector} {struggle.kind.name}").join(", ")
}

// Each inspector in a fair grid reads this much higher than the one before.
pub const fair_bias = 150

// Nobody struggles here. The noise has a standard deviation of 10, and the biases are far larger.
pub fn fair_grid(seed: Int, inspectors: Size = 3, parts: Size = 6, repeats: Size = 3) -> Grid {
  var rng = random.new(u64(seed))
  List.filled_by(
    parts,
    part => List.filled_by(inspectors, inspector => List.filled_by(repeats, _ => {
      noise = (rng.normal() * 10.0).round().to_int() else panic("the noise is small")
      part * 1000 + inspector * fair_bias + noise
    })),
  )
}

// The first few inspectors write down their first reading for every repeat.
pub fn with_unvarying(take grid: Grid, unvarying_count: Size) -> Grid {
  for edit row in grid {
    for edit cell in row[..unvarying_count] { cell = List.filled(cell.size, cell[0]) }
  }

  grid
}

pub fn with_biases(grid: Grid, biases: [Int]) -> Grid {
  grid.map(row => List.filled_by(row.size, at => row[at].map(value => value + biases[at])))
}

pub type PartCount = Int where 2 <= it <= 10

pub data Shape { parts: PartCount, inspectors: Count, repeats: Count, seed: u64 }

// The repeats are about 10 apart in every cell, so not even chance can make anyone struggle.
pub fn Shape.calm_grid(self) -> Grid {
  var rng = random.new(@seed)
  biases = List.filled_by(@inspectors, _ => rng.between(-500, 500))
  List.filled_by(@parts, _ => {
    size = rng.between(-5000, 5000)
    biases.map(bias => {
      var cell = List.filled_by(@repeats, at => size + bias + 10 * at + rng.between(-1, 1))
      rng.shuffle(edit cell)
      cell
    })
  })
}

pub data Fault { part: u8, inspector: u8, size: i8 }

pub fn Fault.cell(self, shape: Shape) -> (Size, Size) {
  (Int(@part) % shape.parts, Int(@inspector) % shape.inspectors)
}

// It's large enough to show in the smallest study.
pub fn Fault.amount(self) -> Int { 10_000 * Int(@size) + 5000 }

pub type WildReadings = List<Fault> where it.size <= 10

pub type Faults = List<(Fault, Bool)> where it.size <= 6

// These faults are mild, so that many of them are close calls.
pub fn Shape.troubled_grid(self, faults: Faults) -> Grid {
  var grid = fair_grid(Int(@seed >> 1), @inspectors, @parts, @repeats)
  for (fault, is_stray) in faults {
    (part, inspector) = fault.cell(self)
    for at, edit value in grid[part][inspector] {
      if is_stray or at == 0 { value += 3 * Int(fault.size) }
    }
  }

  grid
}

pub fn Shape.report_of_stray(self, part: Size, inspector: Size) -> Text {
  if @inspectors == 2 {
    "{part}/0 disagrees, {part}/1 disagrees"
  } else {
    "{part}/{inspector} strays"
  }
}
