// Whoever strays is named, and colleagues who agree are left alone. A cell that scatters is only
// compared if it's clear of the colleagues.
import random
import ./fixtures { Grid, agreeing_up_to, study_of_grid }
import ./planted { Fault, Shape, fair_grid, found_in, with_biases }
import ./running { report_on }
import ./struggles { Kind, Struggle }

test "only the inspector who strays is named" {
  var grid = fair_grid(1, each(3, 4, 5))
  (inspector, shift) = (each(0..3), each(-80, 80, 100_000))
  for edit value in grid[4][inspector] { value += shift }
  expect found_in(grid) == "4/{inspector} strays"
}

test "an inspector can stray on several parts" {
  var grid = fair_grid(1)
  for part in [1, 4] {
    for edit value in grid[part][2] { value -= 90 }
  }

  expect found_in(grid) == "1/2 strays, 4/2 strays"
}

test "three inspectors who each stray once are named for those parts alone" {
  var grid = fair_grid(1, parts: 5)
  for at, shift in [400, 400, -400] {
    for edit value in grid[at][at] { value += shift }
  }

  expect found_in(grid) == "0/0 strays, 1/1 strays, 2/2 strays"
}

test "of two inspectors who disagree, neither is singled out" {
  var grid = fair_grid(1, inspectors: 2)
  for edit value in grid[4][1] { value += 100 }
  expect found_in(grid) == "4/0 disagrees, 4/1 disagrees"
}

test "two of four inspectors who stray on one part don't get the other two blamed" {
  (second_shift, expected) = each(
    (600, "4/2 strays, 4/3 strays"),
    (200, "4/0 disagrees, 4/1 disagrees, 4/2 disagrees, 4/3 disagrees"),
  )
  var grid = fair_grid(1, inspectors: 4)
  for edit value in grid[4][2] { value += 200 }
  for edit value in grid[4][3] { value += second_shift }
  expect found_in(grid) == expected
}

test "a stray is found in a study of any shape, and colleagues who agree aren't named" (
  shape: Shape,
  fault: Fault,
) {
  var grid = shape.calm_grid()
  (part, inspector) = fault.cell(shape)
  for edit value in grid[part][inspector] { value += fault.amount() }

  // With two parts, nothing shows which of them has the usual bias.
  parts: List<Size> = if shape.parts == 2 { [0, 1] } else { [part] }
  expected = parts.map(at => shape.report_of_stray(at, inspector))
  expect found_in(grid) == expected.join(", ")
}

test "strays on fewer than half of the parts are all found, whoever made them" (
  shape: Shape,
  faults: [Fault; 4],
) {
  var grid = shape.calm_grid(), strayers = Map<Size, Size>()
  for fault in faults.first_items((shape.parts - 1) / 2) {
    (part, inspector) = fault.cell(shape)
    if strayers.has(part) { continue }
    strayers[part] = inspector
    for edit value in grid[part][inspector] { value += fault.amount() }
  }

  expected = strayers.keys().sorted().map(part => shape.report_of_stray(part, strayers[part]))
  expect found_in(grid) == expected.join(", ")
}

test "strays on any number of parts are found, if each pair of inspectors agrees on most parts" (
  shape: Shape,
  faults: [Fault; 10],
) {
  var grid = shape.calm_grid(), counts = List.filled(shape.inspectors, 0), expected = List<Text>()
  for part in 0..shape.parts {
    inspector = faults[part].cell(shape).1
    counts[inspector] += 1
    if 2 * counts.sorted().last_items(2).sum() >= shape.parts {
      counts[inspector] -= 1
      continue
    }

    for edit value in grid[part][inspector] { value += faults[part].amount() }
    expected.push(shape.report_of_stray(part, inspector))
  }

  expect found_in(grid) == expected.join(", ")
}

type Shift = Int where -2 <= it <= 2

test "if at least half of the inspectors agree on a part, none of them is singled out" (
  shape: Shape,
  shifts: [Shift; 2],
  first: u8,
) {
  if shape.parts == 2 { return }
  var grid = shape.calm_grid(), off = List.filled(shape.inspectors, 0)
  for at in 0..shape.inspectors / 2 { off[(Int(first) + at) % off.size] = 10_000 * shifts[at] }
  for inspector, edit cell in grid[0] {
    for edit value in cell { value += off[inspector] }
  }

  is_even_split = off.all(own => 2 * off.count(other => other == own) == off.size)
  found = struggles.find(study_of_grid(grid))
  expect found.all(struggle => struggle.part == 0)
  expect found.map(struggle => struggle.inspector)
    == positions(off.size).filter(at => is_even_split or off[at] != 0)
  for struggle in found {
    own = off[struggle.inspector]
    expect struggle.kind == if is_even_split { Kind.disagrees } else { Kind.strays }
    planted = own - if is_even_split { off.first_where(other => other != own) else 0 } else { 0 }
    expect fraction.whole(10).exceeds(struggle.amount.sub(fraction.whole(planted)).abs())
  }
}

test "a stray's amount is how far it is off" (shape: Shape, fault: Fault) {
  if shape.parts == 2 { return }
  var grid = shape.calm_grid()
  (part, inspector) = fault.cell(shape)
  for edit value in grid[part][inspector] { value += fault.amount() }

  for struggle in struggles.find(study_of_grid(grid)) {
    planted = if struggle.inspector == inspector { fault.amount() } else { -fault.amount() }
    expect fraction.whole(10).exceeds(struggle.amount.sub(fraction.whole(planted)).abs())
  }
}

test "the only steady inspector on a part isn't outvoted" {
  var grid = fair_grid(1)
  grid[2][0][0] += 9000
  grid[2][1][0] += 900
  expect found_in(grid) == "2/0 scatters, 2/1 scatters"
}

test "a colleague's wild readings don't hide a stray, or pin it on someone else" {
  (inspectors, wild_parts, strayer) = (each(2, 3, 4), each(1..=4), each(0, 1))
  if strayer == inspectors - 1 { return }
  var grid = fair_grid(1, inspectors)
  for part in 0..wild_parts { grid[part][inspectors - 1][0] += 9000 }
  for edit value in grid[5][strayer] { value += 200 }

  // Two steady parts are too few to show which of them has the colleague's usual bias.
  expected = match (inspectors, wild_parts) {
    (2, 4) => "4/0 disagrees, 4/1 disagrees, 5/0 disagrees, 5/1 disagrees"
    (2, _) | (3, 4) => "5/0 disagrees, 5/1 disagrees"
    else => "5/{strayer} strays"
  }

  scatters = List.filled_by(wild_parts, part => "{part}/{inspectors - 1} scatters, ").join("")
  expect found_in(grid) == scatters + expected
}

test "whatever else is wild, a stray is named, and nobody else is singled out" (
  shape: Shape,
  stray: Fault,
  wild: Fault,
  is_wild: [Bool; 10],
) {
  (part, strayer) = stray.cell(shape)
  scatterer = wild.cell(shape).1
  if shape.parts == 2 or shape.inspectors == 2 or scatterer == strayer { return }
  var grid = shape.calm_grid()
  for edit value in grid[part][strayer] { value += stray.amount() }
  for at, edit row in grid {
    if is_wild[at] { row[scatterer][0] += wild.amount() }
  }

  found = struggles.find(study_of_grid(grid)).filter(it => it.kind != :scatters)
  expect found.any(it => it.inspector == strayer) and found.all(it => it.part == part)
  expect found.all(it => it.inspector == strayer or it.kind == :disagrees)
}

test "a little scatter doesn't hide a huge disagreement" {
  rows = agreeing_up_to(6, ["100 101 | 100 101", "200 201 | 200 201", "800 801 | 295 306"])
  expect report_on(rows) == """
    Where the variation comes from: 6 parts, 2 inspectors, 24 readings

    Unacceptable: fix the measuring before rejecting any parts.
    Measuring accounts for 41.0% of the variance (gauge R&R is 64.0% of the standard
    deviation). Up to 1% of the variance is acceptable, and up to 9% is marginal.

    Source        Share  Std dev
    Parts         59.0%    173.2  real differences between parts
    Inspectors     0.0%      0.0  some read higher than others
    Interaction   41.0%    144.3  disagreement on particular parts
    Repetition     0.0%      2.3  noise in the gauge
    Total        100.0%    225.5

    Ana reads part P3 higher than a colleague, by 500 beyond any usual bias. Either
    may be right.
    Ben's repeats on part P3 scatter widely, over a range of 11.
    Ben reads part P3 lower than a colleague, by 500 beyond any usual bias. Either
    may be right.

    """
}

test "scatter that's near a colleague, once the usual bias is taken out, isn't compared" {
  expect report_on([
    "100 101 | 140 141",
    "200 201 | 240 241",
    "328 329 | 335 346",
    "400 401 | 440 441",
    "500 501 | 540 541",
    "600 601 | 640 641",
  ]) == """
    Where the variation comes from: 6 parts, 2 inspectors, 24 readings

    Marginal: don't rely on the measuring for close calls.
    Measuring accounts for 1.9% of the variance (gauge R&R is 13.9% of the standard
    deviation). Up to 1% of the variance is acceptable, and up to 9% is marginal.

    Source        Share  Std dev
    Parts         98.1%    186.3  real differences between parts
    Inspectors     1.7%     24.8  some read higher than others
    Interaction    0.2%      7.9  disagreement on particular parts
    Repetition     0.0%      2.3  noise in the gauge
    Total        100.0%    188.2

    Ben's repeats on part P3 scatter widely, over a range of 11.

    """
}

test "scatter has to be more than twice its own range away" {
  (readings, expected) = each(
    ([202, 302], "0/0 disagrees, 0/1 scatters, 0/1 disagrees"),
    ([201, 301], "0/1 scatters"),
    ([-301, -201], "0/0 disagrees, 0/1 scatters, 0/1 disagrees"),
    ([-300, -200], "0/1 scatters"),
  )
  var grid: Grid = List.filled(6, [[0, 1], [0, 1]])
  grid[0][1] = readings
  expect found_in(grid) == expected
}

// How a cell's two readings lie on one part: their average, and how far each is from it.
data Placed { level: Int, reach: Int }

fn Placed.scatters(self) -> Bool { @reach > 1 }

fn Placed.is_clear_of(self, others: [Placed]) -> Bool {
  gap = 2 * 2 * @reach
  others.all(other => (@level - @reach) - (other.level + other.reach) > gap)
    or others.all(other => (other.level - other.reach) - (@level + @reach) > gap)
}

// Everyone agrees on four more parts, apart from their usual biases.
fn struggles_with(first_part: [Placed], biases: [Int]) -> List<Struggle> {
  row = first_part.map(cell => [cell.level - cell.reach, cell.level + cell.reach].map(it => it))
  grid: Grid = [row] + List.filled(4, List.filled(row.size, [-1, 1]))
  struggles.find(study_of_grid(with_biases(grid, biases)))
}

test "scatter is compared like any other cell just if it's clear of every colleague's readings" {
  inspectors = each(2..=5)
  var rng = random.new(1)

  // Some of these are exactly twice a range from another reading, and some are just beyond that.
  (levels, reaches) = ([0, 0, 0, 501, 502, 600, 601, 1100, 1101, 9000], [1, 1, 100, 100, 200])
  for _ in 0..500 {
    cells = List.filled_by(inspectors, _ => Placed {
      level: levels[rng.below(levels.size)] * (rng.below(2) * 2 - 1),
      reach: reaches[rng.below(reaches.size)],
    })

    // A cell that should be compared is made steady, and any other is made far too wide to be.
    plain = List.filled_by(inspectors, at => {
      is_compared = not cells[at].scatters() or cells[at].is_clear_of(cells[..at] + cells[at + 1..])
      Placed { ..cells[at], reach: if is_compared { 1 } else { 1_000_000 } }
    })

    biases = List.filled_by(inspectors, _ => 300 * rng.between(-3, 3))
    found = struggles_with(cells, biases)
    expect found.filter(it => it.kind != :scatters)
      == struggles_with(plain, biases).filter(it => it.kind != :scatters)
    expect found.filter(it => it.kind == :scatters).map(it => it.inspector)
      == positions(inspectors).filter(at => cells[at].scatters())
    expect found.map(it => (it.inspector, it.kind != :scatters)).is_sorted()
  }
}
