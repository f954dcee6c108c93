import random
import ./fixtures { Grid, rows_of, study_of }

// Nobody struggles here. The noise has a standard deviation of 10, and the biases are far larger.
fn fair_grid(seed: Int, inspectors: Size = 3, parts: Size = 6) -> Grid {
  var rng = random.new(u64(seed))
  List.filled_by(parts, part => List.filled_by(inspectors, inspector => List.filled_by(3, _ => {
    noise = (rng.normal() * 10.0).round().to_int() else panic("the noise is small")
    part * 1000 + inspector * 150 + noise
  })))
}

fn found_in(grid: Grid) -> Text {
  found = find(study_of(rows_of(grid, value => "{value}")))
  found.map(struggle => "{struggle.part}/{struggle.inspector} {struggle.kind.name}").join(", ")
}

test "only the inspector who strays is named" {
  var grid = fair_grid(1, each(3, 4, 5))
  (inspector, shift) = (each(0..3), each(-80, 80, 100_000))
  for edit value in grid[4][inspector] { value += shift }
  expect found_in(grid) == "4/{inspector} strays"
}

test "an inspector can stray on several parts" {
  var grid = fair_grid(1)
  for part in [1, 4] {
    for edit value in grid[part][2] { value -= 90 }
  }

  expect found_in(grid) == "1/2 strays, 4/2 strays"
}

test "of two inspectors who disagree, neither is singled out" {
  var grid = fair_grid(1, inspectors: 2)
  for edit value in grid[4][1] { value += 100 }
  expect found_in(grid) == "4/0 disagrees, 4/1 disagrees"
}

test "a wild reading doesn't hide a milder one, or count against a colleague" {
  var grid = fair_grid(1, each(2, 3))
  grid[0][0][1] += 100_000
  grid[3][1][2] += 120
  expect found_in(grid) == "0/0 scatters, 3/1 scatters"
}

test "the only steady inspector on a part isn't outvoted" {
  var grid = fair_grid(1)
  grid[2][0][0] += 9000
  grid[2][1][0] += 900
  expect found_in(grid) == "2/0 scatters, 2/1 scatters"
}

test "a single step of a coarse gauge is nobody's fault" {
  var grid = List.filled_by(8, part => List.filled(3, List.filled(3, Int(part))))
  grid[0][0][0] += 1
  grid[1][1] = [2, 2, 2]
  expect found_in(grid) == ""

  grid[1][1] = [6, 6, 6]
  expect found_in(grid) == "1/1 strays"
}

test "noise and steady bias seldom raise an alarm" {
  (inspectors, parts) = (each(2, 3), each(3, 10))
  alarms = List
    .filled_by(200, seed => found_in(fair_grid(seed, inspectors, parts)))
    .count(found => found != "")
  expect alarms <= 10
}

test "the textbook's one range that's out of control is found" {
  expect find(study_of(fixtures.textbook))
    == [Struggle { part: 3, inspector: 1, kind: :scatters, amount: fraction.ratio(102, 100) }]
}
