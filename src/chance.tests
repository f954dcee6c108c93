// Ordinary noise and the steps of the gauge seldom get anyone named, and seldom hide a struggle.
import ./planted { Shape, fair_grid, found_in }

test "nobody is named in a calm study of any shape" (shape: Shape) {
  expect found_in(shape.calm_grid()) == ""
}

test "a single step of a coarse gauge is nobody's fault" {
  var grid = List.filled_by(8, part => List.filled(3, List.filled(3, Int(part))))
  grid[0][0][0] += 1
  grid[1][1] = [2, 2, 2]
  expect found_in(grid) == ""

  grid[1][1] = [6, 6, 6]
  expect found_in(grid) == "1/1 strays"
}

test "repeats that flicker by a single step never scatter, however many there are" {
  var grid = List.filled_by(2, part => List.filled(2, List.filled(30, Int(part))))
  for at in 0..15 { grid[0][0][at] += 1 }
  expect found_in(grid) == ""
}

test "identical repeats count as the noise that rounding adds, and not as none" {
  expect found_in([[[0, 2], [1, 1]], [[5, 5], [5, 5]]]) == ""

  // With more cells to compare with, the same two steps are beyond chance.
  var grid = List.filled_by(8, part => List.filled(3, List.filled(3, Int(part))))
  grid[0][0][0] += 2
  expect found_in(grid) == "0/0 scatters"
}

// A rate of 1% gives 20 alarms on average, and is outside 8 to 35 about once in 700 tries. Strays
// have no lower limit, since they're judged cautiously where there are several colleagues.
test "noise and steady bias raise each kind of alarm in about 1% of studies" {
  set_time_limit(120s)
  (inspectors, parts, repeats) =
    each((2, 3, 3), (2, 10, 3), (3, 3, 3), (3, 10, 3), (2, 5, 2), (4, 5, 2), (3, 2, 5))
  found = List.filled_by(2000, seed => found_in(fair_grid(seed, inspectors, parts, repeats)))
  expect 8 <= found.count(text => text.contains("scatters")) <= 35
  expect found.count(text => text.contains("strays") or text.contains("disagrees")) <= 35
}

test "a moderate struggle is nearly always found through the noise" {
  set_time_limit(120s)
  (inspectors, parts, repeats) = each((2, 10, 3), (3, 10, 2), (3, 5, 3), (5, 4, 4))
  var strays = 0, scatters = 0
  for seed in 0..500 {
    (part, inspector) = (seed % parts, seed % inspectors)
    var strayed = fair_grid(seed, inspectors, parts, repeats), scattered = copy strayed
    for edit value in strayed[part][inspector] { value += 70 }
    scattered[part][inspector][0] += 110
    if found_in(strayed)
        .contains("{part}/{inspector} {if inspectors == 2 { "disagrees" } else { "strays" }}") {
      strays += 1
    }

    if found_in(scattered).contains("{part}/{inspector} scatters") { scatters += 1 }
  }

  expect strays >= 485 and scatters >= 485
}
