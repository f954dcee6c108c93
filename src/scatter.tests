// Whoever scatters is named, and nobody else is.
import ./fixtures { study_of }
import ./planted { Fault, Shape, WildReadings, fair_grid, found_in }
import ./struggles { Struggle }

test "the textbook's one range that's out of control is found" {
  expect struggles.find(study_of(fixtures.textbook))
    == [Struggle { part: 3, inspector: 1, kind: :scatters, amount: fraction.ratio(102, 100) }]
}

test "a wild reading doesn't hide a milder one, or count against a colleague" {
  var grid = fair_grid(1, each(2, 3))
  grid[0][0][1] += 100_000
  grid[3][1][2] += 120
  expect found_in(grid) == "0/0 scatters, 3/1 scatters"
}

test "two wild readings don't hide each other" {
  var grid = fair_grid(1, inspectors: 2, parts: 10)
  grid[2][0][1] += 9000
  grid[7][1][0] += 9000
  expect found_in(grid) == "2/0 scatters, 7/1 scatters"
}

test "ten wild readings don't hide each other" {
  var grid = fair_grid(1, inspectors: 2, parts: 10)
  for part, edit row in grid { row[part % 2][0] += 9000 }
  expect found_in(grid) == List.filled_by(10, part => "{part}/{part % 2} scatters").join(", ")
}

test "wild readings are all found, whoever took them, in up to half of the cells" (
  shape: Shape,
  faults: WildReadings,
) {
  var grid = shape.calm_grid(), wild = Set<(Size, Size)>()
  for fault in faults.first_items(shape.parts * shape.inspectors / 2) {
    (part, inspector) = fault.cell(shape)

    // The colleagues may have just one steady pair of repeats, and it takes more to stand out then.
    if wild.add((part, inspector)) { grid[part][inspector][0] += 10 * fault.amount() }
  }

  expect found_in(grid)
    == wild.keys().sorted().map(((part, inspector)) => "{part}/{inspector} scatters").join(", ")
}

test "an inspector who scatters on every part is named for each, and nobody else is" (
  shape: Shape,
  fault: Fault,
) {
  var grid = shape.calm_grid()
  inspector = fault.cell(shape).1
  for at, edit row in grid { row[inspector][0] += fault.amount() * (at % 3 * 2 - 1) }
  expect found_in(grid)
    == List.filled_by(shape.parts, part => "{part}/{inspector} scatters").join(", ")
}

test "wild readings on any of an inspector's parts get nobody else named" (
  shape: Shape,
  fault: Fault,
  is_wild: [Bool; 10],
) {
  var grid = shape.calm_grid(), expected = List<Text>()
  inspector = fault.cell(shape).1
  for part in 0..shape.parts {
    if not is_wild[part] { continue }
    grid[part][inspector][0] += fault.amount()
    expected.push("{part}/{inspector} scatters")
  }

  expect found_in(grid) == expected.join(", ")
}
