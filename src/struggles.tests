import ./fixtures { Grid, csv_of, rows_of, shuffled, study_of_grid }
import ./planted { Fault, Faults, Shape, WildReadings, fair_grid, found_in, with_unvarying }
import ./sheet

// The limit is the one above. A copied reading is further off than an average, and that mustn't
// count against anyone either.
test "inspectors who copy raise no more alarms, against their colleagues or themselves" {
  set_time_limit(120s)
  (unvarying_count, inspectors, parts, repeats) = each(
    (1, 2, 3, 3),
    (1, 2, 10, 3),
    (1, 2, 5, 2),
    (1, 2, 5, 6),
    (1, 3, 5, 3),
    (1, 3, 3, 6),
    (2, 4, 5, 3),
  )
  var scatters = 0, strays = 0
  for seed in 0..2000 {
    grid = with_unvarying(fair_grid(seed, inspectors, parts, repeats), unvarying_count)
    found = find(study_of_grid(grid))
    if found.any(it => it.kind == :scatters) { scatters += 1 }
    if found.any(it => it.kind != :scatters) { strays += 1 }
  }

  expect scatters <= 35
  expect strays <= 35
}

test "a moderate struggle is nearly always found beside a colleague who copies" {
  set_time_limit(120s)
  inspectors = each(2, 3)
  var strays = 0, scatters = 0
  for seed in 0..500 {
    var strayed = with_unvarying(fair_grid(seed, inspectors, parts: 10), 1)
    var scattered = copy strayed
    for edit value in strayed[4][1] { value += 90 }
    scattered[4][1][0] += 110
    if found_in(strayed).contains(if inspectors == 2 { "4/1 disagrees" } else { "4/1 strays" }) {
      strays += 1
    }

    if found_in(scattered).contains("4/1 scatters") { scatters += 1 }
  }

  expect strays >= 485 and scatters >= 485
}

// More unvarying inspectors than this would be most of the colleagues, and a sign of a coarse
// gauge.
fn Shape.unvarying_count(self, drawn: u8) -> Size { 1 + Int(drawn) % (@inspectors / 2) }

test "beside colleagues who copy, just the wild readings are named for scatter" (
  shape: Shape,
  drawn: u8,
  faults: WildReadings,
) {
  unvarying_count = shape.unvarying_count(drawn)
  measurers = shape.inspectors - unvarying_count
  var grid = with_unvarying(shape.calm_grid(), unvarying_count), wild = Set<(Size, Size)>()
  for fault in faults.first_items(shape.parts * measurers / 2) {
    (part, inspector) = (fault.cell(shape).0, unvarying_count + Int(fault.inspector) % measurers)
    if wild.add((part, inspector)) { grid[part][inspector][0] += 10 * fault.amount() }
  }

  expect found_in(grid)
    == wild.keys().sorted().map(((part, inspector)) => "{part}/{inspector} scatters").join(", ")
}

test "a copied reading that's within the colleagues' spread isn't a stray" {
  copied = [0, 0, 40, 0]
  grid: Grid = List.filled_by(4, part => {
    [List.filled(5, copied[part]), [0, 10, 20, 30, 40], [0, 10, 20, 30, 40]]
  })

  expect found_in(grid) == ""
}

test "a wild reading is found when one colleague copies, and the other scatters everywhere" {
  var grid = with_unvarying(fair_grid(1), 1)
  for edit row in grid { row[1][0] += 9000 }
  grid[2][2][0] += 200
  expect found_in(grid).count("/1 scatters") == 6 and found_in(grid).count("/2 scatters") == 1
  expect found_in(grid).contains("2/2 scatters")
}

test "beside colleagues who copy, a stray is found, whoever made it" (
  shape: Shape,
  drawn: u8,
  fault: Fault,
) {
  if shape.parts == 2 { return }
  var grid = with_unvarying(shape.calm_grid(), shape.unvarying_count(drawn))
  (part, inspector) = fault.cell(shape)
  for edit value in grid[part][inspector] { value += fault.amount() }
  expect found_in(grid) == shape.report_of_stray(part, inspector)
}

// Gives each struggle under its names, with its amount in the unit of the original readings.
fn named_struggles(csv: Str, unit: Fraction) -> Map<(Text, Text), (Kind, Fraction, Bool)> {
  study = Study.of(sheet.parse(csv))
  Map.of(find(study), struggle => {
    amount = struggle.amount.div(if struggle.kind == :scatters { unit.abs() } else { unit })
    names = (copy study.parts[struggle.part], copy study.inspectors[struggle.inspector])
    (names, (struggle.kind, amount, struggle.is_closer))
  })
}

test "the unit, the zero point and the order of the rows change no struggle" (
  shape: Shape,
  faults: Faults,
  factor: i8,
  zero_point: i32,
  exponent: i8,
) {
  if factor == 0 { return }
  grid = shape.troubled_grid(faults)

  // The coarse gauge's steps hide most of the noise.
  step = each(1, 40)
  plain = csv_of(rows_of(grid, value => "{value.floor_div(step)}"))
  moved = csv_of(rows_of(grid, value => "{value.floor_div(step) * factor + zero_point}e{exponent}"))
  unit = fraction.power_of_ten(exponent).times(factor)
  expect named_struggles(shuffled(moved, shape.seed), unit)
    == named_struggles(plain, fraction.whole(1))
}

test "a copied reading in the middle doesn't get the colleague who measures named" {
  shape = Shape { parts: 3, inspectors: 3, repeats: 5, seed: 13 }
  var grid = with_unvarying(shape.calm_grid(), 1)
  for edit value in grid[1][1] { value += 5000 }
  expect found_in(grid) == "1/1 strays"
}

// The limit is the one for fair studies.
test "a stray beside a colleague who copies raises no more alarms against those who measure" {
  set_time_limit(120s)
  (inspectors, repeats) = each((3, 6), (3, 10), (4, 10))
  var alarms = 0
  for seed in 0..1000 {
    var grid = with_unvarying(fair_grid(seed, inspectors, parts: 5, repeats: repeats), 1)
    for edit value in grid[2][1] { value += 5000 }
    found = find(study_of_grid(grid))
    if found.any(it => it.kind != :scatters and it.inspector > 1) { alarms += 1 }
  }

  expect alarms <= 17
}
