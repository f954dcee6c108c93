// An unvarying inspector is pointed out, and nobody is blamed because of them.
import server/scenarios
import ./fixtures { Count, Grid, copied_by_ana, csv_of_grid, shuffled, study_of_grid }
import ./planted { Fault, Shape, WildReadings, fair_grid, found_in, with_unvarying }
import ./running { output_for, report_on, with_tool }
import ./struggles

test "the inspector who copies is pointed out, and not the one who measures" {
  expect report_on(copied_by_ana) == """
    Where the variation comes from: 5 parts, 2 inspectors, 30 readings

    Acceptable: the measuring can tell these parts apart.
    Measuring accounts for 0.0% of the variance (gauge R&R is 1.3% of the standard
    deviation). Up to 1% of the variance is acceptable, and up to 9% is marginal.

    Source        Share  Std dev
    Parts        100.0%    2.134  real differences between parts
    Inspectors     0.0%    0.000  some read higher than others
    Interaction    0.0%    0.000  disagreement on particular parts
    Repetition     0.0%    0.029  noise in the gauge
    Total        100.0%    2.134

    Ana's repeats are identical on every part, so repetition may be understated.
    No inspector stands out on any particular part.

    """
}

test "the report and the picture name each unvarying inspector, in order, before anything else" (
  parts: Count,
  inspectors: Count,
  is_flat: [[Bool; 5]; 5],
  copies: [Bool; 5],
  seed: u64,
) with scenarios {
  var grid: Grid = List.filled_by(parts, part => List.filled_by(inspectors, at => {
    stays = copies[at] or (is_flat[part][at] and is_flat[at][part])
    [100 * part, 100 * part + if stays { 0 } else { 1 }]
  }))

  grid[0][inspectors - 1] = grid[0][inspectors - 1].map(value => value + 50 * Int(seed % 2))

  names: List<Text> = ["Ana", "Ben", "Cy", "Dee", "Eli"]
  varying = List.filled_by(inspectors, at => grid.count(row => row[at][0] != row[at][1]))
  csv = shuffled(csv_of_grid(grid), seed)
  expected = List
    .filled_by(inspectors, at => at)
    .filter(at => varying[at] == 0 and 2 * varying.sum() > parts * (inspectors - 1))
    .sorted_by(at => csv.cut_text(names[at]).0.size)
    .map(
      at => "{names[at]}'s repeats are identical on every part, so repetition may be understated."
    )

  with_tool(() => {
    output = output_for(csv)
    printed = output.section(3)
    expect printed.first_items(expected.size) == expected and printed.size > expected.size
    expect output.report.count("on every part") == expected.size
    expect output.picture.words().count("on every part") == expected.size
    expect output.picture.words().contains("which parts {printed[..expected.size].join(" ")}")
  })
}

test "with no colleague who varies, scatter is judged against one's own other parts" {
  var rows = copy copied_by_ana
  rows[2] = "12.98 12.98 12.98 | 12.10 13.00 13.90"
  expect report_on(rows) == """
    Where the variation comes from: 5 parts, 2 inspectors, 30 readings

    Marginal: don't rely on the measuring for close calls.
    Measuring accounts for 1.8% of the variance (gauge R&R is 13.3% of the standard
    deviation). Up to 1% of the variance is acceptable, and up to 9% is marginal.

    Source        Share  Std dev
    Parts         98.2%    2.134  real differences between parts
    Inspectors     0.0%    0.000  some read higher than others
    Interaction    0.0%    0.000  disagreement on particular parts
    Repetition     1.8%    0.286  noise in the gauge
    Total        100.0%    2.153

    Ana's repeats are identical on every part, so repetition may be understated.
    Ben's repeats on part P3 scatter widely, over a range of 1.8.

    """
}

// More unvarying inspectors than this would be most of the colleagues, and a sign of a coarse
// gauge.
fn Shape.unvarying_count(self, drawn: u8) -> Size { 1 + Int(drawn) % (@inspectors / 2) }

test "beside colleagues who copy, just the wild readings are named for scatter" (
  shape: Shape,
  drawn: u8,
  faults: WildReadings,
) {
  unvarying_count = shape.unvarying_count(drawn)
  measurers = shape.inspectors - unvarying_count
  var grid = with_unvarying(shape.calm_grid(), unvarying_count), wild = Set<(Size, Size)>()
  for fault in faults.first_items(shape.parts * measurers / 2) {
    (part, inspector) = (fault.cell(shape).0, unvarying_count + Int(fault.inspector) % measurers)
    if wild.add((part, inspector)) { grid[part][inspector][0] += 10 * fault.amount() }
  }

  expect found_in(grid)
    == wild.keys().sorted().map(((part, inspector)) => "{part}/{inspector} scatters").join(", ")
}

test "a wild reading is found when one colleague copies, and the other scatters everywhere" {
  var grid = with_unvarying(fair_grid(1), 1)
  for edit row in grid { row[1][0] += 9000 }
  grid[2][2][0] += 200
  expect found_in(grid).count("/1 scatters") == 6 and found_in(grid).count("/2 scatters") == 1
  expect found_in(grid).contains("2/2 scatters")
}

test "beside colleagues who copy, a stray is found, whoever made it" (
  shape: Shape,
  drawn: u8,
  fault: Fault,
) {
  if shape.parts == 2 { return }
  var grid = with_unvarying(shape.calm_grid(), shape.unvarying_count(drawn))
  (part, inspector) = fault.cell(shape)
  for edit value in grid[part][inspector] { value += fault.amount() }
  expect found_in(grid) == shape.report_of_stray(part, inspector)
}

test "a copied reading that's within the colleagues' spread isn't a stray" {
  copied = [0, 0, 40, 0]
  grid: Grid = List.filled_by(4, part => {
    [List.filled(5, copied[part]), [0, 10, 20, 30, 40], [0, 10, 20, 30, 40]]
  })

  expect found_in(grid) == ""
}

test "a copied reading in the middle doesn't get the colleague who measures named" {
  shape = Shape { parts: 3, inspectors: 3, repeats: 5, seed: 13 }
  var grid = with_unvarying(shape.calm_grid(), 1)
  for edit value in grid[1][1] { value += 5000 }
  expect found_in(grid) == "1/1 strays"
}

// The limit is the one above. A copied reading is further off than an average, and that mustn't
// count against anyone either.
test "inspectors who copy raise no more alarms, against their colleagues or themselves" {
  set_time_limit(120s)
  (unvarying_count, inspectors, parts, repeats) = each(
    (1, 2, 3, 3),
    (1, 2, 10, 3),
    (1, 2, 5, 2),
    (1, 2, 5, 6),
    (1, 3, 5, 3),
    (1, 3, 3, 6),
    (2, 4, 5, 3),
  )
  var scatters = 0, strays = 0
  for seed in 0..2000 {
    grid = with_unvarying(fair_grid(seed, inspectors, parts, repeats), unvarying_count)
    found = struggles.find(study_of_grid(grid))
    if found.any(it => it.kind == :scatters) { scatters += 1 }
    if found.any(it => it.kind != :scatters) { strays += 1 }
  }

  expect scatters <= 35
  expect strays <= 35
}

// The limit is the one for fair studies.
test "a stray beside a colleague who copies raises no more alarms against those who measure" {
  set_time_limit(120s)
  (inspectors, repeats) = each((3, 6), (3, 10), (4, 10))
  var alarms = 0
  for seed in 0..1000 {
    var grid = with_unvarying(fair_grid(seed, inspectors, parts: 5, repeats: repeats), 1)
    for edit value in grid[2][1] { value += 5000 }
    found = struggles.find(study_of_grid(grid))
    if found.any(it => it.kind != :scatters and it.inspector > 1) { alarms += 1 }
  }

  expect alarms <= 17
}

test "a moderate struggle is nearly always found beside a colleague who copies" {
  set_time_limit(120s)
  inspectors = each(2, 3)
  var strays = 0, scatters = 0
  for seed in 0..500 {
    var strayed = with_unvarying(fair_grid(seed, inspectors, parts: 10), 1)
    var scattered = copy strayed
    for edit value in strayed[4][1] { value += 90 }
    scattered[4][1][0] += 110
    if found_in(strayed).contains(if inspectors == 2 { "4/1 disagrees" } else { "4/1 strays" }) {
      strays += 1
    }

    if found_in(scattered).contains("4/1 scatters") { scatters += 1 }
  }

  expect strays >= 485 and scatters >= 485
}
