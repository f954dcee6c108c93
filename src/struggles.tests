import random
import ./chance { gauge_step }
import ./fixtures { Grid, csv_of, rows_of, shuffled, study_of_grid }
import ./planted {
  Fault, Faults, Shape, WildReadings, fair_grid, found_in, with_biases, with_unvarying,
}
import ./sheet
import ./study { positions }

test "a wild reading doesn't pass for a usual bias" {
  expect found_in([[[10, 11, 500], [10, 11, 10]], [[90, 91, 90], [90, 91, 90]]]) == "0/0 scatters"
}

// The limit is the one above. A copied reading is further off than an average, and that mustn't
// count against anyone either.
test "inspectors who copy raise no more alarms, against their colleagues or themselves" {
  set_time_limit(120s)
  (unvarying_count, inspectors, parts, repeats) = each(
    (1, 2, 3, 3),
    (1, 2, 10, 3),
    (1, 2, 5, 2),
    (1, 2, 5, 6),
    (1, 3, 5, 3),
    (1, 3, 3, 6),
    (2, 4, 5, 3),
  )
  var scatters = 0, strays = 0
  for seed in 0..2000 {
    grid = with_unvarying(fair_grid(seed, inspectors, parts, repeats), unvarying_count)
    found = find(study_of_grid(grid))
    if found.any(it => it.kind == :scatters) { scatters += 1 }
    if found.any(it => it.kind != :scatters) { strays += 1 }
  }

  expect scatters <= 35
  expect strays <= 35
}

test "a moderate struggle is nearly always found beside a colleague who copies" {
  set_time_limit(120s)
  inspectors = each(2, 3)
  var strays = 0, scatters = 0
  for seed in 0..500 {
    var strayed = with_unvarying(fair_grid(seed, inspectors, parts: 10), 1)
    var scattered = copy strayed
    for edit value in strayed[4][1] { value += 90 }
    scattered[4][1][0] += 110
    if found_in(strayed).contains(if inspectors == 2 { "4/1 disagrees" } else { "4/1 strays" }) {
      strays += 1
    }

    if found_in(scattered).contains("4/1 scatters") { scatters += 1 }
  }

  expect strays >= 485 and scatters >= 485
}

// More unvarying inspectors than this would be most of the colleagues, and a sign of a coarse
// gauge.
fn Shape.unvarying_count(self, drawn: u8) -> Size { 1 + Int(drawn) % (@inspectors / 2) }

test "beside colleagues who copy, just the wild readings are named for scatter" (
  shape: Shape,
  drawn: u8,
  faults: WildReadings,
) {
  unvarying_count = shape.unvarying_count(drawn)
  measurers = shape.inspectors - unvarying_count
  var grid = with_unvarying(shape.calm_grid(), unvarying_count), wild = Set<(Size, Size)>()
  for fault in faults.first_items(shape.parts * measurers / 2) {
    (part, inspector) = (fault.cell(shape).0, unvarying_count + Int(fault.inspector) % measurers)
    if wild.add((part, inspector)) { grid[part][inspector][0] += 10 * fault.amount() }
  }

  expect found_in(grid)
    == wild.keys().sorted().map(((part, inspector)) => "{part}/{inspector} scatters").join(", ")
}

test "a copied reading that's within the colleagues' spread isn't a stray" {
  copied = [0, 0, 40, 0]
  grid: Grid = List.filled_by(4, part => {
    [List.filled(5, copied[part]), [0, 10, 20, 30, 40], [0, 10, 20, 30, 40]]
  })

  expect found_in(grid) == ""
}

test "a wild reading is found when one colleague copies, and the other scatters everywhere" {
  var grid = with_unvarying(fair_grid(1), 1)
  for edit row in grid { row[1][0] += 9000 }
  grid[2][2][0] += 200
  expect found_in(grid).count("/1 scatters") == 6 and found_in(grid).count("/2 scatters") == 1
  expect found_in(grid).contains("2/2 scatters")
}

test "beside colleagues who copy, a stray is found, whoever made it" (
  shape: Shape,
  drawn: u8,
  fault: Fault,
) {
  if shape.parts == 2 { return }
  var grid = with_unvarying(shape.calm_grid(), shape.unvarying_count(drawn))
  (part, inspector) = fault.cell(shape)
  for edit value in grid[part][inspector] { value += fault.amount() }
  expect found_in(grid) == shape.report_of_stray(part, inspector)
}

// Gives each struggle under its names, with its amount in the unit of the original readings.
fn named_struggles(csv: Str, unit: Fraction) -> Map<(Text, Text), (Kind, Fraction, Bool)> {
  study = Study.of(sheet.parse(csv))
  Map.of(find(study), struggle => {
    amount = struggle.amount.div(if struggle.kind == :scatters { unit.abs() } else { unit })
    names = (copy study.parts[struggle.part], copy study.inspectors[struggle.inspector])
    (names, (struggle.kind, amount, struggle.is_closer))
  })
}

// Being closer than usual depends on the usual bias, by definition.
fn apart_from_closeness(found: [Struggle]) -> List<Struggle> {
  found.map(struggle => Struggle { ..struggle, is_closer: false })
}

test "the inspectors' usual biases change no struggle" (
  shape: Shape,
  faults: Faults,
  biases: [i16; 5],
) {
  var grid = shape.troubled_grid(faults)

  // Where scatter leaves a bias in doubt, it counts that two inspectors agree. So then they're kept
  // too far apart for that, with the drawn biases or without.
  if found_in(grid).contains("scatters") {
    grid = with_biases(grid, List.filled_by(shape.inspectors, at => 100_000 * at))
  }

  before = study_of_grid(grid)
  after = study_of_grid(with_biases(grid, biases.map(bias => Int(bias))))

  // A bias that isn't a whole number of steps is a sign of a finer gauge.
  if gauge_step(before) == gauge_step(after) {
    expect apart_from_closeness(find(after)) == apart_from_closeness(find(before))
  }
}

test "the unit, the zero point and the order of the rows change no struggle" (
  shape: Shape,
  faults: Faults,
  factor: i8,
  zero_point: i32,
  exponent: i8,
) {
  if factor == 0 { return }
  grid = shape.troubled_grid(faults)

  // The coarse gauge's steps hide most of the noise.
  step = each(1, 40)
  plain = csv_of(rows_of(grid, value => "{value.floor_div(step)}"))
  moved = csv_of(rows_of(grid, value => "{value.floor_div(step) * factor + zero_point}e{exponent}"))
  unit = fraction.power_of_ten(exponent).times(factor)
  expect named_struggles(shuffled(moved, shape.seed), unit)
    == named_struggles(plain, fraction.whole(1))
}

// The limit on each kind of alarm is the one for fair studies.
test "through noise too, strays beside scatter get nobody named where everyone agrees" {
  parts = each(5, 6)
  var scatters = 0, strays = 0
  for seed in 0..200 {
    var grid = fair_grid(seed, parts: parts, repeats: 2)
    for edit row in grid {
      for inspector, edit cell in row { cell = cell.map(value => value - inspector * 150) }
    }

    for (part, inspector, shift) in [(0, 0, -400), (1, 2, -400), (2, 1, 400)] {
      for edit value in grid[part][inspector] { value += shift }
    }

    for (part, inspector) in [(0, 2), (1, 0)] {
      grid[part][inspector][0] -= 600
      grid[part][inspector][1] += 600
    }

    alarms = find(study_of_grid(grid)).filter(it => it.part > 2)
    if alarms.any(it => it.kind == :scatters) { scatters += 1 }
    if alarms.any(it => it.kind != :scatters) { strays += 1 }
  }

  expect scatters <= 3 and strays <= 3
}

// For each part, how far off each inspector reads, or none where their repeats scatter.
data Plan { offsets: List<List<Int?>> }

// Faults crowd onto a few parts, since it takes several at once to mislead.
fn Plan.drawn(edit rng: random.Rng) -> Plan {
  (parts, inspectors) = (rng.between(3, 7), rng.between(2, 5))
  faults: List<Int?> = [none, none, 0, 0, 0, 10_000, 10_000, -10_000]
  offsets = List.filled_by(parts, _ => {
    is_troubled = rng.below(2) == 0
    List.filled_by(inspectors, _ => if is_troubled {
      faults[rng.below(faults.size)]
    } else {
      some(0)
    })
  })

  Plan { offsets }
}

// Returns, for each pair of inspectors, on how many parts both are steady, and on how many of those
// they agree.
fn Plan.pairs(self) -> List<(Int, Int)> {
  positions(@offsets[0].size).flat_map(one => positions(one).map(other => {
    shared = @offsets.filter(row => row[one] is not none and row[other] is not none)
    (shared.size, shared.count(row => row[one] == row[other]))
  }))
}

fn Plan.grid(self, biases: [Int], edit rng: random.Rng) -> Grid {
  @offsets.map(row => List.filled_by(row.size, inspector => {
    level = biases[inspector] + rng.between(-1, 1)
    offset = row[inspector] else return [level, level + 1_000_000 * (rng.below(2) * 2 - 1)]
    [level + offset, level + offset + 10]
  }))
}

test "whatever scatters, only real differences are reported, and at their real size" {
  set_time_limit(120s)
  bias_limit = each(0, 50_000)
  var rng = random.new(1), tried = 0
  while tried < 1500 {
    plan = Plan.drawn(edit rng)
    (parts, inspectors) = (plan.offsets.size, plan.offsets[0].size)
    wild = plan.offsets.sum(row => row.count(offset => offset is none))
    if not (1 <= wild <= min(10, parts * inspectors / 2)) { continue }

    // These are the limits in README.md.
    is_within_limits = plan.pairs().all(((shared, agreed)) => {
      2 * agreed > shared or (bias_limit == 0 and 2 * agreed == shared and shared < parts)
    })

    if not is_within_limits { continue }
    tried += 1
    biases = List.filled_by(inspectors, _ => rng.between(-bias_limit, bias_limit))
    found = find(study_of_grid(plan.grid(biases, edit rng)))
    for part, row in plan.offsets {
      on_part = found.filter(it => it.part == part)
      expect on_part.filter(it => it.kind == :scatters).map(it => it.inspector)
        == positions(inspectors).filter(at => row[at] is none)

      (steady, strays) =
        (row.filter_map(offset => offset), on_part.filter(it => it.kind != :scatters))
      if plan.pairs().all(((shared, _)) => shared >= 3) {
        expect strays.is_empty() == (steady.min() == steady.max())
      }

      for stray in strays {
        own = row[stray.inspector] else panic("a wild reading isn't compared")
        expect stray.amount.to_int() is some(amount)
          and steady.any(other => other != own and (own - other - amount).abs() < 10)
      }
    }
  }
}

// Ben is steady on four parts with each colleague, and differs from them on two of those.
test "if scatter leaves the parts evenly split, the side where people agree shows the bias" {
  (ben, expected) = each(
    ([0, 0, 0, -20, -20], "0/2 scatters, 1/0 scatters, 3/1 strays, 4/1 strays"),
    ([20, 20, 20, 0, 0], ben_on_first_three),

    // If they agree on neither side, the parts where nobody scatters show it.
    ([520, 520, 520, 500, 500], ben_on_first_three),
    ([-480, -480, -480, -500, -500], ben_on_first_three),
  )
  var grid: Grid = ben.map(level => [[0, 1], [level, level + 1], [0, 1]])

  // It makes no difference where the wild readings lie.
  wild: List<Int> = each([-30, 31], [-10, 51], [0, 900], [-900, 0])
  (grid[0][2], grid[1][0]) = (wild, wild)
  expect found_in(grid) == expected
}

const ben_on_first_three = "0/0 disagrees, 0/1 disagrees, 0/2 scatters, "
  + "1/0 scatters, 1/1 disagrees, 1/2 disagrees, 2/1 strays"

test "someone with too few steady parts is never compared, and hides nobody who can be" {
  var grid: Grid = List.filled(5, [[0, 1], [0, 1], [0, 1]])
  for edit row in grid[..3] { row[2] = [9000, 9100] }
  grid[0][1] = [500, 600]
  grid[4][2] = [700, 701]
  expect found_in(grid)
    == "0/0 disagrees, 0/1 scatters, 0/1 disagrees, 0/2 scatters, 1/2 scatters, 2/2 scatters"
}

test "a stray on the only steady part gets nobody named where scattered readings agree" {
  (first, second, expected) = each(
    ([500, 501], [-50, 50], "1/1 scatters, 2/1 scatters"),

    // Readings that really are apart are still compared.
    ([0, 1], [450, 550], "1/0 disagrees, 1/1 scatters, 1/1 disagrees, 2/1 scatters"),
  )
  expect found_in([[[0, 1], first], [[0, 1], second], [[0, 1], [-50, 50]]]) == expected
}

test "a copied reading in the middle doesn't get the colleague who measures named" {
  shape = Shape { parts: 3, inspectors: 3, repeats: 5, seed: 13 }
  var grid = with_unvarying(shape.calm_grid(), 1)
  for edit value in grid[1][1] { value += 5000 }
  expect found_in(grid) == "1/1 strays"
}

// The limit is the one for fair studies.
test "a stray beside a colleague who copies raises no more alarms against those who measure" {
  set_time_limit(120s)
  (inspectors, repeats) = each((3, 6), (3, 10), (4, 10))
  var alarms = 0
  for seed in 0..1000 {
    var grid = with_unvarying(fair_grid(seed, inspectors, parts: 5, repeats: repeats), 1)
    for edit value in grid[2][1] { value += 5000 }
    found = find(study_of_grid(grid))
    if found.any(it => it.kind != :scatters and it.inspector > 1) { alarms += 1 }
  }

  expect alarms <= 17
}
