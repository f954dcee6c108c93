// A usual bias is no struggle, and scatter gives nobody one.
import random
import ./chance { gauge_step }
import ./fixtures { Grid, agreeing_up_to, csv_of, shuffled, study_of_grid }
import ./planted { Fault, Faults, Shape, fair_bias, fair_grid, found_in, with_biases }
import ./running { findings_on, report_on }
import ./sheet
import ./struggles { Struggle }

test "of equally steady inspectors, the same one is the reference in any order of the rows" (
  seed: u64,
) {
  study = Study.of(sheet.parse(shuffled(csv_of(["1 2 | 1 2 | 1 2", "1 2 | 1 2 | 1 2"]), seed)))
  expect study.inspectors[steadiest_inspector(study, Scatter.of(study))] == "Ana"
}

// Being closer than usual depends on the usual bias, by definition.
fn apart_from_closeness(found: [Struggle]) -> List<Struggle> {
  found.map(struggle => Struggle { ..struggle, is_closer: false })
}

// True if scatter leaves two inspectors' steady parts evenly split between differences that are far
// apart. No bias changes that.
fn has_tie(grid: Grid) -> Bool {
  scatter = Scatter.of(study_of_grid(grid))
  noise = scatter.noise()
  positions(grid[0].size).any(one => positions(one).any(other => {
    totals = positions(grid.size)
      .filter(part => scatter.is_steady(part, one) and scatter.is_steady(part, other))
      .map(part => grid[part][one].sum() - grid[part][other].sum())
      .sorted()
    if not (0 < totals.size < grid.size and totals.size % 2 == 0) { return false }
    gap = fraction.ratio(totals[totals.size / 2] - totals[totals.size / 2 - 1], grid[0][0].size)
    noise.is_far(gap, scatter.is_unvarying(one) or scatter.is_unvarying(other))
  }))
}

// True if two inspectors are both steady on just one part, and their scatter is compared elsewhere.
fn is_compared_by_one_part(grid: Grid) -> Bool {
  found = struggles.find(study_of_grid(grid))
  troubled = Set.of(found.filter(it => it.kind == :scatters).map(it => it.part))
  grid[0].size == 2 and troubled.size == grid.size - 1 and found.any(it => it.kind != :scatters)
}

// Two rules go by whether inspectors agree, so a bias can change what they find. Returns the study
// as it is if neither applies, and otherwise with the inspectors too far apart to agree.
fn apart_if_agreement_counts(grid: Grid) -> Grid {
  apart = with_biases(grid, List.filled_by(grid[0].size, at => 100_000 * at))
  if has_tie(grid) or is_compared_by_one_part(apart) { apart } else { copy grid }
}

fn expect_no_change(grid: Grid, biases: [Int]) {
  (before, after) = (study_of_grid(grid), study_of_grid(with_biases(grid, biases)))

  // A bias that isn't a whole number of steps is a sign of a finer gauge.
  if gauge_step(before) == gauge_step(after) {
    expect apart_from_closeness(struggles.find(after))
      == apart_from_closeness(struggles.find(before))
  }
}

test "the inspectors' usual biases change no struggle" (
  shape: Shape,
  faults: Faults,
  biases: [i16; 5],
) {
  grid = apart_if_agreement_counts(shape.troubled_grid(faults))
  expect_no_change(grid, biases.map(bias => Int(bias)))
}

// Drawn biases seldom make the inspectors agree, which is where a slip would show.
test "with scatter and no tie, taking the usual biases away changes no struggle" {
  var rng = random.new(1), tried = 0
  while tried < 500 {
    shape = Shape {
      parts: rng.between(2, 10),
      inspectors: rng.between(2, 5),
      repeats: rng.between(2, 5),
      seed: u64(rng.below(1_000_000)),
    }

    faults = List.filled_by(6, at => {
      (part, inspector, size) = (rng.below(10), rng.below(5), rng.between(-127, 127))
      (Fault { part: u8(part), inspector: u8(inspector), size: i8(size) }, at >= 2)
    })

    grid = shape.troubled_grid(faults)
    if not found_in(grid).contains("scatters") or apart_if_agreement_counts(grid) != grid {
      continue
    }

    tried += 1
    expect_no_change(grid, List.filled_by(shape.inspectors, at => -fair_bias * at))
  }
}

test "a wild reading doesn't pass for a usual bias" {
  expect found_in([[[10, 11, 500], [10, 11, 10]], [[90, 91, 90], [90, 91, 90]]]) == "0/0 scatters"
}

test "one combination that scatters doesn't give its inspector a usual bias" {
  findings = findings_on(agreeing_up_to(4, [
    "100 101 | 100 101 |  70 131 | 140 141 | 140 141",
    "200 201 | 200 201 | 240 241 | 200 201 | 200 201",
  ]))
  split = "than a colleague, by 40 beyond any usual bias. Either may be right."
  expect findings.join(" ")
    == "Ana reads part P1 lower {split} Ben reads part P1 lower {split} "
      + "Cy's repeats on part P1 scatter widely, over a range of 61. "
      + "Dee reads part P1 higher {split} Eli reads part P1 higher {split} "
      + "Cy reads part P2 higher than the others, by 40 beyond any usual bias."
}

const strays_beside_scatter: List<Text> = [
  " 80  81 | 100 101 |  70 131",
  "170 231 | 200 201 | 180 181",
  "300 301 | 320 321 | 300 301",
]

test "a stray beside a colleague's scatter gets nobody named where everyone agrees" {
  expect report_on(agreeing_up_to(6, strays_beside_scatter)) == """
    Where the variation comes from: 6 parts, 3 inspectors, 36 readings

    Acceptable: the measuring can tell these parts apart.
    Measuring accounts for 0.6% of the variance (gauge R&R is 7.7% of the standard
    deviation). Up to 1% of the variance is acceptable, and up to 9% is marginal.

    Source        Share  Std dev
    Parts         99.4%    189.6  real differences between parts
    Inspectors     0.0%      2.1  some read higher than others
    Interaction    0.0%      0.0  disagreement on particular parts
    Repetition     0.6%     14.4  noise in the gauge
    Total        100.0%    190.1

    Ana reads part P1 lower than a colleague, by 20 beyond any usual bias. Either
    may be right.
    Ben reads part P1 higher than a colleague, by 20 beyond any usual bias. Either
    may be right.
    Cy's repeats on part P1 scatter widely, over a range of 61.
    Ana's repeats on part P2 scatter widely, over a range of 61.
    Ben reads part P2 higher than a colleague, by 20 beyond any usual bias. Either
    may be right.
    Cy reads part P2 lower than a colleague, by 20 beyond any usual bias. Either may
    be right.
    Ben reads part P3 higher than the others, by 20 beyond any usual bias.

    """
}

test "with one agreeing part fewer or more, the same strays are found" {
  expect findings_on(agreeing_up_to(each(5, 7), strays_beside_scatter))
    == findings_on(agreeing_up_to(6, strays_beside_scatter))
}

// The limit on each kind of alarm is the one for fair studies.
test "through noise too, strays beside scatter get nobody named where everyone agrees" {
  parts = each(5, 6)
  var scatters = 0, strays = 0
  for seed in 0..200 {
    var grid = fair_grid(seed, parts: parts, repeats: 2)
    for edit row in grid {
      for inspector, edit cell in row { cell = cell.map(value => value - inspector * fair_bias) }
    }

    for (part, inspector, shift) in [(0, 0, -400), (1, 2, -400), (2, 1, 400)] {
      for edit value in grid[part][inspector] { value += shift }
    }

    for (part, inspector) in [(0, 2), (1, 0)] {
      grid[part][inspector][0] -= 600
      grid[part][inspector][1] += 600
    }

    alarms = struggles.find(study_of_grid(grid)).filter(it => it.part > 2)
    if alarms.any(it => it.kind == :scatters) { scatters += 1 }
    if alarms.any(it => it.kind != :scatters) { strays += 1 }
  }

  expect scatters <= 3 and strays <= 3
}

// For each part, how far off each inspector reads, or none where their repeats scatter.
data Plan { offsets: List<List<Int?>> }

// Faults crowd onto a few parts, since it takes several at once to mislead.
fn Plan.drawn(edit rng: random.Rng) -> Plan {
  (parts, inspectors) = (rng.between(3, 7), rng.between(2, 5))
  faults: List<Int?> = [none, none, 0, 0, 0, 10_000, 10_000, -10_000]
  offsets = List.filled_by(parts, _ => {
    is_troubled = rng.below(2) == 0
    List.filled_by(inspectors, _ => if is_troubled {
      faults[rng.below(faults.size)]
    } else {
      some(0)
    })
  })

  Plan { offsets }
}

// Returns, for each pair of inspectors, on how many parts both are steady, and on how many of those
// they agree.
fn Plan.pairs(self) -> List<(Int, Int)> {
  positions(@offsets[0].size).flat_map(one => positions(one).map(other => {
    shared = @offsets.filter(row => row[one] is not none and row[other] is not none)
    (shared.size, shared.count(row => row[one] == row[other]))
  }))
}

fn Plan.grid(self, biases: [Int], edit rng: random.Rng) -> Grid {
  @offsets.map(row => List.filled_by(row.size, inspector => {
    level = biases[inspector] + rng.between(-1, 1)
    offset = row[inspector] else return [level, level + 1_000_000 * (rng.below(2) * 2 - 1)]
    [level + offset, level + offset + 10]
  }))
}

test "whatever scatters, only real differences are reported, and at their real size" {
  set_time_limit(120s)
  bias_limit = each(0, 50_000)
  var rng = random.new(1), tried = 0
  while tried < 1500 {
    plan = Plan.drawn(edit rng)
    (parts, inspectors) = (plan.offsets.size, plan.offsets[0].size)
    wild = plan.offsets.sum(row => row.count(offset => offset is none))
    if not (1 <= wild <= min(10, parts * inspectors / 2)) { continue }

    // These are the limits in README.md.
    is_within_limits = plan.pairs().all(((shared, agreed)) => {
      2 * agreed > shared or (bias_limit == 0 and 2 * agreed == shared and shared < parts)
    })

    if not is_within_limits { continue }
    tried += 1
    biases = List.filled_by(inspectors, _ => rng.between(-bias_limit, bias_limit))
    found = struggles.find(study_of_grid(plan.grid(biases, edit rng)))
    for part, row in plan.offsets {
      on_part = found.filter(it => it.part == part)
      expect on_part.filter(it => it.kind == :scatters).map(it => it.inspector)
        == positions(inspectors).filter(at => row[at] is none)

      (steady, strays) =
        (row.filter_map(offset => offset), on_part.filter(it => it.kind != :scatters))
      if plan.pairs().all(((shared, _)) => shared >= 3) {
        expect strays.is_empty() == (steady.min() == steady.max())
      }

      for stray in strays {
        own = row[stray.inspector] else panic("a wild reading isn't compared")
        expect stray.amount.to_int() is some(amount)
          and steady.any(other => other != own and (own - other - amount).abs() < 10)
      }
    }
  }
}

test "someone with too few steady parts is never compared, and hides nobody who can be" {
  var grid: Grid = List.filled(5, [[0, 1], [0, 1], [0, 1]])
  for edit row in grid[..3] { row[2] = [9000, 9100] }
  grid[0][1] = [500, 600]
  grid[4][2] = [700, 701]
  expect found_in(grid)
    == "0/0 disagrees, 0/1 scatters, 0/1 disagrees, 0/2 scatters, 1/2 scatters, 2/2 scatters"
}

test "a stray on the only steady part gets nobody named where scattered readings agree" {
  (first, second, expected) = each(
    ([500, 501], [-50, 50], "1/1 scatters, 2/1 scatters"),

    // Readings that really are apart are still compared.
    ([0, 1], [450, 550], "1/0 disagrees, 1/1 scatters, 1/1 disagrees, 2/1 scatters"),
  )
  expect found_in([[[0, 1], first], [[0, 1], second], [[0, 1], [-50, 50]]]) == expected
}

test "a tie goes to the side where the pair agree" {
  rows: List<Text> = [
    "100 101 | 100 101 | 70 131",
    "170 231 | 200 201 | 200 201",
    "300 301 | 300 301 | 300 301",
    "400 401 | 420 421 | 400 401",
    "500 501 | 520 521 | 500 501",
  ]
  expect report_on(rows) == """
    Where the variation comes from: 5 parts, 3 inspectors, 30 readings

    Acceptable: the measuring can tell these parts apart.
    Measuring accounts for 1.0% of the variance (gauge R&R is 10.0% of the standard
    deviation). Up to 1% of the variance is acceptable, and up to 9% is marginal.

    Source        Share  Std dev
    Parts         99.0%    161.2  real differences between parts
    Inspectors     0.1%      3.7  some read higher than others
    Interaction    0.0%      0.0  disagreement on particular parts
    Repetition     0.9%     15.8  noise in the gauge
    Total        100.0%    162.1

    Cy's repeats on part P1 scatter widely, over a range of 61.
    Ana's repeats on part P2 scatter widely, over a range of 61.
    Ben reads part P4 higher than the others, by 20 beyond any usual bias.
    Ben reads part P5 higher than the others, by 20 beyond any usual bias.

    """
}

// Ben is steady on four parts with each colleague, and differs from them on two of those.
test "if scatter leaves the parts evenly split, the side where people agree shows the bias" {
  (ben, expected) = each(
    ([0, 0, 0, -20, -20], "0/2 scatters, 1/0 scatters, 3/1 strays, 4/1 strays"),
    ([20, 20, 20, 0, 0], ben_on_first_three),

    // If they agree on neither side, the parts where nobody scatters show it.
    ([520, 520, 520, 500, 500], ben_on_first_three),
    ([-480, -480, -480, -500, -500], ben_on_first_three),
  )
  var grid: Grid = ben.map(level => [[0, 1], [level, level + 1], [0, 1]])

  // It makes no difference where the wild readings lie.
  wild: List<Int> = each([-30, 31], [-10, 51], [0, 900], [-900, 0])
  (grid[0][2], grid[1][0]) = (wild, wild)
  expect found_in(grid) == expected
}

const ben_on_first_three = "0/0 disagrees, 0/1 disagrees, 0/2 scatters, "
  + "1/0 scatters, 1/1 disagrees, 1/2 disagrees, 2/1 strays"

test "with one steady part, a bias can change whether scatter is compared, though there's no tie" {
  grid: Grid = [[[0, 1], [500, 501]], [[0, 1], [-50, 50]]]
  expect not has_tie(grid)
  expect found_in(grid) == "1/1 scatters"
  expect found_in(with_biases(grid, [0, -500])) == "1/0 disagrees, 1/1 scatters, 1/1 disagrees"
}

test "with one steady part, scatter has to be clear with the biases left in too" {
  rows: List<Text> = [
    "100 101 | 600 601",
    "200 201 | 150 250",
    "300 301 | 250 350",
  ]
  expect report_on(rows) == """
    Where the variation comes from: 3 parts, 2 inspectors, 12 readings

    Unacceptable: fix the measuring before rejecting any parts.
    Measuring accounts for 100.0% of the variance (gauge R&R is 100.0% of the
    standard deviation). Up to 1% of the variance is acceptable, and up to 9% is
    marginal.

    Source        Share  Std dev
    Parts          0.0%      0.0  real differences between parts
    Inspectors     0.0%      0.0  some read higher than others
    Interaction   96.1%    202.3  disagreement on particular parts
    Repetition     3.9%     40.8  noise in the gauge
    Total        100.0%    206.4

    Ben's repeats on part P2 scatter widely, over a range of 100.
    Ben's repeats on part P3 scatter widely, over a range of 100.

    """
}
