// Finds the inspectors who have trouble with particular parts.
import ./f_distribution
import ./fraction { Fraction }
import ./statistics { mean, median, range, variance }
import ./study { Study }

// Roughly how often each of the two searches finds something in a study where nobody struggles.
const false_alarm_rate = 0.01

pub type Kind =
  | scatters   // The repeats are far more spread out than the colleagues' repeats.
  | strays     // The average is far from the colleagues', allowing for everyone's usual bias.
  | disagrees  // The same, but with just one colleague to compare with, so either may be right.

// The amount is the range of the repeats that scatter, or else how far the average is too high.
pub data Struggle { part: Size, inspector: Size, kind: Kind, amount: Fraction }

// The variance of repeats, pooled over some cells.
data Pool { total: Fraction = fraction.zero, cells: Int = 0 }

// What a difference has to exceed before it counts against an inspector.
data Yardstick { step: Fraction, repeats: Int, cells: Int }

// Returns at most one struggle for each cell, in order of part and inspector.
pub fn find(study: Study) -> List<Struggle> {
  require study.is_complete()

  yardstick = Yardstick {
    step: gauge_step(study),
    repeats: study.repeats(),
    cells: study.cell_count(),
  }

  // A cell's variance becomes none once it's found to scatter, and it's left out of later
  // comparisons.
  var steady: List<List<Fraction?>> = study.map_cells(values => some(variance(values)))
  var found = List<Struggle>()

  // One wild cell can hide a milder one, so look again until there are no more.
  loop {
    scattered = find_scattered(study, steady, yardstick)
    if scattered.is_empty() { break }
    for struggle in scattered { steady[struggle.part][struggle.inspector] = none }
    found.append(scattered)
  }

  found.append(find_strays(study, steady, yardstick))
  found.sorted_by(struggle => (struggle.part, struggle.inspector))
}

fn find_scattered(study: Study, steady: [List<Fraction?>], yardstick: Yardstick) -> List<Struggle> {
  everyone = pool(steady.flat_map(row => row))
  var found = List<Struggle>()
  for inspector in 0..study.inspectors.size {
    own = pool(steady.map(row => row[inspector]))
    colleagues = Pool { total: everyone.total.sub(own.total), cells: everyone.cells - own.cells }
    for part, row in steady {
      cell_variance = row[inspector] else continue
      amount = range(study.values(part, inspector))
      if amount.exceeds(yardstick.step)
          and yardstick.is_beyond_chance(cell_variance, yardstick.repeats - 1, colleagues) {
        found.push(Struggle { part, inspector, kind: :scatters, amount })
      }
    }
  }

  found
}

// This uses medians, since a mean would follow the inspector who strays, and so make the others
// seem to stray the opposite way.
fn find_strays(study: Study, steady: [List<Fraction?>], yardstick: Yardstick) -> List<Struggle> {
  noise = pool(steady.flat_map(row => row))
  var found = List<Struggle>()
  for part, averages in unbiased_averages(study) {
    compared = List.filled_by(averages.size, at => at).filter(at => steady[part][at] is not none)
    if compared.size < 2 { continue }
    consensus = median(compared.map(inspector => averages[inspector]))
    kind: Kind = if compared.size == 2 { :disagrees } else { :strays }
    for inspector in compared {
      // The median of two lies halfway between them.
      amount = averages[inspector].sub(consensus).times(if kind == :disagrees { 2 } else { 1 })

      // The variance of repeats that would make this a typical difference between two averages.
      implied = amount.squared().times(yardstick.repeats).over(2)
      if amount.abs().exceeds(yardstick.step) and yardstick.is_beyond_chance(implied, 1, noise) {
        found.push(Struggle { part, inspector, kind, amount })
      }
    }
  }

  found
}

// Returns each cell's average, less the amount by which its inspector usually reads high.
fn unbiased_averages(study: Study) -> List<List<Fraction>> {
  var averages = study.map_cells(values => mean(values))
  centers = averages.map(row => median(row))
  for inspector in 0..study.inspectors.size {
    bias =
      median(List.filled_by(centers.size, part => averages[part][inspector].sub(centers[part])))
    for edit row in averages { row[inspector] = row[inspector].sub(bias) }
  }

  averages
}

// Returns the coarsest step that a gauge could have, and still give these readings.
fn gauge_step(study: Study) -> Fraction {
  values = study.all_values()
  var step = fraction.zero
  for value in values { step = step.gcd(value.sub(values[0])) }
  step
}

fn pool(variances: [Fraction?]) -> Pool {
  kept = variances.filter_map(cell_variance => cell_variance)
  Pool { total: statistics.sum(kept), cells: kept.size }
}

// An F test of an estimated variance against the noise. Every cell gets a try, so they share the
// false alarm rate.
fn Yardstick.is_beyond_chance(self, estimate: Fraction, freedom: Int, noise: Pool) -> Bool {
  if noise.cells == 0 { return false }

  // Rounding to a step adds this much variance, even where repeats that agree don't show it.
  rounding = @step.squared().over(12)
  ratio =
    estimate.div(noise.total.over(noise.cells).at_least(rounding)).to_float() else F64.infinity()
  f_distribution.tail(ratio, freedom, noise.cells * (@repeats - 1)) < false_alarm_rate / F64(@cells)
}
