// The tests of whether a difference is too large to put down to chance, or to the gauge's steps.
import ./f_distribution
import ./fraction { Fraction }
import ./statistics
import ./study { Study }

// Roughly how often each of the searches, for scatter and for strays, finds something in a study
// where nobody struggles.
const false_alarm_rate = 0.01

// The largest group of wild cells that's looked for at once. Each size that's tried adds a little
// to the false alarms, and a larger group is more the gauge's trouble than that of particular
// parts.
const largest_wild_group = 10

// The variance of repeats, pooled over some cells.
pub type Pool { total: Fraction, pub readonly cells: Int }

pub fn Pool.of(variances: [Fraction]) -> Pool {
  Pool { total: statistics.sum(variances), cells: variances.size }
}

pub fn Pool.without(self, some_cells: Pool) -> Pool {
  Pool { total: @total.sub(some_cells.total), cells: @cells - some_cells.cells }
}

// What a difference has to exceed before it counts against an inspector.
pub type Yardstick { step: Fraction, repeats: Int, cells: Int }

pub fn Yardstick.of(study: Study) -> Yardstick {
  Yardstick { step: gauge_step(study), repeats: study.repeats(), cells: study.cell_count() }
}

// Returns the coarsest step that a gauge could have, and still give these readings.
pub fn gauge_step(study: Study) -> Fraction {
  values = study.all_values()
  var step = fraction.zero
  for value in values { step = step.gcd(value.sub(values[0])) }
  step
}

// True if repeats with this range and variance are far more spread out than the noise.
pub fn Yardstick.is_wide(self, range: Fraction, variance: Fraction, noise: Pool) -> Bool {
  range.exceeds(@step) and @is_beyond_chance(variance, @repeats - 1, noise)
}

// If several inspectors each have a wild cell, each one's colleagues seem noisy, and no cell stands
// out by itself. So this looks for a group of the widest cells that's beyond chance as a whole, and
// returns the least variance in it. `all` is the pool of these variances.
pub fn Yardstick.narrowest_of_wild_group(self, variances: [Fraction], all: Pool) -> Fraction? {
  var rest = all, ways_to_choose = 1.0, narrowest: Fraction? = none
  for at, variance in widest(variances, min(largest_wild_group, all.cells / 2)) {
    size = at + 1
    ways_to_choose *= F64(rest.cells) / F64(size)
    rest = rest.without(Pool.of([variance]))

    // Any group of this size might have been the widest, so they all share the false alarm rate.
    chance = @chance_of(variance, size * (@repeats - 1), rest) * ways_to_choose
    if size >= 2 and chance < false_alarm_rate / F64(largest_wild_group) { narrowest = variance }
  }

  narrowest
}

// Returns the largest variances, largest first, without the cost of sorting them all.
fn widest(variances: [Fraction], count: Size) -> List<Fraction> {
  var kept = List<Fraction>()
  for variance in variances {
    kept.insert(kept.partition_point(other => other.exceeds(variance)), variance)
    kept.truncate(count)
  }

  kept
}

// Every cell gets a try, so they share the false alarm rate.
fn Yardstick.is_beyond_chance(self, estimate: Fraction, freedom: Int, noise: Pool) -> Bool {
  noise.cells > 0 and @chance_of(estimate, freedom, noise) < false_alarm_rate / F64(@cells)
}

// An F test of an estimated variance against the noise.
fn Yardstick.chance_of(self, estimate: Fraction, freedom: Int, noise: Pool) -> F64 {
  // Nothing varies at all, so there's no noise to divide by.
  if @step == fraction.zero { return 1.0 }

  ratio = estimate.div(@variance_of(noise)).to_float() else F64.infinity()
  f_distribution.tail(ratio, freedom, noise.cells * (@repeats - 1))
}

// Rounding to a step adds a twelfth of its square, even where repeats that agree don't show it.
fn Yardstick.variance_of(self, noise: Pool) -> Fraction {
  noise.total.over(noise.cells).at_least(@step.squared().over(12))
}

// A whole study's noise, once its scatter is left out. Averages are all judged against it.
pub data Noise { yardstick: Yardstick, pool: Pool }

// True if two averages that are this far apart really differ. `is_copied` says that one of them
// may be a single reading, which was copied.
pub fn Noise.is_far(self, difference: Fraction, is_copied: Bool) -> Bool {
  // This is the variance of repeats that would make it a typical difference. Averages of n repeats
  // differ by 2/n times that variance, or by 1/n + 1 if one is a single reading.
  repeats = @yardstick.repeats
  implied = difference.squared().times(repeats).over(if is_copied { repeats + 1 } else { 2 })
  difference.abs().exceeds(@yardstick.step) and @yardstick.is_beyond_chance(implied, 1, @pool)
}

// Returns the square of four standard deviations of the difference between two averages.
pub fn Noise.clear_stray(self) -> Fraction {
  @yardstick.variance_of(@pool).times(4 * 4 * 2).over(@yardstick.repeats)
}
