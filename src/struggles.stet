// Finds the inspectors who have trouble with particular parts.
import ./f_distribution
import ./fraction { Fraction }
import ./statistics { mean, median, range, variance }
import ./study { Study }
import ./unvarying

// Roughly how often each of the two searches finds something in a study where nobody struggles.
const false_alarm_rate = 0.01

// The largest group of wild cells that's looked for at once. Each size that's tried adds a little
// to the false alarms, and a larger group is more the gauge's trouble than that of particular
// parts.
const largest_wild_group = 10

// How many inspectors are tried as the one to measure usual biases against. Each try goes through
// the whole study.
const most_references = 3

// A median of fewer values than this follows a single stray.
const fewest_for_median = 3

pub type Kind =
  | scatters   // The repeats are far more spread out than the colleagues' repeats.
  | strays     // The average is far from the colleagues', allowing for everyone's usual bias.
  | disagrees  // The same, but the inspectors are evenly split, so either side may be right.

// The amount is the range of the repeats that scatter, or else how far the average is too high.
pub data Struggle {
  part: Size,
  inspector: Size,
  kind: Kind,
  amount: Fraction,
  is_closer: Bool = false,  // The average only stands out by being closer to the others than usual.
}

// The variance of repeats, pooled over some cells.
data Pool { total: Fraction = fraction.zero, cells: Int = 0 }

// All that usual biases are worked out from. A wild average would pass for part of a bias, and make
// cells that agree seem to differ, so a cell that scatters has none here.
data SteadyAverages {
  rows: List<List<Fraction?>>,  // There's one for each part.
  calm_parts: List<Size>,       // Nobody scatters on these.
  copiers: Set<Size>,
  yardstick: Yardstick,
  noise: Pool,
}

// How far one inspector's readings of a part reach.
data Span { inspector: Size, lowest: Fraction, highest: Fraction }

// What the inspectors make of a part. A split holds the nearest average from each side.
type Consensus = agreed(Fraction) | split(low: Fraction, high: Fraction)

// What a difference has to exceed before it counts against an inspector.
data Yardstick { step: Fraction, repeats: Int, cells: Int }

// The struggles are in order of part and inspector. A cell can both scatter and be far from the
// colleagues, and then its scatter comes first.
pub fn find(study: Study) -> List<Struggle> {
  require study.is_complete()

  yardstick = Yardstick {
    step: gauge_step(study),
    repeats: study.repeats(),
    cells: study.cell_count(),
  }

  copiers = Set.of(unvarying.find(study))

  // A cell's variance becomes none once it's found to scatter, and no longer counts as noise.
  var steady: List<List<Fraction?>> = study.map_cells(values => some(variance(values)))
  var found = List<Struggle>()

  // One wild cell can hide a milder one, so look again until there are no more.
  loop {
    scattered = find_scattered(study, steady, copiers, yardstick)
    if scattered.is_empty() { break }
    for struggle in scattered { steady[struggle.part][struggle.inspector] = none }
    found.append(scattered)
  }

  found.append(find_strays(study, steady, copiers, yardstick))
  found.sorted_by(struggle => (struggle.part, struggle.inspector))
}

// Lists the variances that show the gauge's noise. An unvarying inspector's would understate it.
fn noise_cells(steady: [List<Fraction?>], copiers: Set<Size>) -> List<Fraction?> {
  var cells = List<Fraction?>()
  for row in steady {
    for inspector, cell in row {
      if not copiers.has(inspector) { cells.push(cell) }
    }
  }

  cells
}

fn find_scattered(
  study: Study,
  steady: [List<Fraction?>],
  copiers: Set<Size>,
  yardstick: Yardstick,
) -> List<Struggle> {
  cells = noise_cells(steady, copiers)
  all = pool(cells)
  limit = yardstick.narrowest_of_wild_group(cells, all)
  everyone = if limit is none { all } else { pool(cells, limit) }
  var found = List<Struggle>()
  for inspector in 0..study.inspectors.size {
    if copiers.has(inspector) { continue }
    own = pool(steady.map(row => row[inspector]), limit)
    colleagues = everyone.without(own)

    // If leaving out the unvarying leaves no colleague, the inspector's other parts stand in.
    is_alone = colleagues.cells == 0 and not copiers.is_empty()
    for part, row in steady {
      cell_variance = row[inspector] else continue
      amount = range(study.values(part, inspector))
      noise = if is_alone { own.without(pool([cell_variance], limit)) } else { copy colleagues }
      if amount.exceeds(yardstick.step)
          and yardstick.is_beyond_chance(cell_variance, yardstick.repeats - 1, noise) {
        found.push(Struggle { part, inspector, kind: :scatters, amount })
      }
    }
  }

  found
}

// If several inspectors each have a wild cell, each one's colleagues seem noisy, and no cell stands
// out by itself. So this looks for a group of the widest cells that's beyond chance as a whole, and
// returns the least variance in it.
fn Yardstick.narrowest_of_wild_group(self, variances: [Fraction?], all: Pool) -> Fraction? {
  var rest = all, ways_to_choose = 1.0, narrowest: Fraction? = none
  for at, cell_variance in widest(variances, min(largest_wild_group, all.cells / 2)) {
    size = at + 1
    ways_to_choose *= F64(rest.cells) / F64(size)
    rest = Pool { total: rest.total.sub(cell_variance), cells: rest.cells - 1 }

    // Any group of this size might have been the widest, so they all share the false alarm rate.
    chance = @chance_of(cell_variance, size * (@repeats - 1), rest) * ways_to_choose
    if size >= 2 and chance < false_alarm_rate / F64(largest_wild_group) {
      narrowest = cell_variance
    }
  }

  narrowest
}

// Returns the largest variances, largest first, without the cost of sorting them all.
fn widest(variances: [Fraction?], count: Size) -> List<Fraction> {
  var kept = List<Fraction>()
  for cell in variances {
    cell_variance = cell else continue
    kept.insert(kept.partition_point(other => other.exceeds(cell_variance)), cell_variance)
    kept.truncate(count)
  }

  kept
}

// This uses medians, since a mean would follow the inspector who strays, and so make the others
// seem to stray the opposite way.
fn find_strays(
  study: Study,
  steady: [List<Fraction?>],
  copiers: Set<Size>,
  yardstick: Yardstick,
) -> List<Struggle> {
  noise = pool(noise_cells(steady, copiers))
  (parts, everyone) = (positions(study.parts.size), positions(study.inspectors.size))
  rows = study.map_cells(values => mean(values))
  steady_averages = SteadyAverages {
    rows: parts.map(part => everyone.map(at => steady[part][at].map(_ => rows[part][at]))),
    calm_parts: parts.filter(part => not steady[part].has(none)),
    copiers,
    yardstick,
    noise,
  }

  biases = steady_averages.usual_biases(study)
  var found = List<Struggle>()
  for part, row in rows {
    compared = steady_averages.compared_on(study, part, biases)
    if compared.size < 2 { continue }
    averages = compared.filter_map(at => row[at].sub(try biases[at]))
    is_middle_copied = may_have_copied_middle(averages, compared.map(at => copiers.has(at)))
    consensus = yardstick.consensus(averages, noise, is_middle_copied)
    var colleagues = List<Fraction>()  // Most parts have no stray, and never need these.
    for at, inspector in compared {
      average = averages[at]
      (kind, amount) = match consensus {
        :agreed(value) => (Kind.strays, average.sub(value))
        :split(low, high) =>
          (Kind.disagrees, average.sub(if average.exceeds(low) { low } else { high }))
      }

      is_copied = is_middle_copied or copiers.has(inspector)
      if not yardstick.is_far(amount, noise, is_copied) { continue }
      if colleagues.is_empty() {
        colleagues = statistics.medians_of_others(compared.map(other => row[other]))
      }

      is_closer = is_mostly_bias(amount, row[inspector].sub(colleagues[at]))
      found.push(Struggle { part, inspector, kind, amount, is_closer })
    }
  }

  found
}

// The middle average is often a copied one if half of the inspectors copy. But even if just one
// does, a colleague's stray can leave theirs in the middle.
fn may_have_copied_middle(averages: [Fraction], is_copied: [Bool]) -> Bool {
  if not is_copied.has(true) { return false }
  measured = positions(averages.size).filter(at => not is_copied[at]).map(at => averages[at])
  (low, high) = statistics.middles(averages)
  2 * measured.size <= averages.size or not measured.has(low) or not measured.has(high)
}

// Returns the inspectors whose averages on this part can be compared. Repeats that scatter only say
// roughly where they lie, so they have to be clear of everyone else's.
fn SteadyAverages.compared_on(self, study: Study, part: Size, biases: [Fraction?]) -> List<Size> {
  row = @rows[part]
  var clear = if row.has(none) { clear_of_colleagues(study, part, biases) } else { [] }

  // A bias from a single part may just be a stray, and mustn't set apart readings that agree.
  if row.size == 2 and @calm_parts.size == 1 {
    as_read = clear_of_colleagues(study, part, [fraction.zero, fraction.zero])
    clear.retain(at => as_read.has(at))
  }

  positions(row.size)
    .filter(at => biases[at] is not none and (row[at] is not none or clear.has(at)))
}

// Returns the inspectors whose readings, less their bias, are all above or all below every
// colleague's by more than twice their own range. Anyone who has no bias is left out.
fn clear_of_colleagues(study: Study, part: Size, biases: [Fraction?]) -> List<Size> {
  spans = positions(biases.size).filter_map(inspector => {
    bias = try biases[inspector]
    (lowest, highest) = statistics.extremes(study.values(part, inspector))
    Span { inspector, lowest: lowest.sub(bias), highest: highest.sub(bias) }
  })

  if spans.size < 2 { return [] }

  // Only the highest span can be above all of the others, so it's the next one that it has to
  // clear.
  next_highest = statistics.in_order(spans.map(span => span.highest))[spans.size - 2]
  next_lowest = statistics.in_order(spans.map(span => span.lowest))[1]
  spans.filter_map(span => {
    gap = span.lowest.sub(next_highest).at_least(next_lowest.sub(span.highest))
    if gap.exceeds(span.highest.sub(span.lowest).times(2)) { some(span.inspector) } else { none }
  })
}

// Strays on most parts pass for a usual bias, and then the parts where people agree stand out. So
// this compares an amount with the plain difference from the colleagues, with no bias taken out.
fn is_mostly_bias(amount: Fraction, plain_difference: Fraction) -> Bool {
  amount.abs().exceeds(plain_difference.abs().times(2))
}

// The median of an even number of averages may lie far from all of them. Then the middle one that
// more inspectors agree with stands in for it.
fn Yardstick.consensus(self, averages: [Fraction], noise: Pool, is_copied: Bool) -> Consensus {
  (low, high) = statistics.middles(averages)
  if not @is_far(high.sub(low), noise, is_copied) { return :agreed(mean([low, high])) }
  for_low = averages.count(average => not @is_far(average.sub(low), noise, is_copied))
  for_high = averages.count(average => not @is_far(average.sub(high), noise, is_copied))
  if for_low == for_high { return :split(low, high) }
  :agreed(if for_low > for_high { low } else { high })
}

fn Yardstick.is_far(self, difference: Fraction, noise: Pool, is_copied: Bool) -> Bool {
  // The variance of repeats that would make this a typical difference between two averages. Of n
  // repeats, they differ by 2/n times that variance, or by 1/n + 1 if one is a single reading,
  // copied.
  implied = difference.squared().times(@repeats).over(if is_copied { @repeats + 1 } else { 2 })
  difference.abs().exceeds(@step) and @is_beyond_chance(implied, 1, noise)
}

// Returns how much higher each inspector usually reads, or none if they're steady on too few parts.
// That's measured against one colleague, since the middle inspector of a part changes whenever
// anyone strays past them. The colleague may stray too, so the one who leaves the least
// disagreement is chosen.
fn SteadyAverages.usual_biases(self, study: Study) -> List<Fraction?> {
  everyone = positions(study.inspectors.size)
  steadiest = steadiest_inspector(study, @rows)
  from_steadiest = everyone.map(at => @bias(at, steadiest))

  // A tie goes by name, so that the order of the rows doesn't matter.
  by_name =
    everyone.filter(at => from_steadiest[at] is not none).sorted_by(at => study.inspectors[at][..])
  var best: (Fraction, List<Fraction?>)? = none
  for reference in by_name.first_items(most_references) {
    // The steadiest inspector links two who are seldom steady on the same part.
    biases = everyone.map(at => {
      linked = try difference_in(from_steadiest, at, reference)
      some(if reference == steadiest { linked } else { @bias(at, reference) else linked })
    })

    left = @disagreement(biases)
    if best is some((least, _)) and not least.exceeds(left) { continue }
    best = (left, biases)
  }

  best?.1 else from_steadiest
}

// A tie goes by name, so that the order of the rows doesn't matter.
fn steadiest_inspector(study: Study, steady: [List<Fraction?>]) -> Size {
  positions(study.inspectors.size)
      .min_by(at => (steady.count(row => row[at] is none), study.inspectors[at][..]))
    else panic("a study has an inspector")
}

// Returns the median difference from the reference on the parts where both are steady, or none if
// those are too few.
fn SteadyAverages.bias(self, inspector: Size, reference: Size) -> Fraction? {
  differences = @rows.filter_map(row => difference_in(row, inspector, reference))

  // With a bias that follows a stray, an inspector would outvote a colleague who is right. Two
  // inspectors can't outvote each other.
  fewest = if @rows[0].size == 2 { 1 } else { min(@rows.size, fewest_for_median) }
  if differences.size < fewest { return none }

  (low, high) = statistics.middles(differences)
  is_copied = @copiers.has(inspector) or @copiers.has(reference)
  if differences.size == @rows.size or not @yardstick.is_far(high.sub(low), @noise, is_copied) {
    return mean([low, high])
  }

  // Scatter has left the parts evenly split, and a bias halfway between them would get the pair
  // named on them all. If they agree on one side, that's no bias. Otherwise the parts that gave
  // nobody trouble are the likeliest to show it.
  agreed = [low, high].filter(middle => not @yardstick.is_far(middle, @noise, is_copied))
  if agreed.size == 1 { return agreed[0] }
  if @calm_parts.size < fewest_for_median { return mean([low, high]) }
  on_calm_parts = @calm_parts.filter_map(part => difference_in(@rows[part], inspector, reference))
  median(on_calm_parts).at_least(low).at_most(high)
}

fn difference_in(row: [Fraction?], inspector: Size, reference: Size) -> Fraction? {
  (try row[inspector]).sub(try row[reference])
}

// Adds up the squared distance of each average from the middle one for its part. All clear strays
// count alike, or the choice would go to whichever colleague makes them seem smallest.
fn SteadyAverages.disagreement(self, biases: [Fraction?]) -> Fraction {
  (everyone, clear_stray) = (positions(biases.size), @yardstick.clear_stray(@noise))
  statistics.sum(@rows.map(row => {
    averages = everyone.filter_map(at => (try row[at]).sub(try biases[at]))
    if averages.is_empty() { return fraction.zero }
    center = median(averages)
    statistics.sum(averages.map(average => average.sub(center).squared().at_most(clear_stray)))
  }))
}

// Returns the coarsest step that a gauge could have, and still give these readings.
fn gauge_step(study: Study) -> Fraction {
  values = study.all_values()
  var step = fraction.zero
  for value in values { step = step.gcd(value.sub(values[0])) }
  step
}

fn positions(count: Size) -> List<Size> { List.filled_by(count, at => at) }

// Leaves out any variance that reaches the limit.
fn pool(variances: [Fraction?], limit: Fraction? = none) -> Pool {
  var kept = variances.filter_map(cell_variance => cell_variance)
  if limit is some(too_wide) {
    kept.retain(cell_variance => too_wide.exceeds(cell_variance))
  }

  Pool { total: statistics.sum(kept), cells: kept.size }
}

fn Pool.without(self, some_cells: Pool) -> Pool {
  Pool { total: @total.sub(some_cells.total), cells: @cells - some_cells.cells }
}

// Every cell gets a try, so they share the false alarm rate.
fn Yardstick.is_beyond_chance(self, estimate: Fraction, freedom: Int, noise: Pool) -> Bool {
  noise.cells > 0 and @chance_of(estimate, freedom, noise) < false_alarm_rate / F64(@cells)
}

// An F test of an estimated variance against the noise.
fn Yardstick.chance_of(self, estimate: Fraction, freedom: Int, noise: Pool) -> F64 {
  // Nothing varies at all, so there's no noise to divide by.
  if @step == fraction.zero { return 1.0 }

  ratio = estimate.div(@variance_of(noise)).to_float() else F64.infinity()
  f_distribution.tail(ratio, freedom, noise.cells * (@repeats - 1))
}

// Rounding to a step adds a twelfth of its square, even where repeats that agree don't show it.
fn Yardstick.variance_of(self, noise: Pool) -> Fraction {
  noise.total.over(noise.cells).at_least(@step.squared().over(12))
}

// Returns the square of four standard deviations of the difference between two averages.
fn Yardstick.clear_stray(self, noise: Pool) -> Fraction {
  @variance_of(noise).times(4 * 4 * 2).over(@repeats)
}
