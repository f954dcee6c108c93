// Finds the inspectors who have trouble with particular parts.
import ./chance { Noise }
import ./fraction { Fraction }
import ./scatter { Scatter }
import ./statistics { mean, median, range }
import ./study { Study }
import ./unvarying

// How many inspectors are tried as the one to measure usual biases against. Each try goes through
// the whole study.
const most_references = 3

// A median of fewer values than this follows a single stray.
const fewest_for_median = 3

pub type Kind =
  | scatters   // The repeats are far more spread out than the colleagues' repeats.
  | strays     // The average is far from the colleagues', allowing for everyone's usual bias.
  | disagrees  // The same, but the inspectors are evenly split, so either side may be right.

// The amount is the range of the repeats that scatter, or else how far the average is too high.
pub data Struggle {
  part: Size,
  inspector: Size,
  kind: Kind,
  amount: Fraction,
  is_closer: Bool = false,  // The average only stands out by being closer to the others than usual.
}

// All that usual biases are worked out from. A wild average would pass for part of a bias, and make
// cells that agree seem to differ, so a cell that scatters has none here.
data SteadyAverages {
  rows: List<List<Fraction?>>,  // There's one for each part.
  calm_parts: List<Size>,       // Nobody scatters on these.
  copiers: Set<Size>,
  noise: Noise,
}

// How far one inspector's readings of a part reach.
data Span { inspector: Size, lowest: Fraction, highest: Fraction }

// What the inspectors make of a part. A split holds the nearest average from each side.
type Consensus = agreed(Fraction) | split(low: Fraction, high: Fraction)

// The struggles are in order of part and inspector. A cell can both scatter and be far from the
// colleagues, and then its scatter comes first.
pub fn find(study: Study) -> List<Struggle> {
  require study.is_complete()

  spread = scatter.find(study, Set.of(unvarying.find(study)))
  found = scattered_cells(study, spread) + find_strays(study, spread)
  found.sorted_by(struggle => (struggle.part, struggle.inspector))
}

fn scattered_cells(study: Study, spread: Scatter) -> List<Struggle> {
  var found = List<Struggle>()
  for part in 0..study.parts.size {
    for inspector in 0..study.inspectors.size {
      if spread.is_steady(part, inspector) { continue }
      amount = range(study.values(part, inspector))
      found.push(Struggle { part, inspector, kind: :scatters, amount })
    }
  }

  found
}

// This uses medians, since a mean would follow the inspector who strays, and so make the others
// seem to stray the opposite way.
fn find_strays(study: Study, spread: Scatter) -> List<Struggle> {
  (noise, copiers) = (spread.noise(), spread.unvarying)
  (parts, everyone) = (positions(study.parts.size), positions(study.inspectors.size))
  rows = study.map_cells(values => mean(values))
  steady_averages = SteadyAverages {
    rows: parts.map(part => everyone.map(at => if spread.is_steady(part, at) {
      some(rows[part][at])
    } else {
      none
    })),
    calm_parts: parts.filter(part => everyone.all(at => spread.is_steady(part, at))),
    copiers,
    noise,
  }

  biases = steady_averages.usual_biases(study)
  var found = List<Struggle>()
  for part, row in rows {
    compared = steady_averages.compared_on(study, part, biases)
    if compared.size < 2 { continue }
    averages = compared.filter_map(at => row[at].sub(try biases[at]))
    is_middle_copied = may_have_copied_middle(averages, compared.map(at => copiers.has(at)))
    consensus = consensus_of(averages, noise, is_middle_copied)
    var colleagues = List<Fraction>()  // Most parts have no stray, and never need these.
    for at, inspector in compared {
      average = averages[at]
      (kind, amount) = match consensus {
        :agreed(value) => (Kind.strays, average.sub(value))
        :split(low, high) =>
          (Kind.disagrees, average.sub(if average.exceeds(low) { low } else { high }))
      }

      is_copied = is_middle_copied or copiers.has(inspector)
      if not noise.is_far(amount, is_copied) { continue }
      if colleagues.is_empty() {
        colleagues = statistics.medians_of_others(compared.map(other => row[other]))
      }

      is_closer = is_mostly_bias(amount, row[inspector].sub(colleagues[at]))
      found.push(Struggle { part, inspector, kind, amount, is_closer })
    }
  }

  found
}

// The middle average is often a copied one if half of the inspectors copy. But even if just one
// does, a colleague's stray can leave theirs in the middle.
fn may_have_copied_middle(averages: [Fraction], is_copied: [Bool]) -> Bool {
  if not is_copied.has(true) { return false }
  measured = positions(averages.size).filter(at => not is_copied[at]).map(at => averages[at])
  (low, high) = statistics.middles(averages)
  2 * measured.size <= averages.size or not measured.has(low) or not measured.has(high)
}

// Returns the inspectors whose averages on this part can be compared. Repeats that scatter only say
// roughly where they lie, so they have to be clear of everyone else's.
fn SteadyAverages.compared_on(self, study: Study, part: Size, biases: [Fraction?]) -> List<Size> {
  row = @rows[part]
  var clear = if row.has(none) { clear_of_colleagues(study, part, biases) } else { [] }

  // A bias from a single part may just be a stray, and mustn't set apart readings that agree.
  if row.size == 2 and @calm_parts.size == 1 {
    as_read = clear_of_colleagues(study, part, [fraction.zero, fraction.zero])
    clear.retain(at => as_read.has(at))
  }

  positions(row.size)
    .filter(at => biases[at] is not none and (row[at] is not none or clear.has(at)))
}

// Returns the inspectors whose readings, less their bias, are all above or all below every
// colleague's by more than twice their own range. Anyone who has no bias is left out.
fn clear_of_colleagues(study: Study, part: Size, biases: [Fraction?]) -> List<Size> {
  spans = positions(biases.size).filter_map(inspector => {
    bias = try biases[inspector]
    (lowest, highest) = statistics.extremes(study.values(part, inspector))
    Span { inspector, lowest: lowest.sub(bias), highest: highest.sub(bias) }
  })

  if spans.size < 2 { return [] }

  // Only the highest span can be above all of the others, so it's the next one that it has to
  // clear.
  next_highest = statistics.in_order(spans.map(span => span.highest))[spans.size - 2]
  next_lowest = statistics.in_order(spans.map(span => span.lowest))[1]
  spans.filter_map(span => {
    gap = span.lowest.sub(next_highest).at_least(next_lowest.sub(span.highest))
    if gap.exceeds(span.highest.sub(span.lowest).times(2)) { some(span.inspector) } else { none }
  })
}

// Strays on most parts pass for a usual bias, and then the parts where people agree stand out. So
// this compares an amount with the plain difference from the colleagues, with no bias taken out.
fn is_mostly_bias(amount: Fraction, plain_difference: Fraction) -> Bool {
  amount.abs().exceeds(plain_difference.abs().times(2))
}

// The median of an even number of averages may lie far from all of them. Then the middle one that
// more inspectors agree with stands in for it.
fn consensus_of(averages: [Fraction], noise: Noise, is_copied: Bool) -> Consensus {
  (low, high) = statistics.middles(averages)
  if not noise.is_far(high.sub(low), is_copied) { return :agreed(mean([low, high])) }
  for_low = averages.count(average => not noise.is_far(average.sub(low), is_copied))
  for_high = averages.count(average => not noise.is_far(average.sub(high), is_copied))
  if for_low == for_high { return :split(low, high) }
  :agreed(if for_low > for_high { low } else { high })
}

// Returns how much higher each inspector usually reads, or none if they're steady on too few parts.
// That's measured against one colleague, since the middle inspector of a part changes whenever
// anyone strays past them. The colleague may stray too, so the one who leaves the least
// disagreement is chosen.
fn SteadyAverages.usual_biases(self, study: Study) -> List<Fraction?> {
  everyone = positions(study.inspectors.size)
  steadiest = steadiest_inspector(study, @rows)
  from_steadiest = everyone.map(at => @bias(at, steadiest))

  // A tie goes by name, so that the order of the rows doesn't matter.
  by_name =
    everyone.filter(at => from_steadiest[at] is not none).sorted_by(at => study.inspectors[at][..])
  var best: (Fraction, List<Fraction?>)? = none
  for reference in by_name.first_items(most_references) {
    // The steadiest inspector links two who are seldom steady on the same part.
    biases = everyone.map(at => {
      linked = try difference_in(from_steadiest, at, reference)
      some(if reference == steadiest { linked } else { @bias(at, reference) else linked })
    })

    left = @disagreement(biases)
    if best is some((least, _)) and not least.exceeds(left) { continue }
    best = (left, biases)
  }

  best?.1 else from_steadiest
}

// A tie goes by name, so that the order of the rows doesn't matter.
fn steadiest_inspector(study: Study, steady: [List<Fraction?>]) -> Size {
  positions(study.inspectors.size)
      .min_by(at => (steady.count(row => row[at] is none), study.inspectors[at][..]))
    else panic("a study has an inspector")
}

// Returns the median difference from the reference on the parts where both are steady, or none if
// those are too few.
fn SteadyAverages.bias(self, inspector: Size, reference: Size) -> Fraction? {
  differences = @rows.filter_map(row => difference_in(row, inspector, reference))

  // With a bias that follows a stray, an inspector would outvote a colleague who is right. Two
  // inspectors can't outvote each other.
  fewest = if @rows[0].size == 2 { 1 } else { min(@rows.size, fewest_for_median) }
  if differences.size < fewest { return none }

  (low, high) = statistics.middles(differences)
  is_copied = @copiers.has(inspector) or @copiers.has(reference)
  if differences.size == @rows.size or not @noise.is_far(high.sub(low), is_copied) {
    return mean([low, high])
  }

  // Scatter has left the parts evenly split, and a bias halfway between them would get the pair
  // named on them all. If they agree on one side, that's no bias. Otherwise the parts that gave
  // nobody trouble are the likeliest to show it.
  agreed = [low, high].filter(middle => not @noise.is_far(middle, is_copied))
  if agreed.size == 1 { return agreed[0] }
  if @calm_parts.size < fewest_for_median { return mean([low, high]) }
  on_calm_parts = @calm_parts.filter_map(part => difference_in(@rows[part], inspector, reference))
  median(on_calm_parts).at_least(low).at_most(high)
}

fn difference_in(row: [Fraction?], inspector: Size, reference: Size) -> Fraction? {
  (try row[inspector]).sub(try row[reference])
}

// Adds up the squared distance of each average from the middle one for its part. All clear strays
// count alike, or the choice would go to whichever colleague makes them seem smallest.
fn SteadyAverages.disagreement(self, biases: [Fraction?]) -> Fraction {
  (everyone, clear_stray) = (positions(biases.size), @noise.clear_stray())
  statistics.sum(@rows.map(row => {
    averages = everyone.filter_map(at => (try row[at]).sub(try biases[at]))
    if averages.is_empty() { return fraction.zero }
    center = median(averages)
    statistics.sum(averages.map(average => average.sub(center).squared().at_most(clear_stray)))
  }))
}

fn positions(count: Size) -> List<Size> { List.filled_by(count, at => at) }
