// Works out how much higher each inspector usually reads. Only steady cells count, since a wild
// average would pass for part of a bias, and make cells that agree seem to differ. The biases are
// medians, since a mean would follow a stray, and make the other parts seem to stray the opposite
// way.
import ./chance { Noise }
import ./fraction { Fraction }
import ./scatter { Scatter }
import ./statistics { mean, median }
import ./study { Study, positions }

// How many inspectors are tried as the one to measure usual biases against. Each try goes through
// the whole study.
const most_references = 3

// A median of fewer values than this follows a single stray.
const fewest_for_median = 3

pub data UsualBias { inspector: Size, amount: Fraction }

pub data Biases {
  // These are in the inspectors' order, and leave out anyone who is steady on too few parts.
  known: List<UsualBias>,

  // A pair of inspectors are both steady on just one part, so their biases may be a stray there.
  rests_on_one_part: Bool,
}

// All that usual biases are worked out from.
type Evidence {
  study: read Study,
  averages: [List<Fraction>],
  scatter: read Scatter,
  noise: read Noise,
  calm_parts: List<Size>,  // Nobody scatters on these.
}

// The averages have a row for each part.
pub fn Biases.of(
  study: Study,
  averages: [List<Fraction>],
  scatter: Scatter,
  noise: Noise,
) -> Biases {
  calm_parts = positions(study.parts.size).filter(part => scatter.is_calm(part))
  evidence = Evidence { study, averages, scatter, noise, calm_parts }
  Biases {
    known: evidence.best_biases(),
    rests_on_one_part: evidence.is_pair() and evidence.calm_parts.size == 1,
  }
}

fn Evidence.is_pair(self) -> Bool { @study.inspectors.size == 2 }

// With a bias that follows a stray, an inspector would outvote a colleague who is right. A pair
// can't outvote each other, so for them one part will do.
fn Evidence.fewest_steady_parts(self) -> Int {
  if @is_pair() { 1 } else { min(@study.parts.size, fewest_for_median) }
}

// Biases are measured against one colleague, since the middle inspector of a part changes whenever
// anyone strays past them. The colleague may stray too, so the one who leaves the least
// disagreement is chosen.
fn Evidence.best_biases(self) -> List<UsualBias> {
  steadiest = steadiest_inspector(@study, @scatter)
  from_steadiest = positions(@study.inspectors.size)
    .filter_map(inspector => UsualBias { inspector, amount: try @bias(inspector, steadiest) })

  // A tie goes by name, so that the order of the rows doesn't matter.
  by_name = from_steadiest.sorted_by(bias => @study.inspectors[bias.inspector][..])
  var best: (Fraction, List<UsualBias>)? = none
  for reference in by_name.first_items(most_references) {
    biases = if reference.inspector == steadiest {
      copy from_steadiest
    } else {
      from_steadiest.map(bias => @measured_against(reference, bias))
    }

    left = @disagreement(biases)
    if best is some((least, _)) and not least.exceeds(left) { continue }
    best = (left, biases)
  }

  best?.1 else []
}

// A tie goes by name, so that the order of the rows doesn't matter.
fn steadiest_inspector(study: Study, scatter: Scatter) -> Size {
  positions(study.inspectors.size).min_by(at => (scatter.count_for(at), study.inspectors[at][..]))
    else panic("a study has an inspector")
}

// Takes two biases from the steadiest inspector, who links two that are seldom steady on the same
// part.
fn Evidence.measured_against(self, reference: UsualBias, own: UsualBias) -> UsualBias {
  amount = @bias(own.inspector, reference.inspector) else own.amount.sub(reference.amount)
  UsualBias { inspector: own.inspector, amount }
}

// Returns the median difference from the reference on the parts where both are steady, or none if
// those are too few.
fn Evidence.bias(self, inspector: Size, reference: Size) -> Fraction? {
  differences = @steady_differences(positions(@study.parts.size), inspector, reference)
  if differences.size < @fewest_steady_parts() { return none }

  (low, high) = statistics.middles(differences)
  is_tie = differences.size < @study.parts.size and @is_far(high.sub(low), inspector, reference)
  if is_tie { @settle_tie(low, high, inspector, reference) } else { mean([low, high]) }
}

// Scatter has left the parts evenly split between two differences, and a bias halfway between them
// would get both inspectors named on them all. If they agree on one side, that's their bias.
// Otherwise the parts that gave nobody trouble are the likeliest to show it.
fn Evidence.settle_tie(
  self,
  low: Fraction,
  high: Fraction,
  inspector: Size,
  reference: Size,
) -> Fraction {
  agreed = [low, high].filter(middle => not @is_far(middle, inspector, reference))
  if agreed.size == 1 { return agreed[0] }
  if @calm_parts.size < fewest_for_median { return mean([low, high]) }
  median(@steady_differences(@calm_parts, inspector, reference)).at_least(low).at_most(high)
}

fn Evidence.is_far(self, difference: Fraction, inspector: Size, reference: Size) -> Bool {
  @noise.is_far(difference, @scatter.is_unvarying(inspector) or @scatter.is_unvarying(reference))
}

// Returns how much higher the inspector reads, on each of these parts where both are steady.
fn Evidence.steady_differences(
  self,
  parts: [Size],
  inspector: Size,
  reference: Size,
) -> List<Fraction> {
  parts
    .filter(part => @scatter.is_steady(part, inspector) and @scatter.is_steady(part, reference))
    .map(part => @averages[part][inspector].sub(@averages[part][reference]))
}

// Adds up the squared distance of each steady average from the middle one for its part. All clear
// strays count alike, or the choice would go to whichever colleague makes them seem smallest.
fn Evidence.disagreement(self, biases: [UsualBias]) -> Fraction {
  clear_stray = @noise.clear_stray()
  statistics.sum(positions(@study.parts.size).map(part => {
    unbiased = biases.filter_map(bias => {
      if not @scatter.is_steady(part, bias.inspector) { return none }
      some(@averages[part][bias.inspector].sub(bias.amount))
    })

    if unbiased.is_empty() { return fraction.zero }
    center = median(unbiased)
    statistics.sum(unbiased.map(average => average.sub(center).squared().at_most(clear_stray)))
  }))
}
