// Finds the averages that are far from the colleagues', once everyone's usual bias is taken out.
import ./biases { Biases, UsualBias }
import ./chance { Noise }
import ./fraction { Fraction }
import ./scatter { Scatter }
import ./statistics { mean }
import ./study { Study, positions }

pub data Stray {
  part: Size,
  inspector: Size,
  amount: Fraction,  // How far the average is too high.
  is_even_split: Bool,
  is_closer: Bool,
}

// An inspector who is compared with the others on one part.
data Compared {
  inspector: Size,
  average: Fraction,
  unbiased: Fraction,  // The average, less the usual bias.
  is_unvarying: Bool,
}

// How far one inspector's readings of a part reach.
data Span { inspector: Size, lowest: Fraction, highest: Fraction }

// What the inspectors make of a part. A split holds the nearest average from each side.
type Consensus = agreed(Fraction) | split(low: Fraction, high: Fraction)

pub fn find(study: Study, scatter: Scatter) -> List<Stray> {
  (averages, noise) = (study.map_cells(values => mean(values)), scatter.noise())
  biases = Biases.of(study, averages, scatter, noise)
  var found = List<Stray>()
  for part, row in averages {
    compared = who_is_compared(study, part, scatter, biases).map(bias => Compared {
      inspector: bias.inspector,
      average: row[bias.inspector],
      unbiased: row[bias.inspector].sub(bias.amount),
      is_unvarying: scatter.is_unvarying(bias.inspector),
    })

    if compared.size >= 2 { found.append(strays_among(compared, part, noise)) }
  }

  found
}

// Repeats that scatter only say roughly where they lie, so they have to be clear of everyone
// else's.
fn who_is_compared(study: Study, part: Size, scatter: Scatter, biases: Biases) -> List<UsualBias> {
  if scatter.is_calm(part) { return biases.known }
  var clear = clear_of_colleagues(study, part, biases.known)

  // A bias that may just be a stray mustn't set apart readings that agree.
  if biases.rests_on_one_part {
    no_biases = biases.known.map(bias => UsualBias { ..bias, amount: fraction.zero })
    clear_as_read = clear_of_colleagues(study, part, no_biases)
    clear.retain(inspector => clear_as_read.has(inspector))
  }

  biases.known.filter(bias => scatter.is_steady(part, bias.inspector) or clear.has(bias.inspector))
}

// Returns the inspectors whose readings, less their bias, are all above or all below every
// colleague's by more than twice their own range.
fn clear_of_colleagues(study: Study, part: Size, biases: [UsualBias]) -> List<Size> {
  if biases.size < 2 { return [] }
  spans = biases.map(bias => {
    (lowest, highest) = statistics.extremes(study.values(part, bias.inspector))
    Span {
      inspector: bias.inspector,
      lowest: lowest.sub(bias.amount),
      highest: highest.sub(bias.amount),
    }
  })

  // Only the highest span can be above all of the others, so it's the next one that it has to
  // clear.
  next_highest = statistics.in_order(spans.map(span => span.highest))[spans.size - 2]
  next_lowest = statistics.in_order(spans.map(span => span.lowest))[1]
  spans.filter_map(span => {
    gap = span.lowest.sub(next_highest).at_least(next_lowest.sub(span.highest))
    if gap.exceeds(span.highest.sub(span.lowest).times(2)) { some(span.inspector) } else { none }
  })
}

fn strays_among(compared: [Compared], part: Size, noise: Noise) -> List<Stray> {
  is_middle_copied = may_have_copied_middle(compared)
  consensus = Consensus.of(compared.map(own => own.unbiased), noise, is_middle_copied)
  var found = List<Stray>()
  var colleagues = List<Fraction>()  // Most parts have no stray, and never need these.
  for at, own in compared {
    amount = consensus.distance_to(own.unbiased)
    if not noise.is_far(amount, is_middle_copied or own.is_unvarying) { continue }
    if colleagues.is_empty() {
      colleagues = statistics.medians_of_others(compared.map(other => other.average))
    }

    found.push(Stray {
      part,
      inspector: own.inspector,
      amount,
      is_even_split: consensus is :split(_, _),
      is_closer: is_mostly_bias(amount, own.average.sub(colleagues[at])),
    })
  }

  found
}

// The middle average is often a copied one if half of the inspectors are unvarying. But even if
// just one is, a colleague's stray can leave theirs in the middle.
fn may_have_copied_middle(compared: [Compared]) -> Bool {
  if not compared.any(own => own.is_unvarying) { return false }
  measured = compared.filter_map(own => if own.is_unvarying { none } else { some(own.unbiased) })
  (low, high) = statistics.middles(compared.map(own => own.unbiased))
  2 * measured.size <= compared.size or not measured.has(low) or not measured.has(high)
}

// This uses the median, since a mean would follow the inspector who strays, and so make the others
// seem to stray the opposite way. The median of an even number of averages may lie far from all of
// them. Then the middle one that more inspectors agree with stands in for it.
fn Consensus.of(averages: [Fraction], noise: Noise, is_copied: Bool) -> Consensus {
  (low, high) = statistics.middles(averages)
  if not noise.is_far(high.sub(low), is_copied) { return :agreed(mean([low, high])) }
  for_low = averages.count(average => not noise.is_far(average.sub(low), is_copied))
  for_high = averages.count(average => not noise.is_far(average.sub(high), is_copied))
  if for_low == for_high { return :split(low, high) }
  :agreed(if for_low > for_high { low } else { high })
}

// Returns how far the average is above the consensus, or in a split, above the other side.
fn Consensus.distance_to(self, average: Fraction) -> Fraction {
  match self {
    :agreed(value) => average.sub(value)
    :split(low, high) => average.sub(if average.exceeds(low) { low } else { high })
  }
}

// Strays on most parts pass for a usual bias, and then the parts where people agree stand out. So
// this compares an amount with the plain difference from the colleagues, with no bias taken out.
fn is_mostly_bias(amount: Fraction, plain_difference: Fraction) -> Bool {
  amount.abs().exceeds(plain_difference.abs().times(2))
}
