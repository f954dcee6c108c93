// Exact summaries of a list of numbers. Apart from `sum`, they need at least one.
import ./fraction { Fraction }

pub spec fn has_no_negative(values: [Fraction]) -> Bool {
  every value in values { not value.is_negative() }
}

pub fn sum(values: [Fraction]) -> Fraction {
  claim if has_no_negative(values) { not result.is_negative() }

  var total = fraction.zero
  for value in values { total = total.add(value) }
  total
}

pub fn mean(values: [Fraction]) -> Fraction {
  claim if has_no_negative(values) { not result.is_negative() }

  sum(values).over(values.size)
}

// The sample variance, which divides by one less than the count.
pub fn variance(values: [Fraction]) -> Fraction {
  require values.size >= 2
  claim not result.is_negative()

  center = mean(values)
  sum(values.map(value => value.sub(center).squared())).over(values.size - 1)
}

pub fn median(values: [Fraction]) -> Fraction {
  (low, high) = middles(values)
  mean([low, high])
}

// Returns the two middle values, which are one and the same if the count is odd.
pub fn middles(values: [Fraction]) -> (Fraction, Fraction) {
  sorted = in_order(values)
  (sorted[(sorted.size - 1) / 2], sorted[sorted.size / 2])
}

// Returns, for each value, the median of all of the others.
pub fn medians_of_others(values: [Fraction]) -> List<Fraction> {
  require values.size >= 2

  // Leaving a value out moves those from it on down by one place.
  sorted = in_order(values)
  places = [(values.size - 2) / 2, (values.size - 1) / 2]
  values.map(
    own => mean(places.map(at => sorted[if own.exceeds(sorted[at]) { at } else { at + 1 }]))
  )
}

pub fn in_order(values: [Fraction]) -> List<Fraction> {
  var sorted = copy values
  sorted.sort_with((earlier, later) => later.exceeds(earlier))
  sorted
}

// Returns the lowest value and the highest.
pub fn extremes(values: [Fraction]) -> (Fraction, Fraction) {
  var lowest = values[0], highest = values[0]
  for value in values {
    if lowest.exceeds(value) { lowest = value }
    if value.exceeds(highest) { highest = value }
  }

  (lowest, highest)
}

pub fn range(values: [Fraction]) -> Fraction {
  (lowest, highest) = extremes(values)
  highest.sub(lowest)
}
