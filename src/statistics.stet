// Exact summaries of a list of numbers. Apart from `sum`, they need at least one.
import ./fraction { Fraction }

pub fn sum(values: [Fraction]) -> Fraction {
  var total = fraction.zero
  for value in values { total = total.add(value) }
  total
}

pub fn mean(values: [Fraction]) -> Fraction { sum(values).over(values.size) }

// The sample variance, which divides by one less than the count.
pub fn variance(values: [Fraction]) -> Fraction {
  require values.size >= 2

  center = mean(values)
  sum(values.map(value => value.sub(center).squared())).over(values.size - 1)
}
