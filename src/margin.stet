// How far a reading can be off. That's a square root, which no fraction may equal, so the margin is
// kept as its square. Then a value that's exactly a margin away is never taken for a closer one.
import ./anova { Variances }
import ./fraction { Fraction }

const deviations = 3

pub type Margin { square: Fraction }

pub fn Margin.of(variances: Variances) -> Margin {
  Margin { square: variances.measuring().times(deviations * deviations) }
}

// True if twice the margin is over this share of the tolerance.
pub fn Margin.takes_over(self, percent: Int, tolerance: Fraction) -> Bool {
  @square.times(200 * 200).exceeds(tolerance.times(percent).squared())
}

// Returns the share of the tolerance that twice the margin takes. It's rounded up to a tenth, so
// that a share which is over a verdict's limit never looks as if it met it.
pub fn Margin.percent_of(self, tolerance: Fraction) -> Fraction {
  squared_tenths = @square.times(2000 * 2000).div(tolerance.squared())
  tenths = squared_tenths.sqrt().floor()
  (if tenths.squared() == squared_tenths { tenths } else { tenths.add(fraction.whole(1)) }).over(10)
}
