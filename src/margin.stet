// How far a reading can be off. That's a square root, which no fraction may equal, so the margin is
// kept as its square. Then a value that's exactly a margin away is never taken for a closer one.
import ./anova { Variances }
import ./exact { Ratio }
import ./fraction { Fraction }

const deviations = 3
const digits_shown = 3

pub type Margin { square: Fraction }

pub spec fn Margin.exact_square(self) -> Ratio { @square.exact() }

pub fn Margin.of(variances: Variances) -> Margin {
  claim result.exact_square()
    .equals(variances.exact_measuring().times(Ratio { numerator: 3 * 3, denominator: 1 }))

  Margin { square: variances.measuring().times(deviations * deviations) }
}

// True if twice the margin is over this share of the tolerance.
pub fn Margin.takes_over(self, percent: Int, tolerance: Fraction) -> Bool {
  claim result == @exact_square()
    .exceeds(tolerance.exact().times(Ratio { numerator: percent, denominator: 200 }).squared())

  share = fraction.ratio(percent, 2 * 100)
  allowed = tolerance.mul(share)
  squared = allowed.squared()
  spec exact_share = Ratio { numerator: percent, denominator: 200 }
  spec exact_allowed = tolerance.exact().times(exact_share)
  proof exact.products_are_equal(tolerance.exact(), share.exact(), tolerance.exact(), exact_share)
  proof exact.equals_chains(allowed.exact(), tolerance.exact().times(share.exact()), exact_allowed)
  proof exact.squares_are_equal(squared.exact(), allowed.exact(), exact_allowed)
  proof exact.order_is_kept(
    @square.exact(),
    squared.exact(),
    @square.exact(),
    exact_allowed.squared(),
  )
  @square.exceeds(squared)
}

// Returns the share of the tolerance that twice the margin takes. It's rounded up to a tenth, so
// that a share which is over a verdict's limit never looks as if it met it.
pub fn Margin.percent_of(self, tolerance: Fraction) -> Fraction {
  squared_tenths = @square.times(2000 * 2000).div(tolerance.squared())
  tenths = squared_tenths.sqrt().floor()
  (if tenths.squared() == squared_tenths { tenths } else { tenths.add(fraction.whole(1)) }).over(10)
}

pub spec fn Margin.is_cleared_by(self, distance: Ratio) -> Bool {
  distance.numerator >= 0 and not @exact_square().exceeds(distance.squared())
}

// True if `high` is at least the margin above `low`.
pub fn Margin.fits_between(self, low: Fraction, high: Fraction) -> Bool {
  claim result == @is_cleared_by(high.exact().minus(low.exact()))

  distance = high.sub(low)
  squared = distance.squared()
  spec exact_distance = high.exact().minus(low.exact())
  proof exact.squares_are_equal(squared.exact(), distance.exact(), exact_distance)
  not low.exceeds(high) and not @square.exceeds(squared)
}

// This isn't exact, so it's only for showing.
pub fn Margin.size(self) -> Fraction { @square.sqrt() }

// Scaling before the root is taken keeps the root's error from crossing a half.
fn Margin.rounded(self, places: Size) -> Fraction {
  scale = fraction.power_of_ten(places)
  @square.mul(scale.squared()).sqrt().round().div(scale)
}

// Returns how many decimals it's shown with. Rounding can add a digit in front, as 9.996 gives
// 10.0.
pub fn Margin.places(self) -> Size {
  @rounded(@size().places_for(digits_shown)).places_for(digits_shown)
}

pub fn Margin.shown(self) -> Text { @rounded(@places()).to_fixed(@places()) }
