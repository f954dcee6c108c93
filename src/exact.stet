// Schoolbook fractions of unlimited size, which claims use to say what the arithmetic has to give.

// It needn't be in lowest terms. The rules below are for a positive denominator.
pub spec data Ratio { numerator: Int, denominator: Int }

pub spec fn Ratio.plus(self, other: Ratio) -> Ratio {
  Ratio {
    numerator: @numerator * other.denominator + other.numerator * @denominator,
    denominator: @denominator * other.denominator,
  }
}

pub spec fn Ratio.minus(self, other: Ratio) -> Ratio {
  @plus(Ratio { ..other, numerator: -other.numerator })
}

pub spec fn Ratio.times(self, other: Ratio) -> Ratio {
  Ratio { numerator: @numerator * other.numerator, denominator: @denominator * other.denominator }
}

pub spec fn Ratio.equals(self, other: Ratio) -> Bool {
  @denominator > 0
    and other.denominator > 0
    and @numerator * other.denominator == other.numerator * @denominator
}

pub spec fn Ratio.exceeds(self, other: Ratio) -> Bool {
  @numerator * other.denominator > other.numerator * @denominator
}

// True if the whole number is the nearest one, or of two that are as near, the further from zero.
pub spec fn Ratio.rounds_to(self, whole: Int) -> Bool {
  twice_error = 2 * (whole * @denominator - @numerator)
  if @numerator < 0 {
    -@denominator <= twice_error < @denominator
  } else {
    -@denominator < twice_error <= @denominator
  }
}

pub spec fn Ratio.squared(self) -> Ratio { @times(self) }

// These lemmas let a ratio be replaced by an equal one, such as its lowest terms.
pub proof fn equals_chains(a: Ratio, b: Ratio, c: Ratio) {
  require a.equals(b), b.equals(c)

  claim a.equals(c)
}

pub proof fn sums_are_equal(a: Ratio, b: Ratio, same_a: Ratio, same_b: Ratio) {
  require a.equals(same_a), b.equals(same_b)

  claim a.plus(b).equals(same_a.plus(same_b))
}

pub proof fn products_are_equal(a: Ratio, b: Ratio, same_a: Ratio, same_b: Ratio) {
  require a.equals(same_a), b.equals(same_b)

  claim a.times(b).equals(same_a.times(same_b))
}

pub proof fn order_is_kept(a: Ratio, b: Ratio, same_a: Ratio, same_b: Ratio) {
  require a.equals(same_a), b.equals(same_b)

  claim a.exceeds(b) == same_a.exceeds(same_b)
}

pub proof fn squares_are_equal(square: Ratio, a: Ratio, same_a: Ratio) {
  require square.equals(a.squared()), a.equals(same_a)

  claim square.equals(same_a.squared())
}
