// The F distribution, which says how far apart two estimates of one variance can be by chance.
import math { tau }

// Returns the chance that the first estimate is more than `ratio` times the second, given the
// degrees of freedom of each.
pub fn tail(ratio: F64, first_freedom: Int, second_freedom: Int) -> F64 {
  require ratio >= 0.0 and first_freedom > 0 and second_freedom > 0

  (a, b) = (F64(second_freedom) / 2.0, F64(first_freedom) / 2.0)
  x = a / (a + b * ratio)

  // The fraction is only quick below the middle of the distribution, so above it, use the mirror
  // image.
  if x < (a + 1.0) / (a + b + 2.0) {
    incomplete_beta(x, a, b)
  } else {
    1.0 - incomplete_beta(1.0 - x, b, a)
  }
}

// The regularized incomplete beta function.
fn incomplete_beta(x: F64, a: F64, b: F64) -> F64 {
  if x == 0.0 { return 0.0 }
  ln_beta = ln_gamma(a) + ln_gamma(b) - ln_gamma(a + b)
  (a * x.ln() + b * (1.0 - x).ln() - ln_beta).exp() / (a * continued_fraction(x, a, b))
}

// Evaluates 1 + d1 / (1 + d2 / (1 + …)) from DLMF 8.17.22, by Lentz's method.
fn continued_fraction(x: F64, a: F64, b: F64) -> F64 {
  var value = 1.0, numerator_ratio = 1.0, denominator_ratio = 0.0, m = 0.0
  loop {
    previous = value
    odd = -(a + m) * (a + b + m) * x / ((a + 2.0 * m) * (a + 2.0 * m + 1.0))
    m += 1.0
    even = m * (b - m) * x / ((a + 2.0 * m - 1.0) * (a + 2.0 * m))
    for term in [odd, even] {
      numerator_ratio = 1.0 + term / numerator_ratio
      denominator_ratio = 1.0 / (1.0 + term * denominator_ratio)
      value *= numerator_ratio * denominator_ratio
    }

    if value.is_nan() {
      panic("the fraction converges below the middle of the distribution")
    }

    if (value / previous - 1.0).abs() < 1e-12 { return value }
  }
}

// Stirling's series, which is good to 10 places from 10 up.
fn ln_gamma(x: F64) -> F64 {
  if x < 10.0 { return ln_gamma(x + 1.0) - x.ln() }
  correction = 1.0 / (12.0 * x) - 1.0 / (360.0 * x.powi(3)) + 1.0 / (1260.0 * x.powi(5))
  (x - 0.5) * x.ln() - x + tau.ln() / 2.0 + correction
}
