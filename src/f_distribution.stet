// The F distribution, which says how far apart two estimates of one variance can be by chance.
import math { tau }

// Returns the chance that the first estimate is more than `ratio` times the second, given the
// degrees of freedom of each.
pub fn tail(ratio: F64, first_freedom: Int, second_freedom: Int) -> F64 {
  require ratio >= 0.0 and first_freedom > 0 and second_freedom > 0

  (a, b) = (F64(second_freedom) / 2.0, F64(first_freedom) / 2.0)
  x = a / (a + b * ratio)

  // The series is only quick below the middle of the distribution, so above it, use the mirror
  // image.
  if x < (a + 1.0) / (a + b + 2.0) {
    incomplete_beta(x, a, b)
  } else {
    1.0 - incomplete_beta(1.0 - x, b, a)
  }
}

// The regularized incomplete beta function, by the hypergeometric series of DLMF 8.17.8.
fn incomplete_beta(x: F64, a: F64, b: F64) -> F64 {
  if x == 0.0 { return 0.0 }
  var series = 1.0, term = 1.0, n = 0.0
  while term > series * F64.epsilon() {
    term *= x * (a + b + n) / (a + 1.0 + n)
    series += term
    n += 1.0
  }

  ln_beta = ln_gamma(a) + ln_gamma(b) - ln_gamma(a + b)
  (a * x.ln() + b * (1.0 - x).ln() - ln_beta).exp() * series / a
}

// Stirling's series, which is good to 10 places from 10 up.
fn ln_gamma(x: F64) -> F64 {
  if x < 10.0 { return ln_gamma(x + 1.0) - x.ln() }
  correction = 1.0 / (12.0 * x) - 1.0 / (360.0 * x.powi(3)) + 1.0 / (1260.0 * x.powi(5))
  (x - 0.5) * x.ln() - x + tau.ln() / 2.0 + correction
}
