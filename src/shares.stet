// Turns variances into the percentages that are printed.
import ./anova { Source, Variances }
import ./fraction

pub type Percent = Decimal(1)

pub const hundred: Percent = 100

// Each variance becomes a whole number of this many parts of the total, before it's rounded.
const weight_of_total = 1_000_000_000_000_000

// Returns a share for each source, in the order of `Source.all`, or none if nothing varies. Shares
// that were rounded one by one might total 99.9, so the largest remainders get the odd tenths.
pub fn of(variances: Variances) -> List<Percent>? {
  claim (result is none) == (variances.total() == fraction.zero)
  claim if result is some(shares) {
    shares.size == 4 and shares.sum(share => share) == 100 and shares.all(share => share >= 0)
  }

  total = variances.total()
  if total == fraction.zero { return none }
  weights = Source.all.map(source => {
    variances.of(source).div(total).times(weight_of_total).to_int()
      else panic("a variance is at most the total")
  })

  shares =
    hundred.split_by_weights(weights) else panic("no variance is negative, and one is positive")
  shares
}
