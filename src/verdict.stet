// Judges whether the measuring can be trusted.
import ./anova { Variances }
import ./exact { Ratio }
import ./fraction
import ./limits { Limits }
import ./margin { Margin }
import ./study { Study, all_agree, is_flat }

// The AIAG's limits on measuring's share of the variance, in percent. They're often quoted as 10%
// and 30% of the standard deviation.
pub const acceptable_percent = 1
pub const marginal_percent = 9

// Its limits on gauge R&R's share of the tolerance, which apply instead if there is one.
pub const acceptable_tolerance_percent = 10
pub const marginal_tolerance_percent = 30

pub type Verdict = acceptable | marginal | unacceptable | too_coarse

// A cell is flat if its repeats are all the same.
pub fn judge(variances: Variances, flat_cells: Int, cells: Int, limits: Limits) -> Verdict {
  claim (result == :too_coarse) == (2 * flat_cells > cells)
  claim if result != :too_coarse and variances.has_no_negative() {
    meets_thresholds(result, variances, limits)
  }

  // A coarse gauge still flickers on a part that lies between two of its steps, so a few cells
  // that vary don't show that its noise has been seen.
  if flat_cells * 2 > cells { return :too_coarse }
  judge_error(variances, limits)
}

// Judges the measuring error that shows, whether or not a coarse gauge hides more.
pub fn judge_error(variances: Variances, limits: Limits) -> Verdict {
  if limits.tolerance() is some(tolerance) {
    margin = Margin.of(variances)

    // There's one tolerance, in two forms. The code has it in lowest terms, while the claims
    // subtract the limits for themselves, and don't reduce. The proof has to link the two. Both
    // limits are given here, so the `else` is never taken.
    spec unreduced = limits.exact_tolerance() else tolerance.exact()
    proof margin_decides(variances, margin, 10, tolerance.exact(), unreduced)
    proof margin_decides(variances, margin, 30, tolerance.exact(), unreduced)
    if margin.takes_over(marginal_tolerance_percent, tolerance) { return :unacceptable }
    if margin.takes_over(acceptable_tolerance_percent, tolerance) { return :marginal }
    return :acceptable
  }

  if measuring_exceeds(variances, marginal_percent) { return :unacceptable }
  if measuring_exceeds(variances, acceptable_percent) { :marginal } else { :acceptable }
}

fn measuring_exceeds(variances: Variances, percent: Int) -> Bool {
  claim result == not is_within(variances, percent)

  (measuring, total, share) =
    (variances.measuring(), variances.total(), fraction.ratio(percent, 100))
  limit = total.mul(share)
  spec exact_share = Ratio { numerator: percent, denominator: 100 }
  spec exact_limit = variances.exact_total().times(exact_share)
  proof exact.equals_chains(limit.exact(), total.exact().times(share.exact()), exact_limit)
  measuring.exceeds(limit)
}

pub fn count_flat_cells(study: Study) -> Int {
  claim if never_varies(study) { result == study.parts.size * study.inspectors.size }
  claim result == flat_cells_in(study, study.parts.size)

  var count = 0
  for part in 0..study.parts.size {
    invariant count == flat_cells_in(study, part)

    for inspector in 0..study.inspectors.size {
      invariant if never_varies(study) { count == part * study.inspectors.size + inspector }
      invariant count == flat_cells_in(study, part) + flat_cells_on(study, part, inspector)

      if is_flat(study.cell(part, inspector)) { count += 1 }
    }
  }

  count
}

pub spec fn never_varies(study: Study) -> Bool {
  every part in 0..study.parts.size {
    every inspector in 0..study.inspectors.size {
      every one in study.cell(part, inspector) {
        every other in study.cell(part, inspector) { one.value == other.value }
      }
    }
  }
}

pub spec fn flat_cells_in(study: Study, parts: Int) -> Int {
  range_list(0, parts).sum(part => flat_cells_on(study, part, study.inspectors.size))
}

spec fn flat_cells_on(study: Study, part: Int, inspectors: Int) -> Int {
  range_list(0, inspectors).count(inspector => all_agree(study.readings_at(part, inspector)))
}

// A gauge is acceptable up to exactly 10% of the tolerance, and unacceptable beyond 30%. With no
// tolerance, that's 1% and 9% of the variance.
pub spec fn meets_thresholds(verdict: Verdict, variances: Variances, limits: Limits) -> Bool {
  if limits.exact_tolerance() is some(tolerance) {
    (verdict == :acceptable) == takes_at_most(variances, 10, tolerance)
      and (verdict == :unacceptable) == not takes_at_most(variances, 30, tolerance)
  } else {
    (verdict == :acceptable) == is_within(variances, 1)
      and (verdict == :unacceptable) == not is_within(variances, 9)
  }
}

spec fn is_within(variances: Variances, percent: Int) -> Bool {
  limit = variances.exact_total().times(Ratio { numerator: percent, denominator: 100 })
  not variances.exact_measuring().exceeds(limit)
}

// True if six standard deviations of measuring are at most this share of the tolerance. Both sides
// are squared.
spec fn takes_at_most(variances: Variances, percent: Int, tolerance: Ratio) -> Bool {
  allowed = tolerance.times(Ratio { numerator: percent, denominator: 100 })
  taken = variances.exact_measuring().times(Ratio { numerator: 6 * 6, denominator: 1 })
  not taken.exceeds(allowed.squared())
}

// The code compares the margin with half of a share of the reduced tolerance. That gives the same
// answer as the claims' test, which compares six deviations with that whole share of the unreduced
// one.
proof fn margin_decides(
  variances: Variances,
  margin: Margin,
  percent: Int,
  reduced: Ratio,
  unreduced: Ratio,
) {
  require margin.exact_square()
    .equals(variances.exact_measuring().times(Ratio { numerator: 9, denominator: 1 }))
  require reduced.equals(unreduced)

  claim takes_at_most(variances, percent, unreduced) == not margin.exact_square()
    .exceeds(reduced.times(Ratio { numerator: percent, denominator: 200 }).squared())

  half = Ratio { numerator: percent, denominator: 200 }
  exact.order_is_kept(
    margin.exact_square(),
    reduced.times(half).squared(),
    variances.exact_measuring().times(Ratio { numerator: 9, denominator: 1 }),
    unreduced.times(half).squared(),
  )
}
