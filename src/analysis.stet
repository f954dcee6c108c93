// What a study says about its gauge.
import ./anova { Variances }
import ./calls { Calls }
import ./exact { Ratio }
import ./fraction
import ./limits { Limits, no_limits }
import ./margin { Margin }
import ./shares { Percent }
import ./struggles { Struggle }
import ./study { Study, all_agree, is_flat }
import ./unvarying

// The AIAG's limits on measuring's share of the variance, in percent. They're often quoted as 10%
// and 30% of the standard deviation.
pub const acceptable_percent = 1
pub const marginal_percent = 9

// Its limits on gauge R&R's share of the tolerance, which apply instead if there is one.
pub const acceptable_tolerance_percent = 10
pub const marginal_tolerance_percent = 30

pub type Verdict = acceptable | marginal | unacceptable | too_coarse

pub data Analysis {
  limits: Limits,
  variances: Variances,
  shares: List<Percent>?,
  flat_cells: Int,  // How many cells have repeats that are all the same.
  verdict: Verdict,
  unvarying: List<Size>,  // The positions of the inspectors whose repeats alone never vary.
  struggles: List<Struggle>,
  calls: Calls?,  // There are none without a limit, or if the gauge is too coarse.
}

// Returns none if the study is incomplete.
pub fn analyze(study: Study, limits: Limits = no_limits) -> Analysis? {
  claim (result is not none) == study.is_balanced()

  // No verdict rests on a study with a hole in it.
  claim if result is not none {
    every part in 0..study.parts.size {
      every inspector in 0..study.inspectors.size {
        study.cell(part, inspector).size >= 2
          and study.cell(part, inspector).size == study.cell(0, 0).size
      }
    }
  }

  // A gauge that never gave two different readings in a cell gets no other verdict.
  claim if result is some(analysis) and never_varies(study) { analysis.verdict == :too_coarse }

  // A gauge is too coarse just when over half of the cells show no variation.
  claim if result is some(analysis) {
    analysis.flat_cells == flat_cells_in(study, study.parts.size)
      and (analysis.verdict == :too_coarse)
        == (2 * analysis.flat_cells > study.parts.size * study.inspectors.size)
  }

  // Any other gauge is acceptable up to exactly 10% of the tolerance, and unacceptable beyond 30%.
  // With no tolerance, that's 1% and 9% of the variance.
  claim if result is some(analysis) and analysis.verdict != :too_coarse {
    if limits.exact_tolerance() is some(tolerance) {
      (analysis.verdict == :acceptable) == takes_at_most(analysis.variances, 10, tolerance)
        and (analysis.verdict == :unacceptable)
          == not takes_at_most(analysis.variances, 30, tolerance)
    } else {
      (analysis.verdict == :acceptable) == is_within(analysis.variances, 1)
        and (analysis.verdict == :unacceptable) == not is_within(analysis.variances, 9)
    }
  }

  // The shares and the verdict come from the same variances, which are those of this study.
  claim if result is some(analysis) {
    analysis.variances == anova.divide(study) and analysis.shares == shares.of(analysis.variances)
  }

  claim if result is some(analysis) { analysis.unvarying == unvarying.find(study) }
  claim if result is some(analysis) { analysis.struggles == struggles.find(study) }

  // Parts are called just when there's a limit and the gauge isn't too coarse. Then they all are,
  // against those limits, and by their guard band or else this study's margin.
  claim if result is some(analysis) {
    analysis.limits == limits
      and (analysis.calls is none)
        == (analysis.verdict == :too_coarse or (limits.lower is none and limits.upper is none))
  }

  claim if result is some(analysis) and analysis.calls is some(made) {
    made == calls.make(study, limits, Margin.of(analysis.variances))
  }

  if not study.is_complete() { return none }
  variances = anova.divide(study)
  flat_cells = count_flat_cells(study)
  verdict = judge(variances, flat_cells, study.cell_count(), limits)
  can_call = not limits.is_empty() and verdict != :too_coarse
  Analysis {
    limits,
    variances,
    shares: shares.of(variances),
    flat_cells,
    verdict,
    unvarying: unvarying.find(study),
    struggles: struggles.find(study),
    calls: if can_call { calls.make(study, limits, Margin.of(variances)) } else { none },
  }
}

// A guard band changes nothing but the calls. The exit code goes by whether there's an analysis.
pub proof fn guard_band_only_changes_calls(study: Study, one: Limits, other: Limits) {
  require one.lower == other.lower, one.upper == other.upper

  claim if analyze(study, one) returns first and analyze(study, other) returns second {
    (first is none) == (second is none)
      and first?.verdict == second?.verdict
      and first?.variances == second?.variances
      and first?.shares == second?.shares
      and first?.struggles == second?.struggles
      and first?.calls?.margin == second?.calls?.margin
  }
}

spec fn is_within(variances: Variances, percent: Int) -> Bool {
  limit = variances.exact_total().times(Ratio { numerator: percent, denominator: 100 })
  not variances.exact_measuring().exceeds(limit)
}

// True if six standard deviations of measuring are at most this share of the tolerance. Both sides
// are squared.
spec fn takes_at_most(variances: Variances, percent: Int, tolerance: Ratio) -> Bool {
  allowed = tolerance.times(Ratio { numerator: percent, denominator: 100 })
  taken = variances.exact_measuring().times(Ratio { numerator: 6 * 6, denominator: 1 })
  not taken.exceeds(allowed.squared())
}

spec fn never_varies(study: Study) -> Bool {
  every part in 0..study.parts.size {
    every inspector in 0..study.inspectors.size {
      every one in study.cell(part, inspector) {
        every other in study.cell(part, inspector) { one.value == other.value }
      }
    }
  }
}

spec fn flat_cells_in(study: Study, parts: Int) -> Int {
  range_list(0, parts).sum(part => flat_cells_on(study, part, study.inspectors.size))
}

spec fn flat_cells_on(study: Study, part: Int, inspectors: Int) -> Int {
  range_list(0, inspectors).count(inspector => all_agree(study.readings_at(part, inspector)))
}

fn count_flat_cells(study: Study) -> Int {
  claim if never_varies(study) { result == study.parts.size * study.inspectors.size }
  claim result == flat_cells_in(study, study.parts.size)

  var count = 0
  for part in 0..study.parts.size {
    invariant count == flat_cells_in(study, part)

    for inspector in 0..study.inspectors.size {
      invariant if never_varies(study) { count == part * study.inspectors.size + inspector }
      invariant count == flat_cells_in(study, part) + flat_cells_on(study, part, inspector)

      if is_flat(study.cell(part, inspector)) { count += 1 }
    }
  }

  count
}

fn judge(variances: Variances, flat_cells: Int, cells: Int, limits: Limits = no_limits) -> Verdict {
  claim (result == :too_coarse) == (2 * flat_cells > cells)
  claim if result != :too_coarse and variances.has_no_negative() {
    if limits.exact_tolerance() is some(tolerance) {
      (result == :acceptable) == takes_at_most(variances, 10, tolerance)
        and (result == :unacceptable) == not takes_at_most(variances, 30, tolerance)
    } else {
      (result == :acceptable) == is_within(variances, 1)
        and (result == :unacceptable) == not is_within(variances, 9)
    }
  }

  // A coarse gauge still flickers on a part that lies between two of its steps, so a few cells
  // that vary don't show that its noise has been seen.
  if flat_cells * 2 > cells { return :too_coarse }
  judge_error(variances, limits)
}

// Judges the measuring error that shows, whether or not a coarse gauge hides more.
pub fn judge_error(variances: Variances, limits: Limits) -> Verdict {
  if limits.tolerance() is some(tolerance) {
    margin = Margin.of(variances)
    spec exact_tolerance = limits.exact_tolerance() else tolerance.exact()
    proof margin_decides(variances, margin, 10, tolerance.exact(), exact_tolerance)
    proof margin_decides(variances, margin, 30, tolerance.exact(), exact_tolerance)
    if margin.takes_over(marginal_tolerance_percent, tolerance) { return :unacceptable }
    if margin.takes_over(acceptable_tolerance_percent, tolerance) { return :marginal }
    return :acceptable
  }

  if measuring_exceeds(variances, marginal_percent) { return :unacceptable }
  if measuring_exceeds(variances, acceptable_percent) { :marginal } else { :acceptable }
}

// Comparing the margin with half of the share is the same as comparing six deviations with it all.
proof fn margin_decides(
  variances: Variances,
  margin: Margin,
  percent: Int,
  tolerance: Ratio,
  same: Ratio,
) {
  require margin.exact_square()
    .equals(variances.exact_measuring().times(Ratio { numerator: 9, denominator: 1 }))
  require tolerance.equals(same)

  claim takes_at_most(variances, percent, same) == not margin.exact_square()
    .exceeds(tolerance.times(Ratio { numerator: percent, denominator: 200 }).squared())

  half = Ratio { numerator: percent, denominator: 200 }
  (allowed, same_allowed) = (tolerance.times(half), same.times(half))
  exact.order_is_kept(
    margin.exact_square(),
    allowed.squared(),
    variances.exact_measuring().times(Ratio { numerator: 9, denominator: 1 }),
    same_allowed.squared(),
  )
}

fn measuring_exceeds(variances: Variances, percent: Int) -> Bool {
  claim result == not is_within(variances, percent)

  (measuring, total, share) =
    (variances.measuring(), variances.total(), fraction.ratio(percent, 100))
  limit = total.mul(share)
  spec exact_share = Ratio { numerator: percent, denominator: 100 }
  spec exact_limit = variances.exact_total().times(exact_share)
  proof exact.equals_chains(limit.exact(), total.exact().times(share.exact()), exact_limit)
  measuring.exceeds(limit)
}
