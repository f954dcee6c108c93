// What a study says about its gauge.
import ./anova { Variances }
import ./calls { Calls }
import ./limits { Limits }
import ./margin { Margin }
import ./shares { Percent }
import ./struggles { Struggle }
import ./study { Gap, Study }
import ./unvarying
import ./verdict { Verdict, count_flat_cells, flat_cells_in, judge, meets_thresholds, never_varies }

pub type Analysis = complete(Findings) | incomplete(Shortfall)

// An incomplete study's chart still shows the limits.
pub data Shortfall {
  limits: Limits,
  repeats: Size,    // How many readings each cell should have.
  gaps: List<Gap>,  // There may be none, if all that's lacking is a second part or inspector.
}

pub data Findings {
  limits: Limits,
  variances: Variances,
  shares: List<Percent>?,
  flat_cells: Int,  // How many cells have repeats that are all the same.
  verdict: Verdict,
  unvarying: List<Size>,  // The positions of the inspectors whose repeats alone never vary.
  struggles: List<Struggle>,
  calls: Calls?,  // There are none without a limit, or if the gauge is too coarse.
}

pub fn analyze(study: Study, limits: Limits) -> Analysis {
  claim (result is :complete(_)) == study.is_balanced()

  // No verdict rests on a study with a hole in it.
  claim if result is :complete(_) {
    every part in 0..study.parts.size {
      every inspector in 0..study.inspectors.size {
        study.cell(part, inspector).size >= 2
          and study.cell(part, inspector).size == study.cell(0, 0).size
      }
    }
  }

  // A gauge that never gave two different readings in a cell gets no other verdict.
  claim if result is :complete(found) and never_varies(study) { found.verdict == :too_coarse }

  // A gauge is too coarse just when over half of the cells show no variation.
  claim if result is :complete(found) {
    found.flat_cells == flat_cells_in(study, study.parts.size)
      and (found.verdict == :too_coarse)
        == (2 * found.flat_cells > study.parts.size * study.inspectors.size)
  }

  // Any other gauge is acceptable up to exactly 10% of the tolerance, and unacceptable beyond 30%.
  // With no tolerance, that's 1% and 9% of the variance.
  claim if result is :complete(found) and found.verdict != :too_coarse {
    meets_thresholds(found.verdict, found.variances, limits)
  }

  // The shares and the verdict come from the same variances, which are those of this study.
  claim if result is :complete(found) {
    found.variances == anova.divide(study) and found.shares == shares.of(found.variances)
  }

  claim if result is :complete(found) { found.unvarying == unvarying.find(study) }
  claim if result is :complete(found) { found.struggles == struggles.find(study) }

  // Parts are called just when there's a limit and the gauge isn't too coarse. Then they all are,
  // against those limits, and by their guard band or else this study's margin.
  claim if result is :complete(found) {
    found.limits == limits
      and (found.calls is none)
        == (found.verdict == :too_coarse or (limits.lower is none and limits.upper is none))
  }

  claim if result is :complete(found) and found.calls is some(made) {
    made == calls.make(study, limits, Margin.of(found.variances))
  }

  if not study.is_complete() {
    repeats = study.repeats()
    return :incomplete(Shortfall { limits, repeats, gaps: study.gaps(repeats) })
  }

  variances = anova.divide(study)
  flat_cells = count_flat_cells(study)
  verdict = judge(variances, flat_cells, study.cell_count(), limits)
  can_call = not limits.is_empty() and verdict != :too_coarse
  :complete(Findings {
    limits,
    variances,
    shares: shares.of(variances),
    flat_cells,
    verdict,
    unvarying: unvarying.find(study),
    struggles: struggles.find(study),
    calls: if can_call { calls.make(study, limits, Margin.of(variances)) } else { none },
  })
}

// Returns none if the study is incomplete.
pub fn Analysis.findings(self) -> read Findings? {
  if self is :complete(found) { found } else { none }
}

pub fn Analysis.limits(self) -> read Limits {
  match self {
    :complete(found) => found.limits
    :incomplete(shortfall) => shortfall.limits
  }
}

// A guard band changes nothing but the calls. The exit code goes by whether the study is complete.
pub proof fn guard_band_only_changes_calls(study: Study, one: Limits, other: Limits) {
  require one.lower == other.lower, one.upper == other.upper

  claim if analyze(study, one) returns by_one and analyze(study, other) returns by_other {
    (first, second) = (by_one.findings(), by_other.findings())
    (first is none) == (second is none)
      and first?.verdict == second?.verdict
      and first?.variances == second?.variances
      and first?.shares == second?.shares
      and first?.struggles == second?.struggles
      and first?.calls?.margin == second?.calls?.margin
  }
}
