// What a study says about its gauge.
import ./anova { Variances }
import ./calls { Calls }
import ./limits { Limits, no_limits }
import ./margin { Margin }
import ./shares { Percent }
import ./struggles { Struggle }
import ./study { Study }
import ./unvarying
import ./verdict { Verdict, count_flat_cells, flat_cells_in, judge, meets_thresholds, never_varies }

pub data Analysis {
  limits: Limits,
  variances: Variances,
  shares: List<Percent>?,
  flat_cells: Int,  // How many cells have repeats that are all the same.
  verdict: Verdict,
  unvarying: List<Size>,  // The positions of the inspectors whose repeats alone never vary.
  struggles: List<Struggle>,
  calls: Calls?,  // There are none without a limit, or if the gauge is too coarse.
}

// Returns none if the study is incomplete.
pub fn analyze(study: Study, limits: Limits = no_limits) -> Analysis? {
  claim (result is not none) == study.is_balanced()

  // No verdict rests on a study with a hole in it.
  claim if result is not none {
    every part in 0..study.parts.size {
      every inspector in 0..study.inspectors.size {
        study.cell(part, inspector).size >= 2
          and study.cell(part, inspector).size == study.cell(0, 0).size
      }
    }
  }

  // A gauge that never gave two different readings in a cell gets no other verdict.
  claim if result is some(analysis) and never_varies(study) { analysis.verdict == :too_coarse }

  // A gauge is too coarse just when over half of the cells show no variation.
  claim if result is some(analysis) {
    analysis.flat_cells == flat_cells_in(study, study.parts.size)
      and (analysis.verdict == :too_coarse)
        == (2 * analysis.flat_cells > study.parts.size * study.inspectors.size)
  }

  // Any other gauge is acceptable up to exactly 10% of the tolerance, and unacceptable beyond 30%.
  // With no tolerance, that's 1% and 9% of the variance.
  claim if result is some(analysis) and analysis.verdict != :too_coarse {
    meets_thresholds(analysis.verdict, analysis.variances, limits)
  }

  // The shares and the verdict come from the same variances, which are those of this study.
  claim if result is some(analysis) {
    analysis.variances == anova.divide(study) and analysis.shares == shares.of(analysis.variances)
  }

  claim if result is some(analysis) { analysis.unvarying == unvarying.find(study) }
  claim if result is some(analysis) { analysis.struggles == struggles.find(study) }

  // Parts are called just when there's a limit and the gauge isn't too coarse. Then they all are,
  // against those limits, and by their guard band or else this study's margin.
  claim if result is some(analysis) {
    analysis.limits == limits
      and (analysis.calls is none)
        == (analysis.verdict == :too_coarse or (limits.lower is none and limits.upper is none))
  }

  claim if result is some(analysis) and analysis.calls is some(made) {
    made == calls.make(study, limits, Margin.of(analysis.variances))
  }

  if not study.is_complete() { return none }
  variances = anova.divide(study)
  flat_cells = count_flat_cells(study)
  verdict = judge(variances, flat_cells, study.cell_count(), limits)
  can_call = not limits.is_empty() and verdict != :too_coarse
  Analysis {
    limits,
    variances,
    shares: shares.of(variances),
    flat_cells,
    verdict,
    unvarying: unvarying.find(study),
    struggles: struggles.find(study),
    calls: if can_call { calls.make(study, limits, Margin.of(variances)) } else { none },
  }
}

// A guard band changes nothing but the calls. The exit code goes by whether there's an analysis.
pub proof fn guard_band_only_changes_calls(study: Study, one: Limits, other: Limits) {
  require one.lower == other.lower, one.upper == other.upper

  claim if analyze(study, one) returns first and analyze(study, other) returns second {
    (first is none) == (second is none)
      and first?.verdict == second?.verdict
      and first?.variances == second?.variances
      and first?.shares == second?.shares
      and first?.struggles == second?.struggles
      and first?.calls?.margin == second?.calls?.margin
  }
}
