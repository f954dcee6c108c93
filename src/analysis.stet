// What a study says about its gauge. What's proved about that is in analysis_claims.stet.
part analysis_claims

import ./anova { Variances }
import ./calls { Calls }
import ./limits { Limits }
import ./margin { Margin }
import ./shares { Percent }
import ./struggles { Struggle }
import ./study { Gap, Study }
import ./unvarying
import ./verdict { Verdict, count_flat_cells, flat_cells_in, judge, meets_thresholds, never_varies }

pub type Analysis = complete(Findings) | incomplete(Shortfall)

// An incomplete study's chart still shows the limits.
pub data Shortfall {
  limits: Limits,
  repeats: Size,    // How many readings each cell should have.
  gaps: List<Gap>,  // There may be none, if all that's lacking is a second part or inspector.
}

pub data Findings {
  limits: Limits,
  variances: Variances,
  shares: List<Percent>?,
  flat_cells: Int,  // How many cells have repeats that are all the same.
  verdict: Verdict,
  unvarying: List<Size>,  // The positions of the inspectors whose repeats alone never vary.
  struggles: List<Struggle>,
  calls: Calls?,  // There are none without a limit, or if the gauge is too coarse.
}

pub fn analyze(study: Study, limits: Limits) -> Analysis {
  if not study.is_complete() {
    repeats = study.repeats()
    return :incomplete(Shortfall { limits, repeats, gaps: study.gaps(repeats) })
  }

  variances = anova.divide(study)
  flat_cells = count_flat_cells(study)
  verdict = judge(variances, flat_cells, study.cell_count(), limits)
  can_call = not limits.is_empty() and verdict != :too_coarse
  :complete(Findings {
    limits,
    variances,
    shares: shares.of(variances),
    flat_cells,
    verdict,
    unvarying: unvarying.find(study),
    struggles: struggles.find(study),
    calls: if can_call { calls.make(study, limits, Margin.of(variances)) } else { none },
  })
}

// Returns none if the study is incomplete.
pub fn Analysis.findings(self) -> read Findings? {
  if self is :complete(found) { found } else { none }
}

pub fn Analysis.limits(self) -> read Limits {
  match self {
    :complete(found) => found.limits
    :incomplete(shortfall) => shortfall.limits
  }
}
