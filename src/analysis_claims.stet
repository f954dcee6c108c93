// The rules that every analysis follows. Nothing calls these, and `stet prove` proves each one for
// every study and all limits.
part of analysis

pub proof fn only_a_complete_study_is_judged(study: Study, limits: Limits) {
  claim if analyze(study, limits) returns analysis {
    (analysis is :complete(_)) == study.is_balanced()
  }

  // No verdict rests on a study with a hole in it.
  claim if analyze(study, limits) returns :complete(_) {
    every part in 0..study.parts.size {
      every inspector in 0..study.inspectors.size {
        study.cell(part, inspector).size >= 2
          and study.cell(part, inspector).size == study.cell(0, 0).size
      }
    }
  }

  // Any other study gets its gaps, which go by the number of readings that it should have.
  claim if analyze(study, limits) returns :incomplete(shortfall) {
    shortfall.limits == limits
      and shortfall.repeats == study.repeats()
      and shortfall.gaps == study.gaps(shortfall.repeats)
  }
}

pub proof fn a_coarse_gauge_is_never_praised(study: Study, limits: Limits) {
  // A gauge that never gave two different readings in a cell gets no other verdict.
  claim if analyze(study, limits) returns :complete(found) and never_varies(study) {
    found.verdict == :too_coarse
  }

  // A gauge is too coarse just when over half of the cells show no variation.
  claim if analyze(study, limits) returns :complete(found) {
    found.flat_cells == flat_cells_in(study, study.parts.size)
      and (found.verdict == :too_coarse)
        == (2 * found.flat_cells > study.parts.size * study.inspectors.size)
  }
}

pub proof fn any_other_verdict_follows_the_thresholds(study: Study, limits: Limits) {
  claim if analyze(study, limits) returns :complete(found) and found.verdict != :too_coarse {
    meets_thresholds(found.verdict, found.variances, limits)
  }
}

pub proof fn the_findings_are_those_of_this_study(study: Study, limits: Limits) {
  // The shares and the verdict come from the same variances.
  claim if analyze(study, limits) returns :complete(found) {
    found.variances == anova.divide(study) and found.shares == shares.of(found.variances)
  }

  claim if analyze(study, limits) returns :complete(found) {
    found.unvarying == unvarying.find(study)
  }

  claim if analyze(study, limits) returns :complete(found) {
    found.struggles == struggles.find(study)
  }
}

// Parts are called just when there's a limit and the gauge isn't too coarse. Then they all are,
// against those limits, and by their guard band or else this study's margin.
pub proof fn parts_are_called_against_the_limits(study: Study, limits: Limits) {
  claim if analyze(study, limits) returns :complete(found) {
    found.limits == limits
      and (found.calls is none)
        == (found.verdict == :too_coarse or (limits.lower is none and limits.upper is none))
  }

  claim if analyze(study, limits) returns :complete(found) and found.calls is some(made) {
    made == calls.make(study, limits, Margin.of(found.variances))
  }
}

// A guard band changes nothing but the calls. The exit code goes by whether the study is complete.
pub proof fn guard_band_only_changes_calls(study: Study, one: Limits, other: Limits) {
  require one.lower == other.lower, one.upper == other.upper

  claim if analyze(study, one) returns by_one and analyze(study, other) returns by_other {
    (first, second) = (by_one.findings(), by_other.findings())
    (first is none) == (second is none)
      and first?.verdict == second?.verdict
      and first?.variances == second?.variances
      and first?.shares == second?.shares
      and first?.struggles == second?.struggles
      and first?.calls?.margin == second?.calls?.margin
  }
}
