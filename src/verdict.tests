import ./analysis { analyze }
import ./fixtures { no_limits, study_of }

fn verdict_on(rows: [Text]) -> Verdict? { analyze(study_of(rows), no_limits()).findings()?.verdict }

expect verdict_on(["10 11 | 10 11", "90 91 | 91 90"]) == :acceptable
expect verdict_on(fixtures.textbook) == :marginal
expect verdict_on(["10 11 | 50 51", "20 21 | 60 61"]) == :unacceptable
expect verdict_on(["10 11 | 10 11", "90 91 | 91"]) is none

test "identical repeats are never praised, whatever else varies" {
  expect verdict_on(["5 5 | 5 5", "5 5 | 5 5"]) == :too_coarse
  expect verdict_on(["1 1.0 | 1 1.00", "900 9e2 | 900 900"]) == :too_coarse
  expect verdict_on(["1 1 | 7 7", "2 2 | 9 9"]) == :too_coarse
}

test "at least half of the cells have to vary" {
  expect verdict_on(["1 2 | 1 1", "900 900 | 900 900"]) == :too_coarse
  expect verdict_on(["1 2 | 1 1", "900 900 | 900 901"]) == :acceptable
}

fn verdict_at(millionths: Int) -> Verdict {
  variances = Variances {
    parts: fraction.whole(1_000_000 - millionths),
    inspectors: fraction.whole(1),
    interaction: fraction.whole(1),
    repetition: fraction.whole(millionths - 2),
  }

  judge(variances, 0, 30, no_limits())
}

test "a share that's exactly at a limit meets it" {
  expect verdict_at(10_000) == :acceptable
  expect verdict_at(10_001) == :marginal
  expect verdict_at(90_000) == :marginal
  expect verdict_at(90_001) == :unacceptable
}
