// Sorts the parts against the drawing's limits.
import ./exact { Ratio }
import ./fraction { Fraction }
import ./limits { Limits }
import ./margin { Margin }
import ./statistics { mean }
import ./study { Study }

pub table Call | label: Str {
  good         | "good"
  in_doubt     | "in doubt"
  too_low      | "too low"
  too_high     | "too high"
}

pub data CalledPart { average: Fraction, call: Call }

// The parts are in the study's order.
pub data Calls { margin: Margin, parts: List<CalledPart> }

pub fn make(study: Study, limits: Limits, margin: Margin) -> Calls {
  claim result.margin == margin and result.parts.size == study.parts.size

  // No call goes against any one reading of its part, whatever the average, margin and guard band.
  claim every part, called in result.parts {
    every inspector in 0..study.inspectors.size {
      every reading in study.readings_at(part, inspector) {
        allows(reading.value, called.call, limits)
      }
    }
  }

  // Given the average, each part gets just the call that the rule gives it.
  claim every part, called in result.parts { follows_rule(called, study, part, limits, margin) }

  parts = List.filled_by(study.parts.size, part => call_part(study, part, limits, margin))
  Calls { margin, parts }
}

// True if one reading, taken by itself, is on the side of the limits that the call says.
spec fn allows(value: Fraction, call: Call, limits: Limits) -> Bool {
  is_below = limits.lower is some(lower) and lower.value.exact().exceeds(value.exact())
  is_above = limits.upper is some(upper) and value.exact().exceeds(upper.value.exact())
  match call {
    :good => not is_below and not is_above
    :too_low => is_below
    :too_high => is_above
    :in_doubt => true
  }
}

// True if the distance is at least the guard band, or if there's none, the margin.
spec fn is_enough(distance: Ratio, limits: Limits, margin: Margin) -> Bool {
  if limits.guard_band is some(band) {
    not band.value.exact().exceeds(distance)
  } else {
    margin.is_cleared_by(distance)
  }
}

// True if the average is far enough from the limits, on the side that the call says.
spec fn is_clear(average: Fraction, call: Call, limits: Limits, margin: Margin) -> Bool {
  (at, lower, upper) = (average.exact(), limits.lower?.value.exact(), limits.upper?.value.exact())
  match call {
    :good => not (lower is some(low) and not is_enough(at.minus(low), limits, margin))
      and not (upper is some(high) and not is_enough(high.minus(at), limits, margin))
    :too_low => lower is some(low) and is_enough(low.minus(at), limits, margin)
    :too_high => upper is some(high) and is_enough(at.minus(high), limits, margin)
    :in_doubt => true
  }
}

spec fn all_allow(study: Study, part: Int, call: Call, limits: Limits) -> Bool {
  every inspector in 0..study.inspectors.size {
    every reading in study.readings_at(part, inspector) { allows(reading.value, call, limits) }
  }
}

// The call is earned, and a part is only in doubt if no other call is.
spec fn follows_rule(
  called: CalledPart,
  study: Study,
  part: Int,
  limits: Limits,
  margin: Margin,
) -> Bool {
  is_earned(called.call, called.average, study, part, limits, margin)
    and (called.call != :in_doubt
      or not (is_earned(:good, called.average, study, part, limits, margin)
        or is_earned(:too_low, called.average, study, part, limits, margin)
        or is_earned(:too_high, called.average, study, part, limits, margin)))
}

spec fn is_earned(
  call: Call,
  average: Fraction,
  study: Study,
  part: Int,
  limits: Limits,
  margin: Margin,
) -> Bool {
  is_clear(average, call, limits, margin) and all_allow(study, part, call, limits)
}

fn call_part(study: Study, part: Size, limits: Limits, margin: Margin) -> CalledPart {
  claim follows_rule(result, study, part, limits, margin)

  var values = List<Fraction>()
  for inspector in 0..study.inspectors.size {
    invariant every call: Call {
      values.all(value => allows(value, call, limits)) == every earlier in 0..inspector {
        every reading in study.readings_at(part, earlier) { allows(reading.value, call, limits) }
      }
    }

    values.append(study.values(part, inspector))
  }

  average = mean(values)
  CalledPart { average, call: decide(values, average, limits, margin) }
}

// One wild reading hardly moves the average or the margin, so each reading has to agree as well.
fn decide(values: [Fraction], average: Fraction, limits: Limits, margin: Margin) -> Call {
  claim is_clear(average, result, limits, margin)
    and values.all(value => allows(value, result, limits))
  claim if result == :in_doubt {
    every call: Call {
      call == :in_doubt
        or not (is_clear(average, call, limits, margin)
          and values.all(value => allows(value, call, limits)))
    }
  }

  var is_good = true
  if limits.lower is some(lower) {
    below = values.count(value => lower.value.exceeds(value))
    if below == values.size and are_apart(average, lower.value, limits, margin) { return :too_low }
    if below > 0 or not are_apart(lower.value, average, limits, margin) { is_good = false }
  }

  if limits.upper is some(upper) {
    above = values.count(value => value.exceeds(upper.value))
    if above == values.size and are_apart(upper.value, average, limits, margin) { return :too_high }
    if above > 0 or not are_apart(average, upper.value, limits, margin) { is_good = false }
  }

  if is_good { :good } else { :in_doubt }
}

// True if `high` is far enough above `low` for a clear call.
fn are_apart(low: Fraction, high: Fraction, limits: Limits, margin: Margin) -> Bool {
  claim result == is_enough(high.exact().minus(low.exact()), limits, margin)

  band = limits.guard_band else return margin.fits_between(low, high)
  not band.value.exceeds(high.sub(low))
}
