// Sorts the parts against the drawing's limits.
import ./fraction { Fraction }
import ./limits { Limits }
import ./margin { Margin }
import ./statistics { mean }
import ./study { Study }

pub table Call | label: Str {
  good         | "good"
  in_doubt     | "in doubt"
  too_low      | "too low"
  too_high     | "too high"
}

pub data CalledPart { average: Fraction, call: Call }

// The parts are in the study's order.
pub data Calls { margin: Margin, parts: List<CalledPart> }

pub fn make(study: Study, limits: Limits, margin: Margin) -> Calls {
  parts = List.filled_by(study.parts.size, part => call_part(study, part, limits, margin))
  Calls { margin, parts }
}

fn call_part(study: Study, part: Size, limits: Limits, margin: Margin) -> CalledPart {
  var values = List<Fraction>()
  for inspector in 0..study.inspectors.size { values.append(study.values(part, inspector)) }
  average = mean(values)
  CalledPart { average, call: decide(values, average, limits, margin) }
}

// One wild reading hardly moves the average or the margin, so each reading has to agree as well.
fn decide(values: [Fraction], average: Fraction, limits: Limits, margin: Margin) -> Call {
  var is_good = true
  if limits.lower is some(lower) {
    below = values.count(value => lower.value.exceeds(value))
    if below == values.size and margin.fits_between(average, lower.value) { return :too_low }
    if below > 0 or not margin.fits_between(lower.value, average) { is_good = false }
  }

  if limits.upper is some(upper) {
    above = values.count(value => value.exceeds(upper.value))
    if above == values.size and margin.fits_between(upper.value, average) { return :too_high }
    if above > 0 or not margin.fits_between(average, upper.value) { is_good = false }
  }

  if is_good { :good } else { :in_doubt }
}
