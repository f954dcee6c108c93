// The limits that the drawing sets on the parts, and the guard band that a contract sets around
// them.
import unicode
import ./exact { Ratio }
import ./fraction { Fraction }

// A limit, or the width of a guard band. It's shown as it was written.
pub data GivenNumber { value: Fraction, written: Text }

// Either limit may be missing, or both.
pub type Limits {
  pub readonly lower: GivenNumber?,
  pub readonly upper: GivenNumber?,
  pub readonly guard_band: GivenNumber?,
}
  claim if @lower is some(lower) and @upper is some(upper) {
    upper.value.exact().exceeds(lower.value.exact())
  }
  claim if @guard_band is some(band) { not band.value.is_negative() }

pub type Option = lower | upper | guard

pub type Problem = bad_number(option: Option, written: Text) | out_of_order | nothing_to_guard

pub fn Problem.message(self) -> Text {
  match self {
    :bad_number(:guard, written) => "--guard has to be a number of zero or more, not \"{written}\""
    :bad_number(option, written) => "--{option.name}: can't use \"{written}\" as a limit"
    :out_of_order => "--lower has to be below --upper"
    :nothing_to_guard => "--guard needs --lower or --upper"
  }
}

pub fn Limits.parse(lower_text: Text?, upper_text: Text?, guard_text: Text?) -> Limits {
  (lower, upper) = (parse_number(:lower, lower_text), parse_number(:upper, upper_text))
  if lower is some(low) and upper is some(high) and not high.value.exceeds(low.value) {
    fail Problem.out_of_order
  }

  guard_band = parse_number(:guard, guard_text)
  if guard_band is some(band) {
    if fraction.zero.exceeds(band.value) { fail Problem.bad_number(:guard, band.written) }
    if lower is none and upper is none { fail Problem.nothing_to_guard }
  }

  Limits { lower, upper, guard_band }
}

// Returns none if the option wasn't given.
fn parse_number(option: Option, text: Text?) -> GivenNumber? {
  written = unicode.trim(try text)
  value = fraction.parse(written) else fail Problem.bad_number(option, written)
  GivenNumber { value, written }
}

pub fn Limits.is_empty(self) -> Bool { @lower is none and @upper is none }

pub spec fn Limits.exact_tolerance(self) -> Ratio? {
  (try @upper).value.exact().minus((try @lower).value.exact())
}

// Returns none unless there are both limits.
pub fn Limits.tolerance(self) -> Fraction? {
  claim (result is none) == (@exact_tolerance() is none)
  claim if result is some(found) and @exact_tolerance() is some(tolerance) {
    found.exact().equals(tolerance)
  }

  (lower, upper) = (try @lower, try @upper)
  upper.value.sub(lower.value)
}
