// The limits that the drawing sets on the parts, and the guard band that a contract sets around
// them.
import unicode
import ./exact { Ratio }
import ./fraction { Fraction }

pub data Limit { value: Fraction, written: Text }

pub data GuardBand { width: Fraction, written: Text }

// Either limit may be missing, or both.
pub type Limits {
  pub readonly lower: Limit?,
  pub readonly upper: Limit?,
  pub readonly guard_band: GuardBand?,
}
  claim if @lower is some(lower) and @upper is some(upper) {
    upper.value.exact().exceeds(lower.value.exact())
  }
  claim if @guard_band is some(band) { not band.width.is_negative() }

pub type Problem =
  | not_a_number(option: Text, written: Text)
  | out_of_order
  | bad_guard_band(written: Text)
  | nothing_to_guard

pub fn Problem.message(self) -> Text {
  match self {
    :not_a_number(option, written) => "{option}: can't use \"{written}\" as a limit"
    :out_of_order => "--lower has to be below --upper"
    :bad_guard_band(written) => "--guard has to be a number of zero or more, not \"{written}\""
    :nothing_to_guard => "--guard needs --lower or --upper"
  }
}

pub fn Limits.parse(lower_text: Text?, upper_text: Text?, guard_text: Text?) -> Limits {
  (lower, upper) = (parse_limit("--lower", lower_text), parse_limit("--upper", upper_text))
  if lower is some(low) and upper is some(high) and not high.value.exceeds(low.value) {
    fail Problem.out_of_order
  }

  guard_band = parse_guard_band(guard_text)
  if guard_band is not none and lower is none and upper is none { fail Problem.nothing_to_guard }
  Limits { lower, upper, guard_band }
}

fn parse_limit(option: Str, text: Text?) -> Limit? {
  written = unicode.trim(try text)
  value = fraction.parse(written) else fail Problem.not_a_number(option, written)
  Limit { value, written }
}

fn parse_guard_band(text: Text?) -> GuardBand? {
  written = unicode.trim(try text)
  width = fraction.parse(written) else fail Problem.bad_guard_band(written)
  if fraction.zero.exceeds(width) { fail Problem.bad_guard_band(written) }
  GuardBand { width, written }
}

pub fn Limits.is_empty(self) -> Bool { @lower is none and @upper is none }

pub spec fn Limits.exact_tolerance(self) -> Ratio? {
  (try @upper).value.exact().minus((try @lower).value.exact())
}

// Returns none unless there are both limits.
pub fn Limits.tolerance(self) -> Fraction? {
  claim (result is none) == (@exact_tolerance() is none)
  claim if result is some(found) and @exact_tolerance() is some(tolerance) {
    found.exact().equals(tolerance)
  }

  (lower, upper) = (try @lower, try @upper)
  upper.value.sub(lower.value)
}
