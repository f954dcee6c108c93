// Exact fractions. Readings often differ only in their last digit, and floats would turn repeats
// that are identical into a tiny variance, which would pass for an excellent gauge.
import big { Integer }
import decimal
import ./exact { Ratio }

// Always in lowest terms, with a positive denominator, so that `==` compares values.
pub type Fraction { numerator: Integer, denominator: Integer }
  claim @denominator.value() > 0

pub Fraction is Equal

pub spec fn Fraction.exact(self) -> Ratio {
  claim result.denominator > 0

  Ratio { numerator: @numerator.value(), denominator: @denominator.value() }
}

pub spec fn Fraction.is_negative(self) -> Bool { @exact().numerator < 0 }

pub const zero = whole(0)

// This covers any float that another program can export. Without a limit, a few bytes such as
// 1e999999999 would stand for a number that fills the memory.
const max_exponent = 324

pub fn whole(number: Int) -> Fraction {
  claim result.exact() == Ratio { numerator: number, denominator: 1 }

  Fraction { numerator: Integer.from_int(number), denominator: Integer.from_int(1) }
}

pub fn ratio(numerator: Int, denominator: Int) -> Fraction {
  claim if denominator > 0 { result.exact().equals(Ratio { numerator, denominator }) }

  whole(numerator).over(denominator)
}

pub fn power_of_ten(exponent: Int) -> Fraction {
  power = Integer.from_int(10).pow(exponent.abs())
  one = Integer.from_int(1)
  if exponent < 0 { reduced(one, power) } else { reduced(power, one) }
}

// Reads a decimal number, such as -12.50 or 1.2e-3.
pub fn parse(text: Str) -> Fraction? {
  written = try decimal.split(text)
  if written.exponent.abs() > max_exponent { return none }
  digits = try Integer.parse_decimal(written.digits(), max_digits: text.size)
  numerator = if written.is_negative { digits.neg() } else { digits }
  Fraction { numerator, denominator: Integer.from_int(1) }.mul(power_of_ten(written.scale()))
}

fn floor_quotient(dividend: Integer, divisor: Integer) -> Integer {
  division = dividend.div_rem_floor(divisor) else panic("division by zero")
  division.quotient
}

// The library's gcd isn't proved, so this checks that it divides.
fn exact_quotient(dividend: Integer, divisor: Integer) -> Integer {
  claim result.value() * divisor.value() == dividend.value()

  division = dividend.div_rem_floor(divisor) else panic("division by zero")
  if not division.remainder.is_zero() { panic("a common divisor leaves no remainder") }
  division.quotient
}

fn reduced(numerator: Integer, denominator: Integer) -> Fraction {
  claim result.numerator.value() * denominator.value()
    == numerator.value() * result.denominator.value()

  if denominator.is_zero() { panic("division by zero") }
  common = numerator.magnitude.gcd(denominator.magnitude)
  divisor = Integer.from_sign_and_magnitude(denominator.negative, common)
  Fraction {
    numerator: exact_quotient(numerator, divisor),
    denominator: exact_quotient(denominator, divisor),
  }
}

pub fn Fraction.add(self, other: Fraction) -> Fraction {
  claim result.exact().equals(@exact().plus(other.exact()))

  numerator = @numerator.mul(other.denominator).add(other.numerator.mul(@denominator))
  reduced(numerator, @denominator.mul(other.denominator))
}

pub fn Fraction.sub(self, other: Fraction) -> Fraction {
  claim result.exact().plus(other.exact()).equals(@exact())
  claim result.exact().equals(@exact().minus(other.exact()))

  @add(Fraction { ..other, numerator: other.numerator.neg() })
}

pub fn Fraction.mul(self, other: Fraction) -> Fraction {
  claim result.exact().equals(@exact().times(other.exact()))

  reduced(@numerator.mul(other.numerator), @denominator.mul(other.denominator))
}

pub fn Fraction.div(self, other: Fraction) -> Fraction {
  claim result.exact().times(other.exact()).equals(@exact())

  reduced(@numerator.mul(other.denominator), @denominator.mul(other.numerator))
}

pub fn Fraction.times(self, factor: Int) -> Fraction {
  claim result.exact().equals(@exact().times(Ratio { numerator: factor, denominator: 1 }))

  @mul(whole(factor))
}

pub fn Fraction.over(self, divisor: Int) -> Fraction {
  claim result.exact().times(Ratio { numerator: divisor, denominator: 1 }).equals(@exact())
  claim if divisor > 0 { result.is_negative() == @is_negative() }

  @div(whole(divisor))
}

pub fn Fraction.squared(self) -> Fraction {
  claim not result.is_negative()
  claim result.exact().equals(@exact().squared())

  @mul(self)
}

pub fn Fraction.abs(self) -> Fraction { Fraction { ..self, numerator: @numerator.abs() } }

pub fn Fraction.floor(self) -> Fraction {
  Fraction { numerator: floor_quotient(@numerator, @denominator), denominator: Integer.from_int(1) }
}

// Returns the nearest whole number, and takes a half away from zero.
pub fn Fraction.round(self) -> Fraction {
  claim result.exact().denominator == 1 and @exact().rounds_to(result.exact().numerator)

  two = Integer.from_int(2)
  size = floor_quotient(@numerator.abs().mul(two).add(@denominator), @denominator.mul(two))
  numerator = if @numerator.negative { size.neg() } else { size }
  Fraction { numerator, denominator: Integer.from_int(1) }
}

// Returns the largest number that both are whole multiples of, or zero if both are zero.
pub fn Fraction.gcd(self, other: Fraction) -> Fraction {
  common =
    @numerator.mul(other.denominator).magnitude.gcd(other.numerator.mul(@denominator).magnitude)
  reduced(common.to_integer(), @denominator.mul(other.denominator))
}

// Good to at least 64 bits. This is the only operation that isn't exact.
pub fn Fraction.sqrt(self) -> Fraction {
  if @numerator.negative { panic("square root of a negative number") }
  root = @numerator.mul(@denominator).shl(128).magnitude.sqrt()
  reduced(root.to_integer(), @denominator.shl(64))
}

pub fn Fraction.exceeds(self, other: Fraction) -> Bool {
  claim result == @exact().exceeds(other.exact())

  @numerator.mul(other.denominator).compare(other.numerator.mul(@denominator)) > 0
}

pub fn Fraction.at_least(self, lowest: Fraction) -> Fraction {
  if lowest.exceeds(self) { lowest } else { self }
}

pub fn Fraction.at_most(self, highest: Fraction) -> Fraction {
  if @exceeds(highest) { highest } else { self }
}

// Rounds down, and returns none if that doesn't fit an Int.
pub fn Fraction.to_int(self) -> Int? { @floor().numerator.to_int() }

// Returns none if the number is too large for a float.
pub fn Fraction.to_float(self) -> F64? { @numerator.divide_to_float(@denominator) }

// Returns the power of ten that the first digit stands for: 2 for 345, and -2 for 0.05.
pub fn Fraction.order_of_magnitude(self) -> Int {
  if self == zero { return 0 }
  estimate = @numerator.magnitude.decimal().size - @denominator.decimal().size
  if power_of_ten(estimate).exceeds(@abs()) { estimate - 1 } else { estimate }
}

// Returns how many decimal places it takes to show this many significant digits.
pub fn Fraction.places_for(self, digits: Int) -> Size { max(digits - 1 - @order_of_magnitude(), 0) }

// Rounds halves away from zero.
pub fn Fraction.to_fixed(self, places: Size) -> Text {
  units = @abs().mul(power_of_ten(places)).round().numerator
  sign = if @numerator.negative and not units.is_zero() { "-" } else { "" }
  digits = units.decimal().pad_start(places + 1, '0')
  point = digits.size - places
  if places == 0 { "{sign}{digits}" } else { "{sign}{digits[..point]}.{digits[point..]}" }
}
