// Exact fractions of any size, for payoffs and probabilities.

import big { Integer, Nat }
import system

// A fraction is kept in lowest terms, so `==` compares values.
pub type Fraction { pub readonly numerator: Integer, pub readonly denominator: Integer }

Fraction is Equal

pub data ZeroDenominator {}

pub ZeroDenominator is Shown {
  fn text(self) -> Text { "a fraction can't have a denominator of zero" }
}

pub fn Fraction.whole(n: Int) -> Fraction {
  Fraction { numerator: Integer.from_int(n), denominator: Integer.from_int(1) }
}

pub fn Fraction.new(numerator: Int, denominator: Int) -> Fraction fails ZeroDenominator {
  Fraction.from_big(Integer.from_int(numerator), Integer.from_int(denominator))
}

pub fn Fraction.from_big(numerator: Integer, denominator: Integer) -> Fraction
    fails ZeroDenominator {
  if denominator.is_zero() { fail ZeroDenominator {} }
  (top, bottom, _) =
    cancel(if denominator.negative { numerator.neg() } else { numerator }, denominator.abs())
  Fraction { numerator: top, denominator: bottom }
}

// Returns -1, 0 or 1, as the fraction is negative, zero or positive.
pub fn Fraction.sign(self) -> Int { @numerator.sign() }

pub fn Fraction.is_zero(self) -> Bool { @numerator.is_zero() }

// Returns -1, 0 or 1, as this fraction is less than, equal to or greater than the other.
pub fn Fraction.compare(self, other: Fraction) -> Int {
  @numerator.mul(other.denominator).compare(other.numerator.mul(@denominator))
}

pub fn Fraction.neg(self) -> Fraction {
  Fraction { numerator: @numerator.neg(), denominator: @denominator }
}

// `add` and `mul` cancel before they multiply (Knuth, section 4.5.1). A deep tree mostly combines a
// long fraction with a short one, and this way each common divisor is quick to find.
pub fn Fraction.add(self, other: Fraction) -> Fraction {
  (mine, theirs, common) = cancel(@denominator, other.denominator)
  sum = @numerator.mul(theirs).add(other.numerator.mul(mine))
  (numerator, rest, _) = cancel(sum, common)
  Fraction { numerator, denominator: mine.mul(theirs).mul(rest) }
}

pub fn Fraction.sub(self, other: Fraction) -> Fraction { @add(other.neg()) }

pub fn Fraction.mul(self, other: Fraction) -> Fraction {
  (my_top, their_bottom, _) = cancel(@numerator, other.denominator)
  (their_top, my_bottom, _) = cancel(other.numerator, @denominator)
  Fraction { numerator: my_top.mul(their_top), denominator: my_bottom.mul(their_bottom) }
}

// Returns none if the divisor is zero.
pub fn Fraction.div(self, divisor: Fraction) -> Fraction? {
  if divisor.is_zero() { return none }
  numerator = if divisor.numerator.negative {
    divisor.denominator.neg()
  } else {
    divisor.denominator
  }

  @mul(Fraction { numerator, denominator: divisor.numerator.abs() })
}

// Divides two numbers by their greatest common divisor, and returns the quotients and the divisor.
// The second number has to be positive.
fn cancel(a: Integer, b: Integer) -> (Integer, Integer, Integer) {
  divisor = a.magnitude.gcd(b.magnitude).to_integer()
  (divide_exactly(a, divisor), divide_exactly(b, divisor), divisor)
}

fn divide_exactly(n: Integer, divisor: Integer) -> Integer {
  division = n.div_rem_floor(divisor) else panic("a common divisor isn't zero")
  if not division.remainder.is_zero() { panic("a common divisor leaves no remainder") }
  division.quotient
}

// Prints as -3/4, or as 12 if it's whole. `parse` reads both back.
pub Fraction is Shown {
  fn text(self) -> Text {
    if @denominator.to_int() == 1 { "{@numerator}" } else { "{@numerator}/{@denominator}" }
  }
}

// Returns the value as a decimal with this many places. Halves are rounded away from zero.
pub fn Fraction.to_fixed(self, places: Size) -> Text {
  units = @numerator.mul(power_of_ten(places)).div_rounded(@denominator, :half_up)
    else panic("a denominator isn't zero")
  var text = units.magnitude.decimal().pad_start(places + 1, '0')
  if places > 0 { text.insert(text.size - places, ".") }
  if units.negative { "-{text}" } else { text }
}

// Returns the nearest float, or none if the value is too large for one.
pub fn Fraction.to_float(self) -> F64? { @numerator.divide_to_float(@denominator) }

pub data NotAFraction { text: Text }

pub NotAFraction is Shown {
  fn text(self) -> Text { "\"{@text}\" isn't a number such as 12, -0.75, 3/4 or 7.5%" }
}

// Reads a whole number, a decimal, a ratio or a percentage, as in 12, -0.75, 3/4 and 7.5%.
pub fn Fraction.parse(text: Str) -> Fraction fails NotAFraction {
  is_negative = text.starts_with("-")
  unsigned = if is_negative { text.trim_prefix("-") } else { text.trim_prefix("+") }
  (top, bottom) = parse_unsigned(unsigned) else fail NotAFraction { text }
  Fraction.from_big(if is_negative { top.neg() } else { top }, bottom) catch _ {
    fail NotAFraction { text }
  }
}

// Returns a numerator and a denominator.
fn parse_unsigned(text: Str) -> (Integer, Integer)? {
  if text.cut('/') is (top, some(bottom)) {
    return (try parse_digits(top), try parse_digits(bottom))
  }

  (whole, after_point) = text.trim_suffix("%").cut('.')
  decimals = after_point else ""
  places = decimals.size + if text.ends_with("%") { 2 } else { 0 }
  (try parse_digits(whole + decimals), power_of_ten(places))
}

fn parse_digits(text: Str) -> Integer? {
  (try Nat.parse_decimal(text, system.no_limit)).to_integer()
}

fn power_of_ten(exponent: Size) -> Integer { Integer.from_int(10).pow(exponent) }
