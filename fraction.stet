// Exact fractions of any size, for payoffs and probabilities.

part unreduced

import big { Integer, Nat }
import system
import ./rational { Rational, ratio, zero }

// A fraction is kept in lowest terms, so `==` compares values.
pub type Fraction { pub readonly numerator: Integer, pub readonly denominator: Integer }
  claim @denominator.value() > 0

Fraction is Equal

// The number that the fraction stands for.
pub spec fn Fraction.value(self) -> Rational { ratio(@numerator.value(), @denominator.value()) }

pub data ZeroDenominator {}

pub ZeroDenominator is Shown {
  fn text(self) -> Text { "a fraction can't have a denominator of zero" }
}

pub fn Fraction.whole(n: Int) -> Fraction {
  claim result.value() == ratio(n, 1)

  Fraction { numerator: Integer.from_int(n), denominator: Integer.from_int(1) }
}

pub fn Fraction.new(numerator: Int, denominator: Int) -> Fraction fails ZeroDenominator {
  claim fails == (denominator == 0)
  claim if succeeds {
    result.value().top * denominator == numerator * result.value().bottom
  }

  Fraction.from_big(Integer.from_int(numerator), Integer.from_int(denominator))
}

pub fn Fraction.from_big(numerator: Integer, denominator: Integer) -> Fraction
    fails ZeroDenominator {
  claim fails == (denominator.value() == 0)
  claim if succeeds {
    result.value().top * denominator.value() == numerator.value() * result.value().bottom
  }

  if denominator.is_zero() { fail ZeroDenominator {} }
  signed = if denominator.sign() < 0 { numerator.neg() } else { numerator }
  (top, bottom, _) = cancel(signed, denominator.abs())
  proof rational.equal_ratios(
    top.value(),
    bottom.value(),
    signed.value(),
    denominator.abs().value(),
  )
  Fraction { numerator: top, denominator: bottom }
}

// Returns -1, 0 or 1, as the fraction is negative, zero or positive.
pub fn Fraction.sign(self) -> Int {
  claim (result < 0) == @value().less_than(zero())
  claim (result > 0) == zero().less_than(@value())

  proof rational.order_of_ratios(@numerator.value(), @denominator.value(), 0, 1)
  proof rational.order_of_ratios(0, 1, @numerator.value(), @denominator.value())
  @numerator.sign()
}

pub fn Fraction.is_zero(self) -> Bool {
  claim result == (@value() == zero())

  @sign() == 0
}

// Returns -1, 0 or 1, as this fraction is less than, equal to or greater than the other.
pub fn Fraction.compare(self, other: Fraction) -> Int {
  claim (result < 0) == @value().less_than(other.value())
  claim (result == 0) == (@value() == other.value())
  claim (result > 0) == other.value().less_than(@value())

  proof {
    rational.order_of_ratios(
      @numerator.value(),
      @denominator.value(),
      other.numerator.value(),
      other.denominator.value(),
    )
    rational.order_of_ratios(
      other.numerator.value(),
      other.denominator.value(),
      @numerator.value(),
      @denominator.value(),
    )
    rational.order_is_total(@value(), other.value())
  }

  @numerator.mul(other.denominator).compare(other.numerator.mul(@denominator))
}

pub fn Fraction.neg(self) -> Fraction {
  claim result.value() == @value().negated()

  proof rational.negation_of_ratio(@numerator.value(), @denominator.value())
  Fraction { numerator: @numerator.neg(), denominator: @denominator }
}

// `add` and `mul` cancel before they multiply (Knuth, section 4.5.1). A deep tree mostly combines a
// long fraction with a short one, and this way each common divisor is quick to find.
pub fn Fraction.add(self, other: Fraction) -> Fraction {
  claim result.value() == @value().plus(other.value())

  proof rational.identities(@value())
  proof rational.identities(other.value())
  if other.is_zero() { return self }
  if @is_zero() { return other }

  (mine, theirs, common) = cancel(@denominator, other.denominator)
  sum = @numerator.mul(theirs).add(other.numerator.mul(mine))
  (numerator, rest, divisor) = cancel(sum, common)
  denominator = mine.mul(theirs).mul(rest)
  proof {
    (a, c) = (@numerator.value(), other.numerator.value())
    rational.sum_over_common_factor(a, mine.value(), c, theirs.value(), common.value())
    rational.common_factor_cancels(
      numerator.value(),
      mine.value() * theirs.value(),
      rest.value(),
      divisor.value(),
    )
  }

  Fraction { numerator, denominator }
}

pub fn Fraction.sub(self, other: Fraction) -> Fraction {
  claim result.value() == @value().minus(other.value())

  @add(other.neg())
}

pub fn Fraction.mul(self, other: Fraction) -> Fraction {
  claim result.value() == @value().times(other.value())

  (my_top, their_bottom, _) = cancel(@numerator, other.denominator)
  (their_top, my_bottom, _) = cancel(other.numerator, @denominator)
  proof {
    (a, b) = (@numerator.value(), @denominator.value())
    (c, d) = (other.numerator.value(), other.denominator.value())
    rational.product_of_ratios(a, b, c, d)
    rational.equal_ratios(
      my_top.value() * their_top.value(),
      my_bottom.value() * their_bottom.value(),
      a * c,
      b * d,
    )
  }

  Fraction { numerator: my_top.mul(their_top), denominator: my_bottom.mul(their_bottom) }
}

// Returns none if the divisor is zero.
pub fn Fraction.div(self, divisor: Fraction) -> Fraction? {
  claim (result is none) == (divisor.value() == zero())
  claim if result is some(quotient) { quotient.value().times(divisor.value()) == @value() }

  if divisor.is_zero() { return none }
  numerator = if divisor.sign() < 0 { divisor.denominator.neg() } else { divisor.denominator }
  inverse = Fraction { numerator, denominator: divisor.numerator.abs() }
  proof {
    (a, b) = (inverse.numerator.value(), inverse.denominator.value())
    (c, d) = (divisor.numerator.value(), divisor.denominator.value())
    rational.product_of_ratios(a, b, c, d)
    rational.equal_ratios(a * c, b * d, 1, 1)
    rational.product_associates(@value(), inverse.value(), divisor.value())
    rational.identities(@value())
  }

  @mul(inverse)
}

// Divides two numbers by their greatest common divisor, and returns the quotients and the divisor.
fn cancel(a: Integer, b: Integer) -> (Integer, Integer, Integer) {
  proved require b.value() > 0
  claim result.0.value() * result.2.value() == a.value()
  claim result.1.value() * result.2.value() == b.value()
  claim result.1.value() > 0 and result.2.value() > 0

  // Even dividing by 1 takes a pass over a long number.
  if a.to_int() == 1 or b.to_int() == 1 { return (copy a, copy b, Integer.from_int(1)) }
  divisor = a.magnitude.gcd(b.magnitude).to_integer()
  if divisor.to_int() == 1 { return (copy a, copy b, divisor) }
  (divide_exactly(a, divisor), divide_exactly(b, divisor), divisor)
}

// The library's `gcd` is only tested, so this checks that its answer divides.
fn divide_exactly(n: Integer, divisor: Integer) -> Integer {
  claim divisor.value() != 0 and result.value() * divisor.value() == n.value()

  division = n.div_rem_floor(divisor) else panic("a common divisor isn't zero")
  if not division.remainder.is_zero() { panic("a common divisor leaves no remainder") }
  division.quotient
}

// Prints as -3/4, or as 12 if it's whole. `parse` reads both back.
pub Fraction is Shown {
  fn text(self) -> Text {
    if @denominator.to_int() == 1 { "{@numerator}" } else { "{@numerator}/{@denominator}" }
  }
}

// Returns the value as a decimal with this many places. Halves are rounded away from zero.
pub fn Fraction.to_fixed(self, places: Size) -> Text {
  claim not result.bytes.has('\n')

  units = @numerator.mul(power_of_ten(places)).div_rounded(@denominator, :half_up)
    else panic("a denominator isn't zero")
  text = fixed_point(units.magnitude, places)
  if units.negative { "-{text}" } else { text }
}

// Writes a number of units in the last place as a decimal, so 45 with three places is 0.045.
pub fn fixed_point(units: Nat, places: Size) -> Text {
  claim is_decimal(result, places) and units_in(result, places) == units.value()

  var text = units.decimal().pad_start(places + 1, '0')
  proof leading_zeros_add_nothing(
    places + 1 - decimal(units.value()).char_count(),
    decimal(units.value()),
  )
  if places > 0 { text.insert(text.size - places, ".") }

  text
}

// The text is all digits, but for a point with this many after it. With no places there's no point.
pub spec fn is_decimal(text: [u8], places: Int) -> Bool {
  text.size > (if places > 0 { places + 1 } else { 0 }) and every at, c in text {
    if places > 0 and at == text.size - places - 1 { c == '.' } else { '0' <= c <= '9' }
  }
}

// The number that such a decimal spells, in units of its last place.
pub spec fn units_in(text: [u8], places: Int) -> Int {
  if not 0 < places < text.size { return value_of_digits(text, 10) }
  value_of_digits(text[..text.size - places - 1] + text[text.size - places..], 10)
}

proof fn leading_zeros_add_nothing(count: Int, digits: [u8]) {
  decreases max(count, 0) + digits.size
  claim value_of_digits(repeated_byte('0', count) + digits, 10) == value_of_digits(digits, 10)

  if digits.size > 0 {
    leading_zeros_add_nothing(count, digits[..digits.size - 1])
  } else if count > 0 {
    leading_zeros_add_nothing(count - 1, digits)
  }
}

// Returns the nearest float, or none if the value is too large for one.
pub fn Fraction.to_float(self) -> F64? { @numerator.divide_to_float(@denominator) }

pub data NotAFraction { text: Text }

pub NotAFraction is Shown {
  fn text(self) -> Text { "\"{@text}\" isn't a number such as 12, -0.75, 3/4 or 7.5%" }
}

// Reads a whole number, a decimal, a ratio or a percentage, as in 12, -0.75, 3/4 and 7.5%.
pub fn Fraction.parse(text: Str) -> Fraction fails NotAFraction {
  is_negative = text.starts_with("-")
  unsigned = if is_negative { text.trim_prefix("-") } else { text.trim_prefix("+") }
  (top, bottom) = parse_unsigned(unsigned) else fail NotAFraction { text }
  Fraction.from_big(if is_negative { top.neg() } else { top }, bottom) catch _ {
    fail NotAFraction { text }
  }
}

// Returns a numerator and a denominator.
fn parse_unsigned(text: Str) -> (Integer, Integer)? {
  if text.cut('/') is (top, some(bottom)) {
    return (try parse_digits(top), try parse_digits(bottom))
  }

  (whole, after_point) = text.trim_suffix("%").cut('.')
  decimals = after_point else ""
  places = decimals.size + if text.ends_with("%") { 2 } else { 0 }
  (try parse_digits(whole + decimals), power_of_ten(places))
}

fn parse_digits(text: Str) -> Integer? {
  (try Nat.parse_decimal(text, system.no_limit)).to_integer()
}

pub fn power_of_ten(exponent: Size) -> Integer {
  claim result.value() == pow10(exponent)

  proof powers_of_ten_agree(exponent)
  Integer.from_int(10).pow(exponent)
}

proof fn powers_of_ten_agree(exponent: Int) {
  decreases max(exponent, 0)
  claim big.power(10, exponent) == pow10(exponent)

  if exponent > 0 { powers_of_ten_agree(exponent - 1) }
}
