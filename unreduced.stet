// Fractions that needn't be in lowest terms.
//
// Finding the greatest common divisor of two long numbers takes time for the square of their
// length, unless it's nearly all of them. A tree's long denominators mostly do have nearly all in
// common, so the slow step is putting each long answer in lowest terms. These put that off until
// it's needed.

part of fraction

// `is_lowest` is true if the terms are known to be the lowest already.
pub type Unreduced {
  pub readonly top: Integer,
  pub readonly bottom: Integer,
  is_lowest: Bool = false,
}
  claim @bottom.value() > 0

pub spec fn Unreduced.value(self) -> Rational { ratio(@top.value(), @bottom.value()) }

pub fn Unreduced.new(take number: Fraction) -> Unreduced {
  claim result.value() == (old number).value()

  Unreduced { top: number.numerator, bottom: number.denominator, is_lowest: true }
}

pub fn Unreduced.from_big(take top: Integer, take bottom: Integer) -> Unreduced {
  proved require bottom.value() > 0
  claim result.value() == ratio((old top).value(), (old bottom).value())

  Unreduced { top, bottom }
}

// Two denominators are nearly all common if their common factor is at least this many times as long
// as the rest of them. The number affects only speed, and isn't finely tuned. But 1 is too low:
// with only half in common, as in a discounted tree, reducing late costs more than reducing at
// once.
const min_common_ratio = 8

// The sum is only left unreduced if the denominators are nearly all common. Otherwise they could
// pile up, as in 1/2 + 1/6 + 1/12 + …, whose totals are all short.
pub fn Unreduced.add(take self, take other: Unreduced) -> Unreduced {
  claim result.value() == (old self).value().plus((old other).value())

  proof rational.identities(@value())
  proof rational.identities(other.value())
  if other.is_zero() { return self }
  if @is_zero() { return other }

  (mine, theirs, common) = cancel(@bottom, other.bottom)
  unshared_bits = mine.magnitude.bit_length() + theirs.magnitude.bit_length()
  if common.magnitude.bit_length() < min_common_ratio * unshared_bits {
    return Unreduced(@reduced().add(other.reduced()))
  }

  proof rational.sum_over_common_factor(
    @top.value(),
    mine.value(),
    other.top.value(),
    theirs.value(),
    common.value(),
  )
  Unreduced { top: @top.mul(theirs).add(other.top.mul(mine)), bottom: mine.mul(theirs).mul(common) }
}

fn Unreduced.is_zero(self) -> Bool {
  claim if result { @value() == zero() }

  @top.is_zero()
}

// Returns none if the divisor is zero.
pub fn quotient(dividend: Fraction, divisor: Fraction) -> Unreduced? {
  claim (result is none) == (divisor.value() == zero())
  claim if result is some(found) { found.value().times(divisor.value()) == dividend.value() }

  if divisor.is_zero() { return none }
  (mine, theirs, _) = cancel(dividend.denominator, divisor.denominator)
  sign = divisor.numerator.sign()
  top = dividend.numerator.mul(theirs.mul_int(sign))
  bottom = divisor.numerator.mul(mine.mul_int(sign))
  proof {
    (a, b) = (dividend.numerator.value(), dividend.denominator.value())
    (c, d) = (divisor.numerator.value(), divisor.denominator.value())
    rational.product_of_ratios(top.value(), bottom.value(), c, d)
    rational.equal_ratios(top.value() * c, bottom.value() * d, a, b)
  }

  Unreduced { top, bottom }
}

// Returns -1, 0 or 1, as this is less than, equal to or greater than the fraction.
pub fn Unreduced.compare(self, other: Fraction) -> Int {
  claim (result < 0) == @value().less_than(other.value())
  claim (result == 0) == (@value() == other.value())
  claim (result > 0) == other.value().less_than(@value())

  proof {
    (c, d) = (other.numerator.value(), other.denominator.value())
    rational.order_of_ratios(@top.value(), @bottom.value(), c, d)
    rational.order_of_ratios(c, d, @top.value(), @bottom.value())
    rational.order_is_total(@value(), other.value())
  }

  @top.mul(other.denominator).compare(other.numerator.mul(@bottom))
}

pub fn Unreduced.exceeds(self, other: Unreduced) -> Bool {
  claim result == other.value().less_than(@value())

  proof rational.order_of_ratios(
    @top.value(),
    @bottom.value(),
    other.top.value(),
    other.bottom.value(),
  )
  @top.mul(other.bottom).compare(other.top.mul(@bottom)) > 0
}

pub fn Unreduced.reduced(take self) -> Fraction {
  claim result.value() == (old self).value()

  if @is_lowest { return Fraction { numerator: @top, denominator: @bottom } }
  (numerator, denominator, _) = cancel(@top, @bottom)
  proof rational.equal_ratios(numerator.value(), denominator.value(), @top.value(), @bottom.value())
  Fraction { numerator, denominator }
}
