// Fractions that needn't be in lowest terms.
//
// Finding the greatest common divisor of two long numbers takes time for the square of their
// length, unless it's nearly all of them. A tree's long denominators mostly do have nearly all in
// common, so the slow step is putting each long answer in lowest terms. These put that off until
// it's needed.

part of fraction

pub type Unreduced { top: Integer, bottom: Integer }
  claim @bottom.value() > 0

pub spec fn Unreduced.value(self) -> Rational { ratio(@top.value(), @bottom.value()) }

// Returns none if the divisor is zero.
pub fn quotient(dividend: Fraction, divisor: Fraction) -> Unreduced? {
  claim (result is none) == (divisor.value() == zero())
  claim if result is some(found) { found.value().times(divisor.value()) == dividend.value() }

  if divisor.is_zero() { return none }
  (mine, theirs, _) = cancel(dividend.denominator, divisor.denominator)
  sign = divisor.numerator.sign()
  top = dividend.numerator.mul(theirs.mul_int(sign))
  bottom = divisor.numerator.mul(mine.mul_int(sign))
  proof {
    (a, b) = (dividend.numerator.value(), dividend.denominator.value())
    (c, d) = (divisor.numerator.value(), divisor.denominator.value())
    rational.product_of_ratios(top.value(), bottom.value(), c, d)
    rational.equal_ratios(top.value() * c, bottom.value() * d, a, b)
  }

  Unreduced { top, bottom }
}

// Returns -1, 0 or 1, as this is less than, equal to or greater than the fraction.
pub fn Unreduced.compare(self, other: Fraction) -> Int {
  claim (result < 0) == @value().less_than(other.value())
  claim (result > 0) == other.value().less_than(@value())

  proof {
    (c, d) = (other.numerator.value(), other.denominator.value())
    rational.order_of_ratios(@top.value(), @bottom.value(), c, d)
    rational.order_of_ratios(c, d, @top.value(), @bottom.value())
  }

  @top.mul(other.denominator).compare(other.numerator.mul(@bottom))
}

pub fn Unreduced.reduced(self) -> Fraction {
  claim result.value() == @value()

  (numerator, denominator, _) = cancel(@top, @bottom)
  proof rational.equal_ratios(numerator.value(), denominator.value(), @top.value(), @bottom.value())
  Fraction { numerator, denominator }
}
