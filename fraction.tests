type Small = Int where -60 <= it <= 60
type Positive = Int where 1 <= it <= 60

// Whether a fraction is top / bottom in lowest terms, by the arithmetic of plain Ints.
fn Fraction.is_exactly(self, top: Int, bottom: Int) -> Bool {
  numerator = @numerator.to_int() else return false
  denominator = @denominator.to_int() else return false
  denominator > 0 and numerator.gcd(denominator) == 1 and numerator * bottom == top * denominator
}

test "a fraction is put in lowest terms, with its sign on top" {
  expect Fraction(6, -8).is_exactly(-3, 4)
  expect Fraction(-6, -8) == Fraction(3, 4)
  expect Fraction(0, -5) == Fraction.whole(0)
}

test "nothing can be divided by zero" {
  expect Fraction(1, 0) fails ZeroDenominator {}
  expect Fraction(0, 0) fails ZeroDenominator {}
  expect Fraction.whole(1).div(Fraction.whole(0)) is none
}

test "arithmetic follows the school rules" (a: Small, b: Positive, c: Small, d: Positive) {
  x = Fraction(a, b)
  y = Fraction(c, d)
  expect x.add(y).is_exactly(a * d + c * b, b * d)
  expect x.sub(y).is_exactly(a * d - c * b, b * d)
  expect x.mul(y).is_exactly(a * c, b * d)
  expect x.compare(y) == (a * d - c * b).sign()
  expect x.sign() == a.sign() and x.is_zero() == (a == 0)
  expect x.sub(x) == Fraction.whole(0)
  if x.div(y) is some(quotient) { expect quotient.is_exactly(a * d, b * c) } else { expect c == 0 }
}

test "numbers can outgrow an Int" {
  lowest = Fraction.whole(Int.min_value())
  expect Fraction(Int.min_value(), -1) == Fraction.whole(Int.max_value()).add(Fraction.whole(1))
  expect lowest.mul(lowest).div(lowest) == lowest

  tiny = Fraction(1, Int.max_value())
  expect lowest.add(tiny.mul(tiny)).compare(lowest) == 1
}
