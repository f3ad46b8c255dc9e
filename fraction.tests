type Small = Int where -60 <= it <= 60
type Positive = Int where 1 <= it <= 60

// Whether a fraction is top / bottom in lowest terms, by the arithmetic of plain Ints.
fn Fraction.is_exactly(self, top: Int, bottom: Int) -> Bool {
  numerator = @numerator.to_int() else return false
  denominator = @denominator.to_int() else return false
  denominator > 0 and numerator.gcd(denominator) == 1 and numerator * bottom == top * denominator
}

test "a fraction is put in lowest terms, with its sign on top" {
  expect Fraction(6, -8).is_exactly(-3, 4)
  expect Fraction(-6, -8) == Fraction(3, 4)
  expect Fraction(0, -5) == Fraction.whole(0)
}

test "nothing can be divided by zero" {
  expect Fraction(1, 0) fails ZeroDenominator {}
  expect Fraction(0, 0) fails ZeroDenominator {}
  expect Fraction.whole(1).div(Fraction.whole(0)) is none
}

test "arithmetic follows the school rules" (a: Small, b: Positive, c: Small, d: Positive) {
  x = Fraction(a, b)
  y = Fraction(c, d)
  expect x.add(y).is_exactly(a * d + c * b, b * d)
  expect x.sub(y).is_exactly(a * d - c * b, b * d)
  expect x.mul(y).is_exactly(a * c, b * d)
  expect x.compare(y) == (a * d - c * b).sign()
  expect x.sign() == a.sign() and x.is_zero() == (a == 0)
  expect x.sub(x) == Fraction.whole(0)
  if x.div(y) is some(quotient) { expect quotient.is_exactly(a * d, b * c) } else { expect c == 0 }
}

test "numbers can outgrow an Int" {
  lowest = Fraction.whole(Int.min_value())
  expect Fraction(Int.min_value(), -1) == Fraction.whole(Int.max_value()).add(Fraction.whole(1))
  expect lowest.mul(lowest).div(lowest) == lowest

  tiny = Fraction(1, Int.max_value())
  expect lowest.add(tiny.mul(tiny)).compare(lowest) == 1
}

expect Fraction.parse("12") == Fraction.whole(12)
expect Fraction.parse("-0.75") == Fraction(-3, 4)
expect Fraction.parse("+6/8") == Fraction(3, 4)
expect Fraction.parse(".5") == Fraction(1, 2)
expect Fraction.parse("7.5%") == Fraction(3, 40)
expect Fraction.parse("-0") == Fraction.whole(0)
expect Fraction.parse("0.1").add(Fraction.parse("0.2")) == Fraction.parse("0.3")

test "text that isn't a number is refused" {
  text = each(
    "",
    "-",
    ".",
    "%",
    "1/0",
    "1/",
    "/2",
    "1/-2",
    "1/2/3",
    "1.5/2",
    "1/2%",
    "1.2.3",
    "--1",
    "-+1",
    "5%%",
    " 1",
    "1,000",
    "1e3",
    "½",
  )
  expect Fraction.parse(text) fails NotAFraction { .. }
}

test "any text is either read or refused" (text: Text) {
  number = Fraction.parse(text) catch e {
    expect e.text == text
    return
  }

  expect Fraction.parse("{number}") == number
}

test "a fraction reads back from its text" (top: Int, bottom: Positive) {
  number = Fraction(top, bottom)
  expect Fraction.parse("{number}") == number
}

test "a number can have any count of digits" {
  digits = "7".repeat(6000)
  expect "{Fraction.parse(digits)}" == digits
  expect Fraction.parse(digits).to_float() is none
}

expect "{Fraction(6, -8)} {Fraction(24, 2)}" == "-3/4 12"
expect Fraction(2, 3).to_fixed(2) == "0.67"
expect Fraction(-1, 40).to_fixed(2) == "-0.03"
expect Fraction(-1, 1000).to_fixed(2) == "0.00"
expect Fraction(25, 2).to_fixed(0) == "13"
expect Fraction.whole(120).to_fixed(1) == "120.0"
expect Fraction(-3, 4).to_float() == -0.75

// Euclid's algorithm, which checks the library's `gcd` as well.
fn Fraction.is_in_lowest_terms(self) -> Bool {
  var a = @numerator.abs(), b = copy @denominator
  while a.div_rem_floor(b) is some(division) { a = replace(edit b, division.remainder) }
  a.to_int() == 1
}

// Numbers that are made from the same few factors have large common divisors.
type Factor = Size where it < 6
type Factors = List<Factor> where it.size <= 8

fn product(factors: Factors) -> Integer {
  choices = [-1, 2, 6, 1 << 62, 1_000_000_007, Int.max_value()]
  var total = Integer.from_int(1)
  for at in factors { total = total.mul_int(choices[at]) }
  total
}

test "long fractions stay in lowest terms" (a: Factors, b: Factors, c: Factors, d: Factors) {
  x = Fraction.from_big(product(a), product(b))
  y = Fraction.from_big(product(c), product(d))
  for number in [x, x.add(y), x.sub(y), x.mul(y)] { expect number.is_in_lowest_terms() }
  expect x.add(y).sub(y) == x
  expect x.mul(y).div(y) == x
  expect Fraction.parse("{x}") == x
}

type Places = Size where 1 <= it <= 6

test "a decimal is read digit for digit" (whole: u32, digits: u32, places: Places) {
  (sign, factor) = each(("", 1), ("+", 1), ("-", -1))
  unit = 10.pow(places)
  decimals = Int(digits) % unit
  text = "{sign}{whole}.{decimals.zero_pad(places)}"
  top = factor * (Int(whole) * unit + decimals)
  expect Fraction.parse(text) == Fraction(top, unit)
  expect Fraction.parse("{text}%") == Fraction(top, unit * 100)
}

test "to_fixed gives the nearest decimal" (top: Small, bottom: Positive, places: Places) {
  text = Fraction(top, bottom).to_fixed(places)
  unit = 10.pow(places)
  nearest = top.sign() * ((2 * top.abs() * unit + bottom) / (2 * bottom))
  expect Fraction.parse(text) == Fraction(nearest, unit)
  expect text.cut('.') is (_, some(decimals)) and decimals.size == places
}

expect "{ZeroDenominator {}}" == "a fraction can't have a denominator of zero"
expect "{NotAFraction { text: "1e3" }}" == `"1e3" isn't a number such as 12, -0.75, 3/4 or 7.5%`

test "an unreduced quotient compares and reduces as the fraction does" (
  a: Factors,
  b: Factors,
  c: Factors,
  d: Factors,
) {
  x = each(Fraction.whole(0), Fraction.from_big(product(a), product(b)))
  y = Fraction.from_big(product(c), product(d))
  expect quotient(x, Fraction.whole(0)) is none

  found = quotient(x.mul(y), y) else panic("a product isn't zero")
  expect found.reduced() == x
  expect found.compare(x) == 0 and found.compare(y) == x.compare(y)
}

test "an unreduced sum reduces to the sum of the fractions" (
  terms: List<(Small, Factors)>,
  shared: Factors,
) {
  var sum = Fraction.whole(0), unreduced = Unreduced(Fraction.whole(0))
  for (top, own) in terms {
    term = Fraction.from_big(Integer.from_int(top), product(own).mul(product(shared)))
    sum = sum.add(term)
    unreduced = unreduced.add(Unreduced(term))
    expect (copy unreduced).reduced() == sum
  }
}
