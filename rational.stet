// The rational numbers of mathematics, and their laws. Claims are written in these terms, and
// nothing here is compiled.

pub spec data Rational { top: Int, bottom: Int }
  where bottom > 0 and lowest_terms(top, bottom) == (top, bottom)

// Euclid's algorithm, as a continued fraction.
pub spec fn lowest_terms(top: Int, bottom: Int) -> (Int, Int) {
  opaque

  require bottom > 0
  decreases bottom
  claim result.1 > 0 and result.0 * bottom == top * result.1

  whole = top.floor_div(bottom)
  rest = top - whole * bottom
  if rest == 0 { return (whole, 1) }
  (over, under) = lowest_terms(bottom, rest)
  (whole * over + under, over)
}

proof fn lowest_terms_are_unique(a: Int, b: Int, c: Int, d: Int) {
  require b > 0, d > 0, a * d == c * b
  decreases b
  claim lowest_terms(a, b) == lowest_terms(c, d)

  whole = a.floor_div(b)
  scaling_keeps_order(a - whole * b, b, d)
  scaling_keeps_order(0, c - whole * d, b)

  // Equal ratios have the same whole part.
  prove c.floor_div(d) == whole

  // So they leave equal remainders for Euclid to go on with.
  prove (a - whole * b) * d == (c - whole * d) * b
  if a != whole * b { lowest_terms_are_unique(b, a - whole * b, d, c - whole * d) }
}

pub spec fn ratio(top: Int, bottom: Int) -> Rational {
  opaque

  require bottom > 0
  claim (result.top, result.bottom) == lowest_terms(top, bottom)
  claim result.top * bottom == top * result.bottom

  lowest = lowest_terms(top, bottom)
  proof lowest_terms_are_unique(lowest.0, lowest.1, top, bottom)
  Rational { top: lowest.0, bottom: lowest.1 }
}

pub spec fn zero() -> Rational {
  claim result.top == 0 and result.bottom == 1

  ratio(0, 1)
}

pub spec fn one() -> Rational {
  claim result.top == 1 and result.bottom == 1

  ratio(1, 1)
}

pub spec fn Rational.plus(self, other: Rational) -> Rational {
  opaque
  ratio(@top * other.bottom + other.top * @bottom, @bottom * other.bottom)
}

pub spec fn Rational.minus(self, other: Rational) -> Rational { @plus(other.negated()) }

pub spec fn Rational.negated(self) -> Rational {
  opaque

  ratio(-@top, @bottom)
}

pub spec fn Rational.times(self, other: Rational) -> Rational {
  opaque
  ratio(@top * other.top, @bottom * other.bottom)
}

pub spec fn Rational.at_most(self, other: Rational) -> Bool {
  opaque
  @top * other.bottom <= other.top * @bottom
}

pub spec fn Rational.less_than(self, other: Rational) -> Bool { not other.at_most(self) }

pub spec fn Rational.passes(self, mark: Rational, or_ties: Bool) -> Bool {
  if or_ties { mark.at_most(self) } else { mark.less_than(self) }
}

// Any numerator and denominator can stand for their ratio, in lowest terms or not.

pub proof fn equal_ratios(a: Int, b: Int, c: Int, d: Int) {
  require b > 0, d > 0, a * d == c * b
  claim ratio(a, b) == ratio(c, d)

  lowest_terms_are_unique(a, b, c, d)
}

pub proof fn sum_of_ratios(a: Int, b: Int, c: Int, d: Int) {
  require b > 0, d > 0
  claim ratio(a, b).plus(ratio(c, d)) == ratio(a * d + c * b, b * d)

  x = ratio(a, b)
  y = ratio(c, d)
  equal_ratios(x.top * y.bottom + y.top * x.bottom, x.bottom * y.bottom, a * d + c * b, b * d)
}

pub proof fn sum_over_common_factor(a: Int, b: Int, c: Int, d: Int, common: Int) {
  require b > 0, d > 0, common > 0
  claim b * d * common > 0
  claim ratio(a, b * common).plus(ratio(c, d * common)) == ratio(a * d + c * b, b * d * common)

  sum_of_ratios(a, b * common, c, d * common)
  equal_ratios(
    a * (d * common) + c * (b * common),
    (b * common) * (d * common),
    a * d + c * b,
    b * d * common,
  )
}

pub proof fn common_factor_cancels(a: Int, b: Int, c: Int, common: Int) {
  require b > 0, c > 0, common > 0
  claim ratio(a * common, b * (c * common)) == ratio(a, b * c)

  equal_ratios(a * common, b * (c * common), a, b * c)
}

pub proof fn negation_of_ratio(a: Int, b: Int) {
  require b > 0
  claim ratio(a, b).negated() == ratio(-a, b)

  equal_ratios(-ratio(a, b).top, ratio(a, b).bottom, -a, b)
}

pub proof fn product_of_ratios(a: Int, b: Int, c: Int, d: Int) {
  require b > 0, d > 0
  claim ratio(a, b).times(ratio(c, d)) == ratio(a * c, b * d)

  x = ratio(a, b)
  y = ratio(c, d)
  equal_ratios(x.top * y.top, x.bottom * y.bottom, a * c, b * d)
}

pub proof fn order_of_ratios(a: Int, b: Int, c: Int, d: Int) {
  require b > 0, d > 0
  claim ratio(a, b).at_most(ratio(c, d)) == (a * d <= c * b)
}

proof fn is_a_ratio(x: Rational) { claim x == ratio(x.top, x.bottom) }

// The laws of arithmetic.

pub proof fn identities(x: Rational) {
  claim x.plus(zero()) == x and zero().plus(x) == x
  claim x.times(one()) == x and one().times(x) == x
  claim x.times(zero()) == zero() and zero().times(x) == zero()

  is_a_ratio(x)
  equal_ratios(0, x.bottom, 0, 1)
}

pub proof fn commutes(x: Rational, y: Rational) {
  claim x.plus(y) == y.plus(x) and x.times(y) == y.times(x)
}

pub proof fn sum_associates(x: Rational, y: Rational, z: Rational) {
  claim x.plus(y).plus(z) == x.plus(y.plus(z))

  is_a_ratio(x)
  sum_of_ratios(x.top * y.bottom + y.top * x.bottom, x.bottom * y.bottom, z.top, z.bottom)
  sum_of_ratios(x.top, x.bottom, y.top * z.bottom + z.top * y.bottom, y.bottom * z.bottom)
}

pub proof fn sums_regroup(a: Rational, b: Rational, c: Rational, d: Rational) {
  claim a.plus(b).plus(c.plus(d)) == a.plus(c).plus(b.plus(d))

  sum_associates(b, c, d)
  sum_associates(c, b, d)
}

pub proof fn product_associates(x: Rational, y: Rational, z: Rational) {
  claim x.times(y).times(z) == x.times(y.times(z))

  is_a_ratio(x)
  product_of_ratios(x.top * y.top, x.bottom * y.bottom, z.top, z.bottom)
  product_of_ratios(x.top, x.bottom, y.top * z.top, y.bottom * z.bottom)
}

pub proof fn distributes(x: Rational, y: Rational, z: Rational) {
  claim x.times(y.plus(z)) == x.times(y).plus(x.times(z))

  top = y.top * z.bottom + z.top * y.bottom
  bottom = y.bottom * z.bottom
  is_a_ratio(x)
  product_of_ratios(x.top, x.bottom, top, bottom)
  sum_of_ratios(x.top * y.top, x.bottom * y.bottom, x.top * z.top, x.bottom * z.bottom)
  equal_ratios(
    x.top * top,
    x.bottom * bottom,
    (x.top * y.top) * (x.bottom * z.bottom) + (x.top * z.top) * (x.bottom * y.bottom),
    (x.bottom * y.bottom) * (x.bottom * z.bottom),
  )
}

// The laws of order.

pub proof fn order_is_total(x: Rational, y: Rational) {
  claim x.at_most(y) or y.at_most(x)
  claim (x.at_most(y) and y.at_most(x)) == (x == y)

  if x.top * y.bottom == y.top * x.bottom {
    lowest_terms_are_unique(x.top, x.bottom, y.top, y.bottom)
  }
}

pub proof fn order_is_transitive(x: Rational, y: Rational, z: Rational) {
  claim if x.at_most(y) and y.at_most(z) { x.at_most(z) }
}

pub proof fn adding_keeps_order(x: Rational, y: Rational, z: Rational) {
  claim x.plus(y).at_most(x.plus(z)) == y.at_most(z)

  order_of_ratios(
    x.top * y.bottom + y.top * x.bottom,
    x.bottom * y.bottom,
    x.top * z.bottom + z.top * x.bottom,
    x.bottom * z.bottom,
  )
  scaling_keeps_order(y.top * z.bottom, z.top * y.bottom, x.bottom * x.bottom)
}

pub proof fn weighting_keeps_order(weight: Rational, y: Rational, z: Rational) {
  require zero().less_than(weight)
  claim weight.times(y).at_most(weight.times(z)) == y.at_most(z)

  order_of_ratios(
    weight.top * y.top,
    weight.bottom * y.bottom,
    weight.top * z.top,
    weight.bottom * z.bottom,
  )
  scaling_keeps_order(y.top * z.bottom, z.top * y.bottom, weight.top * weight.bottom)
}

pub proof fn sums_keep_order(a: Rational, b: Rational, c: Rational, d: Rational) {
  require a.at_most(b), c.at_most(d)
  claim a.plus(c).at_most(b.plus(d))

  adding_keeps_order(d, a, b)

  // Raise one term at a time.
  order_is_transitive(a.plus(c), a.plus(d), b.plus(d))
}

pub proof fn sum_is_positive(x: Rational, y: Rational) {
  require zero().less_than(x), zero().less_than(y)
  claim zero().less_than(x.plus(y))

  adding_keeps_order(x, zero(), y)
}

// The laws of subtraction.

pub proof fn negation_cancels(x: Rational) {
  claim x.minus(x) == zero() and x.negated().plus(x) == zero()

  is_a_ratio(x)
  sum_of_ratios(x.top, x.bottom, -x.top, x.bottom)
  equal_ratios(0, x.bottom * x.bottom, 0, 1)
}

pub proof fn subtraction_undoes_addition(x: Rational, y: Rational) {
  claim x.minus(y).plus(y) == x and x.plus(y).minus(y) == x

  negation_cancels(y)
  identities(x)
  sum_associates(x, y.negated(), y)
}

pub proof fn differences_chain(x: Rational, y: Rational, z: Rational) {
  claim x.minus(y).plus(y.minus(z)) == x.minus(z)
  claim x.minus(z).minus(y.minus(z)) == x.minus(y)

  sum_associates(x.minus(y), y, z.negated())
  subtraction_undoes_addition(x.minus(y), y.minus(z))
}

pub proof fn difference_reverses(x: Rational, y: Rational) {
  claim x.minus(y).negated() == y.minus(x)

  differences_chain(x, y, x)
  negation_cancels(x)
  subtraction_undoes_addition(y.minus(x), x.minus(y))
  identities(x.minus(y).negated())
}

pub proof fn common_term_cancels(x: Rational, y: Rational, common: Rational) {
  claim x.plus(common).minus(y.plus(common)) == x.minus(y)
  claim common.plus(x).minus(common.plus(y)) == x.minus(y)

  differences_chain(x.plus(common), y.plus(common), common)
  subtraction_undoes_addition(x, common)
}

pub proof fn distributes_over_difference(x: Rational, y: Rational, z: Rational) {
  claim x.times(y.minus(z)) == x.times(y).minus(x.times(z))

  distributes(x, y.minus(z), z)
  subtraction_undoes_addition(x.times(y.minus(z)), x.times(z))
}

pub proof fn product_of_negation(x: Rational, y: Rational) {
  claim x.times(y.negated()) == x.times(y).negated()

  distributes_over_difference(x, zero(), y)
  identities(x)
  identities(y.negated())
  identities(x.times(y).negated())
}

// A term can move to the other side of a comparison.
pub proof fn term_moves(x: Rational, y: Rational, z: Rational) {
  claim x.minus(y).at_most(z) == x.at_most(z.plus(y))
  claim z.at_most(x.minus(y)) == z.plus(y).at_most(x)

  subtraction_undoes_addition(x, y)
  commutes(y, x.minus(y))
  commutes(y, z)
  adding_keeps_order(y, z, x.minus(y))
}

pub proof fn sign_of_difference(x: Rational, y: Rational) {
  claim x.minus(y).at_most(zero()) == x.at_most(y)
  claim zero().at_most(x.minus(y)) == y.at_most(x)

  term_moves(x, y, zero())
}

pub proof fn order_of_differences(x: Rational, y: Rational, common: Rational) {
  claim x.minus(common).at_most(y.minus(common)) == x.at_most(y)
  claim common.minus(x).at_most(common.minus(y)) == y.at_most(x)

  term_moves(x, common, y.minus(common))
  subtraction_undoes_addition(y, common)
  term_moves(common, x, common.minus(y))
  adding_keeps_order(common.minus(y), y, x)
}

// The laws of straight lines, each of which is a + b * x.

pub proof fn lines_add(a: Rational, b: Rational, c: Rational, d: Rational, x: Rational) {
  claim a.plus(b.times(x)).plus(c.plus(d.times(x))) == a.plus(c).plus(b.plus(d).times(x))

  sums_regroup(a, b.times(x), c, d.times(x))
  distributes(x, b, d)
}

pub proof fn lines_subtract(a: Rational, b: Rational, c: Rational, d: Rational, x: Rational) {
  claim a.plus(b.times(x)).minus(c.plus(d.times(x))) == a.minus(c).plus(b.minus(d).times(x))

  lines_add(a.minus(c), b.minus(d), c, d, x)
  subtraction_undoes_addition(a, c)
  subtraction_undoes_addition(b, d)
}

pub proof fn line_scales(a: Rational, b: Rational, factor: Rational, x: Rational) {
  claim a.plus(b.times(x)).times(factor) == a.times(factor).plus(b.times(factor).times(x))

  distributes(factor, a, b.times(x))
  product_associates(factor, b, x)
}

pub proof fn sign_of_line(a: Rational, b: Rational, root: Rational, x: Rational) {
  require b != zero(), root.times(b) == a.negated()
  claim zero().at_most(a.plus(b.times(x)))
    == if zero().less_than(b) { root.at_most(x) } else { x.at_most(root) }

  negation_cancels(a)
  adding_keeps_order(a, b.times(root), b.times(x))
  if zero().less_than(b) {
    weighting_keeps_order(b, root, x)
  } else {
    negative_weight_reverses_order(b, root, x)
  }
}

proof fn negative_weight_reverses_order(weight: Rational, y: Rational, z: Rational) {
  require weight.less_than(zero())
  claim weight.times(y).at_most(weight.times(z)) == z.at_most(y)

  order_of_ratios(
    weight.top * y.top,
    weight.bottom * y.bottom,
    weight.top * z.top,
    weight.bottom * z.bottom,
  )
  scaling_keeps_order(z.top * y.bottom, y.top * z.bottom, -weight.top * weight.bottom)
}
