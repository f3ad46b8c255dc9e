// Rounds chances to percentages that still total exactly 100.

import big { Integer }
import ./fraction { Fraction, fixed_point, is_decimal, power_of_ten, units_in }
import ./rational { Rational, one, ratio, zero }

// Returns each chance as a percentage with this many places, such as "45.0". They must total one.
//
// Rounding each to the nearest would make three thirds total 99.9. So they're all rounded down, and
// the units that this loses go to those with the largest remainders, the earlier of equals first.
// That's the same as rounding to the nearest whenever doing so would total 100.
pub fn percentages(chances: [Fraction], places: Size) -> List<Text> {
  proved require total(chances) == one(), none_is_negative(chances)
  claim result.size == chances.size
  claim every at, text in result { shows(text, chances[at].value(), places) }
  claim result.sum(text => units_in(text, places)) == 100 * pow10(places)
  claim runs_near(result.map(text => units_in(text, places)), 100 * pow10(places), chances)

  whole = power_of_ten(places).mul_int(100)
  shares = apportion(chances, whole)
  var texts = List<Text>()
  for at, units in shares {
    invariant texts.size == at
    invariant texts.sum(text => units_in(text, places)) == shares[..at].sum(share => share.value())

    texts.push(fixed_point(units.magnitude, places))
  }

  texts
}

// What the chance at this position lost by being rounded down, as a part of one unit. It isn't a
// Fraction, since finding the lowest terms of a long one is slow.
type Remainder { at: Size, top: Integer, bottom: Integer }

fn Remainder.exceeds(self, other: Remainder) -> Bool {
  @top.mul(other.bottom).compare(other.top.mul(@bottom)) > 0
}

// Shares out a whole number of units in proportion to the chances.
fn apportion(chances: [Fraction], whole: Integer) -> List<Integer> {
  proved require total(chances) == one(), none_is_negative(chances), whole.value() > 0
  claim result.size == chances.size
  claim every at, share in result {
    share.value() >= 0 and is_near(share.value(), whole.value(), chances[at].value())
  }

  claim result.sum(share => share.value()) == whole.value()

  spec size = whole.value()
  var shares = List<Integer>(), remainders = List<Remainder>(), left = copy whole
  for at, chance in chances {
    invariant shares.size == at and shares.sum(share => share.value()) == size - left.value()

    // The chances so far are worth at least the units given out, and at most one more for each
    // remainder.
    invariant lies_between(
      total(chances[..at]),
      size - left.value(),
      size - left.value() + remainders.size,
      size,
    )

    // A share that has a remainder can take one more unit, and is listed only once.
    invariant every each in remainders {
      each.at < at and is_near(shares[each.at].value() + 1, size, chances[each.at].value())
    }

    invariant remainders.all_distinct(each => each.at)

    division = chance.numerator.mul(whole).div_rem_floor(chance.denominator)
      else panic("a denominator isn't zero")
    proof {
      (down, rest) = (division.quotient.value(), division.remainder.value())
      rounding_down(chance.numerator.value(), chance.denominator.value(), size, down, rest)
      bounds_add(
        total(chances[..at]),
        size - left.value(),
        size - left.value() + remainders.size,
        chance.value(),
        down,
        down + if rest == 0 { 0 } else { 1 },
        size,
      )
    }

    left = left.sub(division.quotient)
    shares.push(division.quotient)
    if not division.remainder.is_zero() {
      remainders.push(Remainder { at, top: division.remainder, bottom: chance.denominator })
    }
  }

  // There are enough remainders for all the units that are left.
  prove 0 <= left.value() <= remainders.size by {
    rational.order_of_ratios(size - left.value(), size, 1, 1)
    rational.order_of_ratios(1, 1, size - left.value() + remainders.size, size)
  }

  spec unsorted = remainders
  remainders.sort_with((a, b) => a.exceeds(b))
  proof permutation_distinct(remainders, unsorted, each => each.at)
  for rank, remainder in remainders {
    invariant 0 <= left.value() <= remainders.size - rank
    invariant shares.size == chances.size
      and shares.sum(share => share.value()) == size - left.value()

    invariant every j in rank..remainders.size {
      remainders[j].at < shares.size
        and is_near(shares[remainders[j].at].value() + 1, size, chances[remainders[j].at].value())
    }

    if left.is_zero() { break }
    shares[remainder.at] = shares[remainder.at].add_int(1)
    left = left.sub_int(1)
  }

  shares
}

// The claims above are written in terms of these definitions, which are never compiled.

// The text is a percentage with this many places, less than one in the last of them from the
// chance.
pub spec fn shows(text: [u8], chance: Rational, places: Int) -> Bool {
  is_decimal(text, places) and is_near(units_in(text, places), 100 * pow10(places), chance)
}

// This many units, out of the whole, are less than one unit from the chance.
spec fn is_near(units: Int, whole: Int, chance: Rational) -> Bool {
  whole > 0
    and ratio(units - 1, whole).less_than(chance)
    and chance.less_than(ratio(units + 1, whole))
}

// Each running total of the units is less than one unit from that of the chances.
pub spec fn runs_near(units: [Int], whole: Int, chances: [Fraction]) -> Bool {
  units.size == chances.size and every count in 1..=units.size {
    is_near(units[..count].sum(), whole, total(chances[..count]))
  }
}

pub spec fn total(chances: [Fraction]) -> Rational {
  last = chances.last() else return zero()
  total(chances[..chances.size - 1]).plus(last.value())
}

pub spec fn none_is_negative(chances: [Fraction]) -> Bool {
  every chance in chances { zero().at_most(chance.value()) }
}

spec fn lies_between(chance: Rational, low: Int, high: Int, whole: Int) -> Bool {
  whole > 0 and ratio(low, whole).at_most(chance) and chance.at_most(ratio(high, whole))
}

proof fn rounding_down(top: Int, bottom: Int, whole: Int, down: Int, rest: Int) {
  require whole > 0, 0 <= rest < bottom, down * bottom + rest == top * whole
  require zero().at_most(ratio(top, bottom))
  claim down >= 0 and is_near(down, whole, ratio(top, bottom))
  claim rest == 0 or is_near(down + 1, whole, ratio(top, bottom))
  claim lies_between(ratio(top, bottom), down, down + if rest == 0 { 0 } else { 1 }, whole)

  rational.order_of_ratios(0, 1, top, bottom)
}

proof fn bounds_add(x: Rational, a: Int, b: Int, y: Rational, c: Int, d: Int, whole: Int) {
  require lies_between(x, a, b, whole), lies_between(y, c, d, whole)
  claim lies_between(x.plus(y), a + c, b + d, whole)

  units_add(a, c, whole)
  units_add(b, d, whole)
  rational.sums_keep_order(ratio(a, whole), x, ratio(c, whole), y)
}

proof fn units_add(a: Int, b: Int, whole: Int) {
  require whole > 0
  claim ratio(a, whole).plus(ratio(b, whole)) == ratio(a + b, whole)

  rational.sum_of_ratios(a, whole, b, whole)
  rational.equal_ratios(a * whole + b * whole, whole * whole, a + b, whole)
}
