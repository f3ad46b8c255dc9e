// Rounds chances to percentages that still total exactly 100.

part proofs/percent

import big { Integer }
import ./fraction { Fraction, Unreduced, fixed_point, is_decimal, power_of_ten, units_in }
import ./rational { Rational, one, ratio, zero }

// Returns each chance as a percentage with this many places, such as "45.0". They must total one.
//
// Rounding each to the nearest would make three thirds total 99.9. So they're all rounded down, and
// the units that this loses go to those with the largest remainders, the earlier of equals first.
// That's the same as rounding to the nearest whenever doing so would total 100.
//
// But that can heap the units on a few lines. If it takes any running total a whole unit from the
// exact one, the running totals are rounded instead.
pub fn percentages(chances: [Fraction], places: Size) -> List<Text> {
  proved require total(chances) == one(), none_is_negative(chances)
  claim result.size == chances.size
  claim every at, text in result { shows(text, chances[at].value(), places) }
  claim result.sum(text => units_in(text, places)) == 100 * pow10(places)
  claim runs_near(result.map(text => units_in(text, places)), 100 * pow10(places), chances)

  whole = power_of_ten(places).mul_int(100)
  shares = share_out(chances, whole)
  var texts = List<Text>()
  for at, units in shares {
    invariant texts.size == at

    texts.push(fixed_point(units.magnitude, places))
  }

  prove texts.map(text => units_in(text, places)) == values(shares)
  texts
}

// Shares out a whole number of units in proportion to the chances.
fn share_out(chances: [Fraction], whole: Integer) -> List<Integer> {
  proved require total(chances) == one(), none_is_negative(chances), whole.value() > 0
  claim are_shares(result, whole.value(), chances)
  claim runs_near(values(result), whole.value(), chances)

  totals = running_totals(chances, whole)
  var shares = apportion(chances, whole)
  if not stays_near(shares, totals) {
    shares = rises(totals)
    proof rises_are_shares(shares, totals, whole.value(), chances)
  }

  proof neighbors_run_near(shares, totals, whole.value(), chances)
  shares
}

// The share at this position lost this part of one unit by being rounded down.
type Loss { at: Size, remainder: Unreduced }

// Rounds each share down, and gives the units that are left to the largest remainders.
fn apportion(chances: [Fraction], whole: Integer) -> List<Integer> {
  proved require total(chances) == one(), none_is_negative(chances), whole.value() > 0
  claim result.size == chances.size
  claim every at, share in result {
    share.value() >= 0 and is_near(share.value(), whole.value(), chances[at].value())
  }

  claim result.sum(share => share.value()) == whole.value()

  spec size = whole.value()
  var shares = List<Integer>(), losses = List<Loss>(), left = copy whole
  for at, chance in chances {
    invariant shares.size == at and shares.sum(share => share.value()) == size - left.value()

    // The chances so far are worth at least the units given out, and at most one more for each
    // remainder.
    invariant lies_between(
      total(chances[..at]),
      size - left.value(),
      size - left.value() + losses.size,
      size,
    )

    // A share that has a remainder can take one more unit, and is listed only once.
    invariant every each in losses {
      each.at < at and is_near(shares[each.at].value() + 1, size, chances[each.at].value())
    }

    invariant losses.all_distinct(each => each.at)

    division = chance.numerator.mul(whole).div_rem_floor(chance.denominator)
      else panic("a denominator isn't zero")
    proof {
      (down, rest) = (division.quotient.value(), division.remainder.value())
      rounding_down(chance.numerator.value(), chance.denominator.value(), size, down, rest)
      bounds_add(
        total(chances[..at]),
        size - left.value(),
        size - left.value() + losses.size,
        chance.value(),
        down,
        down + if rest == 0 { 0 } else { 1 },
        size,
      )
    }

    left = left.sub(division.quotient)
    shares.push(division.quotient)
    if not division.remainder.is_zero() {
      remainder = Unreduced.from_big(division.remainder, chance.denominator)
      losses.push(Loss { at, remainder })
    }
  }

  // There are enough remainders for all the units that are left.
  prove 0 <= left.value() <= losses.size by {
    rational.order_of_ratios(size - left.value(), size, 1, 1)
    rational.order_of_ratios(1, 1, size - left.value() + losses.size, size)
  }

  spec unsorted = losses
  losses.sort_with((a, b) => a.remainder.exceeds(b.remainder))
  proof permutation_distinct(losses, unsorted, each => each.at)
  for rank, loss in losses {
    invariant 0 <= left.value() <= losses.size - rank
    invariant shares.size == chances.size
      and shares.sum(share => share.value()) == size - left.value()

    invariant every j in rank..losses.size {
      losses[j].at < shares.size
        and is_near(shares[losses[j].at].value() + 1, size, chances[losses[j].at].value())
    }

    if left.is_zero() { break }
    shares[loss.at] = shares[loss.at].add_int(1)
    left = left.sub_int(1)
  }

  shares
}

// The nearest number of units to a chance, with halves going up. `side` is -1, 0 or 1, as the
// chance is below, at or above that.
type Rounded { units: Integer, side: Int }

fn round(top: Integer, bottom: Integer, whole: Integer) -> Rounded {
  proved require bottom.value() > 0, whole.value() > 0
  claim result.is_of(ratio(top.value(), bottom.value()), whole.value()) by {
    rounding_to_nearest(result, top.value(), bottom.value(), whole.value())
  }

  division = top.mul(whole).div_rem_floor(bottom) else panic("a denominator isn't zero")
  if division.remainder.mul_int(2).compare(bottom) < 0 {
    Rounded { units: division.quotient, side: division.remainder.sign() }
  } else {
    Rounded { units: division.quotient.add_int(1), side: -1 }
  }
}

// An exact running total can be far longer than any of the chances. So this keeps close bounds on
// it, and only adds the chances up exactly where those bounds round differently.
fn running_totals(chances: [Fraction], whole: Integer) -> List<Rounded> {
  proved require total(chances) == one(), whole.value() > 0
  claim are_running_totals(result, whole.value(), chances)

  fine = whole.mul_int(1 << 62)
  var totals = List<Rounded>(), low = Integer.from_int(0)
  var exact = Unreduced(Fraction.whole(0)), added: Size = 0
  for at, chance in chances[..chances.size - 1] {
    invariant totals.size == at
    invariant every i in 0..at { totals[i].is_of(total(chances[..i + 1]), whole.value()) }
    invariant lies_between(total(chances[..at]), low.value(), low.value() + at, fine.value())
    invariant added <= at and exact.value() == total(chances[..added])

    division = chance.numerator.mul(fine).div_rem_floor(chance.denominator)
      else panic("a denominator isn't zero")
    proof {
      down = division.quotient.value()
      rational.order_of_ratios(
        down,
        fine.value(),
        chance.numerator.value(),
        chance.denominator.value(),
      )
      rational.order_of_ratios(
        chance.numerator.value(),
        chance.denominator.value(),
        down + 1,
        fine.value(),
      )
      bounds_add(
        total(chances[..at]),
        low.value(),
        low.value() + at,
        chance.value(),
        down,
        down + 1,
        fine.value(),
      )
    }

    low = low.add(division.quotient)
    high = low.add_int(at + 1)
    estimate = round(low, fine, whole)
    if estimate == round(high, fine, whole) {
      proof all_between_round_alike(
        estimate,
        ratio(low.value(), fine.value()),
        total(chances[..at + 1]),
        ratio(high.value(), fine.value()),
        whole.value(),
      )
      totals.push(estimate)
      continue
    }

    while added <= at {
      invariant added <= at + 1 and exact.value() == total(chances[..added])

      exact = exact.add(Unreduced(copy chances[added]))
      added += 1
    }

    totals.push(round(exact.top, exact.bottom, whole))
  }

  // The last total is known to be one.
  totals.push(round(Integer.from_int(1), Integer.from_int(1), whole))
  totals
}

// Whether each running total of the shares is less than one unit from the exact one.
fn stays_near(shares: [Integer], totals: [Rounded]) -> Bool {
  require shares.size == totals.size
  claim result == is_beside_each(shares, totals)

  var sum = Integer.from_int(0)
  for at, rounded in totals {
    invariant sum.value() == values(shares)[..at].sum()
    invariant every i in 0..at { totals[i].is_beside(values(shares)[..i + 1].sum()) }

    sum = sum.add(shares[at])
    excess = sum.sub(rounded.units).to_int()
    if excess != 0 and excess != rounded.side { return false }
  }

  true
}

// How far each total is above the one before it.
fn rises(totals: [Rounded]) -> List<Integer> {
  claim are_rises(result, totals)

  List.filled_by(totals.size, at => if at == 0 {
    copy totals[0].units
  } else {
    totals[at].units.sub(totals[at - 1].units)
  })
}

// The claims above are written in terms of these definitions, which are never compiled.

// The text is a percentage with this many places, less than one in the last of them from the
// chance.
pub spec fn shows(text: [u8], chance: Rational, places: Int) -> Bool {
  is_decimal(text, places) and is_near(units_in(text, places), 100 * pow10(places), chance)
}

// This many units, out of the whole, are less than one unit from the chance.
spec fn is_near(units: Int, whole: Int, chance: Rational) -> Bool {
  whole > 0
    and ratio(units - 1, whole).less_than(chance)
    and chance.less_than(ratio(units + 1, whole))
}

// Each share is near its chance, and together they make the whole.
spec fn are_shares(shares: [Integer], whole: Int, chances: [Fraction]) -> Bool {
  shares.size == chances.size
    and (every at, share in shares {
      share.value() >= 0 and is_near(share.value(), whole, chances[at].value())
    })
    and shares.sum(share => share.value()) == whole
}

spec fn is_nearest(units: Int, whole: Int, chance: Rational) -> Bool {
  whole > 0
    and ratio(2 * units - 1, 2 * whole).at_most(chance)
    and chance.less_than(ratio(2 * units + 1, 2 * whole))
}

spec fn Rounded.is_of(self, chance: Rational, whole: Int) -> Bool {
  if not is_nearest(@units.value(), whole, chance) { return false }
  mark = ratio(@units.value(), whole)
  @side == if chance.less_than(mark) { -1 } else if mark.less_than(chance) { 1 } else { 0 }
}

spec fn are_running_totals(totals: [Rounded], whole: Int, chances: [Fraction]) -> Bool {
  totals.size == chances.size
    and every i in 0..totals.size { totals[i].is_of(total(chances[..i + 1]), whole) }
}

// The chance rounds either down or up to this many units.
spec fn Rounded.is_beside(self, units: Int) -> Bool {
  units == @units.value() or units == @units.value() + @side
}

spec fn is_beside_each(shares: [Integer], totals: [Rounded]) -> Bool {
  shares.size == totals.size
    and every i in 0..totals.size { totals[i].is_beside(values(shares)[..i + 1].sum()) }
}

spec fn are_rises(shares: [Integer], totals: [Rounded]) -> Bool {
  shares.size == totals.size and every i in 0..totals.size {
    shares[i].value()
      == totals[i].units.value() - if i == 0 { 0 } else { totals[i - 1].units.value() }
  }
}

spec fn values(shares: [Integer]) -> [Int] { shares.map(share => share.value()) }

// Each running total of the units is less than one unit from that of the chances.
pub spec fn runs_near(units: [Int], whole: Int, chances: [Fraction]) -> Bool {
  units.size == chances.size and every count in 1..=units.size {
    is_near(units[..count].sum(), whole, total(chances[..count]))
  }
}

pub spec fn total(chances: [Fraction]) -> Rational {
  last = chances.last() else return zero()
  total(chances[..chances.size - 1]).plus(last.value())
}

pub spec fn none_is_negative(chances: [Fraction]) -> Bool {
  every chance in chances { zero().at_most(chance.value()) }
}
