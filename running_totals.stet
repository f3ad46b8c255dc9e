// Rounding by running totals, which keeps errors from piling up from one line to the next. Each
// exact running total is rounded to the nearest unit, and a share is its rise over the one before.

part of percent

// The nearest number of units to a chance, with halves going up, and which way the chance was moved
// to get there.
type Rounded { units: Integer, way: Way }
type Way = exact | down | up

fn round(top: Integer, bottom: Integer, whole: Integer) -> Rounded {
  proved require bottom.value() > 0, whole.value() > 0
  claim result.is_of(ratio(top.value(), bottom.value()), whole.value()) by {
    rounding_to_nearest(result, top.value(), bottom.value(), whole.value())
  }

  division = top.mul(whole).div_rem_floor(bottom) else panic("a denominator isn't zero")
  if division.remainder.is_zero() {
    Rounded { units: division.quotient, way: :exact }
  } else if division.remainder.mul_int(2).compare(bottom) < 0 {
    Rounded { units: division.quotient, way: :down }
  } else {
    Rounded { units: division.quotient.add_int(1), way: :up }
  }
}

// Whether this many units are less than one from the chance that was rounded. Only the whole
// numbers on either side of it are: the one that it was rounded to, and the one that rounding the
// other way would give. So the chance itself, which can be very long, isn't needed.
fn Rounded.is_beside(self, units: Integer) -> Bool {
  claim result == @spec_is_beside(units.value())

  units.compare(@units) == 0 or match @way {
    :exact => false
    :down => units.compare(@units.add_int(1)) == 0
    :up => units.compare(@units.sub_int(1)) == 0
  }
}

// An exact running total can be far longer than any of the chances, so this adds them up exactly
// only as far as the last total that has no estimate.
fn running_totals(chances: [Fraction], whole: Integer) -> List<Rounded> {
  proved require total(chances) == one(), whole.value() > 0
  claim are_running_totals(result, whole.value(), chances)

  estimates = estimate_totals(chances[..chances.size - 1], whole)
  var totals = List<Rounded>(), exact = Unreduced(Fraction.whole(0)), added: Size = 0
  for at, estimate in take estimates {
    invariant totals.size == at
    invariant every i in 0..at { totals[i].is_of(total(chances[..i + 1]), whole.value()) }
    invariant added <= at and exact.value() == total(chances[..added])

    if take estimate is some(rounded) {
      totals.push(rounded)
      continue
    }

    while added <= at {
      invariant added <= at + 1 and exact.value() == total(chances[..added])

      exact = exact.add(Unreduced(copy chances[added]))
      added += 1
    }

    totals.push(round(exact.top, exact.bottom, whole))
  }

  // The last total is known to be one.
  totals.push(round(Integer.from_int(1), Integer.from_int(1), whole))
  totals
}

// An estimate counts in grains, which are tiny parts of a unit. Any size of grain gives the same
// report, but the finer it is, the fewer totals have to be added up exactly. This is the largest
// power of two that fits in an Int.
const grains_per_unit = 1 << 62

// Rounds each running total from close bounds on it, which stay short. Gives none for a total whose
// bounds round differently, which happens only at or very near a whole unit or a half.
fn estimate_totals(chances: [Fraction], whole: Integer) -> List<Rounded?> {
  proved require whole.value() > 0
  claim result.size == chances.size
  claim every i in 0..result.size {
    if result[i] is some(rounded) { rounded.is_of(total(chances[..i + 1]), whole.value()) }
  }

  grains = whole.mul_int(grains_per_unit)
  var estimates = List<Rounded?>(), low = Integer.from_int(0)
  for at, chance in chances {
    invariant estimates.size == at

    // The exact total so far is from `low` to `low + at` grains.
    invariant lies_between(total(chances[..at]), low.value(), low.value() + at, grains.value())

    // Each estimate so far is what the exact total would round to.
    invariant every i in 0..at {
      if estimates[i] is some(rounded) { rounded.is_of(total(chances[..i + 1]), whole.value()) }
    }

    division = chance.numerator.mul(grains).div_rem_floor(chance.denominator)
      else panic("a denominator isn't zero")
    proof bounds_advance(chances, at, low.value(), division.quotient.value(), grains.value())

    // Each chance so far has lost less than one grain by being rounded down.
    low = low.add(division.quotient)
    high = low.add_int(at + 1)
    estimate = round(low, grains, whole)
    if estimate == round(high, grains, whole) {
      proof all_between_round_alike(estimate, total(chances[..at + 1]), low, high, grains, whole)
      estimates.push(estimate)
    } else {
      estimates.push(none)
    }
  }

  estimates
}

// Whether each running total of the shares is less than one unit from the exact one.
fn stays_near(shares: [Integer], totals: [Rounded]) -> Bool {
  require shares.size == totals.size
  claim result == is_beside_each(shares, totals)

  var sum = Integer.from_int(0)
  for at, rounded in totals {
    invariant sum.value() == values(shares)[..at].sum()
    invariant every i in 0..at { totals[i].spec_is_beside(values(shares)[..i + 1].sum()) }

    sum = sum.add(shares[at])
    if not rounded.is_beside(sum) { return false }
  }

  true
}

// How far each total is above the one before it.
fn shares_by_running_totals(totals: [Rounded]) -> List<Integer> {
  claim are_rises(result, totals)

  List.filled_by(totals.size, at => if at == 0 {
    copy totals[0].units
  } else {
    totals[at].units.sub(totals[at - 1].units)
  })
}

// The claims above are written in terms of these definitions, which are never compiled.

spec fn is_nearest(units: Int, whole: Int, chance: Rational) -> Bool {
  whole > 0
    and ratio(2 * units - 1, 2 * whole).at_most(chance)
    and chance.less_than(ratio(2 * units + 1, 2 * whole))
}

spec fn Rounded.is_of(self, chance: Rational, whole: Int) -> Bool {
  if not is_nearest(@units.value(), whole, chance) { return false }
  mark = ratio(@units.value(), whole)
  @way == if chance.less_than(mark) { :up } else if mark.less_than(chance) { :down } else { :exact }
}

spec fn are_running_totals(totals: [Rounded], whole: Int, chances: [Fraction]) -> Bool {
  totals.size == chances.size
    and every i in 0..totals.size { totals[i].is_of(total(chances[..i + 1]), whole) }
}

// The chance rounds either down or up to this many units.
spec fn Rounded.spec_is_beside(self, units: Int) -> Bool {
  units == @units.value()
    or (@way is :down and units == @units.value() + 1)
    or (@way is :up and units == @units.value() - 1)
}

spec fn is_beside_each(shares: [Integer], totals: [Rounded]) -> Bool {
  shares.size == totals.size
    and every i in 0..totals.size { totals[i].spec_is_beside(values(shares)[..i + 1].sum()) }
}

spec fn are_rises(shares: [Integer], totals: [Rounded]) -> Bool {
  shares.size == totals.size and every i in 0..totals.size {
    shares[i].value()
      == totals[i].units.value() - if i == 0 { 0 } else { totals[i - 1].units.value() }
  }
}
