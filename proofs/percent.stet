// Why rounded chances, and their running totals, stay near the exact ones.

part of percent

spec fn lies_between(chance: Rational, low: Int, high: Int, whole: Int) -> Bool {
  whole > 0 and ratio(low, whole).at_most(chance) and chance.at_most(ratio(high, whole))
}

proof fn rounding_down(top: Int, bottom: Int, whole: Int, down: Int, rest: Int) {
  require whole > 0, 0 <= rest < bottom, down * bottom + rest == top * whole
  require zero().at_most(ratio(top, bottom))
  claim down >= 0 and is_near(down, whole, ratio(top, bottom))
  claim rest == 0 or is_near(down + 1, whole, ratio(top, bottom))
  claim lies_between(ratio(top, bottom), down, down + if rest == 0 { 0 } else { 1 }, whole)

  rational.order_of_ratios(0, 1, top, bottom)
}

proof fn bounds_add(x: Rational, a: Int, b: Int, y: Rational, c: Int, d: Int, whole: Int) {
  require lies_between(x, a, b, whole), lies_between(y, c, d, whole)
  claim lies_between(x.plus(y), a + c, b + d, whole)

  units_add(a, c, whole)
  units_add(b, d, whole)
  rational.sums_keep_order(ratio(a, whole), x, ratio(c, whole), y)
}

// One more chance, rounded down, raises both bounds on a running total and parts them by one more.
proof fn bounds_advance(chances: [Fraction], at: Int, low: Int, down: Int, whole: Int) {
  spec top = chances[at].numerator.value()
  spec bottom = chances[at].denominator.value()

  require 0 <= at < chances.size, lies_between(total(chances[..at]), low, low + at, whole)
  require down * bottom <= top * whole < (down + 1) * bottom

  claim lies_between(total(chances[..at + 1]), low + down, low + down + at + 1, whole)

  bounds_add(total(chances[..at]), low, low + at, chances[at].value(), down, down + 1, whole)
}

proof fn units_add(a: Int, b: Int, whole: Int) {
  require whole > 0
  claim ratio(a, whole).plus(ratio(b, whole)) == ratio(a + b, whole)

  rational.sum_of_ratios(a, whole, b, whole)
  rational.equal_ratios(a * whole + b * whole, whole * whole, a + b, whole)
}

proof fn rounding_to_nearest(rounded: Rounded, top: Int, bottom: Int, whole: Int) {
  spec units = rounded.units.value()
  spec rest = top * whole - units * bottom

  require whole > 0, bottom > 0, -bottom <= 2 * rest < bottom
  require rounded.way == if rest < 0 { :up } else if rest == 0 { :exact } else { :down }

  claim rounded.is_of(ratio(top, bottom), whole)

  rational.order_of_ratios(2 * units - 1, 2 * whole, top, bottom)
}

proof fn all_between_round_alike(
  rounded: Rounded,
  x: Rational,
  low: Integer,
  high: Integer,
  grains: Integer,
  whole: Integer,
) {
  spec size = whole.value()
  spec from = ratio(low.value(), grains.value())
  spec to = ratio(high.value(), grains.value())

  require lies_between(x, low.value(), high.value(), grains.value())
  require rounded.is_of(from, size), rounded.is_of(to, size)

  claim rounded.is_of(x, size)

  units = rounded.units.value()
  rational.order_is_transitive(ratio(2 * units - 1, 2 * size), from, x)
  rational.order_is_transitive(ratio(2 * units + 1, 2 * size), x, to)
  rational.order_is_transitive(ratio(units, size), x, to)
  rational.order_is_transitive(from, x, ratio(units, size))
}

proof fn only_neighbors_are_near(rounded: Rounded, x: Rational, whole: Int, units: Int) {
  spec nearest = rounded.units.value()

  require rounded.is_of(x, whole)

  claim is_near(units, whole, x) == rounded.spec_is_beside(units)

  // The chance is less than a unit from its nearest, so that settles how it compares with any
  // other.
  order_follows_the_nearest(nearest, x, whole, units - 1)
  order_follows_the_nearest(nearest, x, whole, units + 1)
}

proof fn order_follows_the_nearest(nearest: Int, x: Rational, whole: Int, units: Int) {
  require is_nearest(nearest, whole, x)
  claim if units < nearest {
    ratio(units, whole).less_than(x) and ratio(units, whole).at_most(x)
  }

  claim if units > nearest {
    x.less_than(ratio(units, whole)) and x.at_most(ratio(units, whole))
  }

  rational.order_is_total(x, ratio(units, whole))
  if units < nearest {
    rational.order_of_ratios(2 * nearest - 1, 2 * whole, units, whole)
  } else {
    rational.order_of_ratios(2 * nearest + 1, 2 * whole, units, whole)
  }
}

// One total is less than half a unit too low, and the other at most half a unit too high.
proof fn rise_is_near(from: Int, to: Int, whole: Int, before: Rational, chance: Rational) {
  require is_nearest(from, whole, before), is_nearest(to, whole, before.plus(chance))
  require zero().at_most(chance)
  claim to >= from and is_near(to - from, whole, chance)

  (below, above) = (ratio(to - from - 1, whole), ratio(to - from + 1, whole))
  rational.equal_ratios(to - from - 1, whole, 2 * (to - from - 1), 2 * whole)
  rational.equal_ratios(to - from + 1, whole, 2 * (to - from + 1), 2 * whole)
  units_add(2 * from - 1, 2 * (to - from + 1), 2 * whole)
  units_add(2 * (to - from - 1), 2 * from + 1, 2 * whole)
  prove chance.less_than(above) by {
    if above.at_most(chance) {
      rational.sums_keep_order(ratio(2 * from - 1, 2 * whole), before, above, chance)
    }
  }

  prove below.less_than(chance) by {
    rational.adding_keeps_order(before, chance, below)
    rational.adding_keeps_order(below, ratio(2 * from + 1, 2 * whole), before)
    rational.order_is_transitive(
      ratio(2 * to - 1, 2 * whole),
      before.plus(chance),
      before.plus(below),
    )
  }

  rational.order_is_transitive(above, zero(), chance)
  rational.order_of_ratios(to - from + 1, whole, 0, 1)
}

proof fn neighbors_run_near(shares: [Integer], totals: [Rounded], whole: Int, chances: [Fraction]) {
  require are_running_totals(totals, whole, chances), is_beside_each(shares, totals)
  claim runs_near(values(shares), whole, chances)

  prove every count in 1..=shares.size {
    is_near(values(shares)[..count].sum(), whole, total(chances[..count]))
  } by {
    only_neighbors_are_near(
      totals[count - 1],
      total(chances[..count]),
      whole,
      values(shares)[..count].sum(),
    )
  }
}

proof fn rises_are_shares(shares: [Integer], totals: [Rounded], whole: Int, chances: [Fraction]) {
  require are_running_totals(totals, whole, chances), are_rises(shares, totals)
  require total(chances) == one(), none_is_negative(chances), whole > 0
  claim are_shares(shares, whole, chances) and is_beside_each(shares, totals)

  prove every at, share in shares {
    share.value() >= 0 and is_near(share.value(), whole, chances[at].value())
  } by {
    rational.order_of_ratios(-1, 2 * whole, 0, 1)
    rational.order_of_ratios(1, 2 * whole, 0, 1)
    from = if at == 0 { 0 } else { totals[at - 1].units.value() }
    rise_is_near(from, totals[at].units.value(), whole, total(chances[..at]), chances[at].value())
  }

  prove every i in 0..totals.size { values(shares)[..i + 1].sum() == totals[i].units.value() }

  neighbors_run_near(shares, totals, whole, chances)
  prove is_near(values(shares)[..shares.size].sum(), whole, total(chances[..shares.size]))
  rational.order_of_ratios(1, 1, values(shares).sum() - 1, whole)
  rational.order_of_ratios(values(shares).sum() + 1, whole, 1, 1)
}
