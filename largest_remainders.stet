// Rounding by largest remainders, which keeps each share as near to its chance as the total allows.

part of percent

// The share at this position lost this part of one unit by being rounded down.
type Loss { at: Size, remainder: Unreduced }

// Rounds each share down, and gives the units that are left to the largest remainders, the earlier
// of equals first. That's the same as rounding to the nearest whenever doing so would make the
// whole.
fn shares_by_largest_remainders(chances: [Fraction], whole: Integer) -> List<Integer> {
  proved require total(chances) == one(), none_is_negative(chances), whole.value() > 0
  claim are_shares(result, whole.value(), chances)

  spec size = whole.value()
  var shares = List<Integer>(), losses = List<Loss>(), left = copy whole
  for at, chance in chances {
    invariant shares.size == at and shares.sum(share => share.value()) == size - left.value()
    invariant every i, share in shares {
      share.value() >= 0 and is_near(share.value(), size, chances[i].value())
    }

    // The chances so far are worth at least the units given out, and at most one more for each
    // remainder.
    invariant lies_between(
      total(chances[..at]),
      size - left.value(),
      size - left.value() + losses.size,
      size,
    )

    // A share that has a remainder can take one more unit, and is listed only once.
    invariant every each in losses {
      each.at < at and is_near(shares[each.at].value() + 1, size, chances[each.at].value())
    }

    invariant losses.all_distinct(each => each.at)

    division = chance.numerator.mul(whole).div_rem_floor(chance.denominator)
      else panic("a denominator isn't zero")
    proof {
      (down, rest) = (division.quotient.value(), division.remainder.value())
      rounding_down(chance.numerator.value(), chance.denominator.value(), size, down, rest)
      bounds_add(
        total(chances[..at]),
        size - left.value(),
        size - left.value() + losses.size,
        chance.value(),
        down,
        down + if rest == 0 { 0 } else { 1 },
        size,
      )
    }

    left = left.sub(division.quotient)
    shares.push(division.quotient)
    if not division.remainder.is_zero() {
      remainder = Unreduced.from_big(division.remainder, chance.denominator)
      losses.push(Loss { at, remainder })
    }
  }

  // There are enough remainders for all the units that are left.
  prove 0 <= left.value() <= losses.size by {
    rational.order_of_ratios(size - left.value(), size, 1, 1)
    rational.order_of_ratios(1, 1, size - left.value() + losses.size, size)
  }

  spec unsorted = losses
  losses.sort_with((a, b) => a.remainder.exceeds(b.remainder))
  proof permutation_distinct(losses, unsorted, each => each.at)
  for rank, loss in losses {
    invariant 0 <= left.value() <= losses.size - rank
    invariant shares.size == chances.size
      and shares.sum(share => share.value()) == size - left.value()

    invariant every j in rank..losses.size {
      losses[j].at < shares.size
        and is_near(shares[losses[j].at].value() + 1, size, chances[losses[j].at].value())
    }

    if left.is_zero() { break }
    shares[loss.at] = shares[loss.at].add_int(1)
    left = left.sub_int(1)
  }

  shares
}
