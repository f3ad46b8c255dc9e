// Rounds chances to percentages that still total exactly 100.

import big { Integer }
import ./fraction { Fraction, fixed_point, power_of_ten }

// Returns each chance as a percentage with this many places, such as "45.0". They must total one.
//
// Rounding each to the nearest would make three thirds total 99.9. So they're all rounded down, and
// the units that this loses go to those with the largest remainders, the earlier of equals first.
// That's the same as rounding to the nearest whenever doing so would total 100.
pub fn percentages(chances: [Fraction], places: Size) -> List<Text> {
  whole = power_of_ten(places).mul_int(100)
  apportion(chances, whole).map(units => fixed_point(units.magnitude, places))
}

// What the chance at this position lost by being rounded down, as a part of one unit. It isn't a
// Fraction, since finding the lowest terms of a long one is slow.
type Remainder { at: Size, top: Integer, bottom: Integer }

fn Remainder.exceeds(self, other: Remainder) -> Bool {
  @top.mul(other.bottom).compare(other.top.mul(@bottom)) > 0
}

// Shares out a whole number of units in proportion to the chances.
fn apportion(chances: [Fraction], whole: Integer) -> List<Integer> {
  var shares = List<Integer>(), remainders = List<Remainder>(), left = copy whole
  for at, chance in chances {
    division = chance.numerator.mul(whole).div_rem_floor(chance.denominator)
      else panic("a denominator isn't zero")
    left = left.sub(division.quotient)
    shares.push(division.quotient)
    if not division.remainder.is_zero() {
      remainders.push(Remainder { at, top: division.remainder, bottom: chance.denominator })
    }
  }

  remainders.sort_with((a, b) => a.exceeds(b))
  for remainder in remainders {
    if left.is_zero() { break }
    shares[remainder.at] = shares[remainder.at].add_int(1)
    left = left.sub_int(1)
  }

  shares
}
