// Rounds chances to percentages that still total exactly 100.
//
// A unit is one in a percentage's last place, and `whole` is how many of them make 100%. A chance's
// share is the whole number of units that's shown for it.

part largest_remainders
part running_totals
part proofs/percent

import big { Integer }
import ./fraction { Fraction, Unreduced, fixed_point, is_decimal, power_of_ten, units_in }
import ./rational { Rational, one, ratio, zero }

// Returns each chance as a percentage with this many places, such as "45.0". They must total one.
pub fn percentages(chances: [Fraction], places: Size) -> List<Text> {
  proved require total(chances) == one(), none_is_negative(chances)
  claim result.size == chances.size
  claim every at, text in result { shows(text, chances[at].value(), places) }
  claim result.sum(text => units_in(text, places)) == 100 * pow10(places)
  claim runs_near(result.map(text => units_in(text, places)), 100 * pow10(places), chances)

  whole = power_of_ten(places).mul_int(100)
  shares = choose_shares(chances, whole)
  var texts = List<Text>()
  for at, units in shares {
    invariant texts.size == at

    texts.push(fixed_point(units.magnitude, places))
  }

  prove texts.map(text => units_in(text, places)) == values(shares)
  texts
}

// Rounding each chance to the nearest would make three thirds total 99.9, so this chooses between
// two methods that keep the total. Largest remainders come first, but they can heap the units on a
// few lines. If that takes a running total a whole unit from the exact one, it rounds the running
// totals instead.
fn choose_shares(chances: [Fraction], whole: Integer) -> List<Integer> {
  proved require total(chances) == one(), none_is_negative(chances), whole.value() > 0
  claim are_shares(result, whole.value(), chances)
  claim runs_near(values(result), whole.value(), chances)

  totals = running_totals(chances, whole)
  var shares = shares_by_largest_remainders(chances, whole)
  if not stays_near(shares, totals) {
    shares = shares_by_running_totals(totals)
    proof rises_are_shares(shares, totals, whole.value(), chances)
  }

  proof neighbors_run_near(shares, totals, whole.value(), chances)
  shares
}

// The claims above are written in terms of these definitions, which are never compiled.

// The text is a percentage with this many places, less than one in the last of them from the
// chance.
pub spec fn shows(text: [u8], chance: Rational, places: Int) -> Bool {
  is_decimal(text, places) and is_near(units_in(text, places), 100 * pow10(places), chance)
}

// This many units, out of the whole, are less than one unit from the chance.
spec fn is_near(units: Int, whole: Int, chance: Rational) -> Bool {
  whole > 0
    and ratio(units - 1, whole).less_than(chance)
    and chance.less_than(ratio(units + 1, whole))
}

// Each share is near its chance, and together they make the whole.
spec fn are_shares(shares: [Integer], whole: Int, chances: [Fraction]) -> Bool {
  shares.size == chances.size
    and (every at, share in shares {
      share.value() >= 0 and is_near(share.value(), whole, chances[at].value())
    })
    and shares.sum(share => share.value()) == whole
}

spec fn values(shares: [Integer]) -> [Int] { shares.map(share => share.value()) }

// Each running total of the units is less than one unit from that of the chances.
pub spec fn runs_near(units: [Int], whole: Int, chances: [Fraction]) -> Bool {
  units.size == chances.size and every count in 1..=units.size {
    is_near(units[..count].sum(), whole, total(chances[..count]))
  }
}

pub spec fn total(chances: [Fraction]) -> Rational {
  last = chances.last() else return zero()
  total(chances[..chances.size - 1]).plus(last.value())
}

pub spec fn none_is_negative(chances: [Fraction]) -> Bool {
  every chance in chances { zero().at_most(chance.value()) }
}
