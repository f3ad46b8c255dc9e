// Payoffs and probabilities that follow named figures.

part of decisions

// A fixed amount plus exact multiples of any figures, such as -100 - price. `present` is what it
// comes to at the figures' present values.
pub type Amount { pub readonly present: Fraction, terms: Terms }
  claim not @terms.spec_is_overwritten(@present)

pub fn Amount.fixed(take value: Fraction) -> Amount {
  claim result.present.value() == (old value).value() and result.terms.is_empty()

  Amount { present: value, terms: Terms.empty() }
}

pub fn Amount.whole(n: Int) -> Amount { Amount.fixed(Fraction.whole(n)) }

// The figure with this name and present value.
pub fn Amount.figure(name: Str, take value: Fraction) -> Amount {
  claim result.present.value() == (old value).value()
  claim result.terms.figures.value_of(name) == (old value).value()
    and result.terms.multiple(name) == one()
  claim every other: Text {
    other == name or result.terms.figures.value_of(other) is none
  }

  var figures = NameMap.empty(), multiples = NameMap.empty()
  figures.put(name, value)
  multiples.put(name, Fraction.whole(1))
  amount_of(value, figures, multiples)
}

// Fails if the two amounts give one name different values.
pub fn Amount.add(self, other: Amount) -> Amount fails Refusal {
  claim succeeds == agree(@terms.figures, other.terms.figures)
  claim if succeeds {
    result.present.value() == @present.value().plus(other.present.value())
      and is_union(result.terms.figures, @terms.figures, other.terms.figures)
      and every name: Text {
        result.terms.multiple(name) == @terms.multiple(name).plus(other.terms.multiple(name))
      }
  }

  amount_of(
    @present.add(other.present),
    join_figures(@terms.figures, other.terms.figures),
    add_multiples(@terms.multiples, other.terms.multiples),
  )
}

pub fn Amount.sub(self, other: Amount) -> Amount fails Refusal {
  claim succeeds == agree(@terms.figures, other.terms.figures)
  claim if succeeds {
    result.present.value() == @present.value().minus(other.present.value())
      and is_union(result.terms.figures, @terms.figures, other.terms.figures)
      and every name: Text {
        result.terms.multiple(name) == @terms.multiple(name).minus(other.terms.multiple(name))
      }
  }

  @add(other.neg())
}

pub fn Amount.neg(self) -> Amount {
  claim result.present.value() == @present.value().negated()
  claim identical(result.terms.figures, @terms.figures)
  claim every name: Text {
    result.terms.multiple(name) == @terms.multiple(name).negated()
  }

  prove every x: Rational { x.times(rational.ratio(-1, 1)) == x.negated() } by {
    rational.product_of_negation(x, one())
    rational.identities(x)
  }

  @mul(Fraction.whole(-1))
}

pub fn Amount.mul(self, factor: Fraction) -> Amount {
  claim result.present.value() == @present.value().times(factor.value())
  claim identical(result.terms.figures, @terms.figures)
  claim every name: Text {
    result.terms.multiple(name) == @terms.multiple(name).times(factor.value())
  }

  proof rational.identities(factor.value())
  var multiples = NameMap.empty()
  entries = @terms.multiples.entries()
  for at, entry in entries {
    invariant every i in 0..at { multiples.value_of(entries[i].name) is not none }
    invariant every name: Text {
      if multiples.value_of(name) is some(scaled) {
        @terms.multiples.value_of(name) is some(multiple)
          and scaled == multiple.times(factor.value())
      }
    }

    multiples.put(entry.name, entry.number.mul(factor))
  }

  amount_of(@present.mul(factor), @terms.figures, multiples)
}

fn amount_of(take present: Fraction, take figures: NameMap, take multiples: NameMap) -> Amount {
  proved require have_the_same_names(figures, multiples)

  recorded: Box<Fraction>? = if figures.is_empty() { none } else { Box.of(copy present) }
  Amount { present, terms: Terms { figures, multiples, recorded } }
}
