// Payoffs and probabilities that follow named figures.

part of decisions

// A fixed amount plus exact multiples of any figures, such as -100 - price. `present` is what it
// comes to at the figures' present values.
pub type Amount { pub readonly present: Fraction, terms: Terms }

// The figures in an amount: the present value of each, and how many times the amount counts it.
pub type Terms { figures: NameMap, multiples: NameMap }

pub fn Terms.empty() -> Terms {
  Terms { figures: NameMap.empty(), multiples: NameMap.empty() }
}

pub fn Amount.fixed(take value: Fraction) -> Amount {
  Amount { present: value, terms: Terms.empty() }
}

pub fn Amount.whole(n: Int) -> Amount { Amount.fixed(Fraction.whole(n)) }

// The figure with this name and present value.
pub fn Amount.figure(name: Str, take value: Fraction) -> Amount {
  var terms = Terms.empty()
  terms.figures.put(name, value)
  terms.multiples.put(name, Fraction.whole(1))
  Amount { present: value, terms }
}

// Fails if the two amounts give one name different values.
pub fn Amount.add(self, other: Amount) -> Amount fails Refusal {
  terms = Terms {
    figures: join_figures(@terms.figures, other.terms.figures),
    multiples: add_multiples(@terms.multiples, other.terms.multiples),
  }

  Amount { present: @present.add(other.present), terms }
}

pub fn Amount.sub(self, other: Amount) -> Amount fails Refusal { @add(other.neg()) }

pub fn Amount.neg(self) -> Amount { @mul(Fraction.whole(-1)) }

pub fn Amount.mul(self, factor: Fraction) -> Amount {
  var multiples = NameMap.empty()
  for entry in @terms.multiples.entries() { multiples.put(entry.name, entry.number.mul(factor)) }
  Amount { present: @present.mul(factor), terms: Terms { ..@terms, multiples } }
}

// This and `add_multiples` put the smaller map into the larger, so that adding a few figures to
// many is quick.
fn join_figures(a: NameMap, b: NameMap) -> NameMap fails Refusal {
  if a.size() < b.size() { with_figures(b, a) } else { with_figures(a, b) }
}

fn with_figures(known: NameMap, more: NameMap) -> NameMap fails Refusal {
  var joined = known
  for entry in more.entries() {
    if known.get(entry.name) is some(value) {
      if value.compare(entry.number) != 0 { fail :two_values(entry.name) }
    } else {
      joined.put(entry.name, entry.number)
    }
  }

  joined
}

fn add_multiples(a: NameMap, b: NameMap) -> NameMap {
  if a.size() < b.size() { with_multiples(b, a) } else { with_multiples(a, b) }
}

fn with_multiples(known: NameMap, more: NameMap) -> NameMap {
  var sum = known
  for entry in more.entries() {
    sum.put(entry.name, multiple_in(known, entry.name).add(entry.number))
  }

  sum
}

fn multiple_in(multiples: NameMap, name: Str) -> Fraction {
  multiples.get(name) else Fraction.whole(0)
}
