// How a number depends on figures, and how two numbers' figures and multiples are combined.

part of decisions

// The figures in an amount: the present value of each, and how many times the amount counts it.
//
// `recorded` repeats the amount's `present` value, to catch overwriting. A caller can write over a
// branch's number, but not over this private copy, so the two then differ. It's boxed to keep every
// branch small, since most numbers have no figures, and record nothing.
pub type Terms { figures: NameMap, multiples: NameMap, recorded: Box<Fraction>? }
  claim (@recorded is none) == @figures.is_empty()
  claim have_the_same_names(@figures, @multiples)

pub fn Terms.empty() -> Terms {
  claim result.is_empty()

  Terms { figures: NameMap.empty(), multiples: NameMap.empty(), recorded: none }
}

// Whether the number that's beside these terms in a branch has been overwritten.
fn Terms.is_overwritten(self, number: Fraction) -> Bool {
  claim result == @spec_is_overwritten(number)

  @recorded is some(recorded) and recorded.compare(number) != 0
}

fn Terms.follows(self, name: Str) -> Bool {
  claim result == (@multiple(name) != zero())

  @multiples.get(name) is some(multiple) and not multiple.is_zero()
}

fn Terms.line(self, present: Fraction, name: Str) -> Line {
  claim every x: Rational { result.value_at(x) == @shifted(present.value(), name, x) }

  Line { present, slope: multiple_in(@multiples, name) }
}

// This and `add_multiples` put the smaller map into the larger, so that adding a few figures to
// many is quick.
fn join_figures(a: NameMap, b: NameMap) -> NameMap fails Refusal {
  claim succeeds == agree(a, b)
  claim if succeeds { is_union(result, a, b) }

  (larger, smaller) = if a.size() < b.size() { (b, a) } else { (a, b) }
  var joined = larger
  entries = smaller.entries()
  for at, entry in entries {
    invariant every i in 0..at {
      joined.value_of(entries[i].name) == smaller.value_of(entries[i].name)
    }

    invariant every name: Text {
      joined.value_of(name) == larger.value_of(name)
        or (larger.value_of(name) is none and joined.value_of(name) == smaller.value_of(name))
    }

    if larger.get(entry.name) is some(value) {
      if value.compare(entry.number) != 0 { fail :two_values(entry.name) }
    } else {
      joined.put(entry.name, entry.number)
    }
  }

  joined
}

// Most branches have no figures, and then this costs next to nothing.
inline fn join_figures_into(edit found: NameMap, more: NameMap) fails Refusal {
  claim succeeds == agree(old found, more)
  claim if succeeds { is_union(found, old found, more) }

  if not more.is_empty() { found = join_figures(found, more) }
}

fn add_multiples(a: NameMap, b: NameMap) -> NameMap {
  claim is_sum(result, a, b)

  (larger, smaller) = if a.size() < b.size() { (b, a) } else { (a, b) }
  var sum = larger
  entries = smaller.entries()
  for at, entry in entries {
    invariant every i in 0..at {
      sum.value_of(entries[i].name)
        == multiple_of(larger, entries[i].name).plus(entries[i].number.value())
    }

    invariant every name: Text {
      smaller.value_of(name) is not none or sum.value_of(name) == larger.value_of(name)
    }

    sum.put(entry.name, multiple_in(larger, entry.name).add(entry.number))
  }

  // The sum is the same whichever map is the larger. This spares the prover a long search.
  prove every name: Text {
    multiple_of(sum, name) == multiple_of(a, name).plus(multiple_of(b, name))
  } by {
    rational.identities(multiple_of(larger, name))
    rational.commutes(multiple_of(a, name), multiple_of(b, name))
  }

  sum
}

fn multiple_in(multiples: NameMap, name: Str) -> Fraction {
  claim result.value() == multiple_of(multiples, name)

  multiples.get(name) else Fraction.whole(0)
}

// The claims above are written in terms of these definitions, which are never compiled.

spec fn Terms.is_empty(self) -> Bool {
  @recorded is none and every name: Text { @figures.value_of(name) is none }
}

// The number isn't the amount that these terms are from. If that had no figures, any number will
// do.
spec fn Terms.spec_is_overwritten(self, number: Fraction) -> Bool {
  some(recorded) = @recorded else return false
  recorded.value() != number.value()
}

spec fn Terms.multiple(self, name: Str) -> Rational { multiple_of(@multiples, name) }

// What a number that's `present` now comes to, once the figure has risen by `shift`.
spec fn Terms.shifted(self, present: Rational, name: Str, shift: Rational) -> Rational {
  present.plus(@multiple(name).times(shift))
}

spec fn multiple_of(multiples: NameMap, name: Str) -> Rational {
  multiples.value_of(name) else zero()
}

// No name has one value here and another there.
spec fn agree(a: NameMap, b: NameMap) -> Bool {
  every name: Text {
    a.value_of(name) is none or b.value_of(name) is none or a.value_of(name) == b.value_of(name)
  }
}

spec fn have_the_same_names(a: NameMap, b: NameMap) -> Bool {
  every name: Text { (a.value_of(name) is none) == (b.value_of(name) is none) }
}

spec fn is_union(joined: NameMap, a: NameMap, b: NameMap) -> Bool {
  every name: Text {
    joined.value_of(name) == (a.value_of(name) else b.value_of(name))
  }
}

spec fn is_sum(sum: NameMap, a: NameMap, b: NameMap) -> Bool {
  every name: Text {
    multiple_of(sum, name) == multiple_of(a, name).plus(multiple_of(b, name))
      and (sum.value_of(name) is none) == (a.value_of(name) is none and b.value_of(name) is none)
  }
}
