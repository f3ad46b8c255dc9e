// A slow model of figures. It keeps each number as the formula that its author wrote, and works
// every one out afresh to make a tree that has no figures. The model of plans is in model.tests.

import decisions { Amount, Event, Figure, Fraction, Option, Tree }
import random

// These are in order.
pub const names: List<Text> = ["P", "p", "price"]

pub type Values = Map<Text, Fraction>

// A name may be in several terms, and a multiple may be 0.
pub data Formula { fixed: Fraction, terms: List<(Text, Fraction)> = [] }

pub type FormulaSketch = end | choice(List<FormulaBranch>) | chance(List<FormulaBranch>)

// An option's probability is 1. No two branches of a tree have the same label.
pub data FormulaBranch { label: Text, probability: Formula, payoff: Formula, then: FormulaSketch }

// In a linear tree, a figure that's in an event's probability isn't in its payoff or after it.
pub table FormulaStyle | levels: Int | max_branches: Int | is_linear: Bool {
  linear               | 4           | 3                 | true
  wide                 | 2           | 7                 | true
  unrestricted         | 3           | 3                 | false
}

pub fn first_values() -> Values {
  Map.of_pairs([("P", Fraction(1, 2)), ("p", Fraction.whole(0)), ("price", Fraction.whole(1))])
}

pub fn random_value(edit rng: random.Rng) -> Fraction { Fraction(rng.below(25) - 9, 6) }

// The tree is valid at `first_values`. Its numbers are small, so ties are common, and so are events
// that can't happen.
pub fn random_sketch(edit rng: random.Rng, style: FormulaStyle) -> FormulaSketch {
  random_node(edit rng, style, style.levels, "", names)
}

fn random_node(
  edit rng: random.Rng,
  style: FormulaStyle,
  levels: Int,
  at: Str,
  usable: [Text],
) -> FormulaSketch {
  if levels == 0 or (at != "" and rng.below(levels + 2) == 0) { return :end }

  count = 1 + rng.below(style.max_branches)
  is_choice = rng.below(3) > 0
  probabilities = if is_choice {
    List.filled(count, Formula { fixed: Fraction.whole(1) })
  } else {
    random_probabilities(edit rng, count, usable)
  }

  var branches = List<FormulaBranch>()
  for position, probability in probabilities {
    label = "{at}{position}"
    left = usable.filter(name => not (style.is_linear and probability.follows(name)))
    var payoff = Formula { fixed: Fraction.whole(rng.below(5) - 2) }
    for _ in 0..rng.below(3) {
      if rng.choice(left) is some(name) { payoff.terms.push((name, Fraction(rng.below(7) - 3, 2))) }
    }

    then = random_node(edit rng, style, levels - 1, label, left)
    branches.push(FormulaBranch { label, probability, payoff, then })
  }

  if is_choice { :choice(branches) } else { :chance(branches) }
}

// Deals out sixths, and then has figures move some probability from one event to another.
fn random_probabilities(edit rng: random.Rng, count: Size, usable: [Text]) -> List<Formula> {
  var sixths = List.filled(count, 0)
  for _ in 0..6 { sixths[rng.below(count)] += 1 }
  var found = sixths.map(share => Formula { fixed: Fraction(share, 6) })
  for _ in 0..rng.below(3) {
    name = rng.choice(usable) else break
    multiple = Fraction(1, 1 + rng.below(12))
    for signed in [multiple, multiple.neg()] {
      edit formula = found[rng.below(count)]
      formula.terms.push((name, signed))
      formula.fixed = formula.fixed.sub(signed.mul(first_values()[name]))
    }
  }

  found
}

pub fn Formula.at(self, values: Values) -> Fraction {
  var total = @fixed
  for (name, multiple) in @terms { total = total.add(multiple.mul(values[name])) }
  total
}

// Whether the number changes when this figure does.
pub fn Formula.follows(self, name: Str) -> Bool {
  var moved = first_values()
  moved[name] = Fraction.whole(100)
  @at(moved) != @at(first_values())
}

pub fn Formula.amount(self, values: Values) -> Amount {
  var total = Amount.fixed(@fixed)
  for (name, multiple) in @terms {
    total = total.add(Amount.figure(name, values[name]).mul(multiple))
  }

  total
}

pub fn FormulaSketch.tree(self, values: Values) -> Tree fails decisions.Refusal {
  match self {
    :end => Tree.end()
    :choice(branches) =>
      Tree.choice(branches.map(b => Option(b.label, b.payoff.amount(values), b.then.tree(values))))
    :chance(branches) => Tree.chance(
      branches.map(
        b => Event(
          b.label,
          b.probability.amount(values),
          b.payoff.amount(values),
          b.then.tree(values),
        )
      )
    )
  }
}

pub fn FormulaSketch.written_in(self, values: Values) -> Tree fails decisions.Refusal {
  match self {
    :end => Tree.end()
    :choice(branches) => Tree.choice(branches.map(b => Option {
      label: b.label,
      payoff: b.payoff.at(values),
      then: b.then.written_in(values),
    }))
    :chance(branches) => Tree.chance(branches.map(b => Event {
      label: b.label,
      probability: b.probability.at(values),
      payoff: b.payoff.at(values),
      then: b.then.written_in(values),
    }))
  }
}

pub fn FormulaSketch.all_branches(self) -> List<FormulaBranch> {
  (:choice(branches) | :chance(branches)) = self else return []
  branches + branches.flat_map(branch => branch.then.all_branches())
}

pub fn FormulaSketch.figures(self, values: Values) -> List<Figure> {
  terms = @all_branches().flat_map(branch => branch.probability.terms + branch.payoff.terms)
  used = names.filter(name => terms.any(term => term.0 == name))
  used.map(name => Figure { name, value: values[name] })
}

pub fn FormulaSketch.negative_events(self, values: Values) -> List<Text> {
  @all_branches().filter(b => b.probability.at(values).sign() < 0).map(b => b.label)
}

// The events that have the figure in their probability, and again in their payoff or after them.
pub fn FormulaSketch.compounding_events(self, name: Str) -> List<Text> {
  @all_branches().filter(b => b.compounds(name)).map(b => b.label)
}

fn FormulaBranch.compounds(self, name: Str) -> Bool {
  later = @then.all_branches().flat_map(b => [b.probability, b.payoff])
  @probability.follows(name) and (@payoff.follows(name) or later.any(each => each.follows(name)))
}

// A label begins with the labels above it, each of which is one digit longer than the last.
pub fn FormulaSketch.paths(self) -> List<List<Text>> {
  @all_branches().map(b => List.filled_by(b.label.size, at => copy b.label[..at + 1]))
}

pub fn FormulaSketch.fix_payoff(edit self, path: [Text], payoff: Fraction) {
  if edit self is :choice(branches) | :chance(branches) {
    edit branch = branches.first_where(each => each.label == path[0]) else panic("it's a path")
    if path.size == 1 {
      branch.payoff = Formula { fixed: payoff }
    } else {
      branch.then.fix_payoff(path[1..], payoff)
    }
  }
}
