// Folds a tree of choices and chance events into its best plan, the chances of that plan's
// outcomes, and the break-even points at which the plan would change. All arithmetic is exact.

pub module

part branch
part amount
part terms
part plan
part outcomes
part report
part what_if
part figures
part ranges
part break_even
part proofs/decisions
part proofs/plan
part proofs/outcomes
part proofs/report
part proofs/what_if
part proofs/leeway
part proofs/break_even
part proofs/break_evens
part proofs/figures
part proofs/ranges

import ./curve { Curve, Cut, Line, Pick, Picks, Piece, Span }
import ./fraction { Unreduced }
import ./name_map { NameMap }
import ./percent
import ./rational { one, zero }

pub type Rational = rational.Rational  // Only claims use this.

pub type Fraction = fraction.Fraction
pub type ZeroDenominator = fraction.ZeroDenominator
pub type NotAFraction = fraction.NotAFraction

// One way to go at a choice. The payoff is received on the way, so a cost is a negative one.
//
// A branch's numbers are always its whole present amounts, and its terms say how they move with the
// figures. So leave the terms to `Option.new` and `Event.new`, which work both out from an Amount.
// If a number that has figures is then overwritten with a different one, its node is refused.
pub data Option {
  label: Text,
  payoff: Fraction = Fraction.whole(0),
  then: Tree = Tree.end(),
  payoff_terms: Terms = Terms.empty(),
}

pub fn Option.new(take label: Text, take payoff: Amount, take then: Tree = Tree.end()) -> Option {
  claim not result.spec_is_overwritten()
  claim result.payoff.value() == (old payoff).present.value()
    and identical(result.payoff_terms, (old payoff).terms)

  Option { label, payoff: payoff.present, then, payoff_terms: payoff.terms }
}

// One thing that may happen at a chance node. The payoff is received if it does.
pub data Event {
  label: Text,
  probability: Fraction,
  payoff: Fraction = Fraction.whole(0),
  then: Tree = Tree.end(),
  probability_terms: Terms = Terms.empty(),
  payoff_terms: Terms = Terms.empty(),
}

pub fn Event.new(
  take label: Text,
  take probability: Amount,
  take payoff: Amount = Amount.whole(0),
  take then: Tree = Tree.end(),
) -> Event {
  claim not result.spec_is_overwritten()
  claim result.probability.value() == (old probability).present.value()
    and identical(result.probability_terms, (old probability).terms)
  claim result.payoff.value() == (old payoff).present.value()
    and identical(result.payoff_terms, (old payoff).terms)

  Event {
    label,
    probability: probability.present,
    payoff: payoff.present,
    then,
    probability_terms: probability.terms,
    payoff_terms: payoff.terms,
  }
}

// A tree is built from its leaves back to its root, and each node is checked and folded as it's
// made. So every Tree is valid, and already knows what its best plan is expected to pay, and the
// value of each figure that's anywhere in it.
pub type Tree { node: Node, pub readonly expected_payoff: Fraction, figure_values: NameMap }
  claim @node.folds_to(@expected_payoff.value())
  claim @node.has_figures(@figure_values)
  claim not @node.spec_is_overwritten()

type Node = end | choice(Choice) | chance(List<Event>)
type Choice { options: List<Option>, best: Size } where best < options.size

// Why a node was refused. A Text is the label of the branch, or the name of the figure, that's at
// fault.
pub type Refusal =
  | no_options
  | repeated_label(Text)
  | negative_probability(Text)
  | total_is_not_one(Fraction)
  | two_values(Text)
  | unbalanced_figure(Text)
  | overwritten_number(Text)

pub Refusal is Shown {
  fn text(self) -> Text {
    match self {
      :no_options => "a choice needs at least one option"
      :repeated_label(label) => "two branches of one node are labeled \"{label}\""
      :negative_probability(label) => "the probability of \"{label}\" is negative"
      :total_is_not_one(total) => "a chance node's probabilities total {total}, and not 1"
      :two_values(name) => "the figure \"{name}\" has two different values"
      :unbalanced_figure(name) =>
        "a chance node's probabilities wouldn't total 1 if the figure \"{name}\" moved"
      :overwritten_number(label) =>
        "a number of \"{label}\" was made with a figure, and then overwritten"
    }
  }
}

// A leaf, where nothing more happens and nothing more is paid.
pub fn Tree.end() -> Tree {
  claim result.node is :end

  Tree { node: :end, expected_payoff: Fraction.whole(0), figure_values: NameMap.empty() }
}

// A node where you pick one of the options. If several are equally good, the first of them wins.
pub fn Tree.choice(take options: List<Option>) -> Tree fails Refusal {
  claim succeeds
    == ((old options).size > 0
      and are_distinct((old options).map(each => each.label))
      and options_agree(old options)
      and every option in old options { not option.spec_is_overwritten() })
  claim if succeeds {
    result.node is :choice(kept) and identical(kept.options, old options)
  }

  if options.is_empty() { fail :no_options }
  refuse_repeats(options.map(option => option.label))
  figure_values = figures_of_options(options)
  if options.first_where(each => each.is_overwritten()) is some(option) {
    fail :overwritten_number(option.label)
  }

  var best: Size = 0, highest = options[0].expected_payoff()
  for at in 1..options.size {
    invariant best < at and highest.value() == options[best].worth()
    invariant is_first_highest(options, at, best)

    expected = options[at].expected_payoff()
    prove every i in 0..=at {
      if options[i].worth().at_most(highest.value())
          and highest.value().less_than(expected.value()) {
        options[i].worth().less_than(expected.value())
          and options[i].worth().at_most(expected.value())
      }
    } by {
      rational.order_is_transitive(expected.value(), options[i].worth(), highest.value())
      rational.order_is_total(expected.value(), options[i].worth())
    }

    proof rational.order_is_total(expected.value(), expected.value())
    if expected.compare(highest) > 0 {
      best = at
      highest = expected
    }
  }

  Tree { node: :choice(Choice { options, best }), expected_payoff: highest, figure_values }
}

// A node where exactly one of the events happens. Their probabilities have to total exactly one,
// whatever values their figures take.
pub fn Tree.chance(take events: List<Event>) -> Tree fails Refusal {
  spec given = old events

  claim succeeds
    == (total_probability(given) == one()
      and none_is_negative(given)
      and are_distinct(given.map(each => each.label))
      and events_agree(given)
      and is_balanced(given)
      and every event in given { not event.spec_is_overwritten() })
  claim if succeeds { result.node is :chance(kept) and identical(kept, given) }
  claim if are_distinct(given.map(each => each.label))
      and events_agree(given)
      and not none_is_negative(given) {
    fails :negative_probability(_)
  }

  refuse_repeats(events.map(event => event.label))
  figure_values = figures_of_events(events)

  if events.first_where(each => each.probability.sign() < 0) is some(event) {
    fail :negative_probability(event.label)
  }

  (total, mean) = total_and_mean(events)
  if total.compare(Fraction.whole(1)) != 0 { fail :total_is_not_one(total.reduced()) }
  refuse_unbalanced(events)
  if events.first_where(each => each.is_overwritten()) is some(event) {
    fail :overwritten_number(event.label)
  }

  Tree { node: :chance(events), expected_payoff: mean.reduced(), figure_values }
}

// Returns the events' total probability, and their weighted worth. Neighbors tend to have much the
// same denominators, and those are quick to add, so this adds up each half first.
fn total_and_mean(events: [Event]) -> (Unreduced, Unreduced) {
  decreases events.size
  claim result.0.value() == total_probability(events) and result.1.value() == mean_worth(events)

  if events.is_empty() {
    return (Unreduced(Fraction.whole(0)), Unreduced(Fraction.whole(0)))
  }

  if events is [event] {
    share = event.probability.mul(event.expected_payoff())
    proof rational.identities(event.probability.value())
    proof rational.identities(share.value())
    return (Unreduced(copy event.probability), Unreduced(share))
  }

  half = events.size / 2
  proof totals_split(events, half)
  (first_total, first_mean) = total_and_mean(events[..half])
  (second_total, second_mean) = total_and_mean(events[half..])
  (first_total.add(second_total), first_mean.add(second_mean))
}

// What you can expect if you take this option, and follow the best plan from there.
pub fn Option.expected_payoff(self) -> Fraction {
  claim result.value() == @worth()

  @payoff.add(@then.expected_payoff)
}

// What you can expect if this event happens, and you follow the best plan from there.
pub fn Event.expected_payoff(self) -> Fraction {
  claim result.value() == @worth()

  @payoff.add(@then.expected_payoff)
}

fn Option.is_overwritten(self) -> Bool {
  claim result == @spec_is_overwritten()

  @payoff_terms.is_overwritten(@payoff)
}

fn Event.is_overwritten(self) -> Bool {
  claim result == @spec_is_overwritten()

  @probability_terms.is_overwritten(@probability) or @payoff_terms.is_overwritten(@payoff)
}

// Plans and paths name branches by their labels, so a repeated one would be ambiguous.
fn refuse_repeats(labels: [Text]) fails Refusal {
  claim succeeds == are_distinct(labels)

  var seen = Set<Text>()
  for at, label in labels {
    invariant every text: Text { seen.has(text) == labels[..at].has(text) }

    if seen.has(label) { fail :repeated_label(label) }
    seen.add(label)
  }
}

// The claims above are written in terms of these definitions, which are never compiled.

// A node is valid, and its worth follows from that of its branches.
spec fn Node.folds_to(self, worth: Rational) -> Bool {
  match self {
    :end => worth == zero()
    :choice(choice) => are_distinct(choice.options.map(each => each.label))
      and is_first_highest(choice.options, choice.options.size, choice.best)
      and worth == choice.options[choice.best].worth()
    :chance(events) => are_distinct(events.map(each => each.label))
      and none_is_negative(events)
      and total_probability(events) == one()
      and worth == mean_worth(events)
  }
}

// Some number that follows figures differs from the amount that it was made from, at their present
// values.
spec fn Node.spec_is_overwritten(self) -> Bool {
  match self {
    :end => false
    :choice(choice) => any option in choice.options { option.spec_is_overwritten() }
    :chance(events) => any event in events { event.spec_is_overwritten() }
  }
}

spec fn Option.spec_is_overwritten(self) -> Bool { @payoff_terms.spec_is_overwritten(@payoff) }

spec fn Event.spec_is_overwritten(self) -> Bool {
  @probability_terms.spec_is_overwritten(@probability) or @payoff_terms.spec_is_overwritten(@payoff)
}

spec fn Option.worth(self) -> Rational { @payoff.value().plus(@then.expected_payoff.value()) }
spec fn Event.worth(self) -> Rational { @payoff.value().plus(@then.expected_payoff.value()) }

// Of the first `count` options, none is worth more than `best`, and those before it are worth less.
spec fn is_first_highest(options: [Option], count: Int, best: Int) -> Bool {
  0 <= best < count <= options.size
    and (every i in 0..count { options[i].worth().at_most(options[best].worth()) })
    and (every i in 0..best { options[i].worth().less_than(options[best].worth()) })
}

spec fn are_distinct(labels: [Text]) -> Bool {
  every j in 0..labels.size {
    every i in 0..j { labels[i] != labels[j] }
  }
}

spec fn none_is_negative(events: [Event]) -> Bool {
  every event in events { zero().at_most(event.probability.value()) }
}

spec fn total_probability(events: [Event]) -> Rational {
  last = events.last() else return zero()
  total_probability(events[..events.size - 1]).plus(last.probability.value())
}

spec fn mean_worth(events: [Event]) -> Rational {
  last = events.last() else return zero()
  mean_worth(events[..events.size - 1]).plus(last.probability.value().times(last.worth()))
}
