// Folds a tree of choices and chance events into its best plan, the chances of that plan's
// outcomes, and the break-even points at which the plan would change. All arithmetic is exact.

pub module

part plan, outcomes, what_if, break_even

import ./fraction
import ./rational

pub type Rational = rational.Rational

pub type Fraction = fraction.Fraction
pub type ZeroDenominator = fraction.ZeroDenominator
pub type NotAFraction = fraction.NotAFraction

// One way to go at a choice. The payoff is received on the way, so a cost is a negative one.
pub data Option { label: Text, payoff: Fraction = Fraction.whole(0), then: Tree = Tree.end() }

// One thing that may happen at a chance node. The payoff is received if it does.
pub data Event {
  label: Text,
  probability: Fraction,
  payoff: Fraction = Fraction.whole(0),
  then: Tree = Tree.end(),
}

// A tree is built from its leaves back to its root, and each node is checked and folded as it's
// made. So every Tree is valid, and already knows what its best plan is expected to pay.
pub type Tree { node: Node, pub readonly expected_payoff: Fraction }

type Node = end | choice(Choice) | chance(List<Event>)
type Choice { options: List<Option>, best: Size } where best < options.size

// Why a node was refused. A Text is the label of the branch that's at fault.
pub type Refusal =
  | no_options
  | repeated_label(Text)
  | negative_probability(Text)
  | total_is_not_one(Fraction)

pub Refusal is Shown {
  fn text(self) -> Text {
    match self {
      :no_options => "a choice needs at least one option"
      :repeated_label(label) => "two branches of one node are labeled \"{label}\""
      :negative_probability(label) => "the probability of \"{label}\" is negative"
      :total_is_not_one(total) => "a chance node's probabilities total {total}, and not 1"
    }
  }
}

// A leaf, where nothing more happens and nothing more is paid.
pub fn Tree.end() -> Tree { Tree { node: :end, expected_payoff: Fraction.whole(0) } }

// A node where you pick one of the options. If several are equally good, the first of them wins.
pub fn Tree.choice(take options: List<Option>) -> Tree fails Refusal {
  if options.is_empty() { fail :no_options }
  refuse_repeats(options.map(option => option.label))

  var best: Size = 0, highest = options[0].expected_payoff()
  for at in 1..options.size {
    expected = options[at].expected_payoff()
    if expected.compare(highest) > 0 {
      best = at
      highest = expected
    }
  }

  Tree { node: :choice(Choice { options, best }), expected_payoff: highest }
}

// A node where exactly one of the events happens. Their probabilities have to total exactly one.
pub fn Tree.chance(take events: List<Event>) -> Tree fails Refusal {
  refuse_repeats(events.map(event => event.label))

  var total = Fraction.whole(0), expected_payoff = Fraction.whole(0)
  for event in events {
    if event.probability.sign() < 0 { fail :negative_probability(event.label) }
    total = total.add(event.probability)
    expected_payoff = expected_payoff.add(event.probability.mul(event.expected_payoff()))
  }

  if total != Fraction.whole(1) { fail :total_is_not_one(total) }
  Tree { node: :chance(events), expected_payoff }
}

// What you can expect if you take this option, and follow the best plan from there.
pub fn Option.expected_payoff(self) -> Fraction { @payoff.add(@then.expected_payoff) }

// What you can expect if this event happens, and you follow the best plan from there.
pub fn Event.expected_payoff(self) -> Fraction { @payoff.add(@then.expected_payoff) }

// Plans and paths name branches by their labels, so a repeated one would be ambiguous.
fn refuse_repeats(labels: [Text]) fails Refusal {
  var seen = Set<Text>()
  for label in labels {
    if seen.has(label) { fail :repeated_label(label) }
    seen.add(label)
  }
}
