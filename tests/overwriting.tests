// A branch's fields are public, so its numbers can be written over before its node is made.

import decisions { Amount, Event, Fraction, Option, Refusal, Tree }
import random
import ./formulas
import ./samples { event, figure, number, option }

fn replacing() -> Option { Option("replace", figure("price", "900").neg()) }
fn repairing() -> Option { Option("repair", Amount.whole(-550)) }

fn holds_or_breaks() -> List<Event> {
  p = figure("p", "3/5")
  [Event("holds", copy p, figure("price", "900")), Event("breaks", Amount.whole(1).sub(p))]
}

test "a payoff that follows a figure can't be overwritten with another number" {
  var assigned = replacing()
  assigned.payoff = number("-500")
  copied = Option { ..replacing(), payoff: number("-500") }
  expect Tree.choice([each(assigned, copied), repairing()]) fails :overwritten_number("replace")
}

test "it still follows its figure if it's given the same number, or another label" {
  kept =
    each(Option { ..replacing(), payoff: number("-900") }, Option { ..replacing(), label: "renew" })

  cheaper = Tree.choice([kept, repairing()]).with_figure("price", number("500"))
  expect cheaper.best_plan().choice_after([]) == kept.label
  expect cheaper.expected_payoff == number("-500")
}

test "a fixed amount can be overwritten" {
  tree = Tree.choice([replacing(), Option { ..repairing(), payoff: number("-300") }])
  expect tree.expected_payoff == number("-300")
}

test "a finished tree can have any payoff replaced" {
  tree = Tree.choice([replacing(), repairing()]).with_payoff(["replace"], number("-500"))
  expect tree.expected_payoff == number("-500") and tree.figures().is_empty()
}

test "a figure whose multiple is 0 counts too" {
  x = figure("x", "5")
  still = Option("still", each(x.mul(number("0")), x.sub(x)))
  expect Tree.choice([Option { ..still, payoff: number("1") }]) fails :overwritten_number("still")
}

test "the first event with an overwritten probability or payoff is named" {
  var events = holds_or_breaks()
  events[0].probability = number("9/10")
  expect Tree.chance(events) fails :total_is_not_one(total) and total == number("13/10")

  events[1].probability = number("1/10")
  expect Tree.chance(events) fails :overwritten_number("holds")

  events = holds_or_breaks().reversed()
  events[1].payoff = number("0")
  expect Tree.chance(events) fails :overwritten_number("holds")
}

test "every other reason for refusing comes first, even on a later branch" {
  cheap = Option { ..replacing(), payoff: number("-500") }
  expect Tree.choice([cheap, option("replace", "0")]) fails :repeated_label("replace")
  expect Tree.choice([cheap, Option("sell", figure("price", "1"))]) fails :two_values("price")

  var events = holds_or_breaks()
  events[0].payoff = number("0")
  expect Tree.chance(events + [event("breaks", "0", "0")]) fails :repeated_label("breaks")
  expect Tree.chance(events + [Event("melts", figure("p", "0"))]) fails :two_values("p")
  expect Tree.chance(events + [event("melts", "-1", "0")]) fails :negative_probability("melts")
  expect Tree.chance(events + [Event("melts", figure("q", "0"))]) fails :unbalanced_figure("q")
}

test "a node is refused just when a number with figures isn't what its formula gives" (seed: u64) {
  var rng = random.new(seed)
  values = formulas.first_values()
  sketch = formulas.random_sketch(edit rng, :wide)
  (:choice(branches) | :chance(branches)) = sketch else panic("a root has branches")
  var events =
    branches.map(b => Event(b.label, b.probability.amount(values), b.payoff.amount(values)))

  // Swapping two probabilities leaves no other reason for refusing.
  (i, j) = (rng.below(events.size), rng.below(events.size))
  events[i].probability = branches[j].probability.at(values)
  events[j].probability = branches[i].probability.at(values)
  for _ in 0..rng.below(3) {
    events[rng.below(events.size)].payoff = Fraction(rng.below(5) - 2, 2)
  }

  options = List.filled_by(branches.size, at => Option {
    ..Option(branches[at].label, branches[at].payoff.amount(values)),
    payoff: events[at].payoff,
  })

  var overwritten = List<Text>()
  for at, branch in branches {
    numbers = [(branch.probability, events[at].probability), (branch.payoff, events[at].payoff)]
    if numbers.any(((formula, now)) => not formula.terms.is_empty() and formula.at(values) != now) {
      overwritten.push(branch.label)
    }
  }

  _ = (if sketch is :choice(_) { Tree.choice(options) } else { Tree.chance(events) }) catch e {
    expect e is :overwritten_number(label) and overwritten.first() == label
    return
  }

  expect overwritten.is_empty()
}

expect "{Refusal.overwritten_number("replace")}"
  == `a number of "replace" was made with a figure, and then overwritten`
