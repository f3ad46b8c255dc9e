// A branch's fields are public, so its numbers can be written over before its node is made.

import decisions { Amount, Event, Option, Refusal, Tree }
import ./samples { event, figure, number, option }

fn replacing() -> Option { Option("replace", figure("price", "900").neg()) }
fn repairing() -> Option { Option("repair", Amount.whole(-550)) }

fn holds_or_breaks() -> List<Event> {
  p = figure("p", "3/5")
  [Event("holds", copy p, figure("price", "900")), Event("breaks", Amount.whole(1).sub(p))]
}

test "a payoff that follows a figure can't be overwritten with another number" {
  var assigned = replacing()
  assigned.payoff = number("-500")
  copied = Option { ..replacing(), payoff: number("-500") }
  expect Tree.choice([each(assigned, copied), repairing()]) fails :overwritten_number("replace")
}

test "it still follows its figure if it's given the same number, or another label" {
  kept =
    each(Option { ..replacing(), payoff: number("-900") }, Option { ..replacing(), label: "renew" })

  cheaper = Tree.choice([kept, repairing()]).with_figure("price", number("500"))
  expect cheaper.best_plan().choice_after([]) == kept.label
  expect cheaper.expected_payoff == number("-500")
}

test "a fixed amount can be overwritten" {
  tree = Tree.choice([replacing(), Option { ..repairing(), payoff: number("-300") }])
  expect tree.expected_payoff == number("-300")
}

test "a finished tree can have any payoff replaced" {
  tree = Tree.choice([replacing(), repairing()]).with_payoff(["replace"], number("-500"))
  expect tree.expected_payoff == number("-500") and tree.figures().is_empty()
}

test "a figure whose multiple is 0 counts too" {
  x = figure("x", "5")
  still = Option("still", each(x.mul(number("0")), x.sub(x)))
  expect Tree.choice([Option { ..still, payoff: number("1") }]) fails :overwritten_number("still")
}

test "the first event with an overwritten probability or payoff is named" {
  var events = holds_or_breaks()
  events[0].probability = number("9/10")
  expect Tree.chance(events) fails :total_is_not_one(total) and total == number("13/10")

  events[1].probability = number("1/10")
  expect Tree.chance(events) fails :overwritten_number("holds")

  events = holds_or_breaks().reversed()
  events[1].payoff = number("0")
  expect Tree.chance(events) fails :overwritten_number("holds")
}

test "every other reason for refusing comes first, even on a later branch" {
  cheap = Option { ..replacing(), payoff: number("-500") }
  expect Tree.choice([cheap, option("replace", "0")]) fails :repeated_label("replace")
  expect Tree.choice([cheap, Option("sell", figure("price", "1"))]) fails :two_values("price")

  var events = holds_or_breaks()
  events[0].payoff = number("0")
  expect Tree.chance(events + [event("breaks", "0", "0")]) fails :repeated_label("breaks")
  expect Tree.chance(events + [Event("melts", figure("p", "0"))]) fails :two_values("p")
  expect Tree.chance(events + [event("melts", "-1", "0")]) fails :negative_probability("melts")
  expect Tree.chance(events + [Event("melts", figure("q", "0"))]) fails :unbalanced_figure("q")
}

expect "{Refusal.overwritten_number("replace")}"
  == `a number of "replace" was made with a figure, and then overwritten`
