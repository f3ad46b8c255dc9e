import decisions { Refusal, Tree }
import ./samples { event, number, option, pump }

expect Tree.end().expected_payoff == number("0")
expect pump().expected_payoff == number("-770")

test "a choice is worth its best option, even if they all lose" {
  tree = Tree.choice([option("a", "-3"), option("b", "-1/2"), option("c", "-2")])
  expect tree.expected_payoff == number("-1/2")
}

test "a chance node is worth the weighted mean of its events" {
  tree = Tree.chance([event("a", "1/3", "1"), event("b", "1/6", "-5"), event("c", "1/2", "8")])
  expect tree.expected_payoff == number("7/2")
}

test "probabilities that floats would add up wrongly are accepted" {
  tree = Tree.chance([event("a", "0.7", "1"), event("b", "0.2", "1"), event("c", "0.1", "1")])
  expect tree.expected_payoff == number("1")
}

test "probabilities that don't total one are refused, however close they are" {
  (second, total) = each(
    ("0", "1/2"),
    ("3/2", "2"),
    ("0.499999999999999999999999999999", "0.999999999999999999999999999999"),
    ("0.500000000000000000000000000001", "1.000000000000000000000000000001"),
  )
  expect Tree.chance([event("a", "1/2", "1"), event("b", second, "1")]) fails :total_is_not_one(
    found
  ) and found == number(total)
}

expect Tree.chance([]) fails :total_is_not_one(_)
expect Tree.choice([]) fails :no_options

expect Tree.chance([event("a", "3/2", "1"), event("b", "-1/2", "1")]) fails :negative_probability(
  "b"
)

expect Tree.chance([event("a", "1/2", "1"), event("a", "1/2", "2")]) fails :repeated_label("a")

expect Tree.choice([option("a", "1"), option("b", "2"), option("a", "3")]) fails :repeated_label(
  "a"
)

test "a refusal says what the probabilities came to" {
  _ = Tree.chance([event("a", "0.33", "1"), event("b", "0.66", "1")]) catch e {
    expect "{e}" == "a chance node's probabilities total 99/100, and not 1"
    return
  }

  expect false
}

test "a refused total and an expected payoff are in lowest terms" {
  rare = event("a", "1/1000000", "1000003")
  expect Tree.chance([rare, event("b", "499999/1000000", "3")]) fails refusal
    and "{refusal}" == "a chance node's probabilities total 1/2, and not 1"

  tree = Tree.chance([rare, event("b", "999999/1000000", "3")])
  expect "{tree.expected_payoff}" == "4"
}

expect "{Refusal.no_options}" == "a choice needs at least one option"
expect "{Refusal.repeated_label("a")}" == `two branches of one node are labeled "a"`
expect "{Refusal.negative_probability("b")}" == `the probability of "b" is negative`
