import decisions { Amount, Event, Figure, Option, Refusal, Tree }
import ./samples { event, figure, gamble, number, option, priced_pump, pump, risky_repair }

fn names(tree: Tree) -> List<Text> { tree.figures().map(each => each.name) }

test "a tree with figures is answered at their present values" {
  expect priced_pump().expected_payoff == number("-770")
  expect priced_pump().best_plan() == pump().best_plan()
  expect priced_pump().break_evens() == pump().break_evens()
  expect risky_repair().expected_payoff == number("-800")
  expect risky_repair().best_plan().choice_after([]) == "repair"
}

test "figures are listed once each, in order of name" {
  expect pump().figures().is_empty()
  expect risky_repair().figures()
    == [Figure { name: "p", value: number("3/5") }, Figure { name: "price", value: number("900") }]

  given = ["b", "a ", "r\u{e9}", "Z", "", "a", "re\u{301}"]
  tree = Tree.choice(given.map(name => Option(name, figure(name, "1"))))
  expect names(tree) == ["", "Z", "a", "a ", "b", "re\u{301}", "r\u{e9}"]
}

test "a figure whose multiple is 0 is still in the tree" {
  x = figure("x", "5")
  tree = Tree.choice([Option("a", each(x.mul(number("0")), x.sub(x)))])
  expect names(tree) == ["x"]
  expect Tree.choice([Option("b", figure("x", "6"), tree)]) fails :two_values("x")
}

test "a choice that would join two values under one name is refused" {
  dearer = Tree.choice([Option("buy", figure("price", "950").neg())])
  expect Tree.choice([
    Option("replace", figure("price", "900").neg()),
    option("wait", "0", Tree.chance([event("sure", "1", "0", dearer)])),
  ]) fails :two_values("price")
}

test "so is a chance node, wherever the two values are" {
  (p, other) = (figure("p", "1/2"), figure("p", "1/3"))
  below = Tree.choice([Option("go", other)])
  expect gamble(p, other) fails :two_values("p")
  expect gamble(p, Amount.whole(0), below) fails :two_values("p")
  expect gamble(Amount.whole(0), p, below) fails :two_values("p")
  expect Tree.chance([Event("a", p), Event("b", Amount.whole(1).sub(other))]) fails :two_values("p")
}

test "a chance node has to total one whatever its figures' values" {
  (p, q) = (figure("p", "1/2"), figure("q", "1/2"))
  expect Tree.chance([Event("a", p), event("b", "1/2", "0")]) fails :unbalanced_figure("p")
  expect Tree.chance([Event("a", p), Event("b", p)]) fails :unbalanced_figure("p")

  // One figure's multiples can't make up for another's.
  expect Tree.chance([Event("a", p), Event("b", Amount.whole(1).sub(q))]) fails :unbalanced_figure(
    _
  )
  expect Tree.chance([
    Event("a", p),
    Event("b", q),
    Event("c", Amount.fixed(number("1/2")).sub(p)),
  ]) fails :unbalanced_figure("q")
  expect Tree.chance([
    Event("a", p),
    Event("b", q),
    Event("c", Amount.whole(1).sub(p).sub(q)),
  ]) succeeds
}

test "the old refusals apply to the present values" {
  p = figure("p", "11/10")
  expect gamble(p, Amount.whole(0)) fails :negative_probability("lose")
  expect Tree.chance([Event("a", p), Event("b", Amount.whole(2).sub(p))]) fails :total_is_not_one(_)
}

test "a break-even point moves one branch, and is its whole amount" {
  expect priced_pump().break_even(["replace"]) is some(found)
    and "{found}" == "the plan changes if replace pays -770 or more"
  expect risky_repair().break_even(["repair", "breaks"])?.point == number("-1250")
}

test "a figure leaves the tree when its last payoff is replaced" {
  once = risky_repair().with_payoff(["replace"], number("-900"))
  expect names(once) == ["p", "price"]

  twice = once.with_payoff(["repair", "breaks"], number("-1000"))
  expect names(twice) == ["p"]
  expect Tree.choice([Option("buy", figure("price", "950"), twice)]) succeeds
}

expect "{Refusal.unbalanced_figure("p")}"
  == `a chance node's probabilities wouldn't total 1 if the figure "p" moved`
