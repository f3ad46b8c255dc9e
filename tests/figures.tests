import decisions { Amount, Event, Figure, NoSuchFigure, Option, Refusal, Tree }
import random
import ./formulas
import ./samples { event, figure, gamble, number, option, priced_pump, pump, risky_repair }

fn names(tree: Tree) -> List<Text> { tree.figures().map(each => each.name) }

test "a tree with figures is answered at their present values" {
  expect priced_pump().expected_payoff == number("-770")
  expect priced_pump().best_plan() == pump().best_plan()
  expect priced_pump().break_evens() == pump().break_evens()
  expect risky_repair().expected_payoff == number("-800")
  expect risky_repair().best_plan().choice_after([]) == "repair"
}

test "figures are listed once each, in order of name" {
  expect pump().figures().is_empty()
  expect risky_repair().figures()
    == [Figure { name: "p", value: number("3/5") }, Figure { name: "price", value: number("900") }]

  given = ["b", "a ", "r\u{e9}", "Z", "", "a", "re\u{301}"]
  tree = Tree.choice(given.map(name => Option(name, figure(name, "1"))))
  expect names(tree) == ["", "Z", "a", "a ", "b", "re\u{301}", "r\u{e9}"]
}

test "a figure whose multiple is 0 is still in the tree" {
  x = figure("x", "5")
  tree = Tree.choice([Option("a", each(x.mul(number("0")), x.sub(x)))])
  expect names(tree) == ["x"]
  expect Tree.choice([Option("b", figure("x", "6"), tree)]) fails :two_values("x")
}

test "a choice that would join two values under one name is refused" {
  dearer = Tree.choice([Option("buy", figure("price", "950").neg())])
  expect Tree.choice([
    Option("replace", figure("price", "900").neg()),
    option("wait", "0", Tree.chance([event("sure", "1", "0", dearer)])),
  ]) fails :two_values("price")
}

test "so is a chance node, wherever the two values are" {
  (p, other) = (figure("p", "1/2"), figure("p", "1/3"))
  below = Tree.choice([Option("go", other)])
  expect gamble(p, other) fails :two_values("p")
  expect gamble(p, Amount.whole(0), below) fails :two_values("p")
  expect gamble(Amount.whole(0), p, below) fails :two_values("p")
  expect Tree.chance([Event("a", p), Event("b", Amount.whole(1).sub(other))]) fails :two_values("p")
}

test "a chance node has to total one whatever its figures' values" {
  (p, q) = (figure("p", "1/2"), figure("q", "1/2"))
  expect Tree.chance([Event("a", p), event("b", "1/2", "0")]) fails :unbalanced_figure("p")
  expect Tree.chance([Event("a", p), Event("b", p)]) fails :unbalanced_figure("p")

  // One figure's multiples can't make up for another's.
  expect Tree.chance([Event("a", p), Event("b", Amount.whole(1).sub(q))]) fails :unbalanced_figure(
    _
  )
  expect Tree.chance([
    Event("a", p),
    Event("b", q),
    Event("c", Amount.fixed(number("1/2")).sub(p)),
  ]) fails :unbalanced_figure("q")
  expect Tree.chance([
    Event("a", p),
    Event("b", q),
    Event("c", Amount.whole(1).sub(p).sub(q)),
  ]) succeeds
}

test "probabilities are refused if their present values are negative, or don't total one" {
  p = figure("p", "11/10")
  expect gamble(p, Amount.whole(0)) fails :negative_probability("lose")
  expect Tree.chance([Event("a", p), Event("b", Amount.whole(2).sub(p))]) fails :total_is_not_one(_)
}

test "a chance node with several faults is refused for the one that's checked first" {
  first = Event("a", figure("p", "1/2"))
  expect Tree.chance([first, event("b", "1/4", "0")]) fails :total_is_not_one(total)
    and total == number("3/4")
  expect Tree.chance([first, event("b", "-1/4", "0")]) fails :negative_probability("b")
  expect Tree.chance([first, event("a", "-1/4", "0")]) fails :repeated_label("a")
}

test "a break-even point moves one branch, and is its whole amount" {
  expect priced_pump().break_even(["replace"]) is some(found)
    and "{found}" == "the plan changes if replace pays -770 or more"
  expect risky_repair().break_even(["repair", "breaks"])?.point == number("-1250")
}

test "a figure leaves the tree when its last payoff is replaced" {
  once = risky_repair().with_payoff(["replace"], number("-900"))
  expect names(once) == ["p", "price"]

  twice = once.with_payoff(["repair", "breaks"], number("-1000"))
  expect names(twice) == ["p"]
  expect Tree.choice([Option("buy", figure("price", "950"), twice)]) succeeds
}

test "a figure that's set moves everywhere, and is still a figure" {
  dearer = priced_pump().with_figure("price", number("1300"))
  expect dearer.best_plan().choice_after([]) == "repair"
  expect dearer.expected_payoff == number("-960")
  expect dearer.figures() == [Figure { name: "price", value: number("1300") }]
  expect dearer.with_figure("price", number("900")).break_evens() == pump().break_evens()
}

test "a tree that's been set joins others at its new value" {
  dearer = priced_pump().with_figure("price", number("1300"))
  expect Tree.choice([Option("buy", figure("price", "1300"), dearer)]) succeeds
  expect Tree.choice([Option("buy", figure("price", "900"), dearer)]) fails :two_values("price")
}

test "a figure that the tree doesn't have can't be set" {
  name = each("cost", "Price", "")
  expect priced_pump().with_figure(name, number("1")) fails NoSuchFigure(missing)
    and missing.name == name
}

test "a probability can be set as far as 0 or 1, and no further" {
  expect risky_repair().with_figure("p", number("11/10")) fails :negative_probability("breaks")
  expect risky_repair().with_figure("p", number("-1/10")) fails :negative_probability("holds")
  expect risky_repair().with_figure("p", number("1")).outcomes().map(each => each.payoff)
    == [number("-400")]
}

test "that holds where no plan can go, too" {
  tree = gamble(Amount.whole(0), Amount.whole(0), risky_repair())
  expect tree.with_figure("p", number("2")) fails :negative_probability("breaks")
}

test "a figure can be in the probabilities of events that follow one another" {
  p = figure("p", "3/5")
  tree = Tree.choice([
    option("stay", "50"),
    option("go", "0", gamble(p, Amount.whole(0), gamble(p, Amount.whole(100)))),
  ])
  expect tree.best_plan().choice_after([]) == "stay"

  likelier = tree.with_figure("p", number("4/5"))
  expect likelier.best_plan().choice_after([]) == "go"
  expect likelier.expected_payoff == number("64")
}

test "however it's changed, a tree gives the answers of one with the numbers written in" (
  seed: u64,
) {
  var rng = random.new(seed), values = formulas.first_values()
  var sketch = formulas.random_sketch(edit rng, each(formulas.FormulaStyle.all))
  var tree = sketch.tree(values)
  for _ in 0..8 {
    plain = sketch.written_in(values)
    expect tree.expected_payoff == plain.expected_payoff
    expect tree.best_plan() == plain.best_plan()
    expect tree.outcomes() == plain.outcomes()
    expect tree.spread() == plain.spread()
    expect tree.break_evens() == plain.break_evens()
    expect tree.figures() == sketch.figures(values)

    (name, value) =
      (formulas.names[rng.below(formulas.names.size)], formulas.random_value(edit rng))
    var moved = copy values
    moved[name] = value
    if rng.below(4) == 0 and rng.choice(sketch.paths()) is some(path) {
      tree = tree.with_payoff(path, value)
      sketch.fix_payoff(path, value)
    } else if not sketch.figures(values).any(each => each.name == name) {
      expect tree.with_figure(name, value) fails NoSuchFigure { .. }
    } else if sketch.negative_events(moved).is_empty() {
      tree = tree.with_figure(name, value)
      values = moved
    } else {
      expect tree.with_figure(name, value) fails :negative_probability(label)
        and sketch.negative_events(moved).has(label)
    }
  }
}

expect "{NoSuchFigure { name: "cost" }}" == `the tree has no figure named "cost"`

expect "{Refusal.unbalanced_figure("p")}"
  == `a chance node's probabilities wouldn't total 1 if the figure "p" moved`
