import decisions { Fraction, Outcome, Share, Tree }
import ./model
import ./samples { event, number, option, pump }

test "the pump's plan can end in three ways" {
  expect pump().outcomes().map(each => "{each.path.join(" ")}: {each.payoff} at {each.probability}")
    == [
      "test sound repair holds: -450 at 9/20",
      "test sound repair breaks: -1850 at 1/20",
      "test worn replace: -950 at 1/2",
    ]
}

test "a bare leaf is sure to pay nothing" {
  expect Tree.end().outcomes()
    == [Outcome { path: [], payoff: number("0"), probability: number("1") }]
  expect Tree.end().spread() == [Share { payoff: number("0"), probability: number("1") }]
}

test "the spread is sorted, combines equal totals and leaves out what can't happen" {
  tree = Tree.chance([
    event("a", "1/6", "5"),
    event("b", "1/2", "-1/2"),
    event("c", "0", "99"),
    event("d", "1/3", "2", Tree.choice([option("e", "3")])),
  ])

  expect tree.spread().map(each => "{each.payoff} at {each.probability}")
    == ["-1/2 at 1/2", "5 at 1/2"]
}

test "the outcomes are the endings of the best plan" (seed: u64) {
  sketch = model.random_sketch(seed, each(model.Style.all))
  best = sketch.best()
  tree = sketch.tree()
  expect tree.outcomes() == best.endings.map(ending => Outcome {
    path: ending.path,
    payoff: Fraction(ending.payoff, model.parts),
    probability: Fraction(ending.chance, model.certain),
  })

  expect tree.spread() == best.spread().map(total => Share {
    payoff: Fraction(total.payoff, model.parts),
    probability: Fraction(total.chance, model.certain),
  })
}
