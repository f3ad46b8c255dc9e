// Only `outcomes`, `outcomes_text` and `break_evens` return many paths, so only they may need
// memory for them. Every other call has to fit in proportion to the tree, whatever its shape.

import decisions { Event, Fraction, Option, Tree }
import tasks

const depth = 2000
const bytes_per_level = 4000

// Each level has a branch that goes on. Most also have one that stops, which the plan may reach.
type Level = only_option | choice | sure_event | gamble

// These are repeated until the tree is deep enough.
type Pattern = List<Level> where 1 <= it.size <= 4

// Going on is always best. The gambles are all equally likely to be the one that stops, which keeps
// the fractions short.
fn deep_tree(pattern: Pattern) -> Tree {
  var tree = Tree.end(), gambles = 0
  for at in 0..depth {
    level = pattern[at % pattern.size]
    if level is :gamble { gambles += 1 }
    payoff = Fraction.whole(1)
    tree = match level {
      :only_option => Tree.choice([Option { label: "go", payoff, then: tree }])
      :choice => Tree.choice([Option { label: "stop" }, Option { label: "go", payoff, then: tree }])
      :sure_event => Tree.chance([
        Event { label: "stop", probability: Fraction.whole(0) },
        Event { label: "go", probability: Fraction.whole(1), payoff, then: tree },
      ])
      :gamble => Tree.chance([
        Event { label: "stop", probability: Fraction(1, gambles + 1) },
        Event { label: "go", probability: Fraction(gambles, gambles + 1), payoff, then: tree },
      ])
    }
  }

  tree
}

test "a call that lists no paths needs memory in proportion to the tree" (pattern: Pattern) {
  limits = tasks.Limits { memory: depth * bytes_per_level }
  tree = tasks.isolated(limits, () => deep_tree(pattern))
  path = List<Text>.filled(depth, "go")
  gambles = List.filled_by(depth, at => pattern[at % pattern.size]).count(level => level is :gamble)

  expect tasks.isolated(limits, () => tree.best_plan().choice_after(path)) is none
  expect tasks.isolated(limits, () => tree.spread().size) == gambles + 1
  expect tasks.isolated(limits, () => tree.spread_text(1, 2).lines().size) == gambles + 1
  expect tasks.isolated(limits, () => tree.break_even(path) is none) == not pattern.has(:choice)
  expect tasks.isolated(limits, () => tree.with_payoff(path, Fraction.whole(2)).expected_payoff)
    == tree.expected_payoff.add(Fraction(1, gambles + 1))
}
