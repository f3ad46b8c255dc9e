import decisions { Fraction, NoSuchBranch, Tree }
import random
import ./model
import ./samples { event, number, option, pump }

test "a dearer test isn't worth taking" {
  tree = pump()
  changed = tree.with_payoff(["test"], number("-200"))
  expect changed.best_plan() == :choose("replace", :done)
  expect changed.expected_payoff == number("-900")
  expect tree.expected_payoff == number("-770")
}

test "a change deep in the tree is folded back to the root" {
  changed = pump().with_payoff(["test", "worn", "repair", "breaks"], number("-100"))
  expect changed.best_plan().choice_after(["test", "worn"]) == "repair"
  expect changed.expected_payoff == number("-555")
}

test "a path that names no branch is refused" {
  path: List<Text> =
    each([], ["sell"], ["test", "new"], ["replace", "replace"], ["test", "worn", "sell"])
  expect pump().with_payoff(path, number("0")) fails NoSuchBranch(missing) and missing.path == path
}

test "a refusal names the path" {
  expect "{NoSuchBranch { path: ["test", "new"] }}" == `the tree has no branch at ["test", "new"]`
}

test "only the branch that has exactly that label is changed" {
  tree = Tree.choice([option("repair twice", "1"), option("Repair", "2"), option("repair", "5")])
  expect tree.with_payoff(["repair"], number("0")).best_plan() == :choose("Repair", :done)
}

test "a subtree that's used twice changes only where the path leads" {
  shared = Tree.choice([option("x", "1"), option("y", "2")])
  tree = Tree.chance([event("left", "1/2", "0", shared), event("right", "1/2", "0", shared)])
  changed = tree.with_payoff(["left", "x"], number("5"))
  expect changed.best_plan().choice_after(["left"]) == "x"
  expect changed.best_plan().choice_after(["right"]) == "y"
  expect changed.expected_payoff == number("7/2")
}

test "a path is accepted just when it names a branch" (seed: u64) {
  sketch = model.random_sketch(seed, each(model.Style.all))
  tree = sketch.tree()
  for path in sketch.paths_and_near_misses() {
    if not path.is_empty() and sketch.node_at(path) is not none {
      expect tree.with_payoff(path, number("0")) succeeds
      expect tree.break_even(path) succeeds
    } else {
      expect tree.with_payoff(path, number("0")) fails NoSuchBranch(missing)
        and missing.path == path
      expect tree.break_even(path) fails NoSuchBranch(missing) and missing.path == path
    }
  }
}

test "after several changes, a tree gives the answers of one that was built that way" (seed: u64) {
  var sketch = model.random_sketch(seed, each(model.Style.all)), rng = random.new(seed)
  var tree = sketch.tree()
  payoffs = sketch.payoffs()
  for _ in 0..4 {
    (path, _) = rng.choice(payoffs) else return
    payoff = (rng.below(25) - 12) * model.parts / 4
    tree = tree.with_payoff(path, Fraction(payoff, model.parts))
    sketch.set_payoff(path, payoff)

    rebuilt = sketch.tree()
    expect tree.expected_payoff == rebuilt.expected_payoff
    expect tree.best_plan() == rebuilt.best_plan()
    expect tree.outcomes() == rebuilt.outcomes()
    expect tree.break_evens() == rebuilt.break_evens()
  }
}
