import decisions { NoSuchBranch, Tree }
import ./samples { number, pump }

test "a dearer test isn't worth taking" {
  tree = pump()
  changed = tree.with_payoff(["test"], number("-200"))
  expect changed.best_plan() == :choose("replace", :done)
  expect changed.expected_payoff == number("-900")
  expect tree.expected_payoff == number("-770")
}

test "a change deep in the tree is folded back to the root" {
  changed = pump().with_payoff(["test", "worn", "repair", "breaks"], number("-100"))
  expect changed.best_plan().choice_after(["test", "worn"]) == "repair"
  expect changed.expected_payoff == number("-555")
}

test "a path that names no branch is refused" {
  path: List<Text> =
    each([], ["sell"], ["test", "new"], ["replace", "replace"], ["test", "worn", "sell"])
  expect pump().with_payoff(path, number("0")) fails NoSuchBranch { .. }
}
