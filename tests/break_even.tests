import decisions { BreakEven, Fraction, NoSuchBranch, Tree }
import ./model
import ./samples { event, number, option, pump }

fn described(tree: Tree, path: [Text]) -> Text {
  if tree.break_even(path) is some(found) {
    "{found}".trim_prefix("the plan changes if ")
  } else {
    "never"
  }
}

test "the test is worth taking until it costs 180" {
  expect pump().break_even(["test"]) == BreakEven {
    path: ["test"],
    direction: :falls,
    point: number("-180"),
    distance: number("130"),
    changes_at_point: true,
  }
}

test "the nearest change counts, wherever in the plan it is" {
  // At -5000 a sound pump is replaced, but at -4000 the test has already stopped paying.
  expect described(pump(), ["test", "sound", "repair", "breaks"])
    == "test > sound > repair > breaks pays -4000 or less"

  // At -1380 a worn pump is repaired, but at -1160 it's no longer tested.
  expect described(pump(), ["test", "worn", "replace"])
    == "test > worn > replace pays -1160 or less"
}

test "a payoff off the plan has to rise" {
  expect described(pump(), ["replace"]) == "replace pays -770 or more"
  expect described(pump(), ["test", "worn", "repair"]) == "test > worn > repair pays more than 80"
}

test "of two tied options, any gain for the second changes the plan" {
  tree = Tree.choice([option("a", "5"), option("b", "5")])
  expect described(tree, ["a"]) == "a pays less than 5"
  expect described(tree, ["b"]) == "b pays more than 5"
}

test "a payoff that every plan risks, or that none does, has no break-even point" {
  tree = Tree.choice([
    option("only", "1", Tree.chance([event("never", "0", "0", pump()), event("always", "1", "7")])),
  ])
  expect described(tree, ["only", "always"]) == "never"
  expect described(tree, ["only", "never", "test"]) == "never"
  expect tree.break_evens().is_empty()
}

test "a path that names no branch is refused" {
  path: List<Text> = each([], ["sell"], ["test", "new"], ["replace", "replace"])
  expect pump().break_even(path) fails NoSuchBranch { .. }
}

// No break-even point in the model's trees is this far away.
const far = 1_000_000

test "the plan changes just where its break-even points say" (seed: u64) {
  sketch = model.random_sketch(seed)
  candidates = sketch.candidates()
  tree = sketch.tree()
  plan = tree.best_plan()
  var singly = List<BreakEven>()
  for (path, payoff) in sketch.payoffs() {
    found = tree.break_even(path)

    // Each move is a numerator and a denominator.
    var moves: List<(Int, Int)> = [(-far, 1), (far, 1)]
    if found is some(break_even) {
      singly.push(break_even)
      move = break_even.point.sub(Fraction.whole(payoff))
      expect break_even.distance == if move.sign() < 0 { move.neg() } else { move }
      top = move.numerator.to_int() else panic("the model's numbers are small")
      bottom = move.denominator.to_int() else panic("the model's numbers are small")
      for nudge in -1..=1 { moves.push((top * far + nudge, bottom * far)) }
    }

    for (top, bottom) in moves {
      winner = model.winner(candidates, each => each.worth_if_moved(path, top, bottom))
      moved = Fraction(payoff * bottom + top, bottom)
      expect (winner.plan != plan) == (found is some(break_even) and break_even.is_passed_by(moved))
      expect tree.with_payoff(path, moved).best_plan() == winner.plan
    }
  }

  expect tree.break_evens() == singly
}
