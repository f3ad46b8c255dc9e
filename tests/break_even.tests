import decisions { BreakEven, Fraction, NoSuchBranch, Tree }
import ./model
import ./samples { event, number, option, pump }

fn described(tree: Tree, path: [Text]) -> Text {
  if tree.break_even(path) is some(found) {
    "{found}".trim_prefix("the plan changes if ")
  } else {
    "never"
  }
}

test "the test is worth taking until it costs 180" {
  expect pump().break_even(["test"]) == BreakEven {
    path: ["test"],
    direction: :falls,
    point: number("-180"),
    distance: number("130"),
    changes_at_point: true,
  }
}

test "the nearest change counts, wherever in the plan it is" {
  // At -5000 a sound pump is replaced, but at -4000 the test has already stopped paying.
  expect described(pump(), ["test", "sound", "repair", "breaks"])
    == "test > sound > repair > breaks pays -4000 or less"

  // At -1380 a worn pump is repaired, but at -1160 it's no longer tested.
  expect described(pump(), ["test", "worn", "replace"])
    == "test > worn > replace pays -1160 or less"
}

test "a payoff off the plan has to rise" {
  expect described(pump(), ["replace"]) == "replace pays -770 or more"
  expect described(pump(), ["test", "worn", "repair"]) == "test > worn > repair pays more than 80"
}

test "of two tied options, any gain for the second changes the plan" {
  tree = Tree.choice([option("a", "5"), option("b", "5")])
  expect described(tree, ["a"]) == "a pays less than 5"
  expect described(tree, ["b"]) == "b pays more than 5"
}

test "the runner-up can be the last of many options" {
  var options = List.filled_by(40, at => option("{at}", "0"))
  options[1] = option("best", "10")
  options[39] = option("runner-up", "9")
  expect described(Tree.choice(options), ["best"]) == "best pays less than 9"
}

test "a payoff that isn't whole has its point in the right place" {
  tree = Tree.choice([option("a", "7/4"), option("b", "-1/3")])
  expect described(tree, ["a"]) == "a pays less than -1/3"
  expect described(tree, ["b"]) == "b pays more than 7/4"
}

test "a label names only the branch that has exactly that label" {
  tree = Tree.choice([option("repair twice", "1"), option("Repair", "2"), option("repair", "5")])
  expect described(tree, ["repair"]) == "repair pays 2 or less"
  expect tree.break_even(["rep"]) fails NoSuchBranch { .. }
}

test "a label that prints like a path isn't taken for one" {
  tree = Tree.choice([option("a > b", "1"), option("a", "0", Tree.choice([option("b", "2")]))])
  expect described(tree, ["a > b"]) == "a > b pays 2 or more"
  expect described(tree, ["a", "b"]) == "a > b pays 1 or less"
}

test "a payoff that every plan risks, or that none does, has no break-even point" {
  tree = Tree.choice([
    option("only", "1", Tree.chance([event("never", "0", "0", pump()), event("always", "1", "7")])),
  ])
  expect described(tree, ["only", "always"]) == "never"
  expect described(tree, ["only", "never", "test"]) == "never"
  expect tree.break_evens().is_empty()
}

test "a path that names no branch is refused" {
  path: List<Text> = each([], ["sell"], ["test", "new"], ["replace", "replace"])
  expect pump().break_even(path) fails NoSuchBranch { .. }
}

// No break-even point in the model's trees is this many parts away.
const far = 100 * model.parts * model.certain

// A nudge is at most one part divided by this.
const fine = 1_000_000

test "the plan changes just where its break-even points say" (seed: u64) {
  sketch = model.random_sketch(seed, each(model.Style.all))
  candidates = sketch.candidates()
  tree = sketch.tree()
  plan = tree.best_plan()
  var singly = List<BreakEven>()
  for (path, payoff) in sketch.payoffs() {
    found = tree.break_even(path)

    // Each move is a number of parts, as a numerator and a denominator.
    var moves: List<(i128, i128)> = [(-far, 1), (far, 1)]
    if found is some(break_even) {
      singly.push(break_even)
      move = break_even.point.sub(Fraction(payoff, model.parts))
      expect break_even.distance == if move.sign() < 0 { move.neg() } else { move }
      top = move.numerator.to_i128() else panic("the model's numbers are small")
      bottom = move.denominator.to_i128() else panic("the model's numbers are small")
      for nudge in -1..=1 {
        moves.push((top * model.parts * fine + nudge, bottom * fine))
      }
    }

    for (top, bottom) in moves {
      winner = model.winner(candidates, each => each.worth_if_moved(path, top, bottom))
      moved = model.fraction(payoff * bottom + top, bottom * model.parts)
      expect (winner.plan != plan) == (found is some(break_even) and break_even.is_passed_by(moved))
      expect tree.with_payoff(path, moved).best_plan() == winner.plan
    }
  }

  expect tree.break_evens() == singly
}
