import decisions { Fraction, Tree }
import ./model
import ./samples { event, option, pump }

test "the pump is tested, and repaired only if it's sound" {
  plan = pump().best_plan()
  expect plan.choice_after([]) == "test"
  expect plan.choice_after(["test", "sound"]) == "repair"
  expect plan.choice_after(["test", "worn"]) == "replace"
  expect "{plan}" == "choose test\nif sound:\n  choose repair\nif worn:\n  choose replace"
}

test "a plan has no choice where it never goes, or where chance decides" {
  plan = pump().best_plan()
  expect plan.choice_after(["repair"]) is none
  expect plan.choice_after(["replace", "sound"]) is none
  expect plan.choice_after(["test"]) is none
  expect plan.choice_after(["test", "missing"]) is none
  expect plan.choice_after(["test", "worn", "replace"]) is none
}

test "a tie goes to the earlier option" {
  sure = option("sure", "1/3")
  gamble = option("gamble", "0", Tree.chance([event("win", "1/3", "1"), event("lose", "2/3", "0")]))
  worse = option("worse", "0")
  expect Tree.choice([worse, sure, gamble]).best_plan().choice_after([]) == "sure"
  expect Tree.choice([worse, gamble, sure]).best_plan().choice_after([]) == "gamble"
}

test "a lead that's too small for a float still wins" {
  tree = Tree.choice([option("a", "1"), option("b", "1.000000000000000000000000000001")])
  expect tree.best_plan() == :choose("b", :done)
}

test "nothing is planned after an event that can't happen" {
  tree = Tree.chance([event("never", "0", "0", pump()), event("always", "1", "0")])
  expect tree.best_plan() is :wait([first, _]) and first.plan == :impossible
  expect "{tree.best_plan()}" == "nothing to choose"
}

test "the plan is the first of the best, among all plans" (seed: u64) {
  sketch = model.random_sketch(seed, each(model.Style.all))
  best = sketch.best()
  tree = sketch.tree()
  expect tree.best_plan() == best.plan
  expect tree.expected_payoff == Fraction(best.worth(), model.certain * model.parts)
}

test "choice_after names the next step toward the plan's endings, and nothing else" (seed: u64) {
  sketch = model.random_sketch(seed, each(model.Style.all))
  endings = sketch.best().endings
  plan = sketch.tree().best_plan()
  for path in sketch.paths_and_near_misses() {
    if sketch.node_at(path) is some(:choice(_))
        and endings.first_where(each => each.path.first_items(path.size) == path) is some(ending) {
      expect plan.choice_after(path) == ending.path[path.size]
    } else {
      expect plan.choice_after(path) is none
    }
  }
}

test "a printed plan indents each event, and leaves out those that lead to no choice" {
  inner = Tree.chance([
    event("dry", "1/2", "0", Tree.chance([event("calm", "1", "0")])),
    event("wet", "1/2", "0", Tree.choice([option("wait", "0", Tree.choice([option("go", "0")]))])),
  ])

  tree = Tree.chance([
    event("early", "1/2", "0", inner),
    event("late", "1/2", "0", Tree.choice([option("stay", "0")])),
  ])

  expect "{tree.best_plan()}"
    == "if early:\n  if wet:\n    choose wait\n    choose go\nif late:\n  choose stay"
}
