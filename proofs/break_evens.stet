// Why one walk over the tree finds every break-even point.

part of decisions

// Unlike a list in code, this has no limit on its size, so it can always take one more label.
spec data AnyPath { labels: [Text] }

// This part of the tree is at `here` in the root, so what's right for it is right for the root.
spec fn Tree.stands_in(self, root: Tree, here: [Text], leeway: Leeway) -> Bool {
  every rest: AnyPath {
    every found: BreakEven? {
      if @predicts(leeway, rest.labels, found) {
        root.predicts(:unopposed, here + rest.labels, found)
      }
    }
  }
}

// The list covers each payoff on or below the first `count` branches.
spec fn Tree.covers(self, root: Tree, here: [Text], listed: [BreakEven], count: Int) -> Bool {
  every rest: [Text] {
    if @is_below(rest, count) { root.is_covered(here + rest, listed) }
  }
}

spec fn Tree.is_below(self, path: [Text], count: Int) -> Bool {
  not path.is_empty()
    and @payoff_at(path) is not none
    and @branch_labeled(path[0]) is some(at)
    and at < count
}

spec fn keeps_paths(before: [BreakEven], after: [BreakEven]) -> Bool {
  every found in before { lists_path(after, found.path) }
}

proof fn covers_none_at_first(tree: Tree, root: Tree, here: [Text], listed: [BreakEven]) {
  claim tree.covers(root, here, listed, 0)
}

proof fn label_finds_its_branch(tree: Tree, at: Int) {
  require 0 <= at < tree.spec_branches().size
  claim tree.branch_labeled(tree.spec_branches()[at].label) == at
}

proof fn branch_stands_in(
  tree: Tree,
  root: Tree,
  here: [Text],
  leeway: Leeway,
  inner: Leeway,
  at: Int,
) {
  spec branch = tree.spec_branches()[at]

  require 0 <= at < tree.spec_branches().size,
    tree.stands_in(root, here, leeway),
    leeway.leads_into_branch(inner, tree, at)

  claim branch.then.stands_in(root, here + [branch.label], inner)
  claim every found: BreakEven? {
    if inner.is_told_by(found, branch.payoff) {
      root.predicts(:unopposed, here + [branch.label], found)
    }
  }

  label_finds_its_branch(tree, at)
  prove every found: BreakEven? {
    if inner.is_told_by(found, branch.payoff) {
      root.predicts(:unopposed, here + [branch.label], found)
    }
  } by {
    prediction_rises(tree, leeway, inner, at, [branch.label], found)
  }

  prove every rest: AnyPath {
    every found: BreakEven? {
      if branch.then.predicts(inner, rest.labels, found) {
        root.predicts(:unopposed, here + [branch.label] + rest.labels, found)
      }
    }
  } by {
    path = [branch.label] + rest.labels
    prediction_rises(tree, leeway, inner, at, path, found)
  }
}

// A branch adds its own point to the list, and then those below it.
proof fn one_more_branch_is_covered(
  tree: Tree,
  root: Tree,
  here: [Text],
  at: Int,
  earlier: [BreakEven],
  with_own: [BreakEven],
  listed: [BreakEven],
) {
  spec branch = tree.spec_branches()[at]

  require 0 <= at < tree.spec_branches().size,
    keeps_paths(earlier, with_own),
    keeps_paths(with_own, listed)
  require tree.covers(root, here, earlier, at), root.is_covered(here + [branch.label], with_own)
  require branch.then.covers(root, here + [branch.label], listed, branch.then.spec_branches().size)

  claim tree.covers(root, here, listed, at + 1)

  prove every rest: [Text] {
    if tree.is_below(rest, at + 1) { root.is_covered(here + rest, listed) }
  } by {
    payoff_is_in_a_branch(tree, rest)
    if not tree.is_below(rest, at) {
      prove here + rest == here + [branch.label] + rest[1..]
      if rest.size > 1 {
        payoff_is_in_a_branch(branch.then, rest[1..])
        prove branch.then.is_below(rest[1..], branch.then.spec_branches().size)
      }
    }
  }
}

proof fn list_predicts_replanning(
  tree: Tree,
  changed: Tree,
  path: [Text],
  amount: Rational,
  listed: [BreakEven],
) {
  require tree.becomes(changed, path, amount),
    tree.predicts_all(listed),
    tree.is_covered(path, listed)
  claim tree.is_replanned(changed, path)
    == any point in listed { point.path == path and is_past(point, amount) }

  prove every point in listed {
    if point.path == path { is_past(point, amount) == tree.is_replanned(changed, path) }
  } by {
    root_prediction_holds(tree, changed, path, amount, point)
  }
}

proof fn root_prediction_holds(
  tree: Tree,
  changed: Tree,
  path: [Text],
  amount: Rational,
  found: BreakEven?,
) {
  require tree.becomes(changed, path, amount), tree.predicts(:unopposed, path, found)
  claim is_past(found, amount) == tree.is_replanned(changed, path)
}
