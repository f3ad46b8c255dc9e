// Why one walk over the tree finds every break-even point.

part of decisions

// Unlike a list in code, this has no limit on its size, so it can always take one more label.
spec data AnyPath { labels: [Text] }

// This part of the tree is at `here` in the root, so what's right for it is right for the root.
spec fn Tree.stands_in(self, root: Tree, here: [Text], leeway: Leeway) -> Bool {
  every rest: AnyPath {
    every found: BreakEven? {
      if @predicts(leeway, rest.labels, found) {
        root.predicts(:unopposed, here + rest.labels, found)
      }
    }
  }
}

// The list covers each payoff on or below the first `count` branches.
spec fn Tree.covers(self, root: Tree, here: [Text], listed: [BreakEven], count: Int) -> Bool {
  every rest: [Text] {
    if @is_below(rest, count) { root.is_covered(here + rest, listed) }
  }
}

spec fn Tree.is_below(self, path: [Text], count: Int) -> Bool {
  not path.is_empty()
    and @payoff_at(path) is not none
    and @limb_labeled(path[0]) is some(at)
    and at < count
}

spec fn keeps_paths(before: [BreakEven], after: [BreakEven]) -> Bool {
  every found in before { lists_path(after, found.path) }
}

proof fn covers_none_at_first(tree: Tree, root: Tree, here: [Text], listed: [BreakEven]) {
  claim tree.covers(root, here, listed, 0)
}

proof fn label_finds_its_limb(tree: Tree, at: Int) {
  require 0 <= at < tree.limbs().size
  claim tree.limb_labeled(tree.limbs()[at].label) == at
}

proof fn limb_stands_in(
  tree: Tree,
  root: Tree,
  here: [Text],
  leeway: Leeway,
  inner: Leeway,
  at: Int,
) {
  spec limb = tree.limbs()[at]

  require 0 <= at < tree.limbs().size,
    tree.stands_in(root, here, leeway),
    leeway.leads_into_branch(inner, tree, at)

  claim limb.then.stands_in(root, here + [limb.label], inner)
  claim every found: BreakEven? {
    if inner.is_told_by(found, limb.payoff) {
      root.predicts(:unopposed, here + [limb.label], found)
    }
  }

  label_finds_its_limb(tree, at)
  prove every found: BreakEven? {
    if inner.is_told_by(found, limb.payoff) {
      root.predicts(:unopposed, here + [limb.label], found)
    }
  } by {
    prediction_rises(tree, leeway, inner, at, [limb.label], found)
  }

  prove every rest: AnyPath {
    every found: BreakEven? {
      if limb.then.predicts(inner, rest.labels, found) {
        root.predicts(:unopposed, here + [limb.label] + rest.labels, found)
      }
    }
  } by {
    path = [limb.label] + rest.labels
    prediction_rises(tree, leeway, inner, at, path, found)
  }
}

// A branch adds its own point to the list, and then those below it.
proof fn one_more_limb_is_covered(
  tree: Tree,
  root: Tree,
  here: [Text],
  at: Int,
  earlier: [BreakEven],
  with_own: [BreakEven],
  listed: [BreakEven],
) {
  spec limb = tree.limbs()[at]

  require 0 <= at < tree.limbs().size, keeps_paths(earlier, with_own), keeps_paths(with_own, listed)
  require tree.covers(root, here, earlier, at), root.is_covered(here + [limb.label], with_own)
  require limb.then.covers(root, here + [limb.label], listed, limb.then.limbs().size)

  claim tree.covers(root, here, listed, at + 1)

  prove every rest: [Text] {
    if tree.is_below(rest, at + 1) { root.is_covered(here + rest, listed) }
  } by {
    payoff_is_in_a_limb(tree, rest)
    if not tree.is_below(rest, at) {
      prove here + rest == here + [limb.label] + rest[1..]
      if rest.size > 1 {
        payoff_is_in_a_limb(limb.then, rest[1..])
        prove limb.then.is_below(rest[1..], limb.then.limbs().size)
      }
    }
  }
}

proof fn list_predicts_replanning(
  tree: Tree,
  changed: Tree,
  path: [Text],
  amount: Rational,
  listed: [BreakEven],
) {
  require tree.becomes(changed, path, amount),
    tree.predicts_all(listed),
    tree.is_covered(path, listed)
  claim tree.is_replanned(changed, path)
    == any point in listed { point.path == path and is_past(point, amount) }

  prove every point in listed {
    if point.path == path { is_past(point, amount) == tree.is_replanned(changed, path) }
  } by {
    root_prediction_holds(tree, changed, path, amount, point)
  }
}

proof fn root_prediction_holds(
  tree: Tree,
  changed: Tree,
  path: [Text],
  amount: Rational,
  found: BreakEven?,
) {
  require tree.becomes(changed, path, amount), tree.predicts(:unopposed, path, found)
  claim is_past(found, amount) == tree.is_replanned(changed, path)
}
