// How far one payoff can move, with the others fixed, before a different plan wins.
//
// A plan either reaches a branch, with a chance that's the same for every plan that does, or never
// gets there. So a payoff has at most one break-even point. It's below the payoff if the best plan
// reaches the branch, and above it if not.

part of decisions

pub type Direction = falls | rises

// The plan changes once the payoff at `path` has moved past `point`, which is `distance` away from
// it. At the point itself two plans tie, and the one with the earlier option wins.
// `changes_at_point` is true if that's the new one.
pub data BreakEven {
  path: List<Text>,
  direction: Direction,
  point: Fraction,
  distance: Fraction,
  changes_at_point: Bool,
}

// Returns true if a different plan would win with this payoff on the branch.
pub fn BreakEven.is_passed_by(self, payoff: Fraction) -> Bool {
  claim result == is_past(self, payoff.value())

  order = payoff.compare(@point)
  if order == 0 { return @changes_at_point }
  match @direction {
    :falls => order < 0
    :rises => order > 0
  }
}

pub BreakEven is Shown {
  fn text(self) -> Text {
    amounts = match (@direction, @changes_at_point) {
      (:falls, true) => "{@point} or less"
      (:falls, false) => "less than {@point}"
      (:rises, true) => "{@point} or more"
      (:rises, false) => "more than {@point}"
    }

    "the plan changes if {@path.join(" > ")} pays {amounts}"
  }
}

// Returns one payoff's break-even point, or none if the plan is the same whatever that payoff is.
pub fn Tree.break_even(self, path: [Text]) -> BreakEven? fails NoSuchBranch {
  claim succeeds == (@payoff_at(path) is not none)
  claim if succeeds { @predicts(:unopposed, path, result) }
  claim if succeeds and result is some(found) { found.path == path }

  var tree: read Tree = self, leeway = Leeway.unopposed
  for depth, label in path {
    invariant @payoff_at(path) == tree.payoff_at(path[depth..])
    invariant every found: BreakEven? {
      if tree.predicts(leeway, path[depth..], found) { @predicts(:unopposed, path, found) }
    }

    branches = tree.branches()
    proof payoff_is_in_a_branch(tree, path[depth..])
    at = branches.find_where(each => each.label == label) else break
    spec outer = leeway
    leeway = leeway.into_branch(tree, at)
    prove every found: BreakEven? {
      if tree.spec_branches()[at].predicts(leeway, path[depth + 1..], found) {
        tree.predicts(outer, path[depth..], found)
      }
    } by {
      prediction_rises(tree, outer, leeway, at, path[depth..], found)
    }

    if depth == path.size - 1 { return leeway.break_even(path, branches[at].payoff) }
    tree = branches[at].then
  }

  fail NoSuchBranch { path }
}

// Whatever amount is put in a payoff's place, a different plan wins exactly when that amount is
// past the payoff's break-even point. If it has none, the plan stays the same.
pub proof fn plan_changes_just_past_the_point(tree: Tree, path: [Text], amount: Fraction) {
  claim if tree.break_even(path) returns found and tree.with_payoff(path, amount) returns changed {
    (changed.best_plan() != tree.best_plan())
      == (found is some(point) and point.is_passed_by(amount))
  }

  if tree.with_payoff(path, amount) returns changed {
    replanning_changes_the_plan(
      tree,
      changed,
      path,
      amount.value(),
      tree.best_plan(),
      changed.best_plan(),
    )
  }
}

// Returns the break-even point of every payoff that has one, in the tree's order.
pub fn Tree.break_evens(self) -> List<BreakEven> {
  claim @predicts_all(result)
  claim every path: [Text] {
    if @payoff_at(path) is not none { @is_covered(path, result) }
  }

  var path = List<Text>(), found = List<BreakEven>()
  @add_break_evens(edit path, :unopposed, edit found, proof_only(self))
  found
}

// The list misses no change of plan, and foretells none that wouldn't happen.
pub proof fn plan_changes_just_past_a_listed_point(tree: Tree, path: [Text], amount: Fraction) {
  claim if tree.break_evens() returns listed and tree.with_payoff(path, amount) returns changed {
    (changed.best_plan() != tree.best_plan())
      == any point in listed { point.path == path and is_past(point, amount.value()) }
  }

  if tree.break_evens() returns listed and tree.with_payoff(path, amount) returns changed {
    replanning_changes_the_plan(
      tree,
      changed,
      path,
      amount.value(),
      tree.best_plan(),
      changed.best_plan(),
    )
    list_predicts_replanning(tree, changed, path, amount.value(), listed)
  }
}

fn Tree.add_break_evens(
  self,
  edit path: List<Text>,
  leeway: Leeway,
  edit found: List<BreakEven>,
  root: ProofOnly<Tree>,
) {
  spec here = old path
  spec before = old found

  proved require @stands_in(root, path, leeway), root.predicts_all(found)
  claim terminates
  claim path == here and root.predicts_all(found)
  claim keeps_paths(before, found) and @covers(root, here, found, @spec_branches().size)

  proof covers_none_at_first(self, root, here, found)
  for at, branch in @branches() {
    invariant path == here and root.predicts_all(found)
    invariant keeps_paths(before, found) and @covers(root, here, found, at)

    spec earlier = found
    inner = leeway.into_branch(self, at)
    proof branch_stands_in(self, root, here, leeway, inner, at)
    path.push(branch.label)
    if inner.break_even(path, branch.payoff) is some(break_even) { found.push(break_even) }
    prove keeps_paths(earlier, found) and root.is_covered(path, found)
    spec with_own = found

    // allow(deep-input): This goes only as deep as the tree, like the other walks.
    branch.then.add_break_evens(edit path, inner, edit found, root)
    proof one_more_branch_is_covered(self, root, here, at, earlier, with_own, found)
    _ = path.pop()
  }
}

// How far the worth of a part of the tree can move before one of the choices above it changes.
type Leeway =
  | unopposed       // The plan comes here, and had no other option on the way.
  | ahead(Margin)   // The plan comes here, until the worth falls by the margin.
  | behind(Margin)  // The plan goes elsewhere, until the worth rises by the margin.
  | unreachable     // No plan comes here, since an event on the way has probability 0.

type Margin { distance: Fraction, changes_at_tie: Bool }
  // It takes some move to change the plan.
  claim not zero().passes(@distance.value(), @changes_at_tie)

// Works out the leeway of one of a node's branches from that of the node.
fn Leeway.into_branch(self, tree: Tree, at: Size) -> Leeway {
  proved require at < tree.spec_branches().size
  claim @leads_into_branch(result, tree, at)

  match tree.node {
    :end => panic("a leaf has no branches")
    :choice(choice) => if at == choice.best {
      @into_best(choice)
    } else {
      @into_other(choice, at, tree.expected_payoff)
    }
    :chance(events) => @into_event(events[at].probability)
  }
}

// The best option also has to stay ahead of the runner-up.
fn Leeway.into_best(self, choice: Choice) -> Leeway {
  proved require choice.is_folded()
  claim @leads_into_best(result, choice)

  match self {
    :unopposed => if choice.lead() is some(lead) { :ahead(lead) } else { :unopposed }
    :ahead(margin) => if choice.lead() is some(lead) { :ahead(margin.tighter(lead)) } else { self }
    :behind(_) | :unreachable => self
  }
}

// Any other option has to catch up with the best one before it affects anything.
fn Leeway.into_other(self, choice: Choice, at: Size, best_worth: Fraction) -> Leeway {
  proved require choice.is_folded(), at < choice.options.size, best_worth.value() == choice.worth()
  claim @leads_into_other(result, choice, at)

  gap = best_worth.sub(choice.options[at].expected_payoff())
  proof rational.sign_of_difference(choice.worth(), choice.options[at].worth())
  proof if self is :behind(margin) { gap_adds_to_margin(margin, gap.value(), at < choice.best) }
  match self {
    :unopposed | :ahead(_) => :behind(Margin { distance: gap, changes_at_tie: at < choice.best })
    // The plan turned away at an earlier choice, so it's the order there that settles a tie.
    :behind(margin) => :behind(Margin { ..margin, distance: margin.distance.add(gap) })
    :unreachable => :unreachable
  }
}

// The less likely an event is, the further it has to move to have the same effect.
fn Leeway.into_event(self, probability: Fraction) -> Leeway {
  proved require zero().at_most(probability.value())
  claim @leads_into_event(result, probability.value())

  proof no_chance_upsets_nothing(self)
  scale = Fraction.whole(1).div(probability) else return :unreachable
  proof if self is :ahead(margin) | :behind(margin) {
    margin_scales(margin, probability.value(), scale.value())
  }

  match self {
    :ahead(margin) => :ahead(Margin { ..margin, distance: margin.distance.mul(scale) })
    :behind(margin) => :behind(Margin { ..margin, distance: margin.distance.mul(scale) })
    :unopposed | :unreachable => self
  }
}

// How far the best option is ahead of the rest, or none if it's the only one.
fn Choice.lead(self) -> Margin? {
  proved require @is_folded()
  claim @is_lead(result, @options.size)

  best_worth = @options[@best].expected_payoff()
  var lead: Margin? = none
  for at, option in @options {
    invariant @is_lead(lead, at)

    if at == @best { continue }
    proof rational.sign_of_difference(@worth(), option.worth())
    margin = Margin {
      distance: best_worth.sub(option.expected_payoff()),
      changes_at_tie: at < @best,
    }

    lead = if lead is some(so_far) { so_far.tighter(margin) } else { margin }
  }

  lead
}

// Returns whichever margin is used up first.
fn Margin.tighter(self, other: Margin) -> Margin {
  claim every move: Rational {
    result.is_used_up_by(move) == (@is_used_up_by(move) or other.is_used_up_by(move))
  }

  proof {
    nearer_margin_is_used_up_first(self, other)
    nearer_margin_is_used_up_first(other, self)
  }

  order = @distance.compare(other.distance)
  if order < 0 or (order == 0 and @changes_at_tie) { self } else { other }
}

fn Leeway.break_even(self, path: [Text], payoff: Fraction) -> BreakEven? {
  claim @is_told_by(result, payoff.value())
  claim if result is some(found) { found.path == path }

  proof if self is :ahead(margin) | :behind(margin) {
    point_is_where_the_margin_ends(margin, payoff.value())
  }

  (direction, point, margin) = match self {
    :ahead(margin) => (Direction.falls, payoff.sub(margin.distance), margin)
    :behind(margin) => (Direction.rises, payoff.add(margin.distance), margin)
    :unopposed | :unreachable => return none
  }

  BreakEven {
    path,
    direction,
    point,
    distance: margin.distance,
    changes_at_point: margin.changes_at_tie,
  }
}

// The claims above are written in terms of these definitions, which are never compiled.

spec fn is_past(found: BreakEven?, amount: Rational) -> Bool {
  some(break_even) = found else return false
  match break_even.direction {
    :falls => break_even.point.value().passes(amount, break_even.changes_at_point)
    :rises => amount.passes(break_even.point.value(), break_even.changes_at_point)
  }
}

// The point is `distance` away from the payoff, in its direction.
spec fn is_measured_from(found: BreakEven?, payoff: Rational) -> Bool {
  some(break_even) = found else return true
  distance = break_even.distance.value()
  zero().at_most(distance)
    and break_even.point.value() == match break_even.direction {
      :falls => payoff.minus(distance)
      :rises => payoff.plus(distance)
    }
}

// With any amount at the path, this part of the tree upsets its leeway just when that amount is
// past the point. At the root nothing opposes the plan, so that's just when the plan changes.
spec fn Tree.predicts(self, leeway: Leeway, path: [Text], found: BreakEven?) -> Bool {
  opaque

  @payoff_at(path) is some(payoff) and is_measured_from(found, payoff) and every changed: Tree {
    every amount: Rational {
      if @becomes(changed, path, amount) {
        is_past(found, amount)
          == leeway.is_upset_by(@shift_to(changed), @is_replanned(changed, path))
      }
    }
  }
}

spec fn Tree.predicts_all(self, listed: [BreakEven]) -> Bool {
  every found in listed { @predicts(:unopposed, found.path, found) }
}

// The list has a point for this path, unless no amount there would change the plan.
spec fn Tree.is_covered(self, path: [Text], listed: [BreakEven]) -> Bool {
  lists_path(listed, path) or @predicts(:unopposed, path, none)
}

spec fn lists_path(listed: [BreakEven], path: [Text]) -> Bool {
  listed.map(each => each.path).has(path)
}
