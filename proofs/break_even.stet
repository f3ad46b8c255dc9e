// Why a break-even point that's right for one branch is right for the whole tree.

part of decisions

spec fn Tree.shift_to(self, changed: Tree) -> Rational {
  changed.expected_payoff.value().minus(@expected_payoff.value())
}

// Whether the fold picks another option, at a choice on the path that the plan reaches.
spec fn Tree.is_replanned(self, changed: Tree, path: [Text]) -> Bool {
  label = path.first() else return false
  match (@node, changed.node) {
    (:choice(before), :choice(after)) => after.best != before.best
      or (before.position(label) == before.best
        and before.options[before.best].then.is_replanned(
          after.options[after.best].then,
          path[1..],
        ))
    (:chance(before), :chance(after)) => before.find_where(each => each.label == label) is some(at)
      and at < after.size
      and before[at].is_possible()
      and before[at].then.is_replanned(after[at].then, path[1..])
    else => false
  }
}

// The break-even point says when this branch's own payoff upsets its leeway.
spec fn Leeway.is_told_by(self, found: BreakEven?, payoff: Rational) -> Bool {
  is_measured_from(found, payoff) and every amount: Rational {
    is_past(found, amount) == @is_upset_by(amount.minus(payoff), false)
  }
}

// As `Tree.predicts`, for the branch's own payoff if `rest` is empty, or else for one below it.
spec fn SpecBranch.predicts(self, leeway: Leeway, rest: [Text], found: BreakEven?) -> Bool {
  if rest.is_empty() {
    leeway.is_told_by(found, @payoff)
  } else {
    @then.predicts(leeway, rest, found)
  }
}

spec fn SpecBranch.worth(self) -> Rational { @payoff.plus(@then.expected_payoff.value()) }

spec fn Tree.branch_labeled(self, label: Text) -> Int? {
  @spec_branches().find_where(each => each.label == label)
}

proof fn payoff_is_in_a_branch(tree: Tree, path: [Text]) {
  require not path.is_empty()
  claim if tree.branch_labeled(path[0]) is some(at) {
    tree.payoff_at(path)
      == if path.size == 1 {
        tree.spec_branches()[at].payoff
      } else {
        tree.spec_branches()[at].then.payoff_at(path[1..])
      }
  } else {
    tree.payoff_at(path) is none
  }

  if tree.node is :choice(choice) {
    prove tree.branch_labeled(path[0]) == choice.position(path[0])
  }

  if tree.node is :chance(events) {
    prove tree.branch_labeled(path[0]) == events.find_where(each => each.label == path[0])
  }
}

proof fn point_is_where_the_margin_ends(margin: Margin, payoff: Rational) {
  claim zero().at_most(margin.distance.value())
  claim every amount: Rational { is_where_the_margin_ends(margin, payoff, amount) }

  distance = margin.distance.value()
  rational.order_is_total(zero(), distance)
  prove every amount: Rational { is_where_the_margin_ends(margin, payoff, amount) } by {
    rational.difference_reverses(amount, payoff)
    rational.term_moves(amount, payoff, distance)
    rational.term_moves(payoff, amount, distance)
    rational.term_moves(payoff, distance, amount)
  }
}

spec fn is_where_the_margin_ends(margin: Margin, payoff: Rational, amount: Rational) -> Bool {
  distance = margin.distance.value()
  amount.passes(payoff.plus(distance), margin.changes_at_tie)
      == margin.is_used_up_by(amount.minus(payoff))
    and payoff.minus(distance).passes(amount, margin.changes_at_tie)
      == margin.is_used_up_by(amount.minus(payoff).negated())
}

proof fn prediction_rises(
  tree: Tree,
  leeway: Leeway,
  inner: Leeway,
  at: Int,
  path: [Text],
  found: BreakEven?,
) {
  require not path.is_empty(), tree.branch_labeled(path[0]) == at
  require leeway.leads_into_branch(inner, tree, at),
    tree.spec_branches()[at].predicts(inner, path[1..], found)
  claim tree.predicts(leeway, path, found)

  payoff_is_in_a_branch(tree, path)
  prove every changed: Tree {
    every amount: Rational {
      if tree.becomes(changed, path, amount) {
        is_past(found, amount)
          == leeway.is_upset_by(tree.shift_to(changed), tree.is_replanned(changed, path))
      }
    }
  } by {
    one_change_rises(tree, changed, leeway, inner, at, path, amount, found)
  }
}

proof fn one_change_rises(
  tree: Tree,
  changed: Tree,
  leeway: Leeway,
  inner: Leeway,
  at: Int,
  path: [Text],
  amount: Rational,
  found: BreakEven?,
) {
  require not path.is_empty(),
    tree.branch_labeled(path[0]) == at,
    tree.becomes(changed, path, amount)
  require leeway.leads_into_branch(inner, tree, at),
    tree.spec_branches()[at].predicts(inner, path[1..], found)
  claim is_past(found, amount)
    == leeway.is_upset_by(tree.shift_to(changed), tree.is_replanned(changed, path))

  one_branch_changes(tree, changed, at, path, amount)
  branch = tree.spec_branches()[at]
  new_branch = changed.spec_branches()[at]
  branch_is_as_predicted(branch, new_branch, inner, path[1..], amount, found)
  branch_moves(
    tree,
    changed,
    at,
    leeway,
    inner,
    branch.then.is_replanned(new_branch.then, path[1..]),
  )
}

spec fn SpecBranch.becomes(self, changed: SpecBranch, rest: [Text], amount: Rational) -> Bool {
  if rest.is_empty() {
    changed.payoff == amount and identical(changed.then, @then)
  } else {
    changed.payoff == @payoff and @then.becomes(changed.then, rest, amount)
  }
}

// At this node, only the branch at `at` may have a different worth.
spec fn Tree.moves_to(self, changed: Tree, at: Int) -> Bool {
  match (@node, changed.node) {
    (:choice(before), :choice(after)) => before.moves_to(after, at)
    (:chance(before), :chance(after)) => 0 <= at < before.size
      and after.size == before.size
      and every i in 0..before.size {
        after[i].probability.value() == before[i].probability.value()
          and (i == at or after[i].worth() == before[i].worth())
      }
    else => false
  }
}

// Whether this node's plan changes, given whether the plan after the branch at `at` does.
spec fn Tree.is_replanned_with(self, changed: Tree, at: Int, is_replanned: Bool) -> Bool {
  match (@node, changed.node) {
    (:choice(before), :choice(after)) =>
      after.best != before.best or (at == before.best and is_replanned)
    (:chance(before), _) => 0 <= at < before.size and before[at].is_possible() and is_replanned
    else => false
  }
}

proof fn one_branch_changes(tree: Tree, changed: Tree, at: Int, path: [Text], amount: Rational) {
  require not path.is_empty(),
    tree.branch_labeled(path[0]) == at,
    tree.becomes(changed, path, amount)
  claim tree.moves_to(changed, at) and changed.spec_branches().size == tree.spec_branches().size
  claim tree.spec_branches()[at].becomes(changed.spec_branches()[at], path[1..], amount)
  claim tree.is_replanned(changed, path) == tree.is_replanned_with(
    changed,
    at,
    tree.spec_branches()[at].then.is_replanned(changed.spec_branches()[at].then, path[1..]),
  )

  if tree.node is :choice(choice) { prove choice.position(path[0]) == at }
  if tree.node is :chance(events) { prove events.find_where(each => each.label == path[0]) == at }
}

proof fn branch_is_as_predicted(
  branch: SpecBranch,
  changed: SpecBranch,
  leeway: Leeway,
  rest: [Text],
  amount: Rational,
  found: BreakEven?,
) {
  require branch.predicts(leeway, rest, found), branch.becomes(changed, rest, amount)
  claim is_past(found, amount) == leeway.is_upset_by(
    changed.worth().minus(branch.worth()),
    branch.then.is_replanned(changed.then, rest),
  )

  worth = branch.then.expected_payoff.value()
  if rest.is_empty() {
    rational.common_term_cancels(amount, branch.payoff, worth)
  } else {
    rational.common_term_cancels(changed.then.expected_payoff.value(), worth, branch.payoff)
    prove is_past(found, amount) == leeway.is_upset_by(
      branch.then.shift_to(changed.then),
      branch.then.is_replanned(changed.then, rest),
    )
  }
}

proof fn branch_moves(
  tree: Tree,
  changed: Tree,
  at: Int,
  leeway: Leeway,
  inner: Leeway,
  is_replanned: Bool,
) {
  require tree.moves_to(changed, at), leeway.leads_into_branch(inner, tree, at)
  claim inner.is_upset_by(
    changed.spec_branches()[at].worth().minus(tree.spec_branches()[at].worth()),
    is_replanned,
  ) == leeway.is_upset_by(tree.shift_to(changed), tree.is_replanned_with(changed, at, is_replanned))

  if tree.node is :choice(before) and changed.node is :choice(after) {
    prove tree.spec_branches()[at].worth() == before.options[at].worth()
    prove changed.spec_branches()[at].worth() == after.options[at].worth()
    prove tree.shift_to(changed) == after.worth().minus(before.worth())
    if at == before.best {
      best_option_moves(before, after, leeway, inner, is_replanned)
    } else {
      other_option_moves(before, after, at, leeway, inner, is_replanned)
    }
  }

  if tree.node is :chance(before) and changed.node is :chance(after) {
    prove tree.spec_branches()[at].worth() == before[at].worth()
    prove changed.spec_branches()[at].worth() == after[at].worth()
    event_moves(before, after, at)
  }
}

// Only the option at `at` may have a different worth.
spec fn Choice.moves_to(self, after: Choice, at: Int) -> Bool {
  @is_folded()
    and after.is_folded()
    and 0 <= at < @options.size
    and after.options.size == @options.size
    and every i in 0..@options.size { i == at or after.options[i].worth() == @options[i].worth() }
}

proof fn best_option_moves(
  before: Choice,
  after: Choice,
  leeway: Leeway,
  inner: Leeway,
  is_replanned: Bool,
) {
  require before.moves_to(after, before.best), leeway.leads_into_best(inner, before)
  claim inner.is_upset_by(after.options[before.best].worth().minus(before.worth()), is_replanned)
    == leeway.is_upset_by(
      after.worth().minus(before.worth()),
      after.best != before.best or is_replanned,
    )

  moved = after.options[before.best].worth()
  fall = before.worth().minus(moved)
  rational.difference_reverses(moved, before.worth())
  prove every i in 0..before.options.size {
    before.is_won_by(i, fall) == before.options[i].worth().passes(moved, i < before.best)
  } by {
    rational.order_of_differences(moved, before.options[i].worth(), before.worth())
    rational.order_of_differences(before.options[i].worth(), moved, before.worth())
  }

  lost_to_some_option(before, fall, before.options.size)
  prove before.is_lost(fall, before.options.size) == (after.best != before.best) by {
    if after.best != before.best { prove before.is_won_by(after.best, fall) }
  }

  // Once it has lost, both it and the choice are worth no more than they were.
  if after.best != before.best and leeway is :behind(margin) {
    rational.order_is_transitive(moved, after.worth(), before.worth())
    rational.sign_of_difference(moved, before.worth())
    rational.sign_of_difference(after.worth(), before.worth())
    only_a_move_uses_a_margin(margin, moved.minus(before.worth()))
    only_a_move_uses_a_margin(margin, after.worth().minus(before.worth()))
  }
}

proof fn lost_to_some_option(choice: Choice, fall: Rational, count: Int) {
  require count >= 0
  decreases count
  claim choice.is_lost(fall, count)
    == any i in 0..count { i != choice.best and choice.is_won_by(i, fall) }

  if count > 0 { lost_to_some_option(choice, fall, count - 1) }
}

proof fn other_option_moves(
  before: Choice,
  after: Choice,
  at: Int,
  leeway: Leeway,
  inner: Leeway,
  is_replanned: Bool,
) {
  require before.moves_to(after, at), at != before.best, leeway.leads_into_other(inner, before, at)
  claim inner.is_upset_by(after.options[at].worth().minus(before.options[at].worth()), is_replanned)
    == leeway.is_upset_by(after.worth().minus(before.worth()), after.best != before.best)

  worth = before.options[at].worth()
  moved = after.options[at].worth()
  prove after.best == at or after.best == before.best
  rational.order_of_differences(moved, before.worth(), worth)
  rational.order_of_differences(before.worth(), moved, worth)
  prove before.is_won_by(at, moved.minus(worth)) == (after.best == at)
  rational.differences_chain(moved, before.worth(), worth)
  rational.negation_cancels(before.worth())
  no_move_upsets_nothing(leeway)
}

proof fn event_moves(before: [Event], after: [Event], at: Int) {
  require 0 <= at < before.size, after.size == before.size
  require every i in 0..before.size {
    after[i].probability.value() == before[i].probability.value()
      and (i == at or after[i].worth() == before[i].worth())
  }

  decreases before.size
  claim mean_worth(after).minus(mean_worth(before))
    == before[at].probability.value().times(after[at].worth().minus(before[at].worth()))

  last = before.size - 1
  probability = before[last].probability.value()
  if at < last {
    event_moves(before[..last], after[..last], at)
    rational.common_term_cancels(
      mean_worth(after[..last]),
      mean_worth(before[..last]),
      probability.times(before[last].worth()),
    )
  } else {
    same_events_have_the_same_mean(before[..last], after[..last])
    rational.common_term_cancels(
      probability.times(after[at].worth()),
      probability.times(before[at].worth()),
      mean_worth(before[..last]),
    )
    rational.distributes_over_difference(probability, after[at].worth(), before[at].worth())
  }
}

proof fn same_events_have_the_same_mean(before: [Event], after: [Event]) {
  require after.size == before.size
  require every i in 0..before.size {
    after[i].probability.value() == before[i].probability.value()
      and after[i].worth() == before[i].worth()
  }

  decreases before.size
  claim mean_worth(after) == mean_worth(before)

  if before.is_empty() { return }
  same_events_have_the_same_mean(before[..before.size - 1], after[..after.size - 1])
}

proof fn replanning_changes_the_plan(
  tree: Tree,
  changed: Tree,
  path: [Text],
  amount: Rational,
  plan: Plan,
  new_plan: Plan,
) {
  require tree.becomes(changed, path, amount),
    tree.is_followed_by(plan),
    changed.is_followed_by(new_plan)
  decreases path.size
  claim (new_plan != plan) == tree.is_replanned(changed, path)

  if tree.node is :choice(before)
      and changed.node is :choice(after)
      and plan is :choose(_, rest)
      and new_plan is :choose(_, new_rest) {
    if after.best != before.best {
      prove after.options[after.best].label == before.options[after.best].label
      return
    }

    then = before.options[before.best].then
    if before.position(path[0]) == before.best and path.size > 1 {
      replanning_changes_the_plan(
        then,
        after.options[after.best].then,
        path[1..],
        amount,
        rest,
        new_rest,
      )
    } else {
      only_one_plan_is_followed(then, rest, new_rest)
    }
  }

  if tree.node is :chance(before)
      and changed.node is :chance(after)
      and plan is :wait(responses)
      and new_plan is :wait(new_responses)
      and before.find_where(each => each.label == path[0]) is some(at) {
    prove every i in 0..before.size {
      (new_responses[i] != responses[i]) == (i == at and tree.is_replanned(changed, path))
    } by {
      if before[i].is_possible() {
        if i == at and path.size > 1 {
          replanning_changes_the_plan(
            before[i].then,
            after[i].then,
            path[1..],
            amount,
            responses[i].plan,
            new_responses[i].plan,
          )
        } else {
          only_one_plan_is_followed(before[i].then, responses[i].plan, new_responses[i].plan)
        }
      }
    }
  }
}

proof fn only_one_plan_is_followed(tree: Tree, plan: Plan, other: Plan) {
  require tree.is_followed_by(plan), tree.is_followed_by(other)
  claim other == plan

  if tree.node is :choice(choice) and plan is :choose(_, rest) and other is :choose(_, other_rest) {
    only_one_plan_is_followed(choice.options[choice.best].then, rest, other_rest)
  }

  if tree.node is :chance(events) and plan is :wait(responses) and other is :wait(others) {
    prove every i in 0..events.size { others[i] == responses[i] } by {
      if events[i].is_possible() {
        only_one_plan_is_followed(events[i].then, responses[i].plan, others[i].plan)
      }
    }
  }
}
