// Why a tree's curve has the worth and the plan that the tree would have at each shift.

part of decisions

// The picks are those that the fold makes in the changed tree. A tree that doesn't move needs none.
spec fn Tree.is_picked_by(self, changed: Tree, picks: [Pick], name: Str) -> Bool {
  if picks.is_empty() { return not @moves_with(name) }
  match (@node, changed.node) {
    (:choice(before), :choice(after)) => picks.size == 1
      and picks[0].at == after.best
      and after.best < before.options.size
      and before.options[after.best].then.is_picked_by(
        after.options[after.best].then,
        picks[0].then.listed(),
        name,
      )
    (:chance(before), :chance(after)) => picks.size == before.size
      and after.size == before.size
      and every i in 0..before.size {
        picks[i].at == i
          and (not after[i].is_possible()
            or before[i].then.is_picked_by(after[i].then, picks[i].then.listed(), name))
      }
    else => false
  }
}

spec fn Tree.is_traced_by(self, pieces: [Piece], name: Str) -> Bool {
  curve.is_whole(pieces) and every x: Rational {
    every changed: Tree {
      if @shifts_to(changed, name, x) { @is_traced_at(changed, pieces, name, x) }
    }
  }
}

spec fn Tree.is_traced_at(self, changed: Tree, pieces: [Piece], name: Str, x: Rational) -> Bool {
  curve.worth_at(pieces, x) == changed.expected_payoff.value()
    and @is_picked_by(changed, curve.picks_at(pieces, x), name)
}

spec fn Option.is_traced_by(self, pieces: [Piece], at: Int, name: Str) -> Bool {
  every x: Rational {
    every changed: Option {
      if @shifts_to(changed, name, x) { @is_traced_at(changed, pieces, at, name, x) }
    }
  }
}

spec fn Option.is_traced_at(
  self,
  changed: Option,
  pieces: [Piece],
  at: Int,
  name: Str,
  x: Rational,
) -> Bool {
  picks = curve.picks_at(pieces, x)
  curve.worth_at(pieces, x) == changed.worth()
    and picks.size == 1
    and picks[0].at == at
    and @then.is_picked_by(changed.then, picks[0].then.listed(), name)
}

spec fn Event.is_traced_by(self, pieces: [Piece], at: Int, name: Str) -> Bool {
  every x: Rational {
    every changed: Event {
      if @shifts_to(changed, name, x) { @is_traced_at(changed, pieces, at, name, x) }
    }
  }
}

spec fn Event.is_traced_at(
  self,
  changed: Event,
  pieces: [Piece],
  at: Int,
  name: Str,
  x: Rational,
) -> Bool {
  picks = curve.picks_at(pieces, x)
  curve.worth_at(pieces, x) == changed.probability.value().times(changed.worth())
    and picks.size == 1
    and picks[0].at == at
    and (not changed.is_possible()
      or @then.is_picked_by(changed.then, picks[0].then.listed(), name))
}

spec fn Tree.is_planned_by(self, plan: Plan, picks: [Pick], name: Str, span: Span) -> Bool {
  every x: Rational {
    every changed: Tree {
      if span.has(x) and @shifts_to(changed, name, x) and @is_picked_by(changed, picks, name) {
        changed.is_served_by(plan)
      }
    }
  }
}

spec fn Event.is_answered_by(
  self,
  response: Response,
  picks: [Pick],
  name: Str,
  span: Span,
) -> Bool {
  response.event == @label
    and (@then.is_planned_by(response.plan, picks, name, span) or every x: Rational {
      if span.has(x) { @probability_after(name, x) == zero() }
    })
}

// Where nothing moves with the figure, nothing changes.

proof fn still_tree_allows_all(tree: Tree, name: Str) {
  require not tree.moves_with(name)
  claim not tree.compounds(name) and every x: Rational { tree.allows_shift(name, x) }

  prove every x: Rational { tree.allows_shift(name, x) } by { still_tree_stays(tree, name, x) }

  if tree.node is :choice(choice) {
    prove every i in 0..choice.options.size { not choice.options[i].then.compounds(name) } by {
      still_tree_allows_all(choice.options[i].then, name)
    }
  }

  if tree.node is :chance(events) {
    prove every i in 0..events.size { not events[i].then.compounds(name) } by {
      still_tree_allows_all(events[i].then, name)
    }
  }
}

proof fn still_tree_keeps_its_worth(tree: Tree, name: Str) {
  require not tree.moves_with(name)
  claim every x: Rational {
    every changed: Tree {
      if tree.shifts_to(changed, name, x) {
        changed.expected_payoff.value() == tree.expected_payoff.value()
      }
    }
  } by {
    still_tree_folds_alike(tree, changed, name, x)
  }
}

proof fn still_tree_folds_alike(tree: Tree, changed: Tree, name: Str, x: Rational) {
  require not tree.moves_with(name), tree.shifts_to(changed, name, x)
  claim changed.expected_payoff.value() == tree.expected_payoff.value()
  claim if tree.node is :choice(before) and changed.node is :choice(after) {
    after.best == before.best
  }

  no_multiple_moves_nothing(x)
  if tree.node is :choice(before) and changed.node is :choice(after) {
    prove every i in 0..before.options.size {
      after.options[i].worth() == before.options[i].worth()
    } by {
      still_tree_folds_alike(before.options[i].then, after.options[i].then, name, x)
    }

    prove after.best == before.best
  }

  if tree.node is :chance(before) and changed.node is :chance(after) {
    prove every i in 0..before.size {
      after[i].probability.value() == before[i].probability.value()
        and after[i].worth() == before[i].worth()
    } by {
      still_tree_folds_alike(before[i].then, after[i].then, name, x)
    }

    same_events_have_the_same_mean(before, after)
  }
}

proof fn still_tree_keeps_its_plan(tree: Tree, plan: Plan, name: Str) {
  require tree.is_followed_by(plan)
  claim every x: Rational {
    every changed: Tree {
      if not tree.moves_with(name) and tree.shifts_to(changed, name, x) {
        changed.is_served_by(plan)
      }
    }
  } by {
    still_tree_is_served(tree, changed, plan, name, x)
  }
}

proof fn still_tree_is_served(tree: Tree, changed: Tree, plan: Plan, name: Str, x: Rational) {
  require not tree.moves_with(name), tree.shifts_to(changed, name, x), tree.is_followed_by(plan)
  claim changed.is_served_by(plan)

  no_multiple_moves_nothing(x)
  still_tree_folds_alike(tree, changed, name, x)
  if tree.node is :choice(before) and changed.node is :choice(after) and plan is :choose(_, rest) {
    still_tree_is_served(
      before.options[before.best].then,
      after.options[before.best].then,
      rest,
      name,
      x,
    )
  }

  if tree.node is :chance(before) and changed.node is :chance(after) and plan is :wait(responses) {
    prove every i in 0..before.size {
      if after[i].is_possible() { after[i].then.is_served_by(responses[i].plan) }
    } by {
      still_tree_is_served(before[i].then, after[i].then, responses[i].plan, name, x)
    }
  }
}

// Which shifts are allowed.

spec fn events_allow(events: [Event], count: Int, name: Str, x: Rational) -> Bool {
  every i in 0..min(count, events.size) { zero().at_most(events[i].probability_after(name, x)) }
}

spec fn branches_allow(branches: [SpecBranch], count: Int, name: Str, x: Rational) -> Bool {
  every i in 0..min(count, branches.size) { branches[i].then.allows_shift(name, x) }
}

proof fn branches_decide(tree: Tree, name: Str) {
  spec branches = tree.spec_branches()

  claim tree.compounds(name)
    == ((any i in 0..branches.size { branches[i].then.compounds(name) })
      or (tree.node is :chance(events) and any i in 0..events.size { events[i].compounds(name) }))
  claim every x: Rational {
    tree.allows_shift(name, x)
      == (branches_allow(branches, branches.size, name, x)
        and if tree.node is :chance(events) {
          events_allow(events, events.size, name, x)
        } else {
          true
        })
  }
}

// How the curves of a node's branches make its own.

// An event's share is a straight line, since its probability and its worth don't both move.
proof fn event_has_a_share(event: Event, name: Str) {
  require not event.compounds(name)
  claim every x: Rational {
    every changed: Event {
      if event.shifts_to(changed, name, x) { has_a_share(event, changed, name, x) }
    }
  } by {
    one_shift_has_a_share(event, changed, name, x)
  }
}

proof fn one_shift_has_a_share(event: Event, changed: Event, name: Str, x: Rational) {
  require not event.compounds(name), event.shifts_to(changed, name, x)
  claim has_a_share(event, changed, name, x)

  no_multiple_moves_nothing(x)
  rational.identities(event.probability_after(name, x).times(event.worth()))
  if event.probability_terms.multiple(name) != zero() {
    still_tree_folds_alike(event.then, changed.then, name, x)
    prove changed.worth() == event.worth()
  } else {
    rational.identities(event.worth())
    rational.identities(changed.worth())
  }
}

spec fn has_a_share(event: Event, changed: Event, name: Str, x: Rational) -> Bool {
  share = changed.probability.value().times(changed.worth())
  if event.probability_terms.multiple(name) != zero() or not event.is_possible() {
    share == event.probability_after(name, x).times(event.worth()).plus(zero())
      and (not changed.is_possible() or not event.then.moves_with(name))
  } else {
    share == changed.worth().times(event.probability.value())
  }
}

proof fn highest_traces_the_choice(
  tree: Tree,
  choice: Choice,
  curves: [Curve],
  highest: [Piece],
  name: Str,
) {
  require tree.node is :choice(own) and identical(own, choice),
    curves.size == choice.options.size,
    curve.is_whole(highest)
  require every i in 0..curves.size { choice.options[i].is_traced_by(curves[i], i, name) }
  require every x: Rational {
    curve.is_alike_at(highest, curves[curve.first_highest(curves, x)], x)
  }

  claim tree.is_traced_by(highest, name)

  prove every x: Rational {
    every changed: Tree {
      if tree.shifts_to(changed, name, x) { tree.is_traced_at(changed, highest, name, x) }
    }
  } by {
    if changed.node is :choice(after) {
      prove every i in 0..curves.size {
        choice.options[i].is_traced_at(after.options[i], curves[i], i, name, x)
      }

      curve.none_is_above_the_first_highest(curves, x)
      prove after.best == curve.first_highest(curves, x)
    }
  }
}

proof fn total_traces_the_chance(
  tree: Tree,
  events: [Event],
  curves: [Curve],
  total: [Piece],
  name: Str,
) {
  require tree.node is :chance(own) and identical(own, events),
    curves.size == events.size,
    curve.is_whole(total)
  require every i in 0..curves.size { events[i].is_traced_by(curves[i], i, name) }
  require every x: Rational { curve.is_total_at(total, curves, x) }
  claim tree.is_traced_by(total, name)

  prove every x: Rational {
    every changed: Tree {
      if tree.shifts_to(changed, name, x) { tree.is_traced_at(changed, total, name, x) }
    }
  } by {
    if changed.node is :chance(after) {
      prove every i in 0..curves.size { events[i].is_traced_at(after[i], curves[i], i, name, x) }
      shares_make_the_mean(after, curves, x)
      prove curve.is_total_at(total, curves, x)
      prove every each in curves { curve.picks_at(each, x).size == 1 }
      prove events.size > 0
    }
  }
}

proof fn shares_make_the_mean(events: [Event], curves: [Curve], x: Rational) {
  require curves.size == events.size
  require every i in 0..events.size {
    curve.worth_at(curves[i], x) == events[i].probability.value().times(events[i].worth())
  }

  decreases events.size
  claim curve.total_worth(curves, x) == mean_worth(events)

  if events.is_empty() { return }
  shares_make_the_mean(events[..events.size - 1], curves[..curves.size - 1], x)
}

// How the pieces become ranges.

proof fn ends_are_shifted(cut: Cut, present: Rational, value: Rational) {
  spec x = value.minus(present)

  claim if cut is :just_below(shift) | :just_above(shift) {
    present.plus(shift.value()).at_most(value) == shift.value().at_most(x)
      and value.at_most(present.plus(shift.value())) == x.at_most(shift.value())
      and (present.plus(shift.value()) == value) == (shift.value() == x)
  }

  (:just_below(shift) | :just_above(shift)) = cut else return
  rational.commutes(present, shift.value())
  rational.term_moves(value, present, shift.value())
  rational.subtraction_undoes_addition(value, present)
}

spec fn Tree.is_range_of(
  self,
  range: Range,
  piece: Piece,
  name: Str,
  span: Span,
  value: Rational,
  x: Rational,
) -> Bool {
  range.holds(value) == span.has(x)
    and range.expects(value, piece.worth.value_at(x))
    and @is_planned_by(range.plan, piece.picks.listed(), name, span)
}

// What stays the same while the pieces are turned into ranges.
spec data Sweep { tree: Tree, name: Text, present: Rational, allowed: Span, pieces: [Piece] }

// The ranges cover the allowed shifts before `from`, which is where the first `count` pieces end.
spec fn Sweep.has_reached(self, count: Int, from: Cut, ranges: [Range], value: Rational) -> Bool {
  x = value.minus(@present)
  0 <= count <= @pieces.size
    and (any range in ranges { range.holds(value) }) == (@allowed.has(x) and not from.is_below(x))
    and from.is_below(x)
      == (@allowed.from.is_below(x)
        and (count == 0 or @pieces[count - 1].until.is_below(x) or @allowed.until.is_below(x)))
    and is_in_one_at_most(ranges, value)
    and every range in ranges {
      if range.holds(value) { @tree.is_told_by(range, @name, value, x) }
    }
}

proof fn one_more_piece(
  sweep: Sweep,
  at: Int,
  span: Span,
  from: Cut,
  before: [Range],
  ranges: [Range],
  value: Rational,
) {
  spec x = value.minus(sweep.present)
  spec piece = sweep.pieces[at]

  require 0 <= at < sweep.pieces.size, sweep.tree.is_traced_by(sweep.pieces, sweep.name)
  require sweep.has_reached(at, span.from, before, value)
  require span.until.is_below(x) == (piece.until.is_below(x) or sweep.allowed.until.is_below(x))
  require from.is_below(x) == (span.from.is_below(x) and span.until.is_below(x))
  require if ranges.size == before.size {
    not span.has(x)
  } else {
    ranges.size == before.size + 1
      and sweep.tree.is_range_of(ranges[before.size], piece, sweep.name, span, value, x)
  }

  require every i in 0..before.size { identical(ranges[i], before[i]) }

  claim sweep.has_reached(at + 1, from, ranges, value)

  prove curve.is_ordered_at(sweep.pieces, x)
  if span.has(x) {
    prove curve.place_of(sweep.pieces, x) == at
    prove sweep.tree.is_told_by(ranges[before.size], sweep.name, value, x)
  }
}

proof fn best_plan_is_part_of_any_that_serves(tree: Tree, plan: Plan, other: Plan) {
  require tree.is_followed_by(plan), tree.is_served_by(other)
  claim plan.is_part_of(other)

  if tree.node is :choice(choice) and plan is :choose(_, rest) and other is :choose(_, other_rest) {
    best_plan_is_part_of_any_that_serves(choice.options[choice.best].then, rest, other_rest)
  }

  if tree.node is :chance(events) and plan is :wait(responses) and other is :wait(others) {
    prove every i in 0..events.size { responses[i].plan.is_part_of(others[i].plan) } by {
      if events[i].is_possible() {
        best_plan_is_part_of_any_that_serves(events[i].then, responses[i].plan, others[i].plan)
      }
    }
  }
}
