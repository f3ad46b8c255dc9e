// The values of one figure over which each plan wins, with the other figures held still.
//
// This folds the tree again, with a curve in place of each number. A plan's worth is a straight
// line, so long as the figure is never multiplied by itself, and so each boundary is a fraction.

part of decisions

// The plan wins from `low` to `high`. Either is none if the range has no end on that side.
pub data Range { plan: Plan, low: End?, high: End? }

// The expected payoff is the plan's at that value, whether or not the value is included.
pub data End { value: Fraction, is_included: Bool, expected_payoff: Fraction }

// Returns true if the value lies in the range.
pub fn Range.has(self, value: Fraction) -> Bool {
  claim result == @holds(value.value())

  if @low is some(low) and not low.admits(value.compare(low.value)) { return false }
  if @high is some(high) { high.admits(high.value.compare(value)) } else { true }
}

// `inward` is positive for a value on the range's side of the end, and 0 for the end's own.
fn End.admits(self, inward: Int) -> Bool { inward > 0 or (inward == 0 and @is_included) }

// Prints the values and what's expected at their ends, with the plan indented below them.
pub Range is Shown {
  fn text(self) -> Text { "{@heading()}:\n{@plan.indented(1)}" }
}

fn Range.heading(self) -> Text {
  match (@low, @high) {
    (none, none) => "at any value"
    (some(low), none) => "{low.as_low()}, expecting {low.expectation()}"
    (none, some(high)) => "{high.as_high()}, expecting {high.expectation()}"
    (some(low), some(high)) if low.value == high.value =>
      "exactly {low.value}, expecting {low.expected_payoff}"
    (some(low), some(high)) =>
      "{low.as_low()} and {high.as_high()}, expecting {low.expectation()} and {high.expectation()}"
  }
}

fn End.as_low(self) -> Text {
  if @is_included { "at least {@value}" } else { "above {@value}" }
}

fn End.as_high(self) -> Text {
  if @is_included { "at most {@value}" } else { "below {@value}" }
}

fn End.expectation(self) -> Text { "{@expected_payoff} at {@value}" }

// The figure is in an event's probability, and again in that event's payoff or somewhere after it.
pub data CompoundedFigure { name: Text, event: Text }

pub CompoundedFigure is Shown {
  fn text(self) -> Text {
    "the figure \"{@name}\" is both in the probability of \"{@event}\" and in what that event "
      + "leads to, so its boundaries needn't be fractions"
  }
}

// Returns the ranges from lowest to highest. Each value that `with_figure` accepts is in just one
// of them, and neighbors have different plans.
pub fn Tree.ranges(self, name: Str) -> List<Range> fails NoSuchFigure | CompoundedFigure {
  claim if @figure_values.value_of(name) is none {
    fails NoSuchFigure
  } else if @compounds(name) {
    fails CompoundedFigure
  } else {
    succeeds
  }

  claim if succeeds and @figure_values.value_of(name) is some(now) {
    every value: Rational { @is_ranged_at(result, name, value, value.minus(now)) }
  }

  present = @figure_values.get(name) else fail NoSuchFigure { name }
  var allowed = Span {}
  @narrow(name, edit allowed)

  pieces = @curve(name)
  var ranges = List<Range>(), from = copy allowed.from
  spec sweep = Sweep { tree: self, name, present: present.value(), allowed, pieces }
  for at, piece in pieces {
    // The ranges so far are right, and cover the allowed values that come before `from`.
    invariant every value: Rational { sweep.has_reached(at, from, ranges, value) }

    span = Span { from: copy from, until: curve.earlier(piece.until, allowed.until) }
    spec before = ranges
    if span.from.precedes(span.until) {
      ranges.push(@range_of(piece, name, present, span))
      from = copy span.until
    }

    prove every value: Rational { sweep.has_reached(at + 1, from, ranges, value) } by {
      one_more_piece(sweep, at, span, from, before, ranges, value)
    }
  }

  ranges
}

// Each value that the figure can be set to is in exactly one range. Setting it gives that range's
// plan, and if it's one of the range's ends, that end's expected payoff.
pub proof fn each_value_has_its_range(tree: Tree, name: Text, value: Fraction) {
  claim if tree.ranges(name) returns ranges {
    if tree.with_figure(name, value) returns changed {
      (any range in ranges { range.holds(value.value()) })
        and is_in_one_at_most(ranges, value.value())
        and every range in ranges {
          if range.holds(value.value()) {
            changed.best_plan().is_part_of(range.plan)
              and range.expects(value.value(), changed.expected_payoff.value())
          }
        }
    }
  }

  if tree.ranges(name) returns ranges and tree.with_figure(name, value) returns changed {
    prove every range in ranges {
      if range.holds(value.value()) { changed.best_plan().is_part_of(range.plan) }
    } by {
      best_plan_is_part_of_any_that_serves(changed, changed.best_plan(), range.plan)
    }
  }
}

// Returns the range for a span that lies within one piece.
fn Tree.range_of(self, piece: Piece, name: Str, present: Fraction, span: Span) -> Range {
  proved require span.from is not :above_all, span.until is not :below_all
  claim every value: Rational {
    @is_range_of(result, piece, name, span, value, value.minus(present.value()))
  } by {
    ends_are_shifted(span.from, present.value(), value)
    ends_are_shifted(span.until, present.value(), value)
  }

  Range {
    plan: @picked_plan(piece.picks, name, span),
    low: end_at(span.from, span.from is :just_below(_), present, piece.worth),
    high: end_at(span.until, span.until is :just_above(_), present, piece.worth),
  }
}

fn end_at(cut: Cut, is_included: Bool, present: Fraction, worth: Line) -> End? {
  (:just_below(shift) | :just_above(shift)) = cut else return none
  End { value: present.add(shift), is_included, expected_payoff: worth.at(shift) }
}

// Takes out the shifts that would make a probability negative.
fn Tree.narrow(self, name: Str, edit allowed: Span) fails CompoundedFigure {
  spec before = old allowed

  claim terminates
  claim fails == @compounds(name)
  claim if succeeds {
    every x: Rational { allowed.has(x) == (before.has(x) and @allows_shift(name, x)) }
  }

  proof absent_figure_moves_nothing(self, name)
  proof if not @moves_with(name) { still_tree_allows_all(self, name) }
  proof branches_decide(self, name)
  if not @figure_values.has(name) { return }
  if @node is :chance(events) {
    for at, event in events {
      invariant every i in 0..at { not events[i].compounds(name) }
      invariant every x: Rational {
        allowed.has(x) == (before.has(x) and events_allow(events, at, name, x))
      }

      event.narrow(name, edit allowed)
    }
  }

  spec here = allowed

  for at, branch in @branches() {
    invariant every i in 0..at { not @spec_branches()[i].then.compounds(name) }
    invariant every x: Rational {
      allowed.has(x) == (here.has(x) and branches_allow(@spec_branches(), at, name, x))
    }

    // allow(deep-input): This goes only as deep as the tree, like the other walks.
    branch.then.narrow(name, edit allowed)
  }
}

fn Event.narrow(self, name: Str, edit allowed: Span) fails CompoundedFigure {
  proved require zero().at_most(@probability.value())
  claim fails == @compounds(name)
  claim if succeeds {
    every x: Rational {
      allowed.has(x) == ((old allowed).has(x) and zero().at_most(@probability_after(name, x)))
    }
  }

  prove every x: Rational {
    @probability.value().plus(zero().times(x)) == @probability.value()
  } by {
    no_multiple_moves_nothing(x)
  }

  if not @probability_terms.follows(name) { return }
  if @payoff_terms.follows(name) or @then.follows(name) {
    fail CompoundedFigure { name, event: @label }
  }

  allowed.keep_where_not_negative(@probability_line(name))
}

fn Event.probability_line(self, name: Str) -> Line { @probability_terms.line(@probability, name) }

// The tree's worth at each shift. A new piece starts only where the best plan changes.
fn Tree.curve(self, name: Str) -> Curve {
  proved require not @compounds(name)
  claim @is_traced_by(result, name)

  proof branches_decide(self, name)

  var later = List<Curve>()
  if @figure_values.has(name) {
    for at, branch in @branches() {
      invariant later.size == at

      // Each curve so far has its subtree's worth and picks at every shift.
      invariant every i in 0..at { @spec_branches()[i].then.is_traced_by(later[i], name) }

      // allow(may-not-terminate): Each call is on a subtree of this one.
      later.push(branch.then.curve(name))
    }
  }

  @fold_curves(name, later)
}

// `later` has the curve of the tree that each branch leads to. This is kept out of the recursion,
// whose frames have to be small for a deep tree to fit on the stack.
fn Tree.fold_curves(self, name: Str, later: [Curve]) -> Curve {
  proved require not @compounds(name)
  proved require @figure_values.value_of(name) is none
    or (later.size == @spec_branches().size
      and every i in 0..later.size { @spec_branches()[i].then.is_traced_by(later[i], name) })
  claim @is_traced_by(result, name)

  proof absent_figure_moves_nothing(self, name)
  proof if not @moves_with(name) { still_tree_keeps_its_worth(self, name) }
  if not @figure_values.has(name) { return curve.flat(@expected_payoff) }
  var curves = List<Curve>()
  match @node {
    :end => panic("a leaf has no figures")
    :choice(choice) => {
      for at, option in choice.options {
        // Each curve so far has its option's worth at every shift.
        invariant every i in 0..at {
          curve.is_whole(curves[i]) and choice.options[i].is_traced_by(curves[i], i, name)
        }

        prove option.then.is_traced_by(later[at], name) by {
          prove identical(@spec_branches()[at].then, option.then)
        }

        curves.push(option.curve(at, name, later[at]))
      }

      highest = curve.highest(curves)
      proof highest_traces_the_choice(self, choice, curves, highest, name)
      highest
    }
    :chance(events) => {
      for at, event in events {
        invariant curves.size == at

        // Each curve so far has its event's share of the worth at every shift.
        invariant every i in 0..at {
          curve.is_whole(curves[i]) and events[i].is_traced_by(curves[i], i, name)
        }

        prove event.then.is_traced_by(later[at], name) by {
          prove identical(@spec_branches()[at].then, event.then)
        }

        curves.push(event.curve(at, name, later[at]))
      }

      total = curve.total(curves)
      proof total_traces_the_chance(self, events, curves, total, name)
      total
    }
  }
}

// What an option is worth at each shift.
fn Option.curve(self, at: Size, name: Str, then: Curve) -> Curve {
  proved require @then.is_traced_by(then, name)
  claim curve.is_whole(result) and @is_traced_by(result, at, name)

  curve.through_branch(then, at, @payoff_terms.line(@payoff, name))
}

// What an event adds to its node's worth at each shift.
fn Event.curve(self, at: Size, name: Str, then: Curve) -> Curve {
  proved require @then.is_traced_by(then, name), not @compounds(name)
  claim curve.is_whole(result) and @is_traced_by(result, at, name) by {
    event_has_a_share(self, name)
  }

  // Either nothing after the event moves, or it never happens, so no choice after it starts a
  // piece.
  if @probability_terms.follows(name) or @probability.is_zero() {
    share = @probability_line(name).mul(@expected_payoff())
    return curve.through_branch(curve.flat(Fraction.whole(0)), at, share)
  }

  payoff = @payoff_terms.line(@payoff, name)
  curve.weighted(curve.through_branch(then, at, payoff), @probability)
}

// Builds the plan of a range. Where there are no picks, it's the same as at present.
fn Tree.picked_plan(self, picks: Picks, name: Str, span: Span) -> Plan {
  claim @is_planned_by(result, picks.listed(), name, span)

  listed = picks.list()
  if listed.is_empty() {
    plan = @follow_best()
    proof still_tree_keeps_its_plan(self, plan, name)
    return plan
  }

  match @node {
    :end => panic("a leaf has nothing to pick")
    :choice(choice) => {
      [pick] = listed else panic("a plan takes one option")
      option = choice.options[pick.at]
      :choose(option.label, option.then.picked_plan(pick.then, name, span))
    }
    :chance(events) => {
      var responses = List<Response>()
      for done, pick in listed {
        invariant responses.size == done
        invariant every i in 0..done {
          listed[i].at < events.size
            and events[listed[i].at].is_answered_by(
              responses[i],
              listed[i].then.listed(),
              name,
              span,
            )
        }

        event = events[pick.at]
        plan = if event.probability_line(name).is_zero_throughout(span) {
          Plan.impossible
        } else {
          event.then.picked_plan(pick.then, name, span)
        }

        responses.push(Response { event: event.label, plan })
      }

      :wait(responses)
    }
  }
}

// The claims above are written in terms of these definitions, which are never compiled.

spec fn Range.holds(self, value: Rational) -> Bool {
  (@low is none or (@low is some(low) and value.passes(low.value.value(), low.is_included)))
    and (@high is none
      or (@high is some(high) and high.value.value().passes(value, high.is_included)))
}

// Any end that's at this value has this expected payoff.
spec fn Range.expects(self, value: Rational, payoff: Rational) -> Bool {
  end_expects(@low, value, payoff) and end_expects(@high, value, payoff)
}

spec fn end_expects(end: End?, value: Rational, payoff: Rational) -> Bool {
  some(found) = end else return true
  found.value.value() != value or found.expected_payoff.value() == payoff
}

spec fn is_in_one_at_most(ranges: [Range], value: Rational) -> Bool {
  every j in 0..ranges.size {
    every i in 0..j { not (ranges[i].holds(value) and ranges[j].holds(value)) }
  }
}

// The ranges are right about one value, which is `shift` above the figure's present one.
spec fn Tree.is_ranged_at(
  self,
  ranges: [Range],
  name: Str,
  value: Rational,
  shift: Rational,
) -> Bool {
  (any range in ranges { range.holds(value) }) == @allows_shift(name, shift)
    and is_in_one_at_most(ranges, value)
    and every range in ranges {
      if range.holds(value) { @is_told_by(range, name, value, shift) }
    }
}

spec fn Tree.is_told_by(self, range: Range, name: Str, value: Rational, shift: Rational) -> Bool {
  every changed: Tree {
    if @shifts_to(changed, name, shift) {
      changed.is_served_by(range.plan) and range.expects(value, changed.expected_payoff.value())
    }
  }
}

// The plan takes the first of the best options at each choice that it can reach. It may also have
// responses to events that can't happen.
spec fn Tree.is_served_by(self, plan: Plan) -> Bool {
  match @node {
    :end => plan is :done
    :choice(choice) => plan is :choose(label, rest)
      and label == choice.options[choice.best].label
      and choice.options[choice.best].then.is_served_by(rest)
    :chance(events) => plan is :wait(responses)
      and responses.size == events.size
      and every i in 0..events.size {
        responses[i].event == events[i].label
          and (not events[i].is_possible() or events[i].then.is_served_by(responses[i].plan))
      }
  }
}

// The plans are the same, apart from events that this one calls impossible.
spec fn Plan.is_part_of(self, whole: Plan) -> Bool {
  match self {
    :impossible => true
    :done => whole is :done
    :choose(label, rest) =>
      whole is :choose(other, other_rest) and other == label and rest.is_part_of(other_rest)
    :wait(responses) => whole is :wait(others)
      and others.size == responses.size
      and every i in 0..responses.size {
        others[i].event == responses[i].event and responses[i].plan.is_part_of(others[i].plan)
      }
  }
}

// Somewhere the figure is in an event's probability, and again in its payoff or after it.
spec fn Tree.compounds(self, name: Str) -> Bool {
  match @node {
    :end => false
    :choice(choice) => any i in 0..choice.options.size { choice.options[i].then.compounds(name) }
    :chance(events) => any i in 0..events.size {
      events[i].compounds(name) or events[i].then.compounds(name)
    }
  }
}

spec fn Event.compounds(self, name: Str) -> Bool {
  @probability_terms.multiple(name) != zero()
    and (@payoff_terms.multiple(name) != zero() or @then.moves_with(name))
}
