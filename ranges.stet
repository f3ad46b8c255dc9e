// The values of one figure over which each plan wins, with the other figures held still.
//
// This folds the tree again, with a curve in place of each number. A plan's worth is a straight
// line, so long as the figure is never multiplied by itself, and so each boundary is a fraction.

part of decisions

// The plan wins from `low` to `high`. Either is none if the range has no end on that side.
pub data Range { plan: Plan, low: End?, high: End? }

// The expected payoff is the plan's at that value, whether or not the value is included.
pub data End { value: Fraction, is_included: Bool, expected_payoff: Fraction }

// Returns true if the value lies in the range.
pub fn Range.has(self, value: Fraction) -> Bool {
  if @low is some(low) and not low.admits(value.compare(low.value)) { return false }
  if @high is some(high) { high.admits(high.value.compare(value)) } else { true }
}

// `inward` is positive for a value on the range's side of the end, and 0 for the end's own.
fn End.admits(self, inward: Int) -> Bool { inward > 0 or (inward == 0 and @is_included) }

// Prints the values and what's expected at their ends, with the plan indented below them.
pub Range is Shown {
  fn text(self) -> Text { "{@heading()}:\n{@plan.indented(1)}" }
}

fn Range.heading(self) -> Text {
  match (@low, @high) {
    (none, none) => "at any value"
    (some(low), none) => "{low.as_low()}, expecting {low.expectation()}"
    (none, some(high)) => "{high.as_high()}, expecting {high.expectation()}"
    (some(low), some(high)) if low.value == high.value =>
      "exactly {low.value}, expecting {low.expected_payoff}"
    (some(low), some(high)) =>
      "{low.as_low()} and {high.as_high()}, expecting {low.expectation()} and {high.expectation()}"
  }
}

fn End.as_low(self) -> Text {
  if @is_included { "at least {@value}" } else { "above {@value}" }
}

fn End.as_high(self) -> Text {
  if @is_included { "at most {@value}" } else { "below {@value}" }
}

fn End.expectation(self) -> Text { "{@expected_payoff} at {@value}" }

// The figure is in an event's probability, and again in that event's payoff or somewhere after it.
pub data CompoundedFigure { name: Text, event: Text }

pub CompoundedFigure is Shown {
  fn text(self) -> Text {
    "the figure \"{@name}\" is both in the probability of \"{@event}\" and in what that event "
      + "leads to, so its boundaries needn't be fractions"
  }
}

// Returns the ranges from lowest to highest. Each value that `with_figure` accepts is in just one
// of them, and neighbors have different plans.
pub fn Tree.ranges(self, name: Str) -> List<Range> fails NoSuchFigure | CompoundedFigure {
  present = @figure_values.get(name) else fail NoSuchFigure { name }
  var allowed = Span {}
  @narrow(name, edit allowed)

  var ranges = List<Range>(), from = allowed.from
  for piece in @curve(name) {
    span = Span { from: copy from, until: curve.earlier(piece.until, allowed.until) }
    if not span.from.precedes(span.until) { continue }
    ranges.push(Range {
      plan: @picked_plan(piece.picks, name, span),
      low: end_at(span.from, span.from is :just_below(_), present, piece.worth),
      high: end_at(span.until, span.until is :just_above(_), present, piece.worth),
    })

    from = span.until
  }

  ranges
}

fn end_at(cut: Cut, is_included: Bool, present: Fraction, worth: curve.Line) -> End? {
  (:just_below(shift) | :just_above(shift)) = cut else return none
  End { value: present.add(shift), is_included, expected_payoff: worth.at(shift) }
}

// Takes out the shifts that would make a probability negative.
fn Tree.narrow(self, name: Str, edit allowed: Span) fails CompoundedFigure {
  claim terminates

  if not @figure_values.has(name) { return }
  if @node is :chance(events) {
    for event in events { event.narrow(name, edit allowed) }
  }

  // allow(deep-input): This goes only as deep as the tree, like the other walks.
  for branch in @branches() { branch.then.narrow(name, edit allowed) }
}

fn Event.narrow(self, name: Str, edit allowed: Span) fails CompoundedFigure {
  if not @probability_terms.follows(name) { return }
  if @payoff_terms.follows(name) or @then.follows(name) {
    fail CompoundedFigure { name, event: @label }
  }

  allowed.narrow_to(@probability_line(name).where_not_negative())
}

// Whether any number in the tree moves with the figure. It's not enough that the tree has it, since
// its multiples may all be 0.
fn Tree.follows(self, name: Str) -> Bool {
  @figure_values.has(name) and match @node {
    :end => false
    :choice(choice) =>
      choice.options.any(each => each.payoff_terms.follows(name) or each.then.follows(name))
    :chance(events) => events.any(
      each => each.probability_terms.follows(name)
        or each.payoff_terms.follows(name)
        or each.then.follows(name)
    )
  }
}

fn Terms.follows(self, name: Str) -> Bool {
  @multiples.get(name) is some(multiple) and not multiple.is_zero()
}

fn Terms.line(self, present: Fraction, name: Str) -> curve.Line {
  curve.Line { present, slope: multiple_in(@multiples, name) }
}

fn Event.probability_line(self, name: Str) -> curve.Line {
  @probability_terms.line(@probability, name)
}

// The tree's worth at each shift. A new piece starts only where the best plan changes.
fn Tree.curve(self, name: Str) -> Curve {
  claim terminates

  var later = List<Curve>()
  if @figure_values.has(name) {
    // allow(deep-input): This goes only as deep as the tree, like the other walks.
    for branch in @branches() { later.push(branch.then.curve(name)) }
  }

  @fold_curves(name, later)
}

// `later` has the curve of the tree that each branch leads to. This is kept out of the recursion,
// whose frames have to be small for a deep tree to fit on the stack.
fn Tree.fold_curves(self, name: Str, later: [Curve]) -> Curve {
  if not @figure_values.has(name) { return curve.flat(@expected_payoff) }
  var curves = List<Curve>()
  match @node {
    :end => panic("a leaf has no figures")
    :choice(choice) => {
      for at, option in choice.options {
        payoff = option.payoff_terms.line(option.payoff, name)
        curves.push(curve.through_branch(later[at], at, payoff))
      }

      curve.highest(curves)
    }
    :chance(events) => {
      for at, event in events { curves.push(event.curve(at, name, later[at])) }
      curve.total(curves)
    }
  }
}

fn Event.curve(self, at: Size, name: Str, then: Curve) -> Curve {
  // Either nothing after the event moves, or it never happens, so no choice after it starts a
  // piece.
  if @probability_terms.follows(name) or @probability.is_zero() {
    share = @probability_line(name).mul(@expected_payoff())
    return curve.through_branch(curve.flat(Fraction.whole(0)), at, share)
  }

  payoff = @payoff_terms.line(@payoff, name)
  curve.weighted(curve.through_branch(then, at, payoff), @probability)
}

// Builds the plan of a range. Where there are no picks, it's the same as at present.
fn Tree.picked_plan(self, picks: Picks, name: Str, span: Span) -> Plan {
  match (@node, picks) {
    (_, :empty) | (:end, _) => @follow_best()
    (:choice(choice), _) => {
      [pick] = picks.list() else panic("a plan takes one option")
      option = choice.options[pick.at]
      :choose(option.label, option.then.picked_plan(pick.then, name, span))
    }
    (:chance(events), _) => {
      var responses = List<Response>()
      for pick in picks.list() {
        event = events[pick.at]
        plan = if event.probability_line(name).is_zero_throughout(span) {
          Plan.impossible
        } else {
          event.then.picked_plan(pick.then, name, span)
        }

        responses.push(Response { event: event.label, plan })
      }

      :wait(responses)
    }
  }
}
