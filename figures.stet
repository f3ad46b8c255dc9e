// The figures of a whole tree: which it has, which it moves with, and how one is set.

part of decisions

pub data Figure { name: Text, value: Fraction }
pub data NoSuchFigure { name: Text }

pub NoSuchFigure is Shown {
  fn text(self) -> Text { "the tree has no figure named \"{@name}\"" }
}

// Returns the tree's figures with their present values, in order of name.
pub fn Tree.figures(self) -> List<Figure> {
  claim every figure in result { @figure_values.value_of(figure.name) == figure.value.value() }
  claim every name: Text {
    if @figure_values.value_of(name) is not none {
      any figure in result { figure.name == name }
    }
  }

  claim every i in 1..result.size { result[i - 1].name < result[i].name }

  entries = @figure_values.entries().sorted_by(entry => entry.name)
  entries.map(entry => Figure { name: entry.name, value: entry.number })
}

// Returns the tree with one figure at a new value, wherever it appears. If that would make a
// probability negative, this fails with the `Refusal` that names the event.
pub fn Tree.with_figure(take self, name: Str, value: Fraction) -> Tree
    fails NoSuchFigure | Refusal {
  spec tree = old self

  claim if tree.figure_values.value_of(name) is some(now) {
    shift = value.value().minus(now)
    if tree.allows_shift(name, shift) {
      succeeds
        and tree.shifts_to(result, name, shift)
        and is_set(tree.figure_values, result.figure_values, name, value.value())
    } else {
      fails Refusal.negative_probability(_)
    }
  } else {
    fails NoSuchFigure
  }

  present = @figure_values.get(name) else fail NoSuchFigure { name }
  move = Move { name, value, shift: value.sub(present) }
  @moved(move)
}

// A figure goes to `value`, which is `shift` above where it was.
type Move { name: Text, value: Fraction, shift: Fraction }

// Only the nodes that have the figure somewhere below them are folded again.
fn Tree.moved(take self, move: Move) -> Tree fails Refusal {
  spec tree = old self
  spec shift = move.shift.value()

  claim terminates
  claim if tree.allows_shift(move.name, shift) { succeeds } else { fails :negative_probability(_) }
  claim if succeeds { move.turns(tree, result) }

  proof absent_figure_moves_nothing(tree, move.name)
  proof if not tree.moves_with(move.name) { still_tree_stays(tree, move.name, shift) }
  if not @figure_values.has(move.name) { return self }
  match take @node {
    :end => panic("a leaf has no figures")
    :choice(choice) => {
      spec before = choice.options
      var options = take choice.options
      for at, edit option in options {
        // The options so far have moved, and nothing after them has been refused.
        invariant every i in 0..at {
          move.turns_option(before[i], options[i])
            and before[i].then.allows_shift(move.name, shift)
            and not options[i].spec_is_overwritten()
        }

        move.apply(edit option.payoff, edit option.payoff_terms)

        // allow(deep-input): This goes only as deep as the tree, like the other walks.
        option.then = replace(edit option.then, Tree.end()).moved(move)
      }

      proof moved_options_are_valid(move, tree.figure_values, before, options)
      Tree.choice(options)
    }
    :chance(listed) => {
      spec before = listed
      var events = listed
      for at, edit event in events {
        invariant every i in 0..at {
          move.turns_event(before[i], events[i])
            and before[i].then.allows_shift(move.name, shift)
            and not events[i].spec_is_overwritten()
        }

        move.apply(edit event.probability, edit event.probability_terms)
        move.apply(edit event.payoff, edit event.payoff_terms)
        event.then = replace(edit event.then, Tree.end()).moved(move)
      }

      proof moved_events_are_valid(move, tree.figure_values, before, events)
      Tree.chance(events)
    }
  }
}

fn Move.apply(self, edit present: Fraction, edit terms: Terms) {
  claim present.value() == (old terms).shifted((old present).value(), @name, @shift.value())
  claim @turns_terms(old terms, terms)
  claim if not (old terms).spec_is_overwritten(old present) {
    not terms.spec_is_overwritten(present)
  }

  proof rational.identities(@shift.value())
  proof rational.identities(present.value())

  multiple = terms.multiples.get(@name) else return
  change = multiple.mul(@shift)
  present = present.add(change)

  // The recorded value has to change inside its box. An optimized build inlines this function in
  // `Tree.moved`, where making a new box can double each frame, so that 100,000 levels don't fit on
  // the stack. test/optimized_size.sh checks that they do.
  if edit terms.recorded is some(recorded) { recorded.value = recorded.value.add(change) }
  terms.figures.put(@name, @value)
}

// Whether any number in the tree moves with the figure. It's not enough that the tree has it, since
// its multiples may all be 0.
fn Tree.follows(self, name: Str) -> Bool {
  claim result == @moves_with(name)

  proof absent_figure_moves_nothing(self, name)

  if not @figure_values.has(name) { return false }
  match @node {
    :end => {}
    :choice(choice) => for at, option in choice.options {
      // These invariants spare the prover a long search, which a caller's release would repeat.
      invariant every i in 0..at {
        choice.options[i].payoff_terms.multiple(name) == zero()
          and not choice.options[i].then.moves_with(name)
      }

      if option.payoff_terms.follows(name) or option.then.follows(name) { return true }
    }
    :chance(events) => for at, event in events {
      // Likewise, nothing moves in the events so far.
      invariant every i in 0..at {
        events[i].probability_terms.multiple(name) == zero()
          and events[i].payoff_terms.multiple(name) == zero()
          and not events[i].then.moves_with(name)
      }

      if event.probability_terms.follows(name) { return true }
      if event.payoff_terms.follows(name) or event.then.follows(name) { return true }
    }
  }

  false
}

fn figures_of_options(options: [Option]) -> NameMap fails Refusal {
  claim succeeds == options_agree(options)
  claim if succeeds { lists_options(result, options) }

  var found = NameMap.empty()
  for at, option in options {
    invariant lists_options(found, options[..at])

    join_figures_into(edit found, option.payoff_terms.figures)
    join_figures_into(edit found, option.then.figure_values)
  }

  found
}

fn figures_of_events(events: [Event]) -> NameMap fails Refusal {
  claim succeeds == events_agree(events)
  claim if succeeds { lists_events(result, events) }

  var found = NameMap.empty()
  for at, event in events {
    invariant lists_events(found, events[..at])

    join_figures_into(edit found, event.probability_terms.figures)
    join_figures_into(edit found, event.payoff_terms.figures)
    join_figures_into(edit found, event.then.figure_values)
  }

  found
}

// If a figure's multiples didn't total zero, setting it would change the total probability.
fn refuse_unbalanced(events: [Event]) fails Refusal {
  claim succeeds == is_balanced(events)

  var totals = NameMap.empty()
  for at, event in events {
    invariant every name: Text {
      multiple_of(totals, name) == total_multiple(events[..at], name)
    }

    prove every name: Text {
      multiple_of(totals, name).plus(zero()) == multiple_of(totals, name)
    } by {
      rational.identities(multiple_of(totals, name))
    }

    multiples = event.probability_terms.multiples
    if not multiples.is_empty() { totals = add_multiples(totals, multiples) }
  }

  for entry in totals.entries() {
    if not entry.number.is_zero() { fail :unbalanced_figure(entry.name) }
  }
}

// The claims above are written in terms of these definitions, which are never compiled.

// Some number in the tree has a multiple of the figure that isn't 0.
spec fn Tree.moves_with(self, name: Str) -> Bool {
  match @node {
    :end => false
    :choice(choice) => any i in 0..choice.options.size {
      choice.options[i].payoff_terms.multiple(name) != zero()
        or choice.options[i].then.moves_with(name)
    }
    :chance(events) => any i in 0..events.size {
      events[i].probability_terms.multiple(name) != zero()
        or events[i].payoff_terms.multiple(name) != zero()
        or events[i].then.moves_with(name)
    }
  }
}

// The shift makes no probability negative, anywhere in the tree.
spec fn Tree.allows_shift(self, name: Str, shift: Rational) -> Bool {
  match @node {
    :end => true
    :choice(choice) => every i in 0..choice.options.size {
      choice.options[i].then.allows_shift(name, shift)
    }
    :chance(events) => every i in 0..events.size {
      zero().at_most(events[i].probability_after(name, shift))
        and events[i].then.allows_shift(name, shift)
    }
  }
}

spec fn Event.probability_after(self, name: Str, shift: Rational) -> Rational {
  @probability_terms.shifted(@probability.value(), name, shift)
}

// In the changed tree, each number has moved by its multiple of the shift. The labels, their order
// and the multiples of every figure are as they were.
spec fn Tree.shifts_to(self, changed: Tree, name: Str, shift: Rational) -> Bool {
  match (@node, changed.node) {
    (:end, :end) => true
    (:choice(before), :choice(after)) => after.options.size == before.options.size
      and every i in 0..before.options.size {
        before.options[i].shifts_to(after.options[i], name, shift)
      }
    (:chance(before), :chance(after)) => after.size == before.size
      and every i in 0..before.size { before[i].shifts_to(after[i], name, shift) }
    else => false
  }
}

spec fn Option.shifts_to(self, changed: Option, name: Str, shift: Rational) -> Bool {
  changed.label == @label
    and changed.payoff.value() == @payoff_terms.shifted(@payoff.value(), name, shift)
    and identical(changed.payoff_terms.multiples, @payoff_terms.multiples)
    and @then.shifts_to(changed.then, name, shift)
}

spec fn Event.shifts_to(self, changed: Event, name: Str, shift: Rational) -> Bool {
  changed.label == @label
    and changed.probability.value() == @probability_after(name, shift)
    and changed.payoff.value() == @payoff_terms.shifted(@payoff.value(), name, shift)
    and identical(changed.probability_terms.multiples, @probability_terms.multiples)
    and identical(changed.payoff_terms.multiples, @payoff_terms.multiples)
    and @then.shifts_to(changed.then, name, shift)
}

// The same figures are there, and only this one's value has changed.
spec fn is_set(before: NameMap, after: NameMap, name: Str, value: Rational) -> Bool {
  every other: Text {
    after.value_of(other)
      == if other == name and before.value_of(other) is not none {
        value
      } else {
        before.value_of(other)
      }
  }
}

// The map has just the figures that the node's branches use, and no setting can change the total of
// the node's probabilities.
spec fn Node.has_figures(self, values: NameMap) -> Bool {
  opaque

  match self {
    :end => every name: Text { values.value_of(name) is none }
    :choice(choice) => lists_options(values, choice.options)
    :chance(events) => lists_events(values, events) and is_balanced(events)
  }
}

spec fn lists_options(values: NameMap, options: [Option]) -> Bool {
  (every option in options { option.is_within(values) }) and every name: Text {
    if values.value_of(name) is not none {
      any option in options { option.has_figure(name) }
    }
  }
}

spec fn lists_events(values: NameMap, events: [Event]) -> Bool {
  (every event in events { event.is_within(values) }) and every name: Text {
    if values.value_of(name) is not none {
      any event in events { event.has_figure(name) }
    }
  }
}

spec fn is_within(some_values: NameMap, values: NameMap) -> Bool {
  every name: Text {
    some_values.value_of(name) is none or some_values.value_of(name) == values.value_of(name)
  }
}

spec fn Option.is_within(self, values: NameMap) -> Bool {
  is_within(@payoff_terms.figures, values) and is_within(@then.figure_values, values)
}

spec fn Event.is_within(self, values: NameMap) -> Bool {
  is_within(@probability_terms.figures, values)
    and is_within(@payoff_terms.figures, values)
    and is_within(@then.figure_values, values)
}

spec fn Option.has_figure(self, name: Str) -> Bool {
  @payoff_terms.figures.value_of(name) is not none or @then.figure_values.value_of(name) is not none
}

spec fn Event.has_figure(self, name: Str) -> Bool {
  @probability_terms.figures.value_of(name) is not none
    or @payoff_terms.figures.value_of(name) is not none
    or @then.figure_values.value_of(name) is not none
}

// No name has two values, in one branch or in two.
spec fn options_agree(options: [Option]) -> Bool {
  every a in options {
    every b in options {
      b.agrees_with(a.payoff_terms.figures) and b.agrees_with(a.then.figure_values)
    }
  }
}

spec fn events_agree(events: [Event]) -> Bool {
  every a in events {
    every b in events {
      b.agrees_with(a.probability_terms.figures)
        and b.agrees_with(a.payoff_terms.figures)
        and b.agrees_with(a.then.figure_values)
    }
  }
}

spec fn Option.agrees_with(self, values: NameMap) -> Bool {
  agree(@payoff_terms.figures, values) and agree(@then.figure_values, values)
}

spec fn Event.agrees_with(self, values: NameMap) -> Bool {
  agree(@probability_terms.figures, values)
    and agree(@payoff_terms.figures, values)
    and agree(@then.figure_values, values)
}

spec fn is_balanced(events: [Event]) -> Bool {
  every name: Text { total_multiple(events, name) == zero() }
}

spec fn total_multiple(events: [Event], name: Str) -> Rational {
  last = events.last() else return zero()
  total_multiple(events[..events.size - 1], name).plus(last.probability_terms.multiple(name))
}
