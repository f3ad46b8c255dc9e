// Why a node that's folded again still has one value for each name, and still totals one.

part of decisions

proof fn figures_are_known(tree: Tree) {
  claim match tree.node {
    :end => true
    :choice(choice) => lists_options(tree.figure_values, choice.options)
    :chance(events) => lists_events(tree.figure_values, events) and is_balanced(events)
  }
}

proof fn known_options_agree(options: [Option], known: NameMap) {
  require every option in options { option.is_within(known) }
  claim options_agree(options)
  claim every values: NameMap {
    if lists_options(values, options) { is_within(values, known) }
  }
}

proof fn known_events_agree(events: [Event], known: NameMap) {
  require every event in events { event.is_within(known) }
  claim events_agree(events)
  claim every values: NameMap {
    if lists_events(values, events) { is_within(values, known) }
  }
}

proof fn same_multiples_are_balanced(before: [Event], after: [Event]) {
  require after.size == before.size
  require every i in 0..before.size {
    identical(after[i].probability_terms.multiples, before[i].probability_terms.multiples)
  }

  decreases before.size
  claim every name: Text { total_multiple(after, name) == total_multiple(before, name) }

  if before.is_empty() { return }
  same_multiples_are_balanced(before[..before.size - 1], after[..after.size - 1])
}

spec fn Move.sets(self, before: NameMap, after: NameMap) -> Bool {
  is_set(before, after, @name, @value.value())
}

spec fn Move.turns(self, before: Tree, after: Tree) -> Bool {
  before.shifts_to(after, @name, @shift.value())
    and @sets(before.figure_values, after.figure_values)
}

spec fn Move.turns_terms(self, before: Terms, after: Terms) -> Bool {
  identical(after.multiples, before.multiples) and @sets(before.figures, after.figures)
}

spec fn Move.turns_option(self, before: Option, after: Option) -> Bool {
  before.shifts_to(after, @name, @shift.value())
    and @sets(before.payoff_terms.figures, after.payoff_terms.figures)
    and @sets(before.then.figure_values, after.then.figure_values)
}

spec fn Move.turns_event(self, before: Event, after: Event) -> Bool {
  before.shifts_to(after, @name, @shift.value())
    and @sets(before.probability_terms.figures, after.probability_terms.figures)
    and @sets(before.payoff_terms.figures, after.payoff_terms.figures)
    and @sets(before.then.figure_values, after.then.figure_values)
}

proof fn absent_figure_moves_nothing(tree: Tree, name: Str) {
  // A lemma's text can be of any length, but the claim on Terms covers only those that code can
  // hold.
  require name.size <= Size.max_items()
  claim if tree.figure_values.value_of(name) is none { not tree.moves_with(name) }

  if tree.figure_values.value_of(name) is not none { return }
  figures_are_known(tree)
  if tree.node is :choice(choice) {
    prove every i in 0..choice.options.size { not choice.options[i].then.moves_with(name) } by {
      absent_figure_moves_nothing(choice.options[i].then, name)
    }
  }

  if tree.node is :chance(events) {
    prove every i in 0..events.size { not events[i].then.moves_with(name) } by {
      absent_figure_moves_nothing(events[i].then, name)
    }
  }
}

proof fn no_multiple_moves_nothing(shift: Rational) {
  claim every x: Rational { x.plus(zero().times(shift)) == x }

  rational.identities(shift)
  prove every x: Rational { x.plus(zero()) == x } by { rational.identities(x) }
}

proof fn still_tree_stays(tree: Tree, name: Str, shift: Rational) {
  require not tree.moves_with(name)
  claim tree.shifts_to(tree, name, shift) and tree.allows_shift(name, shift)

  no_multiple_moves_nothing(shift)
  if tree.node is :choice(choice) {
    prove every i in 0..choice.options.size {
      choice.options[i].shifts_to(choice.options[i], name, shift)
        and choice.options[i].then.allows_shift(name, shift)
    } by {
      still_tree_stays(choice.options[i].then, name, shift)
    }
  }

  if tree.node is :chance(events) {
    prove every i in 0..events.size {
      events[i].shifts_to(events[i], name, shift) and events[i].then.allows_shift(name, shift)
    } by {
      still_tree_stays(events[i].then, name, shift)
    }
  }
}

proof fn moved_options_are_valid(move: Move, known: NameMap, before: [Option], after: [Option]) {
  require lists_options(known, before), after.size == before.size
  require every i in 0..before.size { move.turns_option(before[i], after[i]) }
  claim options_agree(after)
  claim every values: NameMap {
    if lists_options(values, after) { move.sets(known, values) }
  }
}

proof fn moved_events_are_valid(move: Move, known: NameMap, before: [Event], after: [Event]) {
  require lists_events(known, before), is_balanced(before), after.size == before.size
  require every i in 0..before.size { move.turns_event(before[i], after[i]) }
  claim events_agree(after) and is_balanced(after)
  claim every values: NameMap {
    if lists_events(values, after) { move.sets(known, values) }
  }

  claim total_probability(after) == total_probability(before)

  same_multiples_are_balanced(before, after)
  total_moves_by_its_multiple(before, after, move.name, move.shift.value())
  no_multiple_moves_nothing(move.shift.value())
}

proof fn total_moves_by_its_multiple(before: [Event], after: [Event], name: Str, shift: Rational) {
  require after.size == before.size
  require every i in 0..before.size {
    after[i].probability.value() == before[i].probability_after(name, shift)
  }

  decreases before.size
  claim total_probability(after)
    == total_probability(before).plus(total_multiple(before, name).times(shift))

  no_multiple_moves_nothing(shift)
  if before.is_empty() { return }
  last = before.size - 1
  total_moves_by_its_multiple(before[..last], after[..last], name, shift)
  rational.lines_add(
    total_probability(before[..last]),
    total_multiple(before[..last], name),
    before[last].probability.value(),
    before[last].probability_terms.multiple(name),
    shift,
  )
}
