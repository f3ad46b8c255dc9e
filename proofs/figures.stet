// Why a node that's folded again still has one value for each name, and still totals one.

part of decisions

proof fn figures_are_known(tree: Tree) {
  claim match tree.node {
    :end => true
    :choice(choice) => lists_options(tree.figure_values, choice.options)
    :chance(events) => lists_events(tree.figure_values, events) and is_balanced(events)
  }
}

proof fn known_options_agree(options: [Option], known: NameMap) {
  require every option in options { option.is_within(known) }
  claim options_agree(options)
  claim every values: NameMap {
    if lists_options(values, options) { is_within(values, known) }
  }
}

proof fn known_events_agree(events: [Event], known: NameMap) {
  require every event in events { event.is_within(known) }
  claim events_agree(events)
  claim every values: NameMap {
    if lists_events(values, events) { is_within(values, known) }
  }
}

proof fn same_multiples_are_balanced(before: [Event], after: [Event]) {
  require after.size == before.size
  require every i in 0..before.size {
    identical(after[i].probability_terms.multiples, before[i].probability_terms.multiples)
  }

  decreases before.size
  claim every name: Text { total_multiple(after, name) == total_multiple(before, name) }

  if before.is_empty() { return }
  same_multiples_are_balanced(before[..before.size - 1], after[..after.size - 1])
}
