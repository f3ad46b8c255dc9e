// The figures of a whole tree.

part of decisions

pub data Figure { name: Text, value: Fraction }

// Returns the tree's figures with their present values, in order of name.
pub fn Tree.figures(self) -> List<Figure> {
  entries = @figure_values.entries().sorted_by(entry => entry.name)
  entries.map(entry => Figure { name: entry.name, value: entry.number })
}

fn figures_of_options(options: [Option]) -> NameMap fails Refusal {
  var found = NameMap.empty()
  for option in options {
    found = join_figures(found, option.payoff_terms.figures)
    found = join_figures(found, option.then.figure_values)
  }

  found
}

fn figures_of_events(events: [Event]) -> NameMap fails Refusal {
  var found = NameMap.empty()
  for event in events {
    found = join_figures(found, event.probability_terms.figures)
    found = join_figures(found, event.payoff_terms.figures)
    found = join_figures(found, event.then.figure_values)
  }

  found
}

// If a figure's multiples didn't total zero, setting it would change the total probability.
fn refuse_unbalanced(events: [Event]) fails Refusal {
  var totals = NameMap.empty()
  for event in events {
    totals = add_multiples(totals, event.probability_terms.multiples)
  }

  for entry in totals.entries() {
    if not entry.number.is_zero() { fail :unbalanced_figure(entry.name) }
  }
}
