// Listing and setting the figures of a whole tree.

part of decisions

pub data Figure { name: Text, value: Fraction }
pub data NoSuchFigure { name: Text }

pub NoSuchFigure is Shown {
  fn text(self) -> Text { "the tree has no figure named \"{@name}\"" }
}

// Returns the tree's figures with their present values, in order of name.
pub fn Tree.figures(self) -> List<Figure> {
  entries = @figure_values.entries().sorted_by(entry => entry.name)
  entries.map(entry => Figure { name: entry.name, value: entry.number })
}

// Returns the tree with one figure at a new value, wherever it appears. If that would make a
// probability negative, this fails with the `Refusal` that names the event.
pub fn Tree.with_figure(take self, name: Str, value: Fraction) -> Tree
    fails NoSuchFigure | Refusal {
  present = @figure_values.get(name) else fail NoSuchFigure { name }
  move = Move { name, value, shift: value.sub(present) }
  @moved(move)
}

// A figure goes to `value`, which is `shift` above where it was.
type Move { name: Text, value: Fraction, shift: Fraction }

// Only the nodes that have the figure somewhere below them are folded again.
fn Tree.moved(take self, move: Move) -> Tree fails Refusal {
  claim terminates

  if not @figure_values.has(move.name) { return self }
  match take @node {
    :end => panic("a leaf has no figures")
    :choice(choice) => {
      var options = take choice.options
      for edit option in options {
        move.apply(edit option.payoff, edit option.payoff_terms)

        // allow(deep-input): This goes only as deep as the tree, like the other walks.
        option.then = replace(edit option.then, Tree.end()).moved(move)
      }

      Tree.choice(options)
    }
    :chance(listed) => {
      var events = listed
      for edit event in events {
        move.apply(edit event.probability, edit event.probability_terms)
        move.apply(edit event.payoff, edit event.payoff_terms)
        event.then = replace(edit event.then, Tree.end()).moved(move)
      }

      Tree.chance(events)
    }
  }
}

fn Move.apply(self, edit present: Fraction, edit terms: Terms) {
  multiple = terms.multiples.get(@name) else return
  present = present.add(multiple.mul(@shift))
  terms.figures.put(@name, @value)
}

fn figures_of_options(options: [Option]) -> NameMap fails Refusal {
  var found = NameMap.empty()
  for option in options {
    found = join_figures(found, option.payoff_terms.figures)
    found = join_figures(found, option.then.figure_values)
  }

  found
}

fn figures_of_events(events: [Event]) -> NameMap fails Refusal {
  var found = NameMap.empty()
  for event in events {
    found = join_figures(found, event.probability_terms.figures)
    found = join_figures(found, event.payoff_terms.figures)
    found = join_figures(found, event.then.figure_values)
  }

  found
}

// If a figure's multiples didn't total zero, setting it would change the total probability.
fn refuse_unbalanced(events: [Event]) fails Refusal {
  var totals = NameMap.empty()
  for event in events {
    totals = add_multiples(totals, event.probability_terms.multiples)
  }

  for entry in totals.entries() {
    if not entry.number.is_zero() { fail :unbalanced_figure(entry.name) }
  }
}
