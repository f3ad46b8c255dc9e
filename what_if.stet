// What happens if one payoff changes. A payoff is named by its path, which has the label of each
// branch from the root up to and including its own.

part of decisions

pub data NoSuchBranch { path: List<Text> }

pub NoSuchBranch is Shown {
  fn text(self) -> Text { "the tree has no branch at {@path}" }
}

// Returns the tree with one branch's payoff replaced by a fixed amount, which follows no figure.
pub fn Tree.with_payoff(take self, path: [Text], take payoff: Fraction) -> Tree fails NoSuchBranch {
  claim succeeds == ((old self).payoff_at(path) is not none)
  claim if succeeds { (old self).becomes(result, path, (old payoff).value()) }

  @refolded(path, payoff) catch _ { panic("a payoff has no bearing on whether a node is valid") }
    else fail NoSuchBranch { path }
}

// Only the nodes on the path are folded again. Returns none if the path leads nowhere.
fn Tree.refolded(take self, path: [Text], take payoff: Fraction) -> Tree? fails Refusal {
  claim succeeds and (result is none) == ((old self).payoff_at(path) is none)
  claim if succeeds and result is some(changed) {
    (old self).becomes(changed, path, (old payoff).value())
      and is_within(changed.figure_values, (old self).figure_values)
  }

  spec known = @figure_values
  proof figures_are_known(self)
  label = try path.first()
  match take @node {
    :end => none
    :choice(choice) => {
      var options = take choice.options
      edit option = try options.first_where(each => each.label == label)
      if path.size == 1 {
        option.payoff = payoff
        option.payoff_terms = Terms.empty()
      } else {
        option.then = try replace(edit option.then, Tree.end()).refolded(path[1..], payoff)
      }

      proof known_options_agree(options, known)
      Tree.choice(options)
    }
    :chance(listed) => {
      spec before = listed
      var events = listed
      edit event = try events.first_where(each => each.label == label)
      if path.size == 1 {
        event.payoff = payoff
        event.payoff_terms = Terms.empty()
      } else {
        event.then = try replace(edit event.then, Tree.end()).refolded(path[1..], payoff)
      }

      proof same_probabilities_have_the_same_total(before, events)
      proof same_multiples_are_balanced(before, events)
      proof known_events_agree(events, known)
      Tree.chance(events)
    }
  }
}

// The claims above are written in terms of these definitions, which are never compiled.

// The payoff of the branch that has exactly these labels on the way to it, or none if there isn't
// one.
spec fn Tree.payoff_at(self, path: [Text]) -> Rational? {
  label = try path.first()
  match @node {
    :end => none
    :choice(choice) => {
      option = choice.options[try choice.position(label)]
      if path.size == 1 { option.payoff.value() } else { option.then.payoff_at(path[1..]) }
    }
    :chance(events) => {
      event = events[try events.find_where(each => each.label == label)]
      if path.size == 1 { event.payoff.value() } else { event.then.payoff_at(path[1..]) }
    }
  }
}

// The changed tree pays a fixed `amount` at the path. Every other payoff, and every label and
// probability, is as it was, and so is the order of the branches.
spec fn Tree.becomes(self, changed: Tree, path: [Text], amount: Rational) -> Bool {
  label = path.first() else return false
  match (@node, changed.node) {
    (:choice(before), :choice(after)) => before.position(label) is some(at)
      and after.options.size == before.options.size
      and (every i in 0..before.options.size {
        i == at or identical(after.options[i], before.options[i])
      })
      and before.options[at].becomes(after.options[at], path[1..], amount)
    (:chance(before), :chance(after)) => before.find_where(each => each.label == label) is some(at)
      and after.size == before.size
      and (every i in 0..before.size { i == at or identical(after[i], before[i]) })
      and before[at].becomes(after[at], path[1..], amount)
    else => false
  }
}

spec fn Option.becomes(self, changed: Option, rest: [Text], amount: Rational) -> Bool {
  changed.label == @label
    and if rest.is_empty() {
      changed.payoff.value() == amount
        and changed.payoff_terms.is_empty()
        and identical(changed.then, @then)
    } else {
      identical(changed.payoff, @payoff)
        and identical(changed.payoff_terms, @payoff_terms)
        and @then.becomes(changed.then, rest, amount)
    }
}

spec fn Event.becomes(self, changed: Event, rest: [Text], amount: Rational) -> Bool {
  changed.label == @label
    and identical(changed.probability, @probability)
    and identical(changed.probability_terms, @probability_terms)
    and if rest.is_empty() {
      changed.payoff.value() == amount
        and changed.payoff_terms.is_empty()
        and identical(changed.then, @then)
    } else {
      identical(changed.payoff, @payoff)
        and identical(changed.payoff_terms, @payoff_terms)
        and @then.becomes(changed.then, rest, amount)
    }
}
