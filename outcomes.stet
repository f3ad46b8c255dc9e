// How the best plan can turn out.

part of decisions

// One way for the plan to end. The path has the label of each branch from the root to a leaf, and
// the payoff is the total along it.
pub data Outcome { path: List<Text>, payoff: Fraction, probability: Fraction }

// Returns every way that the best plan can end, in the tree's order.
pub fn Tree.outcomes(self) -> List<Outcome> {
  var path = List<Text>(), found = List<Outcome>()
  @add_outcomes(edit path, Fraction.whole(0), Fraction.whole(1), edit found)
  found
}

// The path, the payoff and the probability are those of getting this far.
fn Tree.add_outcomes(
  self,
  edit path: List<Text>,
  payoff: Fraction,
  probability: Fraction,
  edit found: List<Outcome>,
) {
  match @node {
    :end => found.push(Outcome { path, payoff, probability: copy probability })
    :choice(choice) => {
      option = choice.options[choice.best]
      path.push(option.label)
      option.then.add_outcomes(edit path, payoff.add(option.payoff), probability, edit found)
      _ = path.pop()
    }
    :chance(events) => for event in events {
      if event.probability.is_zero() { continue }
      path.push(event.label)
      event.then.add_outcomes(
        edit path,
        payoff.add(event.payoff),
        probability.mul(event.probability),
        edit found,
      )
      _ = path.pop()
    }
  }
}

// The chance that the plan pays exactly this much in all.
pub data Share { payoff: Fraction, probability: Fraction }

// Returns each total that the best plan can pay, once, from the lowest to the highest.
pub fn Tree.spread(self) -> List<Share> { spread_of(@outcomes()) }

// A merge sort that combines equal payoffs as they meet.
fn spread_of(outcomes: [Outcome]) -> List<Share> {
  decreases outcomes.size

  match outcomes {
    [] => []
    [only] => [Share { payoff: only.payoff, probability: only.probability }]
    else => {
      half = outcomes.size / 2
      merge(spread_of(outcomes[..half]), spread_of(outcomes[half..]))
    }
  }
}

fn merge(left: [Share], right: [Share]) -> List<Share> {
  var merged = List<Share>(), i: Size = 0, j: Size = 0
  while i < left.size or j < right.size {
    order = if j == right.size {
      -1
    } else if i == left.size {
      1
    } else {
      left[i].payoff.compare(right[j].payoff)
    }

    if order < 0 {
      merged.push(left[i])
      i += 1
    } else if order > 0 {
      merged.push(right[j])
      j += 1
    } else {
      merged.push(Share {
        payoff: left[i].payoff,
        probability: left[i].probability.add(right[j].probability),
      })

      i += 1
      j += 1
    }
  }

  merged
}
