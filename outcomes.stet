// How the best plan can turn out.

part of decisions

// One way for the plan to end. The path has the label of each branch from the root to a leaf, and
// the payoff is the total along it.
pub data Outcome { path: List<Text>, payoff: Fraction, probability: Fraction }

// Returns every way that the best plan can end, in the tree's order.
pub fn Tree.outcomes(self) -> List<Outcome> {
  claim as_endings(result) == @endings(@best_plan(), Ending.start())
  claim total_chance(result) == one()
  claim all_can_happen(result)
  claim mean_payoff(result) == @expected_payoff.value()

  proof rational.identities(one())
  proof rational.identities(@expected_payoff.value())
  var path = List<Text>(), found = List<Outcome>()
  @add_outcomes(edit path, Fraction.whole(0), Fraction.whole(1), edit found)
  proof followed_plan_has_the_best_endings(self, @best_plan(), Ending.start())
  found
}

// The path, the payoff and the probability are those of getting this far.
fn Tree.add_outcomes(
  self,
  edit path: List<Text>,
  payoff: Fraction,
  probability: Fraction,
  edit found: List<Outcome>,
) {
  spec weight = probability.value()
  spec here = Ending { path: old path, payoff: payoff.value(), probability: weight }

  proved require zero().less_than(weight), all_can_happen(found)
  claim path == old path
  claim as_endings(found) == as_endings(old found) + @best_endings(here)
  claim all_can_happen(found)
  claim total_chance(found) == total_chance(old found).plus(weight)
  claim mean_payoff(found)
    == mean_payoff(old found).plus(weight.times(payoff.value().plus(@expected_payoff.value())))

  spec before = found
  proof {
    rational.identities(payoff.value())
    rational.identities(weight)
    rational.identities(total_chance(before))
    rational.identities(zero())
  }

  match @node {
    :end => found.push(Outcome { path, payoff, probability: copy probability })
    :choice(choice) => {
      option = choice.options[choice.best]
      proof rational.sum_associates(
        payoff.value(),
        option.payoff.value(),
        option.then.expected_payoff.value(),
      )
      path.push(option.label)
      option.then.add_outcomes(edit path, payoff.add(option.payoff), probability, edit found)
      _ = path.pop()
    }
    :chance(events) => for at, event in events {
      spec share = total_probability(events[..at])

      invariant path == here.path
      invariant as_endings(found) == as_endings(before) + best_endings_of_events(events, at, here)
      invariant total_chance(found) == total_chance(before).plus(weight.times(share))
      invariant mean_payoff(found) == mean_payoff(before)
        .plus(weight.times(payoff.value().times(share).plus(mean_worth(events[..at]))))

      proof one_more_event(
        events,
        at,
        weight,
        payoff.value(),
        total_chance(before),
        mean_payoff(before),
      )
      if event.probability.is_zero() { continue }
      path.push(event.label)
      event.then.add_outcomes(
        edit path,
        payoff.add(event.payoff),
        probability.mul(event.probability),
        edit found,
      )
      _ = path.pop()
    }
  }
}

// The chance that the plan pays exactly this much in all.
pub data Share { payoff: Fraction, probability: Fraction }

// Returns each total that the best plan can pay, once, from the lowest to the highest.
pub fn Tree.spread(self) -> List<Share> {
  claim is_rising(result) and all_can_be_paid(result)
  claim if @outcomes() returns outcomes { has_the_same_chances(result, outcomes) }
  claim total_share(result) == one()

  proof rational.identities(one())
  var shares = List<Share>()
  @add_shares(Fraction.whole(0), Fraction.whole(1), edit shares)
  proof if @outcomes() returns outcomes {
    followed_plan_has_the_best_endings(self, @best_plan(), Ending.start())
    best_endings_have_the_best_prizes(self, Ending.start())
    prove every amount: Rational {
      share_paying(shares, amount) == chance_of_paying(outcomes, amount)
    } by {
      same_prizes_have_the_same_chance(shares, outcomes, amount)
    }
  }

  spread_of(shares)
}

// Adds a share for each outcome. It leaves out their paths, which together can be far larger than
// the tree.
fn Tree.add_shares(self, payoff: Fraction, probability: Fraction, edit found: List<Share>) {
  spec weight = probability.value()
  spec here = Prize { payoff: payoff.value(), probability: weight }

  proved require zero().less_than(weight), all_can_be_paid(found)
  claim as_prizes(found) == as_prizes(old found) + @best_prizes(here)
  claim all_can_be_paid(found)
  claim total_share(found) == total_share(old found).plus(weight)

  spec before = found
  proof {
    rational.identities(weight)
    rational.identities(total_share(before))
  }

  match @node {
    :end => found.push(Share { payoff, probability: copy probability })
    :choice(choice) => {
      option = choice.options[choice.best]
      option.then.add_shares(payoff.add(option.payoff), probability, edit found)
    }
    :chance(events) => for at, event in events {
      invariant as_prizes(found) == as_prizes(before) + best_prizes_of_events(events, at, here)
      invariant total_share(found)
        == total_share(before).plus(weight.times(total_probability(events[..at])))

      proof one_more_event(events, at, weight, here.payoff, total_share(before), zero())
      if event.probability.is_zero() { continue }
      event.then.add_shares(
        payoff.add(event.payoff),
        probability.mul(event.probability),
        edit found,
      )
    }
  }
}

// A merge sort that combines equal payoffs as they meet.
fn spread_of(shares: [Share]) -> List<Share> {
  decreases shares.size
  proved require all_can_be_paid(shares)
  claim is_rising(result) and all_can_be_paid(result)
  claim every amount: Rational { share_paying(result, amount) == share_paying(shares, amount) }
  claim total_share(result) == total_share(shares)

  if shares.size <= 1 { return shares }
  half = shares.size / 2
  proof total_share_splits(shares, half)
  prove every amount: Rational {
    share_paying(shares, amount)
      == share_paying(shares[..half], amount).plus(share_paying(shares[half..], amount))
  } by {
    share_paying_splits(shares, half, amount)
  }

  merge(spread_of(shares[..half]), spread_of(shares[half..]))
}

fn merge(left: [Share], right: [Share]) -> List<Share> {
  proved require is_rising(left), is_rising(right), all_can_be_paid(left), all_can_be_paid(right)
  claim is_rising(result) and all_can_be_paid(result)
  claim is_sum_of(result, left, right)
  claim total_share(result) == total_share(left).plus(total_share(right))

  var merged = List<Share>(), i: Size = 0, j: Size = 0
  while i < left.size or j < right.size {
    invariant total_share(merged) == total_share(left[..i]).plus(total_share(right[..j]))
    invariant is_sum_of(merged, left[..i], right[..j])
    invariant comes_before(merged, left, i) and comes_before(merged, right, j)

    spec earlier = merged
    spec from_left = i
    spec from_right = j
    proof one_more_share(left, i, right, j)
    order = if j == right.size {
      -1
    } else if i == left.size {
      1
    } else {
      left[i].payoff.compare(right[j].payoff)
    }

    if order < 0 {
      merged.push(left[i])
      i += 1
    } else if order > 0 {
      merged.push(right[j])
      j += 1
    } else {
      proof rational.sum_is_positive(left[i].probability.value(), right[j].probability.value())
      merged.push(Share {
        payoff: left[i].payoff,
        probability: left[i].probability.add(right[j].probability),
      })

      i += 1
      j += 1
    }

    proof rational.identities(merged[earlier.size].probability.value())
    proof one_more_payoff(earlier, merged[earlier.size], left, from_left, i, right, from_right, j)
  }

  merged
}

// The claims above are written in terms of these definitions, which are never compiled.

// A way through the tree, with all that's been paid along it and the chance of going that way.
spec data Ending { path: [Text], payoff: Rational, probability: Rational }

spec fn Ending.start() -> Ending { Ending { path: [], payoff: zero(), probability: one() } }

spec fn Ending.after_option(self, option: Option) -> Ending {
  Ending { ..self, path: @path + [option.label], payoff: @payoff.plus(option.payoff.value()) }
}

spec fn Ending.after_event(self, event: Event) -> Ending {
  Ending {
    path: @path + [event.label],
    payoff: @payoff.plus(event.payoff.value()),
    probability: @probability.times(event.probability.value()),
  }
}

// Each way that a plan can end, if it starts here. This goes by the plan, and not by the fold.
spec fn Tree.endings(self, plan: Plan, here: Ending) -> [Ending] {
  match (@node, plan) {
    (:end, :done) => [here]
    (:choice(choice), :choose(label, rest)) => {
      at = choice.position(label) else return []
      choice.options[at].then.endings(rest, here.after_option(choice.options[at]))
    }
    (:chance(events), :wait(responses)) =>
      endings_of_responses(events, responses, events.size, here)
    else => []
  }
}

// The endings that follow the first `count` events.
spec fn endings_of_responses(
  events: [Event],
  responses: [Response],
  count: Int,
  here: Ending,
) -> [Ending] {
  if not 0 < count <= min(events.size, responses.size) { return [] }
  event = events[count - 1]
  endings_of_responses(events, responses, count - 1, here)
    + event.then.endings(responses[count - 1].plan, here.after_event(event))
}

spec fn as_endings(outcomes: [Outcome]) -> [Ending] {
  outcomes.map(each => Ending {
    path: each.path,
    payoff: each.payoff.value(),
    probability: each.probability.value(),
  })
}

spec fn all_can_happen(outcomes: [Outcome]) -> Bool {
  every outcome in outcomes { zero().less_than(outcome.probability.value()) }
}

spec fn total_chance(outcomes: [Outcome]) -> Rational {
  last = outcomes.last() else return zero()
  total_chance(outcomes[..outcomes.size - 1]).plus(last.probability.value())
}

spec fn mean_payoff(outcomes: [Outcome]) -> Rational {
  last = outcomes.last() else return zero()
  mean_payoff(outcomes[..outcomes.size - 1])
    .plus(last.probability.value().times(last.payoff.value()))
}

spec fn total_share(shares: [Share]) -> Rational {
  last = shares.last() else return zero()
  total_share(shares[..shares.size - 1]).plus(last.probability.value())
}

// Each share pays more than the one before it, so no payoff is listed twice.
spec fn is_rising(shares: [Share]) -> Bool {
  every i in 1..shares.size {
    shares[i - 1].payoff.value().less_than(shares[i].payoff.value())
  }
}

spec fn all_can_be_paid(shares: [Share]) -> Bool {
  every share in shares { zero().less_than(share.probability.value()) }
}

// For any amount at all, the spread and the outcomes agree on the chance of being paid just that.
spec fn has_the_same_chances(shares: [Share], outcomes: [Outcome]) -> Bool {
  every amount: Rational {
    share_paying(shares, amount) == chance_of_paying(outcomes, amount)
  }
}

spec fn chance_of_paying(outcomes: [Outcome], amount: Rational) -> Rational {
  last = outcomes.last() else return zero()
  earlier = chance_of_paying(outcomes[..outcomes.size - 1], amount)
  if last.payoff.value() == amount { earlier.plus(last.probability.value()) } else { earlier }
}

spec fn share_paying(shares: [Share], amount: Rational) -> Rational {
  last = shares.last() else return zero()
  earlier = share_paying(shares[..shares.size - 1], amount)
  if last.payoff.value() == amount { earlier.plus(last.probability.value()) } else { earlier }
}
