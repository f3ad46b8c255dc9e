// Why the outcomes are those of the best plan, and the algebra that keeps their totals right.

part of decisions

// The endings that `add_outcomes` finds, by going where the fold found it best to go.
spec fn Tree.best_endings(self, here: Ending) -> [Ending] {
  match @node {
    :end => [here]
    :choice(choice) => {
      option = choice.options[choice.best]
      option.then.best_endings(here.after_option(option))
    }
    :chance(events) => best_endings_of_events(events, events.size, here)
  }
}

spec fn best_endings_of_events(events: [Event], count: Int, here: Ending) -> [Ending] {
  if not 0 < count <= events.size { return [] }
  event = events[count - 1]
  earlier = best_endings_of_events(events, count - 1, here)
  if event.is_possible() {
    earlier + event.then.best_endings(here.after_event(event))
  } else {
    earlier
  }
}

proof fn followed_plan_has_the_best_endings(tree: Tree, plan: Plan, here: Ending) {
  require tree.is_followed_by(plan)
  claim tree.endings(plan, here) == tree.best_endings(here)

  if tree.node is :choice(choice) and plan is :choose(label, rest) {
    option = choice.options[choice.best]
    prove choice.position(label) == choice.best
    followed_plan_has_the_best_endings(option.then, rest, here.after_option(option))
  }

  if tree.node is :chance(events) and plan is :wait(responses) {
    prove every i in 0..events.size { has_the_best_endings(events[i], responses[i], here) } by {
      if events[i].is_possible() {
        followed_plan_has_the_best_endings(
          events[i].then,
          responses[i].plan,
          here.after_event(events[i]),
        )
      }
    }

    responses_have_the_best_endings(events, responses, events.size, here)
  }
}

spec fn has_the_best_endings(event: Event, response: Response, here: Ending) -> Bool {
  found = event.then.endings(response.plan, here.after_event(event))
  if event.is_possible() {
    found == event.then.best_endings(here.after_event(event))
  } else {
    found.size == 0
  }
}

proof fn responses_have_the_best_endings(
  events: [Event],
  responses: [Response],
  count: Int,
  here: Ending,
) {
  require 0 <= count <= events.size, responses.size == events.size
  require every i in 0..events.size { has_the_best_endings(events[i], responses[i], here) }
  decreases count
  claim endings_of_responses(events, responses, count, here)
    == best_endings_of_events(events, count, here)

  if count > 0 {
    responses_have_the_best_endings(events, responses, count - 1, here)
  }
}

// What one event adds to the totals, at a chance node that's reached with the probability `weight`
// after `paid` has been paid.
proof fn one_more_event(
  events: [Event],
  at: Int,
  weight: Rational,
  paid: Rational,
  chance_before: Rational,
  mean_before: Rational,
) {
  spec p = events[at].probability.value()
  spec share = total_probability(events[..at])
  spec mean = mean_worth(events[..at])
  spec next_share = total_probability(events[..at + 1])
  spec next_mean = mean_worth(events[..at + 1])
  spec worth = paid.plus(events[at].payoff.value()).plus(events[at].then.expected_payoff.value())

  require 0 <= at < events.size, none_is_negative(events), zero().less_than(weight)

  claim if p == zero() {
    next_share == share and next_mean == mean
  } else {
    zero().less_than(weight.times(p))
  }

  claim chance_before.plus(weight.times(next_share))
    == chance_before.plus(weight.times(share)).plus(weight.times(p))
  claim mean_before.plus(weight.times(paid.times(next_share).plus(next_mean)))
    == mean_before
      .plus(weight.times(paid.times(share).plus(mean)))
      .plus(weight.times(p).times(worth))

  event = events[at]
  prove next_share == share.plus(p) and next_mean == mean.plus(p.times(event.worth()))
  rational.identities(share)
  rational.identities(mean)
  rational.identities(event.worth())
  rational.identities(weight)
  rational.order_is_total(zero(), p)
  rational.weighting_keeps_order(weight, p, zero())
  rational.distributes(weight, share, p)
  rational.sum_associates(chance_before, weight.times(share), weight.times(p))

  so_far = paid.times(share).plus(mean)
  prove paid.times(next_share).plus(next_mean) == so_far.plus(p.times(worth)) by {
    rational.distributes(paid, share, p)
    rational.distributes(p, paid, event.worth())
    rational.sums_regroup(paid.times(share), paid.times(p), mean, p.times(event.worth()))
  }

  rational.distributes(weight, so_far, p.times(worth))
  rational.product_associates(weight, p, worth)
}

// An ending without its path.
spec data Prize { payoff: Rational, probability: Rational }

spec fn Ending.prize(self) -> Prize { Prize { payoff: @payoff, probability: @probability } }
spec fn prizes_of(endings: [Ending]) -> [Prize] { endings.map(each => each.prize()) }

spec fn as_prizes(shares: [Share]) -> [Prize] {
  shares.map(each => Prize { payoff: each.payoff.value(), probability: each.probability.value() })
}

// The prizes that `add_shares` finds.
spec fn Tree.best_prizes(self, here: Prize) -> [Prize] {
  match @node {
    :end => [here]
    :choice(choice) => {
      option = choice.options[choice.best]
      option.then.best_prizes(Prize { ..here, payoff: here.payoff.plus(option.payoff.value()) })
    }
    :chance(events) => best_prizes_of_events(events, events.size, here)
  }
}

spec fn best_prizes_of_events(events: [Event], count: Int, here: Prize) -> [Prize] {
  if not 0 < count <= events.size { return [] }
  event = events[count - 1]
  earlier = best_prizes_of_events(events, count - 1, here)
  if not event.is_possible() { return earlier }
  earlier + event.then.best_prizes(Prize {
    payoff: here.payoff.plus(event.payoff.value()),
    probability: here.probability.times(event.probability.value()),
  })
}

proof fn best_endings_have_the_best_prizes(tree: Tree, here: Ending) {
  claim tree.has_the_best_prizes(here)

  if tree.node is :choice(choice) {
    option = choice.options[choice.best]
    best_endings_have_the_best_prizes(option.then, here.after_option(option))
  }

  if tree.node is :chance(events) {
    prove every i in 0..events.size {
      events[i].then.has_the_best_prizes(here.after_event(events[i]))
    } by {
      best_endings_have_the_best_prizes(events[i].then, here.after_event(events[i]))
    }

    events_have_the_best_prizes(events, events.size, here)
  }
}

spec fn Tree.has_the_best_prizes(self, here: Ending) -> Bool {
  prizes_of(@best_endings(here)) == @best_prizes(here.prize())
}

proof fn events_have_the_best_prizes(events: [Event], count: Int, here: Ending) {
  require 0 <= count <= events.size
  require every i in 0..events.size {
    events[i].then.has_the_best_prizes(here.after_event(events[i]))
  }

  decreases count
  claim prizes_of(best_endings_of_events(events, count, here))
    == best_prizes_of_events(events, count, here.prize())

  if count > 0 { events_have_the_best_prizes(events, count - 1, here) }
}

proof fn same_prizes_have_the_same_chance(shares: [Share], outcomes: [Outcome], amount: Rational) {
  require as_prizes(shares) == prizes_of(as_endings(outcomes))
  decreases shares.size
  claim share_paying(shares, amount) == chance_of_paying(outcomes, amount)

  if shares.is_empty() { return }
  last = shares.size - 1
  prove as_prizes(shares)[last] == prizes_of(as_endings(outcomes))[last]
  same_prizes_have_the_same_chance(shares[..last], outcomes[..last], amount)
}

proof fn total_share_splits(shares: [Share], at: Int) {
  require 0 <= at <= shares.size
  decreases shares.size
  claim total_share(shares) == total_share(shares[..at]).plus(total_share(shares[at..]))

  if at == shares.size { return }
  last = shares.size - 1
  total_share_splits(shares[..last], at)
  rational.sum_associates(
    total_share(shares[..at]),
    total_share(shares[at..last]),
    shares[last].probability.value(),
  )
}

// A step of a merge takes a share from the left, from the right, or from both.
proof fn one_more_share(left: [Share], i: Int, right: [Share], j: Int) {
  spec a = total_share(left[..i])
  spec b = total_share(right[..j])

  require 0 <= i <= left.size, 0 <= j <= right.size

  claim if i < left.size {
    total_share(left[..i + 1]).plus(b) == a.plus(b).plus(left[i].probability.value())
  }

  claim if j < right.size {
    a.plus(total_share(right[..j + 1])) == a.plus(b).plus(right[j].probability.value())
  }

  claim if i < left.size and j < right.size {
    total_share(left[..i + 1]).plus(total_share(right[..j + 1]))
      == a.plus(b).plus(left[i].probability.value().plus(right[j].probability.value()))
  }

  if i < left.size {
    rational.sums_regroup(a, left[i].probability.value(), b, zero())
    rational.identities(b)
    rational.identities(left[i].probability.value())
  }

  if j < right.size { rational.sum_associates(a, b, right[j].probability.value()) }
  if i < left.size and j < right.size {
    rational.sums_regroup(a, left[i].probability.value(), b, right[j].probability.value())
  }
}

proof fn share_paying_splits(shares: [Share], at: Int, amount: Rational) {
  require 0 <= at <= shares.size
  decreases shares.size
  claim share_paying(shares, amount)
    == share_paying(shares[..at], amount).plus(share_paying(shares[at..], amount))

  if at == shares.size { return }
  last = shares.size - 1
  share_paying_splits(shares[..last], at, amount)
  rational.sum_associates(
    share_paying(shares[..at], amount),
    share_paying(shares[at..last], amount),
    shares[last].probability.value(),
  )
}

spec fn is_sum_of(merged: [Share], left: [Share], right: [Share]) -> Bool {
  every amount: Rational {
    share_paying(merged, amount) == share_paying(left, amount).plus(share_paying(right, amount))
  }
}

// All that's been merged pays less than the next share on one side.
spec fn comes_before(merged: [Share], side: [Share], next: Int) -> Bool {
  last = merged.last() else return true
  share = side.get(next) else return true
  last.payoff.value().less_than(share.payoff.value())
}

// A step of a merge adds one share, which stands for `left[i..next_i]` and `right[j..next_j]`.
proof fn one_more_payoff(
  merged: [Share],
  share: Share,
  left: [Share],
  i: Int,
  next_i: Int,
  right: [Share],
  j: Int,
  next_j: Int,
) {
  spec p = if next_i > i { left[i].probability.value() } else { zero() }
  spec q = if next_j > j { right[j].probability.value() } else { zero() }

  require 0 <= i <= next_i <= min(i + 1, left.size), 0 <= j <= next_j <= min(j + 1, right.size)
  require next_i == i or left[i].payoff.value() == share.payoff.value()
  require next_j == j or right[j].payoff.value() == share.payoff.value()
  require share.probability.value() == p.plus(q)
  require is_sum_of(merged, left[..i], right[..j])

  claim is_sum_of(merged + [share], left[..next_i], right[..next_j])

  prove every amount: Rational {
    share_paying(merged + [share], amount)
      == share_paying(left[..next_i], amount).plus(share_paying(right[..next_j], amount))
  } by {
    rational.sums_regroup(share_paying(left[..i], amount), share_paying(right[..j], amount), p, q)
    rational.identities(share_paying(left[..i], amount))
    rational.identities(share_paying(right[..j], amount))
  }
}
