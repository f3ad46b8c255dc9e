// The algebra that keeps the running totals of outcomes right.

part of decisions

// What one event adds to the totals, at a chance node that's reached with the probability `weight`
// after `paid` has been paid.
proof fn one_more_event(
  events: [Event],
  at: Int,
  weight: Rational,
  paid: Rational,
  chance_before: Rational,
  mean_before: Rational,
) {
  spec p = events[at].probability.value()
  spec share = total_probability(events[..at])
  spec mean = mean_worth(events[..at])
  spec next_share = total_probability(events[..at + 1])
  spec next_mean = mean_worth(events[..at + 1])
  spec worth = paid.plus(events[at].payoff.value()).plus(events[at].then.expected_payoff.value())

  require 0 <= at < events.size, none_is_negative(events), zero().less_than(weight)

  claim if p == zero() {
    next_share == share and next_mean == mean
  } else {
    zero().less_than(weight.times(p))
  }

  claim chance_before.plus(weight.times(next_share))
    == chance_before.plus(weight.times(share)).plus(weight.times(p))
  claim mean_before.plus(weight.times(paid.times(next_share).plus(next_mean)))
    == mean_before
      .plus(weight.times(paid.times(share).plus(mean)))
      .plus(weight.times(p).times(worth))

  event = events[at]
  prove next_share == share.plus(p) and next_mean == mean.plus(p.times(event.worth()))
  rational.identities(share)
  rational.identities(mean)
  rational.identities(event.worth())
  rational.identities(weight)
  rational.order_is_total(zero(), p)
  rational.weighting_keeps_order(weight, p, zero())
  rational.distributes(weight, share, p)
  rational.sum_associates(chance_before, weight.times(share), weight.times(p))

  so_far = paid.times(share).plus(mean)
  prove paid.times(next_share).plus(next_mean) == so_far.plus(p.times(worth)) by {
    rational.distributes(paid, share, p)
    rational.distributes(p, paid, event.worth())
    rational.sums_regroup(paid.times(share), paid.times(p), mean, p.times(event.worth()))
  }

  rational.distributes(weight, so_far, p.times(worth))
  rational.product_associates(weight, p, worth)
}

proof fn chances_split(outcomes: [Outcome], at: Int) {
  require 0 <= at <= outcomes.size
  decreases outcomes.size
  claim total_chance(outcomes) == total_chance(outcomes[..at]).plus(total_chance(outcomes[at..]))

  if at == outcomes.size { return }
  last = outcomes.size - 1
  chances_split(outcomes[..last], at)
  rational.sum_associates(
    total_chance(outcomes[..at]),
    total_chance(outcomes[at..last]),
    outcomes[last].probability.value(),
  )
}

// A step of a merge takes a share from the left, from the right, or from both.
proof fn one_more_share(left: [Share], i: Int, right: [Share], j: Int) {
  spec a = total_share(left[..i])
  spec b = total_share(right[..j])

  require 0 <= i <= left.size, 0 <= j <= right.size

  claim if i < left.size {
    total_share(left[..i + 1]).plus(b) == a.plus(b).plus(left[i].probability.value())
  }

  claim if j < right.size {
    a.plus(total_share(right[..j + 1])) == a.plus(b).plus(right[j].probability.value())
  }

  claim if i < left.size and j < right.size {
    total_share(left[..i + 1]).plus(total_share(right[..j + 1]))
      == a.plus(b).plus(left[i].probability.value().plus(right[j].probability.value()))
  }

  if i < left.size {
    rational.sums_regroup(a, left[i].probability.value(), b, zero())
    rational.identities(b)
    rational.identities(left[i].probability.value())
  }

  if j < right.size { rational.sum_associates(a, b, right[j].probability.value()) }
  if i < left.size and j < right.size {
    rational.sums_regroup(a, left[i].probability.value(), b, right[j].probability.value())
  }
}
