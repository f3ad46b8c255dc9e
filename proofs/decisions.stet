// Why a chance node can be added up a half at a time.

part of decisions

proof fn totals_split(events: [Event], at: Int) {
  require 0 <= at <= events.size
  decreases events.size
  claim total_probability(events)
    == total_probability(events[..at]).plus(total_probability(events[at..]))
  claim mean_worth(events) == mean_worth(events[..at]).plus(mean_worth(events[at..]))

  if at == events.size { return }
  last = events.size - 1
  totals_split(events[..last], at)
  rational.sum_associates(
    total_probability(events[..at]),
    total_probability(events[at..last]),
    events[last].probability.value(),
  )
  rational.sum_associates(
    mean_worth(events[..at]),
    mean_worth(events[at..last]),
    events[last].probability.value().times(events[last].worth()),
  )
}
