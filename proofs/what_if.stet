// Why a node is still valid after one of its payoffs has changed.

part of decisions

proof fn same_probabilities_have_the_same_total(before: [Event], after: [Event]) {
  require after.size == before.size
  require every i in 0..before.size {
    after[i].probability.value() == before[i].probability.value()
  }

  decreases before.size
  claim total_probability(after) == total_probability(before)

  if before.is_empty() { return }
  same_probabilities_have_the_same_total(before[..before.size - 1], after[..after.size - 1])
}
