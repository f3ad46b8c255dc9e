// What a leeway means, and why each step down the tree keeps that meaning.

part of decisions

// Whether the whole plan changes, when the worth of this part of the tree moves by `shift`.
// `is_replanned` says whether this part's own plan has changed.
spec fn Leeway.is_upset_by(self, shift: Rational, is_replanned: Bool) -> Bool {
  match self {
    :unopposed => is_replanned
    :ahead(margin) => is_replanned or margin.is_used_up_by(shift.negated())
    :behind(margin) => margin.is_used_up_by(shift)
    :unreachable => false
  }
}

spec fn Margin.is_used_up_by(self, move: Rational) -> Bool {
  move.passes(@distance.value(), @changes_at_tie)
}

spec fn Choice.is_folded(self) -> Bool { is_first_highest(@options, @options.size, @best) }
spec fn Choice.worth(self) -> Rational { @options[@best].worth() }

// Whether an option takes the best one's place, once it has gained this much on it.
spec fn Choice.is_won_by(self, at: Int, gain: Rational) -> Bool {
  0 <= at < @options.size and gain.passes(@worth().minus(@options[at].worth()), at < @best)
}

// Whether one of the first `count` options wins, once the best one has fallen this far.
spec fn Choice.is_lost(self, fall: Rational, count: Int) -> Bool {
  count > 0 and (@is_lost(fall, count - 1) or (count - 1 != @best and @is_won_by(count - 1, fall)))
}

spec fn Choice.is_lead(self, lead: Margin?, count: Int) -> Bool {
  every fall: Rational {
    @is_lost(fall, count) == (lead is some(margin) and margin.is_used_up_by(fall))
  }
}

// Each of these says what a move in one branch does to its node.

spec fn Leeway.leads_into_branch(self, inner: Leeway, tree: Tree, at: Int) -> Bool {
  match tree.node {
    :end => false
    :choice(choice) => if at == choice.best {
      @leads_into_best(inner, choice)
    } else {
      @leads_into_other(inner, choice, at)
    }
    :chance(events) =>
      0 <= at < events.size and @leads_into_event(inner, events[at].probability.value())
  }
}

spec fn Leeway.leads_into_best(self, inner: Leeway, choice: Choice) -> Bool {
  every shift: Rational {
    every is_replanned: Bool {
      inner.is_upset_by(shift, is_replanned)
        == @is_upset_by(shift, is_replanned or choice.is_lost(shift.negated(), choice.options.size))
    }
  }
}

spec fn Leeway.leads_into_other(self, inner: Leeway, choice: Choice, at: Int) -> Bool {
  0 <= at < choice.options.size and every shift: Rational {
    every is_replanned: Bool {
      inner.is_upset_by(shift, is_replanned)
        == (choice.is_won_by(at, shift)
          and @is_upset_by(shift.minus(choice.worth().minus(choice.options[at].worth())), true))
    }
  }
}

spec fn Leeway.leads_into_event(self, inner: Leeway, probability: Rational) -> Bool {
  every shift: Rational {
    every is_replanned: Bool {
      inner.is_upset_by(shift, is_replanned)
        == @is_upset_by(probability.times(shift), is_replanned and probability != zero())
    }
  }
}

proof fn nearer_margin_is_used_up_first(near: Margin, far: Margin) {
  spec a = near.distance.value()
  spec b = far.distance.value()

  claim if b.passes(a, near.changes_at_tie or not far.changes_at_tie) {
    every move: Rational {
      if far.is_used_up_by(move) { near.is_used_up_by(move) }
    }
  }

  if not b.passes(a, near.changes_at_tie or not far.changes_at_tie) { return }
  prove every move: Rational {
    if far.is_used_up_by(move) { near.is_used_up_by(move) }
  } by {
    rational.order_is_total(move, b)
    rational.order_is_transitive(a, b, move)
  }
}

proof fn only_a_move_uses_a_margin(margin: Margin, move: Rational) {
  claim if margin.is_used_up_by(move) { zero().less_than(move) }
}

proof fn no_move_upsets_nothing(leeway: Leeway) { claim not leeway.is_upset_by(zero(), false) }

proof fn no_chance_upsets_nothing(leeway: Leeway) {
  claim leeway.leads_into_event(:unreachable, zero())

  prove every shift: Rational { zero().times(shift) == zero() }
}

proof fn gap_adds_to_margin(margin: Margin, gap: Rational, wins_tie: Bool) {
  spec total = margin.distance.value().plus(gap)

  require zero().at_most(gap)

  claim not zero().passes(total, margin.changes_at_tie)
  claim every shift: Rational {
    shift.passes(total, margin.changes_at_tie)
      == (shift.passes(gap, wins_tie) and margin.is_used_up_by(shift.minus(gap)))
  }

  prove every shift: Rational {
    shift.passes(total, margin.changes_at_tie)
      == (shift.passes(gap, wins_tie) and margin.is_used_up_by(shift.minus(gap)))
  } by {
    rational.term_moves(shift, gap, margin.distance.value())
    rational.sign_of_difference(shift, gap)
    only_a_move_uses_a_margin(margin, shift.minus(gap))
  }

  rational.sign_of_difference(zero(), gap)
  only_a_move_uses_a_margin(margin, zero().minus(gap))
}

proof fn margin_scales(margin: Margin, probability: Rational, scale: Rational) {
  spec scaled = margin.distance.value().times(scale)

  require zero().at_most(probability), probability != zero(), scale.times(probability) == one()

  claim not zero().passes(scaled, margin.changes_at_tie)
  claim every shift: Rational {
    shift.passes(scaled, margin.changes_at_tie) == margin.is_used_up_by(probability.times(shift))
      and probability.times(shift.negated()) == probability.times(shift).negated()
  }

  distance = margin.distance.value()
  prove probability.times(scaled) == distance by {
    rational.product_associates(distance, scale, probability)
    rational.identities(distance)
  }

  prove every shift: Rational {
    shift.passes(scaled, margin.changes_at_tie) == margin.is_used_up_by(probability.times(shift))
      and probability.times(shift.negated()) == probability.times(shift).negated()
  } by {
    rational.weighting_keeps_order(probability, shift, scaled)
    rational.product_of_negation(probability, shift)
  }

  rational.identities(probability)
}
