// Why merging two curves a piece at a time gives the right answer at every shift.

part of curve

proof fn cuts_are_ordered(a: Cut, b: Cut) {
  claim if a is :just_below(low) | :just_above(low) and b is :just_below(high) | :just_above(high) {
    if low.value().less_than(high.value())
        or (low.value() == high.value() and (a is :just_below(_) or b is :just_above(_))) {
      a.is_no_later_than(b)
    }
  }

  (:just_below(low) | :just_above(low)) = a else return
  (:just_below(high) | :just_above(high)) = b else return
  if low.value().less_than(high.value())
      or (low.value() == high.value() and (a is :just_below(_) or b is :just_above(_))) {
    prove every x: Rational {
      if b.is_below(x) { a.is_below(x) }
    } by {
      rational.order_is_total(x, high.value())
    }
  }
}

pub proof fn level_line_stays(line: Line) {
  claim if line.slope.value() == zero() {
    every x: Rational { line.value_at(x) == line.present.value() }
  }

  prove every x: Rational {
    line.present.value().plus(zero().times(x)) == line.present.value()
  } by {
    rational.identities(x)
    rational.identities(line.present.value())
  }
}

proof fn sign_changes_at_the_root(line: Line, root: Rational) {
  spec slope = line.slope.value()

  require slope != zero(), root.times(slope) == line.present.value().negated()

  claim every x: Rational {
    zero().at_most(line.value_at(x))
      == if zero().less_than(slope) { root.at_most(x) } else { x.at_most(root) }
  } by {
    rational.sign_of_line(line.present.value(), slope, root, x)
  }
}

spec fn Piece.goes_through(self, outer: Piece, at: Int, payoff: Line) -> Bool {
  identical(outer.until, @until)
    and outer.picks is :one(pick)
    and pick.at == at
    and identical(pick.then, @picks)
    and every x: Rational {
      outer.worth.value_at(x) == payoff.value_at(x).plus(@worth.value_at(x))
    }
}

spec fn Piece.is_weighted_to(self, outer: Piece, weight: Rational) -> Bool {
  identical(outer.until, @until)
    and identical(outer.picks, @picks)
    and every x: Rational { outer.worth.value_at(x) == @worth.value_at(x).times(weight) }
}

proof fn same_cuts_are_whole(a: [Piece], b: [Piece]) {
  require is_whole(a), b.size == a.size, every i in 0..a.size { identical(b[i].until, a[i].until) }
  claim is_whole(b)
}

proof fn same_cuts_have_the_same_place(a: [Piece], b: [Piece], x: Rational) {
  require is_whole(a), b.size == a.size, every i in 0..a.size { identical(b[i].until, a[i].until) }
  claim place_of(a, x) is not none and place_of(b, x) == place_of(a, x)
}

spec fn ends_at(curve: [Piece], cut: Cut) -> Bool {
  if curve.last() is some(last) { identical(last.until, cut) } else { cut is :below_all }
}

// A merge that has got as far as `from` is reading the piece at `at`.
spec fn is_reading(curve: [Piece], at: Int, from: Cut, x: Rational) -> Bool {
  0 <= at <= curve.size
    and (at == 0 or not from.is_below(x) or curve[at - 1].until.is_below(x))
    and (at == curve.size or not curve[at].until.is_below(x) or from.is_below(x))
}

proof fn cursor_moves(curve: [Piece], at: Int, next: Int, from: Cut, until: Cut, x: Rational) {
  require is_whole(curve), at < curve.size, is_reading(curve, at, from, x)
  require from.is_below(x) or not until.is_below(x)
  require until.is_below(x) or not curve[at].until.is_below(x)
  require next == at or (next == at + 1 and (curve[at].until.is_below(x) or not until.is_below(x)))
  claim is_reading(curve, next, until, x)
  claim if from.is_below(x) and not until.is_below(x) { place_of(curve, x) == at }
}

// The curve has a new piece, or its last one has been stretched.
proof fn curve_grows(before: [Piece], after: [Piece], from: Cut, until: Cut, x: Rational) {
  spec last = after.size - 1

  require after.size > 0, ends_at(before, from), ends_at(after, until), is_ordered_at(before, x)
  require from.is_below(x) or not until.is_below(x)
  require after.size == before.size + 1
    or (after.size == before.size and after[last].is_like(before[last]))
  require every i in 0..last { identical(after[i], before[i]) }

  claim is_ordered_at(after, x)
  claim if not from.is_below(x) { is_alike_at(after, before, x) }
  claim if from.is_below(x) and not until.is_below(x) { place_of(after, x) == last }

  if not from.is_below(x) { prove place_of(after, x) == place_of(before, x) }
}

spec fn Piece.is_like(self, other: Piece) -> Bool {
  identical(@worth, other.worth) and identical(@picks, other.picks)
}

spec fn Source.is_like(self, piece: Piece, first: [Piece], second: [Piece]) -> Bool {
  match self {
    :first(at) => at < first.size and piece.is_like(first[at])
    :second(at) => at < second.size and piece.is_like(second[at])
  }
}

spec fn is_higher_at(merged: [Piece], first: [Piece], second: [Piece], x: Rational) -> Bool {
  if worth_at(second, x).at_most(worth_at(first, x)) {
    is_alike_at(merged, first, x)
  } else {
    is_alike_at(merged, second, x)
  }
}

spec fn is_higher_so_far(
  merged: [Piece],
  from: Cut,
  first: [Piece],
  i: Int,
  second: [Piece],
  j: Int,
  x: Rational,
) -> Bool {
  is_ordered_at(merged, x)
    and is_reading(first, i, from, x)
    and is_reading(second, j, from, x)
    and (from.is_below(x) or is_higher_at(merged, first, second, x))
}

spec fn is_sum_at(merged: [Piece], first: [Piece], second: [Piece], x: Rational) -> Bool {
  worth_at(merged, x) == worth_at(first, x).plus(worth_at(second, x))
    and identical(picks_at(merged, x), picks_at(first, x) + picks_at(second, x))
}

spec fn is_sum_so_far(
  merged: [Piece],
  from: Cut,
  first: [Piece],
  i: Int,
  second: [Piece],
  j: Int,
  x: Rational,
) -> Bool {
  is_ordered_at(merged, x)
    and is_reading(first, i, from, x)
    and is_reading(second, j, from, x)
    and (from.is_below(x) or is_sum_at(merged, first, second, x))
}

proof fn halves_make_the_total(
  curves: [Curve],
  half: Int,
  first: [Piece],
  second: [Piece],
  merged: [Piece],
  x: Rational,
) {
  require 0 < half < curves.size, is_sum_at(merged, first, second, x)
  require is_total_at(first, curves[..half], x), is_total_at(second, curves[half..], x)
  claim is_total_at(merged, curves, x)

  total_worth_splits(curves, half, x)
}

proof fn total_worth_splits(curves: [Curve], at: Int, x: Rational) {
  require 0 <= at <= curves.size
  decreases curves.size
  claim total_worth(curves, x) == total_worth(curves[..at], x).plus(total_worth(curves[at..], x))

  if at == curves.size { return }
  last = curves.size - 1
  total_worth_splits(curves[..last], at, x)
  rational.sum_associates(
    total_worth(curves[..at], x),
    total_worth(curves[at..last], x),
    worth_at(curves[last], x),
  )
}

pub proof fn none_is_above_the_first_highest(curves: [Curve], x: Rational) {
  spec best = first_highest(curves, x)

  require curves.size > 0
  decreases curves.size

  claim every i in 0..curves.size {
    worth_at(curves[best], x).passes(worth_at(curves[i], x), i >= best)
  }

  if curves.size == 1 { return }
  half = curves.size / 2
  none_is_above_the_first_highest(curves[..half], x)
  none_is_above_the_first_highest(curves[half..], x)
  a = worth_at(curves[first_highest(curves[..half], x)], x)
  b = worth_at(curves[half + first_highest(curves[half..], x)], x)
  prove every i in 0..curves.size {
    worth_at(curves[best], x).passes(worth_at(curves[i], x), i >= best)
  } by {
    worth = worth_at(curves[i], x)
    if i < half { rational.order_is_transitive(b, worth, a) }
  }
}
