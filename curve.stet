// What part of a tree is worth as one figure moves, and which branches earn that.
//
// Everything here is in terms of the figure's shift, which is how far it is above its present
// value.

part proofs/curve

import ./fraction { Fraction, Unreduced }
import ./rational { Rational, zero }

// A place that splits the shifts in two. No shift is on a cut, so each boundary has one owner.
pub type Cut = below_all | just_below(Fraction) | just_above(Fraction) | above_all

pub fn Cut.precedes(self, other: Cut) -> Bool {
  claim if result { @is_no_later_than(other) } else { other.is_no_later_than(self) }
  claim if result { self is not :above_all and other is not :below_all }

  proof cuts_are_ordered(self, other)

  match (self, other) {
    (:above_all, _) | (_, :below_all) => false
    (:below_all, _) | (_, :above_all) => true
    (:just_below(a), :just_above(b)) => a.compare(b) <= 0
    (:just_below(a) | :just_above(a), :just_below(b) | :just_above(b)) => a.compare(b) < 0
  }
}

pub fn earlier(a: Cut, b: Cut) -> Cut {
  claim every x: Rational { result.is_below(x) == (a.is_below(x) or b.is_below(x)) }

  if b.precedes(a) { b } else { a }
}

fn later(a: Cut, b: Cut) -> Cut {
  claim every x: Rational { result.is_below(x) == (a.is_below(x) and b.is_below(x)) }

  if a.precedes(b) { b } else { a }
}

// The shifts between two cuts. There are none unless `from` precedes `until`.
pub data Span { from: Cut = :below_all, until: Cut = :above_all }

pub fn Span.keep_where_not_negative(edit self, line: Line) {
  claim every x: Rational {
    @has(x) == ((old self).has(x) and zero().at_most(line.value_at(x)))
  }

  proof level_line_stays(line)
  root = fraction.quotient(line.present.neg(), line.slope) else {
    if line.present.sign() < 0 { @from = :above_all }
    return
  }

  // A rising line keeps the shifts from its root up, and a falling one those from its root down.
  proof sign_changes_at_the_root(line, root.value())
  is_rising = line.slope.sign() > 0
  match @locate(root) {
    :below => if not is_rising { @until = :below_all }
    :above => if is_rising { @from = :above_all }
    // Finding a long root's lowest terms is slow, so that's done only if it can become an end.
    :between_ends => if is_rising {
      @from = later(@from, :just_below(root.reduced()))
    } else {
      @until = earlier(@until, :just_above(root.reduced()))
    }
  }
}

// A shift that's at one of a span's ends counts as between them, whether or not the span has it.
type Location = below | between_ends | above

fn Span.locate(self, shift: Unreduced) -> Location {
  claim every x: Rational {
    if result is not :between_ends and @has(x) {
      (result is :below) == shift.value().at_most(x)
        and (result is :below) == shift.value().less_than(x)
    }
  } by {
    // On either side, the span's end lies between the shift and x.
    rational.order_is_total(x, shift.value())
    if @from is :just_below(low) | :just_above(low) {
      rational.order_is_total(low.value(), x)
      rational.order_is_transitive(low.value(), x, shift.value())
    }

    // The upper end mirrors the lower.
    if @until is :just_below(high) | :just_above(high) {
      rational.order_is_total(high.value(), x)
      rational.order_is_transitive(shift.value(), x, high.value())
    }
  }

  if @from is :just_below(low) | :just_above(low) and shift.compare(low) < 0 { return :below }
  if @until is :just_below(high) | :just_above(high) and shift.compare(high) > 0 { return :above }
  :between_ends
}

// A number that's `present` now, and rises by `slope` for each unit of shift.
pub data Line { present: Fraction, slope: Fraction }

pub fn Line.at(self, shift: Fraction) -> Fraction {
  claim result.value() == @value_at(shift.value())

  @present.add(@slope.mul(shift))
}

pub fn Line.add(self, other: Line) -> Line {
  claim every x: Rational { result.value_at(x) == @value_at(x).plus(other.value_at(x)) } by {
    rational.lines_add(
      @present.value(),
      @slope.value(),
      other.present.value(),
      other.slope.value(),
      x,
    )
  }

  Line { present: @present.add(other.present), slope: @slope.add(other.slope) }
}

pub fn Line.sub(self, other: Line) -> Line {
  claim every x: Rational { result.value_at(x) == @value_at(x).minus(other.value_at(x)) } by {
    rational.lines_subtract(
      @present.value(),
      @slope.value(),
      other.present.value(),
      other.slope.value(),
      x,
    )
  }

  Line { present: @present.sub(other.present), slope: @slope.sub(other.slope) }
}

pub fn Line.mul(self, factor: Fraction) -> Line {
  claim every x: Rational { result.value_at(x) == @value_at(x).times(factor.value()) } by {
    rational.line_scales(@present.value(), @slope.value(), factor.value(), x)
  }

  Line { present: @present.mul(factor), slope: @slope.mul(factor) }
}

pub fn Line.is_zero_throughout(self, span: Span) -> Bool {
  claim every x: Rational {
    if result and span.has(x) { @value_at(x) == zero() }
  } by {
    if span.from is :just_below(low) { rational.order_is_total(low.value(), x) }
  }

  proof level_line_stays(self)

  if (span.from, span.until) is (:just_below(low), :just_above(high)) and low.compare(high) == 0 {
    return @at(low).is_zero()
  }

  @present.is_zero() and @slope.is_zero()
}

// The branches that a plan follows out of one node. Neighboring plans have most of their picks in
// common, so these are shared, and a whole Plan is only built for a range that's returned.
pub type Picks = empty | one(Pick) | both(Frozen<Picks>, Frozen<Picks>)

// A branch's position in its node, and the picks at the node that it leads to.
pub data Pick { at: Size, then: Frozen<Picks> }

pub fn Picks.list(self) -> List<Pick> {
  claim identical(result, @listed())

  match self {
    :empty => []
    :one(pick) => [pick]
    :both(first, second) => first.list() + second.list()
  }
}

// One plan, and what it's worth. A piece starts where the one before it ends.
pub data Piece { until: Cut, worth: Line, picks: Frozen<Picks> }

// The pieces are in order, and the last one ends above all shifts.
pub type Curve = List<Piece>

// A worth that never moves, with nothing to pick.
pub fn flat(worth: Fraction) -> Curve {
  claim is_whole(result)
  claim every x: Rational {
    worth_at(result, x) == worth.value() and picks_at(result, x).size == 0
  }

  line = Line { present: worth, slope: Fraction.whole(0) }
  proof level_line_stays(line)
  [Piece { until: :above_all, worth: line, picks: Frozen.of(Picks.empty) }]
}

// A curve as it looks from before the branch that leads to it, which is at `at` in its node.
pub fn through_branch(curve: [Piece], at: Size, payoff: Line) -> Curve {
  proved require is_whole(curve)
  claim is_whole(result) by { same_cuts_are_whole(curve, result) }
  claim every x: Rational {
    worth_at(result, x) == payoff.value_at(x).plus(worth_at(curve, x))
      and picks_at(result, x).size == 1
      and picks_at(result, x)[0].at == at
      and identical(picks_at(result, x)[0].then.listed(), picks_at(curve, x))
  } by {
    same_cuts_have_the_same_place(curve, result, x)

    // Naming the one piece that has the shift keeps the search short.
    prove place_of(curve, x) is some(i)
      and curve[i].goes_through(result[i], at, payoff)
      and identical(picks_at(result, x), result[i].picks.listed())
  }

  var pieces = Curve()
  for done, piece in curve {
    invariant pieces.size == done
    invariant every i in 0..done { curve[i].goes_through(pieces[i], at, payoff) }

    picks = Frozen.of(Picks.one(Pick { at, then: piece.picks }))
    pieces.push(Piece { until: piece.until, worth: payoff.add(piece.worth), picks })
  }

  pieces
}

pub fn weighted(curve: [Piece], probability: Fraction) -> Curve {
  proved require is_whole(curve)
  claim is_whole(result) by { same_cuts_are_whole(curve, result) }
  claim every x: Rational {
    worth_at(result, x) == worth_at(curve, x).times(probability.value())
      and identical(picks_at(result, x), picks_at(curve, x))
  } by {
    same_cuts_have_the_same_place(curve, result, x)
  }

  var pieces = Curve()
  for done, piece in curve {
    invariant pieces.size == done
    invariant every i in 0..done { curve[i].is_weighted_to(pieces[i], probability.value()) }

    pieces.push(Piece { ..piece, worth: piece.worth.mul(probability) })
  }

  pieces
}

// At each shift, this takes the highest curve, or the first of those that tie. Halving the list
// means that a piece is only merged a few times, however many curves there are.
pub fn highest(curves: [Curve]) -> Curve {
  require not curves.is_empty()
  proved require every each in curves { is_whole(each) }
  claim is_whole(result)
  claim every x: Rational { is_alike_at(result, curves[first_highest(curves, x)], x) }

  if curves.size == 1 { return curves[0] }
  half = curves.size / 2
  higher(highest(curves[..half]), highest(curves[half..]))
}

fn higher(first: [Piece], second: [Piece]) -> Curve {
  proved require is_whole(first), is_whole(second)
  claim is_whole(result)
  claim every x: Rational { is_higher_at(result, first, second, x) }

  var merged = Curve(), i: Size = 0, j: Size = 0
  var from = Cut.below_all, previous: Source? = none
  while i < first.size and j < second.size {
    invariant i <= first.size and j <= second.size and ends_at(merged, from)
    invariant previous is none
      or (merged.size > 0
        and previous is some(last)
        and last.is_like(merged[merged.size - 1], first, second))
    invariant every x: Rational { is_higher_so_far(merged, from, first, i, second, j, x) }

    spec before = merged
    spec old_i = i
    spec old_j = j
    span = Span { from: copy from, until: earlier(first[i].until, second[j].until) }
    var lead = copy span
    lead.keep_where_not_negative(first[i].worth.sub(second[j].worth))
    (source, change) = if from.precedes(lead.from) {
      (Source.second(j), lead.from)
    } else if from.precedes(lead.until) {
      (Source.first(i), lead.until)
    } else {
      (Source.second(j), Cut.above_all)
    }

    until = earlier(change, span.until)

    // The winner's piece carries on past the end of a loser's.
    if source == previous {
      merged[merged.size - 1].until = until
    } else {
      winner = if source is :first(_) { first[i] } else { second[j] }
      merged.push(Piece { ..winner, until })
    }

    if not until.precedes(first[i].until) { i += 1 }
    if not until.precedes(second[j].until) { j += 1 }
    prove every x: Rational { is_higher_so_far(merged, until, first, i, second, j, x) } by {
      rational.sign_of_difference(first[old_i].worth.value_at(x), second[old_j].worth.value_at(x))
      cursor_moves(first, old_i, i, from, until, x)
      cursor_moves(second, old_j, j, from, until, x)
      curve_grows(before, merged, from, until, x)
    }

    from = until
    previous = source
  }

  merged
}

// A piece of one of the two curves that are being merged.
type Source = first(Size) | second(Size)

// At each shift, this adds up the curves, and joins their picks in order.
pub fn total(curves: [Curve]) -> Curve {
  require not curves.is_empty()
  proved require every each in curves { is_whole(each) }
  claim is_whole(result)
  claim every x: Rational { is_total_at(result, curves, x) }

  prove every x: Rational { curves.size > 1 or is_total_at(curves[0], curves, x) } by {
    rational.identities(worth_at(curves[0], x))
  }

  if curves.size == 1 { return curves[0] }
  half = curves.size / 2
  (first, second) = (total(curves[..half]), total(curves[half..]))
  merged = sum(first, second)
  prove every x: Rational { is_total_at(merged, curves, x) } by {
    halves_make_the_total(curves, half, first, second, merged, x)
  }

  merged
}

fn sum(first: [Piece], second: [Piece]) -> Curve {
  proved require is_whole(first), is_whole(second)
  claim is_whole(result)
  claim every x: Rational { is_sum_at(result, first, second, x) }

  var merged = Curve(), i: Size = 0, j: Size = 0
  spec var from = Cut.below_all
  while i < first.size and j < second.size {
    invariant every x: Rational { is_sum_so_far(merged, from, first, i, second, j, x) }

    spec before = merged
    spec old_i = i
    spec old_j = j
    until = earlier(first[i].until, second[j].until)
    merged.push(Piece {
      until,
      worth: first[i].worth.add(second[j].worth),
      picks: Frozen.of(Picks.both(first[i].picks, second[j].picks)),
    })

    if not until.precedes(first[i].until) { i += 1 }
    if not until.precedes(second[j].until) { j += 1 }
    prove every x: Rational { is_sum_so_far(merged, until, first, i, second, j, x) } by {
      cursor_moves(first, old_i, i, from, until, x)
      cursor_moves(second, old_j, j, from, until, x)
      curve_grows(before, merged, from, until, x)
    }

    spec from = until
  }

  merged
}

// The claims above are written in terms of these definitions, which are never compiled.

pub spec fn Cut.is_below(self, x: Rational) -> Bool {
  match self {
    :below_all => true
    :just_below(shift) => shift.value().at_most(x)
    :just_above(shift) => shift.value().less_than(x)
    :above_all => false
  }
}

pub spec fn Cut.is_no_later_than(self, other: Cut) -> Bool {
  every x: Rational {
    if other.is_below(x) { @is_below(x) }
  }
}

pub spec fn Span.has(self, x: Rational) -> Bool { @from.is_below(x) and not @until.is_below(x) }

pub spec fn Line.value_at(self, x: Rational) -> Rational {
  @present.value().plus(@slope.value().times(x))
}

pub spec fn Picks.listed(self) -> [Pick] {
  match self {
    :empty => []
    :one(pick) => [pick]
    :both(first, second) => first.listed() + second.listed()
  }
}

// The pieces are in order, and no shift is past the last one.
pub spec fn is_whole(curve: [Piece]) -> Bool {
  curve.size > 0 and every x: Rational {
    is_ordered_at(curve, x) and not curve[curve.size - 1].until.is_below(x)
  }
}

pub spec fn is_ordered_at(curve: [Piece], x: Rational) -> Bool {
  every j in 0..curve.size {
    every i in 0..j {
      if curve[j].until.is_below(x) { curve[i].until.is_below(x) }
    }
  }
}

// The position of the piece that has the shift.
pub spec fn place_of(curve: [Piece], x: Rational) -> Int? {
  curve.find_where(each => not each.until.is_below(x))
}

pub spec fn worth_at(curve: [Piece], x: Rational) -> Rational {
  at = place_of(curve, x) else return zero()
  curve[at].worth.value_at(x)
}

pub spec fn picks_at(curve: [Piece], x: Rational) -> [Pick] {
  at = place_of(curve, x) else return []
  curve[at].picks.listed()
}

pub spec fn is_alike_at(a: [Piece], b: [Piece], x: Rational) -> Bool {
  worth_at(a, x) == worth_at(b, x) and identical(picks_at(a, x), picks_at(b, x))
}

// The position of the first curve that none is above.
pub spec fn first_highest(curves: [Curve], x: Rational) -> Int {
  require curves.size > 0
  decreases curves.size
  claim 0 <= result < curves.size

  if curves.size == 1 { return 0 }
  half = curves.size / 2
  (a, b) = (first_highest(curves[..half], x), half + first_highest(curves[half..], x))
  if worth_at(curves[b], x).at_most(worth_at(curves[a], x)) { a } else { b }
}

// If each of the curves has one pick, the total has them all, in order.
pub spec fn is_total_at(whole: [Piece], curves: [Curve], x: Rational) -> Bool {
  worth_at(whole, x) == total_worth(curves, x)
    and if every each in curves { picks_at(each, x).size == 1 } {
      picks_at(whole, x).size == curves.size and every i in 0..curves.size {
        identical(picks_at(whole, x)[i], picks_at(curves[i], x)[0])
      }
    } else {
      true
    }
}

pub spec fn total_worth(curves: [Curve], x: Rational) -> Rational {
  last = curves.last() else return zero()
  total_worth(curves[..curves.size - 1], x).plus(worth_at(last, x))
}
