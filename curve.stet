// What part of a tree is worth as one figure moves, and which branches earn that.
//
// Everything here is in terms of the figure's shift, which is how far it is above its present
// value.

import ./fraction { Fraction }

// A place that splits the shifts in two. No shift is on a cut, so each boundary has one owner.
pub type Cut = bottom | just_below(Fraction) | just_above(Fraction) | top

pub fn Cut.precedes(self, other: Cut) -> Bool {
  match (self, other) {
    (:top, _) | (_, :bottom) => false
    (:bottom, _) | (_, :top) => true
    (:just_below(a), :just_above(b)) => a.compare(b) <= 0
    (:just_below(a) | :just_above(a), :just_below(b) | :just_above(b)) => a.compare(b) < 0
  }
}

pub fn earlier(a: Cut, b: Cut) -> Cut {
  if b.precedes(a) { b } else { a }
}

// The shifts between two cuts.
pub data Span { from: Cut = :bottom, until: Cut = :top }

pub fn Span.narrow_to(edit self, other: Span) {
  if @from.precedes(other.from) { @from = other.from }
  if other.until.precedes(@until) { @until = other.until }
}

// A number that's `present` now, and rises by `slope` for each unit of shift.
pub data Line { present: Fraction, slope: Fraction }

pub fn Line.at(self, shift: Fraction) -> Fraction { @present.add(@slope.mul(shift)) }

pub fn Line.add(self, other: Line) -> Line {
  Line { present: @present.add(other.present), slope: @slope.add(other.slope) }
}

pub fn Line.sub(self, other: Line) -> Line {
  Line { present: @present.sub(other.present), slope: @slope.sub(other.slope) }
}

pub fn Line.mul(self, factor: Fraction) -> Line {
  Line { present: @present.mul(factor), slope: @slope.mul(factor) }
}

// Returns the shifts at which the line is 0 or more.
pub fn Line.where_not_negative(self) -> Span {
  root = @present.neg().div(@slope) else {
    return if @present.sign() < 0 { Span { from: :top } } else { Span {} }
  }

  if @slope.sign() > 0 {
    Span { from: :just_below(root) }
  } else {
    Span { until: :just_above(root) }
  }
}

pub fn Line.is_zero_throughout(self, span: Span) -> Bool {
  if (span.from, span.until) is (:just_below(low), :just_above(high)) and low.compare(high) == 0 {
    return @at(low).is_zero()
  }

  @present.is_zero() and @slope.is_zero()
}

// The branches that a plan follows out of one node. Neighboring plans have most of their picks in
// common, so these are shared, and a whole Plan is only built for a range that's returned.
pub type Picks = empty | one(Pick) | both(Frozen<Picks>, Frozen<Picks>)

// A branch's position in its node, and the picks at the node that it leads to.
pub data Pick { at: Size, then: Frozen<Picks> }

pub fn Picks.list(self) -> List<Pick> {
  match self {
    :empty => []
    :one(pick) => [pick]
    :both(first, second) => first.list() + second.list()
  }
}

// One plan, and what it's worth. A piece starts where the one before it ends.
pub data Piece { until: Cut, worth: Line, picks: Frozen<Picks> }

// The pieces are in order, and the last one ends at the top.
pub type Curve = List<Piece>

// A worth that never moves, with nothing to pick.
pub fn flat(worth: Fraction) -> Curve {
  line = Line { present: worth, slope: Fraction.whole(0) }
  [Piece { until: :top, worth: line, picks: Frozen.of(Picks.empty) }]
}

// A curve as it looks from before the branch that leads to it, which is at `at` in its node.
pub fn through_branch(curve: [Piece], at: Size, payoff: Line) -> Curve {
  curve.map(piece => Piece {
    until: piece.until,
    worth: payoff.add(piece.worth),
    picks: Frozen.of(Picks.one(Pick { at, then: piece.picks })),
  })
}

pub fn weighted(curve: [Piece], probability: Fraction) -> Curve {
  curve.map(piece => Piece { ..piece, worth: piece.worth.mul(probability) })
}

// At each shift, this takes the highest curve, or the first of those that tie. Halving the list
// means that a piece is only merged a few times, however many curves there are.
pub fn highest(curves: [Curve]) -> Curve {
  require not curves.is_empty()

  if curves.size == 1 { return curves[0] }
  half = curves.size / 2
  higher(highest(curves[..half]), highest(curves[half..]))
}

fn higher(first: [Piece], second: [Piece]) -> Curve {
  var merged = Curve(), i: Size = 0, j: Size = 0
  var from = Cut.bottom, previous: Source? = none
  while i < first.size and j < second.size {
    lead = first[i].worth.sub(second[j].worth).where_not_negative()
    (source, change) = if from.precedes(lead.from) {
      (Source.second(j), lead.from)
    } else if from.precedes(lead.until) {
      (Source.first(i), lead.until)
    } else {
      (Source.second(j), Cut.top)
    }

    until = earlier(change, earlier(first[i].until, second[j].until))

    // The winner's piece carries on past the end of a loser's.
    if source == previous {
      merged[merged.size - 1].until = until
    } else {
      winner = if source is :first(_) { first[i] } else { second[j] }
      merged.push(Piece { ..winner, until })
    }

    if not until.precedes(first[i].until) { i += 1 }
    if not until.precedes(second[j].until) { j += 1 }
    from = until
    previous = source
  }

  merged
}

// A piece of one of the two curves that are being merged.
type Source = first(Size) | second(Size)

// At each shift, this adds up the curves, and joins their picks in order.
pub fn total(curves: [Curve]) -> Curve {
  require not curves.is_empty()

  if curves.size == 1 { return curves[0] }
  half = curves.size / 2
  sum(total(curves[..half]), total(curves[half..]))
}

fn sum(first: [Piece], second: [Piece]) -> Curve {
  var merged = Curve(), i: Size = 0, j: Size = 0
  while i < first.size and j < second.size {
    until = earlier(first[i].until, second[j].until)
    merged.push(Piece {
      until,
      worth: first[i].worth.add(second[j].worth),
      picks: Frozen.of(Picks.both(first[i].picks, second[j].picks)),
    })

    if not until.precedes(first[i].until) { i += 1 }
    if not until.precedes(second[j].until) { j += 1 }
  }

  merged
}
