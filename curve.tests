// With so few lines, many are equal or parallel, or meet at one point.
type Small = Int where -2 <= it <= 2
type Lines = List<(Small, Small)> where 1 <= it.size <= 7

fn line(numbers: (Small, Small)) -> Line {
  (present, slope) = numbers
  Line { present: Fraction.whole(present), slope: Fraction.whole(slope) }
}

// Each line is picked by its position.
fn envelope(lines: Lines) -> Curve {
  nothing = flat(Fraction.whole(0))
  highest(List.filled_by(lines.size, at => through_branch(nothing, at, line(lines[at]))))
}

// These include every place where two lines can cross, and one between each two of those.
fn shifts() -> List<Fraction> { List.filled_by(241, n => Fraction(n - 120, 24)) }

fn piece_for(curve: Curve, shift: Fraction) -> Piece {
  curve.first_where(each => Cut.just_below(shift).precedes(each.until))
    else panic("the last piece has no end")
}

fn Piece.positions(self) -> List<Int> { @picks.list().map(pick => Int(pick.at)) }

fn first_highest(lines: Lines, shift: Fraction) -> Int {
  worths = lines.map(each => line(each).at(shift))
  worths.find_where(worth => worths.all(other => other.compare(worth) <= 0)) else panic("no lines")
}

fn has_no_needless_piece(curve: Curve) -> Bool {
  every at in 1..curve.size {
    curve[at - 1].until.precedes(curve[at].until)
      and curve[at - 1].positions() != curve[at].positions()
  }
}

test "cuts are ordered by their values, and then by their sides" {
  (low, high) = (Fraction(-1, 2), Fraction(1, 3))
  cuts: List<Cut> = [
    :below_all,
    :just_below(low),
    :just_above(low),
    :just_below(high),
    :just_above(high),
    :above_all,
  ]
  (i, j) = (each(0..6), each(0..6))
  expect cuts[i].precedes(cuts[j]) == (i < j)
}

test "the highest curve has the first of the highest lines at each shift" (lines: Lines) {
  curve = envelope(lines)
  expect has_no_needless_piece(curve)
  for shift in shifts() {
    best = first_highest(lines, shift)
    expect piece_for(curve, shift).positions() == [best]
    expect piece_for(curve, shift).worth == line(lines[best])
  }
}

test "a total adds its curves up, and keeps their picks in order" (a: Lines, b: Lines, c: Lines) {
  parts = [envelope(a), envelope(b), envelope(c)]
  curve = total(parts)
  expect has_no_needless_piece(curve)
  for shift in shifts() {
    [x, y, z] = parts.map(part => piece_for(part, shift)) else panic("there are three")
    expect piece_for(curve, shift).worth == x.worth.add(y.worth).add(z.worth)
    expect piece_for(curve, shift).positions() == x.positions() + y.positions() + z.positions()
  }
}
