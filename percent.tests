// The percentages for chances that are in proportion to these weights.
fn shown(weights: [Int], places: Size) -> List<Text> {
  percentages(weights.map(weight => Fraction(weight, weights.sum())), places)
}

expect shown([1], 0) == ["100"]
expect shown([2, 1], 1) == ["66.7", "33.3"]
expect shown([1, 7999], 4) == ["0.0125", "99.9875"]

test "where the nearest percentages wouldn't total 100, the largest remainders are rounded up" {
  expect shown([204, 303, 493], 0) == ["21", "30", "49"]
  expect shown([207, 306, 487], 0) == ["21", "30", "49"]
}

test "ties go to the earlier chance" {
  expect shown([1, 1, 1], 1) == ["33.4", "33.3", "33.3"]
  expect shown([1, 7], 0) == ["13", "87"]
  expect shown([7, 1], 0) == ["88", "12"]
}

test "unless that would take a running total a whole unit from the exact one" {
  expect shown(List.filled(300, 1), 0)
    == List.filled_by(300, at => "{if at % 3 == 1 { 1 } else { 0 }}")
}

test "a chance that fits is never moved to make up the total" {
  expect shown([3, 1, 1, 1], 0) == ["50", "17", "17", "16"]
}

test "there can be more places than an Int has digits" {
  threes = "3".repeat(39)
  expect shown([1, 1, 1], 40) == ["33.{threes}4", "33.{threes}3", "33.{threes}3"]
}

test "remainders are compared exactly, however close they are" {
  tiny = Fraction.parse("0.{"0".repeat(400)}1")
  third = Fraction(1, 3)
  expect percentages([third.sub(tiny), third, third.add(tiny)], 0) == ["33", "33", "34"]
}

test "so are running totals, however close they are to a whole unit or a half" {
  tiny = Fraction.parse("0.{"0".repeat(400)}1")
  (small, large) = (Fraction(1, 8), Fraction(3, 8))
  expect percentages([small, small.add(tiny), large, large.sub(tiny)], 0)
    == ["13", "13", "37", "37"]

  var chances = List.filled(40, Fraction(1, 40))
  chances[2] = chances[2].sub(tiny)
  chances[4] = chances[4].add(tiny)
  expect percentages(chances, 0)[..6] == ["3", "2", "2", "3", "3", "2"]
}

// A slow model of the two ways to round, in plain integers. Each gives units out of `whole`.
fn by_largest_remainders(weights: [Int], whole: Int) -> List<Int> {
  var units = weights.map(weight => weight * whole / weights.sum())
  while units.sum() < whole {
    errors = List.filled_by(units.size, at => (units[at] * weights.sum() - weights[at] * whole, at))
    (_, neediest) = errors.min() else panic("there's a weight")
    units[neediest] += 1
  }

  units
}

fn by_running_totals(weights: [Int], whole: Int) -> List<Int> {
  var units = List<Int>()
  for count in 1..=weights.size {
    nearest = (2 * weights[..count].sum() * whole + weights.sum()) / (2 * weights.sum())
    units.push(nearest - units.sum())
  }

  units
}

fn keeps_up(units: [Int], weights: [Int], whole: Int) -> Bool {
  every count in 1..=units.size {
    (units[..count].sum() * weights.sum() - weights[..count].sum() * whole).abs() < weights.sum()
  }
}

type Weight = Int where 1 <= it <= 40
type Weights = List<Weight> where 1 <= it.size <= 30
type Places = Size where it <= 4

test "percentages total 100, and each is as near as that and the running totals allow" (
  drawn: Weights,
  places: Places,
) {
  // With fewer different weights, ties are common.
  kinds = each(2, 40)
  weights = drawn.map(weight => 1 + (Int(weight) - 1) % kinds)
  total = weights.sum()
  whole = 100 * 10.pow(places)
  units = shown(weights, places)
    .map(text => text.replace(".", "").to_int() else panic("a percentage is a decimal"))
  expect units.size == weights.size and units.sum() == whole

  // How far each is above its chance, where `total` is one in the last place.
  errors = List.filled_by(units.size, at => units[at] * total - weights[at] * whole)
  expect errors.all(error => error.abs() < total)
  expect keeps_up(units, weights, whole)
  if not keeps_up(by_largest_remainders(weights, whole), weights, whole) {
    expect units == by_running_totals(weights, whole)
    return
  }

  // Moving a unit from one to another never helps, and is a tie only if it moves to a later one.
  for from, above in errors {
    for to, below in errors {
      expect above - below < total or (above - below == total and from < to)
    }
  }
}
