// The percentages for chances that are in proportion to these weights.
fn shown(weights: [Int], places: Size) -> List<Text> {
  percentages(weights.map(weight => Fraction(weight, weights.sum())), places)
}

expect shown([1], 0) == ["100"]
expect shown([2, 1], 1) == ["66.7", "33.3"]
expect shown([1, 7999], 4) == ["0.0125", "99.9875"]

test "where the nearest percentages wouldn't total 100, the largest remainders are rounded up" {
  expect shown([204, 303, 493], 0) == ["21", "30", "49"]
  expect shown([207, 306, 487], 0) == ["21", "30", "49"]
}

test "ties go to the earlier chance" {
  expect shown([1, 1, 1], 1) == ["33.4", "33.3", "33.3"]
  expect shown([1, 7], 0) == ["13", "87"]
  expect shown([7, 1], 0) == ["88", "12"]
  expect shown(List.filled(300, 1), 0) == List<Text>.filled(100, "1") + List<Text>.filled(200, "0")
}

test "a chance that fits is never moved to make up the total" {
  expect shown([3, 1, 1, 1], 0) == ["50", "17", "17", "16"]
}

test "there can be more places than an Int has digits" {
  threes = "3".repeat(39)
  expect shown([1, 1, 1], 40) == ["33.{threes}4", "33.{threes}3", "33.{threes}3"]
}

test "remainders are compared exactly, however close they are" {
  tiny = Fraction.parse("0.{"0".repeat(400)}1")
  third = Fraction(1, 3)
  expect percentages([third.sub(tiny), third, third.add(tiny)], 0) == ["33", "33", "34"]
}

type Weight = Int where 1 <= it <= 40
type Weights = List<Weight> where 1 <= it.size <= 30
type Places = Size where it <= 4

test "percentages total 100, and each is as near as that allows" (
  weights: Weights,
  places: Places,
) {
  total = weights.sum(weight => Int(weight))
  whole = 100 * 10.pow(places)
  units = shown(weights.map(weight => Int(weight)), places)
    .map(text => text.replace(".", "").to_int() else panic("a percentage is a decimal"))
  expect units.size == weights.size and units.sum() == whole

  // How far each is above its chance, where `total` is one in the last place.
  errors = List.filled_by(units.size, at => units[at] * total - weights[at] * whole)
  expect errors.all(error => error.abs() < total)
  expect every count in 1..=errors.size { errors[..count].sum().abs() < total }

  // Moving a unit from one to another never helps, and is a tie only if it moves to a later one.
  for from, above in errors {
    for to, below in errors {
      expect above - below < total or (above - below == total and from < to)
    }
  }
}
