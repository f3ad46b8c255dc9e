import decisions { Amount, Refusal }
import ./samples { figure, number }

test "an amount is worked out at its figures' present values" {
  (price, p) = (figure("price", "900"), figure("p", "3/5"))
  expect Amount.whole(-100).sub(price).present == number("-1000")
  expect Amount.whole(1).sub(p).present == number("2/5")
  expect price.mul(number("1/7")).add(p.neg()).add(Amount.fixed(number("0.5"))).present
    == number("8993/70")
}

test "a sum can't give one name two values" {
  expect figure("price", "900").add(figure("price", "950")) fails :two_values("price")
  expect figure("price", "900").sub(figure("price", "950")) fails :two_values("price")
  expect figure("price", "900").add(figure("price", "1800/2")).present == number("1800")
}

test "names are compared exactly as they're written" {
  other = each("Price", "price ", "pric", "")
  expect figure("price", "900").add(figure(other, "950")).present == number("1850")
}

test "an amount that's added to itself again and again stays small" {
  var amount = figure("x", "1"), expected = number("1")
  for _ in 0..200 {
    amount = amount.add(amount)
    expected = expected.add(expected)
  }

  expect amount.present == expected
}

expect "{Refusal.two_values("price")}" == `the figure "price" has two different values`
