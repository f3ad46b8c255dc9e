// Makes every call in README.md's table, for test/release.sh. Each line of main stands alone, since
// slow/release_each_call.sh also releases them one at a time.
import decisions { Amount, Event, Fraction, Option, Tree }

fn sample() -> Tree {
  repair = Tree.chance([
    Event("holds", Amount.fixed(Fraction(3, 5))),
    Event("breaks", Amount.fixed(Fraction(2, 5)), Amount.whole(-1000), Tree.end()),
  ])

  price = Amount.figure("price", Fraction.whole(900))
  Tree.choice([Option("replace", price.neg()), Option("repair", Amount.whole(-400), repair)])
}

fn main() {
  Console.print("{Tree.end().expected_payoff}")
  Console.print("{Tree.choice([Option { label: "stay" }]).expected_payoff}")
  Console.print("{Tree.chance([Event("sure", Amount.whole(1))]).expected_payoff}")
  Console.print("{sample().best_plan()}: {sample().best_plan().choice_after([]) else ""}")
  Console.print("{sample().outcomes().map(outcome => outcome.path)}")
  Console.print("{sample().spread().map(share => share.payoff)}")
  Console.print(sample().outcomes_text(1, 2))
  Console.print(sample().spread_text(1, 2))
  if sample().break_even(["replace"]) is some(found) { Console.print("{found}") }
  Console.print("{sample().break_evens().map(each => each.is_passed_by(Fraction.whole(0)))}")
  Console.print("{sample().with_payoff(["replace"], Fraction.whole(-500)).expected_payoff}")
  Console.print("{sample().figures().map(figure => figure.name)}")
  Console.print("{sample().with_figure("price", Fraction.whole(500)).expected_payoff}")
  for range in sample().ranges("price") { Console.print("{range} {range.has(Fraction.whole(0))}") }
  Console.print("{Amount.whole(7).add(Amount.whole(2)).sub(Amount.whole(1)).present}")
  Console.print("{Amount.figure("x", Fraction.whole(7)).mul(Fraction(1, 2)).neg().present}")
  Console.print("{Fraction(3, 5).add(Fraction(1, 2)).sub(Fraction(1, 3)).mul(Fraction.whole(7))}")
  Console.print("{Fraction(3, 5).div(Fraction(1, 2))?.compare(Fraction.whole(1)) else 0}")
  Console.print("{Fraction.parse("12.5%").to_fixed(2)} {Fraction(3, 5).to_float() else 0.0}")
}
