// A pump is failing. Should we replace it, repair it, or pay for a test first?
import decisions { Amount, Event, Fraction, Option, Tree }

// A new pump can be bought in three places in the tree, and its price is the same in each.
fn replace_pump() -> Option {
  Option("replace", Amount.figure("price", Fraction.whole(900)).neg())
}

// A repair is cheaper, but if it doesn't hold, the emergency that follows costs far more.
fn repair_pump(chance_of_holding: Fraction) -> Option {
  chance_of_breaking = Fraction.whole(1).sub(chance_of_holding)
  result = Tree.chance([
    Event { label: "holds", probability: chance_of_holding },
    Event { label: "breaks", probability: chance_of_breaking, payoff: Fraction.whole(-1400) },
  ])

  Option { label: "repair", payoff: Fraction.whole(-400), then: result }
}

fn test_pump() -> Option {
  if_sound = Tree.choice([replace_pump(), repair_pump(Fraction(9, 10))])
  if_worn = Tree.choice([replace_pump(), repair_pump(Fraction(3, 10))])
  finding = Tree.chance([
    Event { label: "sound", probability: Fraction(1, 2), then: if_sound },
    Event { label: "worn", probability: Fraction(1, 2), then: if_worn },
  ])

  Option { label: "test", payoff: Fraction.whole(-50), then: finding }
}

fn main() {
  tree = Tree.choice([replace_pump(), repair_pump(Fraction(3, 5)), test_pump()])
  Console.print("The best plan is expected to pay {tree.expected_payoff.to_fixed(2)}:")
  Console.print("{tree.best_plan()}")

  Console.print("\nHow it can end:")
  Console.print(tree.outcomes_text(chance_places: 1, payoff_places: 2))

  Console.print("\nBreak-even points:")
  for break_even in tree.break_evens() { Console.print("{break_even}") }

  Console.print("\nThe best plan for each price of a new pump:")
  for range in tree.ranges("price") { Console.print("{range}") }

  Console.print("\nIf the test cost 200:")
  Console.print("{tree.with_payoff(["test"], Fraction.whole(-200)).best_plan()}")
}
