// Short ways to write trees, and the trees that several tests use.

import decisions { Amount, Event, Fraction, Option, Tree }

pub fn number(text: Str) -> Fraction { Fraction.parse(text) }

pub fn figure(name: Str, value: Str) -> Amount { Amount.figure(name, number(value)) }

pub fn option(label: Str, payoff: Str, take then: Tree = Tree.end()) -> Option {
  Option { label, payoff: number(payoff), then }
}

pub fn event(label: Str, probability: Str, payoff: Str, take then: Tree = Tree.end()) -> Event {
  Event { label, probability: number(probability), payoff: number(payoff), then }
}

// Worked by hand: replacing is worth -900, repairing -400 - 2/5 * 1400 = -960, and testing first
// -50 + 1/2 * (-400 - 1/10 * 1400) + 1/2 * -900 = -770.
pub fn pump() -> Tree { pump_with(option("replace", "-900")) }

// The same, with one figure for the price of a new pump.
pub fn priced_pump() -> Tree { pump_with(Option("replace", figure("price", "900").neg())) }

fn pump_with(replacing: Option) -> Tree {
  Tree.choice([
    replacing,
    repair("3/5", "2/5"),
    option("test", "-50", Tree.chance([
      event("sound", "1/2", "0", Tree.choice([replacing, repair("9/10", "1/10")])),
      event("worn", "1/2", "0", Tree.choice([replacing, repair("3/10", "7/10")])),
    ])),
  ])
}

fn repair(holds: Str, breaks: Str) -> Option {
  option("repair", "-400", Tree.chance([
    event("holds", holds, "0"),
    event("breaks", breaks, "-1400"),
  ]))
}

// One of two events, of which the first has this probability.
pub fn gamble(probability: Amount, prize: Amount, take then: Tree = Tree.end()) -> Tree {
  Tree.chance([
    Event("win", probability, prize, then),
    Event("lose", Amount.whole(1).sub(probability)),
  ])
}

// A repair holds with probability p, and if it doesn't, a new pump is needed after all.
pub fn risky_repair() -> Tree {
  (price, p) = (figure("price", "900"), figure("p", "3/5"))
  Tree.choice([
    Option("replace", price.neg()),
    option("repair", "-400", Tree.chance([
      Event("holds", p),
      Event("breaks", Amount.whole(1).sub(p), Amount.whole(-100).sub(price)),
    ])),
  ])
}
