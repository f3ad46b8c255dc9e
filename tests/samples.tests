// Short ways to write trees, and the trees that several tests use.

import decisions { Amount, Event, Fraction, Option, Tree }

pub fn number(text: Str) -> Fraction { Fraction.parse(text) }

pub fn figure(name: Str, value: Str) -> Amount { Amount.figure(name, number(value)) }

pub fn option(label: Str, payoff: Str, take then: Tree = Tree.end()) -> Option {
  Option { label, payoff: number(payoff), then }
}

pub fn event(label: Str, probability: Str, payoff: Str, take then: Tree = Tree.end()) -> Event {
  Event { label, probability: number(probability), payoff: number(payoff), then }
}

// Worked by hand: replacing is worth -900, repairing -400 - 2/5 * 1400 = -960, and testing first
// -50 + 1/2 * (-400 - 1/10 * 1400) + 1/2 * -900 = -770.
pub fn pump() -> Tree {
  Tree.choice([
    option("replace", "-900"),
    repair("3/5", "2/5"),
    option("test", "-50", Tree.chance([
      event("sound", "1/2", "0", Tree.choice([option("replace", "-900"), repair("9/10", "1/10")])),
      event("worn", "1/2", "0", Tree.choice([option("replace", "-900"), repair("3/10", "7/10")])),
    ])),
  ])
}

fn repair(holds: Str, breaks: Str) -> Option {
  option("repair", "-400", Tree.chance([
    event("holds", holds, "0"),
    event("breaks", breaks, "-1400"),
  ]))
}
