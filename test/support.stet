// What the programs in this folder share. It has no `main`, so it isn't run as a script.
//
// This folder has the checks that need a built program, for its stack, its clock or its release.
// `stet test --scripts` runs them. Ordinary tests are in tests/.
import decisions { Event, Fraction, Tree }

pub fn check(holds: Bool, what: Str) {
  if not holds { panic("wrong {what}") }
}

// A leak is as likely to be in one place as another, and it costs 1 to move on to the next. So each
// level has an outcome of its own, and they're all equally likely.
pub fn search_tree(places: Size) -> Tree {
  var tree = Tree.end()
  for left in 1..=places {
    tree = Tree.chance([
      Event { label: "found", probability: Fraction(1, left) },
      Event {
        label: "not yet",
        probability: Fraction(left - 1, left),
        payoff: Fraction.whole(-1),
        then: tree,
      },
    ])
  }

  tree
}
