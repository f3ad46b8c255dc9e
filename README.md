# decisions

A Stet package that folds a tree of choices and chance events into a best plan, its spread of
outcomes, and the break-even points at which the plan would change. Payoffs and probabilities are
exact fractions of any size, so a tie is really a tie.

Add it to a program with `stet add PATH/TO/THIS/FOLDER local/decisions`.

```stet
import local/decisions { Event, Fraction, Option, Tree }

fn main() {
  repair = Tree.chance([
    Event { label: "holds", probability: Fraction(3, 5) },
    Event { label: "breaks", probability: Fraction(2, 5), payoff: Fraction.whole(-1000) },
  ])

  tree = Tree.choice([
    Option { label: "replace", payoff: Fraction.whole(-900) },
    Option { label: "repair", payoff: Fraction.whole(-400), then: repair },
  ])

  Console.print("{tree.best_plan()}, and expect {tree.expected_payoff}")
  for share in tree.spread() { Console.print("{share.probability} chance of {share.payoff}") }
  if tree.break_even(["repair", "breaks"]) is some(found) { Console.print("{found}") }
}
```
```text
choose repair, and expect -800
2/5 chance of -1400
3/5 chance of -400
the plan changes if repair > breaks pays -1250 or less
```

demo/main.stet adds the option of testing first. Run it with `stet run demo/main.stet`.

## Calls

Build a tree from its leaves up. A branch's `payoff` is 0 unless you give one, a cost is a negative
payoff, and a branch with no `then` ends there. A *path* is the labels from the root to a branch.

| Call | What it gives |
|-|-|
| `Tree.choice(options)`, `Tree.chance(events)`, `Tree.end()` | A node. The first two fail with a `Refusal` if it isn't valid. |
| `tree.expected_payoff` | What the best plan pays on average. |
| `tree.best_plan()` | A `Plan`. Print it, match on it, or ask `plan.choice_after(path)` what to do next. |
| `tree.outcomes()` | Each way that the plan can end, with its path, total payoff and probability. |
| `tree.spread()` | Each total payoff once, from lowest to highest, with its probability. |
| `tree.break_even(path)` | The `point` at which that payoff changes the plan, its `distance` and `direction`, and whether the point itself does. It's none if no amount would. |
| `tree.break_evens()` | The same for every payoff that has one. |
| `tree.with_payoff(path, amount)` | The tree with one payoff changed, to see which plan wins then. |
| `Fraction(3, 5)`, `Fraction.whole(7)`, `Fraction.parse("12.5%")` | A number. `parse` also reads `-0.75` and `3/4`. Fractions have `add`, `sub`, `mul`, `div`, `compare`, `to_fixed(places)` and `to_float()`. |

## Large trees

A shallow tree of a million branches takes a few seconds and about 1.5 GB to build and analyze. Depth
costs more:

- Each outcome and break-even point carries its whole path. With an outcome at each of 10,000 levels,
  `outcomes` takes 2 GB, and twice the depth takes four times as much. `break_evens` grows in the same
  way, and so does a printed plan's indentation. `spread` needs only 24 MB for that tree.
- Exact probabilities get longer as they're multiplied. After 3,650 chances of 99.9% in a row, `spread`
  takes about 2 seconds to add up the outcomes that pay the same, and after 7,300 about 15.
- The walks are recursive. 100,000 levels fit on a program's stack, and 150,000 can end in a panic.
- A subtree that you use twice is copied, and counts twice. So 23 rounds, each with two events that both
  lead to the next round, are 17 million branches and take 6 GB.

## What's proved

These hold for every tree, in any call that returns.

- The best plan fits the tree, its expected payoff is the one reported, and no other plan's is higher.
- Ties go to the earlier option. At each choice that the plan can reach, every plan that takes an
  earlier option is strictly worse.
- On the best plan, `choice_after` names the first of the best options at each choice that the plan
  can reach, and gives none for any other path.
- The outcomes are exactly the ways that the best plan can end, in the tree's order. Each has the
  labels along its way, the sum of their payoffs and the product of their probabilities. Each can
  happen, and their weighted mean is the expected payoff.
- The spread lists each total that the plan can pay once, from lowest to highest, with the combined
  probability of the outcomes that pay it.
- The probabilities of the outcomes add up to exactly one, and so do those of the spread.
- `with_payoff` changes the one payoff, and leaves every other payoff, label and probability, and
  their order, as they were. All that's said here holds for the new tree too.
- Whatever amount you give `with_payoff`, a different plan wins exactly when the amount is past that
  payoff's break-even point, as `is_passed_by` tells it. That includes a tie at the point itself. If
  there's no point, no amount changes the plan. A point is its `distance` from the payoff, in its
  `direction`.
- Every point in `break_evens` is right in that way, and no payoff that has one is left out.
- `break_even` and `with_payoff` refuse a path exactly when it names no branch.
- A chance node is accepted exactly when its probabilities total one, none is negative and its labels
  differ. It then holds the events just as they were given. A choice is accepted exactly when it has
  an option and its labels differ.
- Making fractions from integers, and adding, subtracting, multiplying, dividing and comparing them,
  is exact. That a common divisor really divides is checked on every call.

The proofs are about the numbers that fractions stand for, and rely on the claims of Stet's `big` and
`std`. They don't say that a call has enough memory or stack to return.

## What's only tested

- That fractions stay in lowest terms. `==` relies on that, on fractions and on the records that hold
  them, but `compare` doesn't.
- That `break_evens` is in the tree's order, and lists no payoff twice.
- Which reason a refusal gives, and which label, total or path it names.
- All parsing and printing, `to_fixed` and `to_float`.
- That a tree of a million branches can be analyzed, and so can one of 100,000 levels with a single
  outcome. With an outcome at every level, only `spread` is run at that depth (test/size.stet).
- That the memory for `best_plan`, `spread`, `break_even` and `with_payoff` grows in proportion to the
  tree, while its fractions stay short (tests/memory.tests). The figures above were measured by hand.

Plans, outcomes, spreads and break-even points are also compared on random trees with a model that
tries every plan (tests/model.tests). Those trees have up to nine branches at a node, mixed fractions,
frequent ties, and labels that are easy to confuse.
