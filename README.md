# decisions

This Stet package helps you decide what to do when the result depends partly on chance. You describe
your options, the events that might follow them, and what each one pays or costs, as a decision tree.
The package finds the plan that pays best on average, and the chance of each way that it can turn out.
It also finds each payoff's *break-even point*, past which a different plan wins. All of its arithmetic
is in exact fractions of any size, so a tie is really a tie.

## Finding the best plan

A pump is failing, and you have to decide whether to replace it or repair it. A new pump costs 900. A
repair costs 400, but there's a 2 in 5 chance that the pump breaks again, which costs 1,000 more.

To weigh that decision, make a program and add the package to it:

```sh
stet new pump tool empty
cd pump
stet add PATH/TO/THIS/FOLDER local/decisions
```

Then put this in src/main.stet, and run it with `stet run`. It builds the tree from its leaves up, and
writes each cost as a negative payoff.

```stet
import local/decisions { Event, Fraction, Option, Tree }

fn main() {
  repair = Tree.chance([
    Event { label: "holds", probability: Fraction(3, 5) },
    Event { label: "breaks", probability: Fraction(2, 5), payoff: Fraction.whole(-1000) },
  ])

  tree = Tree.choice([
    Option { label: "replace", payoff: Fraction.whole(-900) },
    Option { label: "repair", payoff: Fraction.whole(-400), then: repair },
  ])

  Console.print("{tree.best_plan()}, and expect {tree.expected_payoff}")
  for share in tree.spread() { Console.print("{share.probability} chance of {share.payoff}") }
  if tree.break_even(["repair", "breaks"]) is some(found) { Console.print("{found}") }
}
```
```text
choose repair, and expect -800
2/5 chance of -1400
3/5 chance of -400
the plan changes if repair > breaks pays -1250 or less
```

Repairing is the better plan, since it costs 800 on average. It stays better until a second breakdown
costs 1,250. At that point the two options tie, and a tie goes to the one that's listed first.

demo/main.stet adds the option of testing first. Run it from this folder with `stet run demo/main.stet`.

## Reports

`outcomes_text` and `spread_text` give text that's ready to paste. Each takes the number of places for
the chances, and then for the payoffs. In the demo, `tree.outcomes_text(1, 2)` is:

```text
45.0% for -450.00: test > sound > repair > holds
5.0% for -1850.00: test > sound > repair > breaks
50.0% for -950.00: test > worn > replace
```

The percentages always total exactly 100. A chance that fits in the places is shown exactly. Of the
others, those that are nearest to the next percentage up are rounded up, as many as it takes to total 100,
and the rest are rounded down. So three thirds read 33.4%, 33.3% and 33.3%.

A line's running total is its percentage plus all those above it, and is always less than one in the
last place from the exact running total. Where the rounding above wouldn't manage that, each exact running
total is rounded to the nearest instead, with halves up, and a line shows its rise over the line before.
So with no places, 40 equal chances read 3%, 2%, 3%, 2% and so on.

An LF, a CR or a CR LF in a label is shown as a space.

## Figures

A break-even point moves one branch. If a number is on several branches, or is a probability, make it
a *figure*, which is a number with a name. You can then set it everywhere at once, or ask over which
ranges of it each plan wins.

An `Amount` is a fixed amount plus exact multiples of figures, and `Option(…)` and `Event(…)` make
branches from amounts. Those mix freely with branches that are written as above.

This program asks how likely the pump's repair has to be to hold, for it to be worth trying. A second
breakdown now costs 100 plus the price of a new pump.

```stet
import local/decisions { Amount, Event, Fraction, Option, Tree }

fn main() {
  price = Amount.figure("price", Fraction.whole(900))
  p = Amount.figure("p", Fraction(3, 5))
  repair = Tree.chance([
    Event("holds", copy p),
    Event("breaks", Amount.whole(1).sub(p), Amount.whole(-100).sub(price)),
  ])

  tree = Tree.choice([Option("replace", price.neg()), Option("repair", Amount.whole(-400), repair)])
  for range in tree.ranges("p") { Console.print("{range}") }

  dearer = tree.with_figure("price", Fraction.whole(1100))
  Console.print("at a price of 1100, expect {dearer.expected_payoff}")
}
```
```text
at least 0 and at most 1/2, expecting -900 at 0 and -900 at 1/2:
  choose replace
above 1/2 and at most 1, expecting -900 at 1/2 and -400 at 1:
  choose repair
at a price of 1100, expect -880
```

A name has one value throughout a tree, and a chance node has to total one whatever its figures'
values. A figure has no ranges if it's in an event's probability and again in that event's payoff or
anywhere after it, since its boundaries needn't be fractions. Everything else works on such a tree.

If you write a different number over a `payoff` or a `probability` that was made with a figure, its node
is refused with `:overwritten_number`, which names the first such branch. Writing the same number changes
nothing, so it still follows its figure. To fix a payoff, use `with_payoff`, or make the branch afresh.

## Calls

Build a tree from its leaves up. A branch's `payoff` is 0 unless you give one, a cost is a negative
payoff, and a branch with no `then` ends there. A *path* is the labels from the root to a branch.

| Call | What it gives |
|-|-|
| `Tree.choice(options)`, `Tree.chance(events)`, `Tree.end()` | A node. The first two fail with a `Refusal` if it isn't valid. |
| `tree.expected_payoff` | What the best plan pays on average. |
| `tree.best_plan()` | A `Plan`. Print it, match on it, or ask `plan.choice_after(path)` what to do next. |
| `tree.outcomes()` | Each way that the plan can end, with its path, total payoff and probability. |
| `tree.spread()` | Each total payoff once, from lowest to highest, with its probability. |
| `tree.outcomes_text(chance_places, payoff_places)`, `tree.spread_text(…)` | Those two lists as text, with a line for each item and the chances as percentages. |
| `tree.break_even(path)` | The `point` at which that payoff changes the plan, its `distance` and `direction`, and whether the point itself does. It's none if no amount would. |
| `tree.break_evens()` | The same for every payoff that has one. |
| `tree.with_payoff(path, amount)` | The tree with one payoff changed to a fixed amount, to see which plan wins then. |
| `tree.figures()` | Each figure's `name` and present `value`, in order of name. |
| `tree.with_figure(name, value)` | The tree with that figure moved everywhere. It fails with `NoSuchFigure`, or with a `Refusal` if a probability would be negative. |
| `tree.ranges(name)` | That figure's ranges, from lowest to highest. Each has a `plan`, a `low` and a `high`, and `has(value)`. An end is none, or has a `value`, `is_included` and an `expected_payoff`. It fails with `NoSuchFigure` or `CompoundedFigure`. |
| `Amount.figure(name, value)`, `Amount.fixed(fraction)`, `Amount.whole(7)` | An amount, which has `add`, `sub`, `neg`, `mul(fraction)` and its `present` value. A sum fails with a `Refusal` if it would give one name two values. |
| `Option(label, payoff, then)`, `Event(label, probability, payoff, then)` | A branch whose numbers are amounts. You can leave out `then`, and an event's `payoff`. |
| `Fraction(3, 5)`, `Fraction.whole(7)`, `Fraction.parse("12.5%")` | A number. `parse` also reads `-0.75` and `3/4`. Fractions have `add`, `sub`, `mul`, `div`, `compare`, `to_fixed(places)` and `to_float()`. |

## Will my tree fit?

A shallow tree of a million branches takes a few seconds and about 1.5 GB to build and analyze. No tree
is refused for its size, but four things cost more than its count of branches suggests: depth, subtrees
that are used twice, long fractions and many ranges. The tables give sizes that were measured by hand.

### Depth and reused subtrees

**100,000 levels fit on a program's stack, and 150,000 can end in a panic,** since the walks are recursive.

Each outcome and break-even point carries its whole path. So with an outcome at every level, twice the
depth takes four times the memory in `outcomes` and `break_evens`, and a printed plan's indentation grows
in the same way. `outcomes_text` needs the memory of `outcomes`, and that of its text. `spread` and
`spread_text` keep no paths. A subtree that you use twice is copied, and counts twice.

| Tree | Job | Cost |
|-|-|-|
| 10,000 levels, with an outcome at each | `outcomes` | 2 GB |
| | `spread` | 24 MB |
| 100,000 different totals | `spread_text` | 0.2 s |
| A million different totals | `spread_text` | 2 s |
| 23 rounds of two events that both lead to the next round, which is 17 million branches | Building it | 6 GB |

### Long fractions

Exact probabilities get longer as they're multiplied, which slows long runs of chance events, and wide
nodes whose probabilities are products. In these tables, a *keep-or-sell* tree has a choice on each day
between keeping a machine and selling it. *With failures*, the machine has a 0.1% chance of failing each
day. A *discounted* one has those failures, and also discounts its payoffs by 7300/7301 a day.

| Tree | Job | Cost |
|-|-|-|
| 3,650 chances of 99.9% in a row, whose outcomes pay the same | `spread` | 1 s |
| 7,300 such chances | `spread` | 7 s |
| 7,300 such chances, each with a total of its own | `spread_text`, with one place for chances | 2 s |
| | `spread_text`, with four places | 8 s |
| One node, with an event for each count of buyers among 10,000 customers | Building it, or each change | 0.5 s |
| | Its reports | 10 s |
| | `spread`, if the events all pay the same | 45 s |
| | `ranges`, if their payoffs follow the figure | 90 s |
| Discounted keep-or-sell, 7,300 days | Building it | 33 s, 1 GB |
| | `spread` | 30 s, 1 GB |
| | Its deepest `break_even` | 20 s, 1 GB |

### Many ranges

Each range carries its whole plan, so many ranges with large plans cost more. `ranges` also works out all
the boundaries within an option, even if that option never wins.

| Tree | Size | Cost of `ranges` |
|-|-|-|
| One choice, whose options each win somewhere | 1,000 options | Under 0.1 s |
| | 100,000 options | 3 s |
| A shallow tree with 1,000 ranges | A million branches | 3 s |
| Events that each lead to a choice with a boundary of its own | 3,000 events | 1.5 GB |
| Keep-or-sell, with a range for each day | 3,650 days | 6 s, 650 MB |
| The same, with failures | 1,825 days | 13 s, 560 MB |
| | 3,650 days | 100 s, 2.2 GB |
| The same, discounted | 365 days | 2 s |
| | 730 days | 15 s |
| | 1,825 days | Over 4 minutes |
| Keep-or-sell, as an option that never wins | 3,650 days | 4 s, 220 MB |
| | 10,950 days | 40 s, 1.9 GB |

## What's proved

These hold for every tree, including one that `with_payoff` or `with_figure` gave you. In a tree with
figures, a payoff or a probability means its amount at the figures' present values.

They're about the answer that a call gives. It isn't proved that a call finishes: that it doesn't panic,
or run out of time, memory or stack, is only tested.

### Plans and outcomes

- The best plan takes one of the options at each choice that it reaches, and responds to every event.
  Its expected payoff is the one reported, and no other plan's is higher.
- Ties go to the earlier option. At each choice that the plan can reach, every plan that takes an
  earlier option is strictly worse.
- On the best plan, `choice_after` names the first of the best options at each choice that the plan
  can reach, and gives none for any other path.
- The outcomes are exactly the ways that the best plan can end, in the tree's order. Each has the
  labels along its way, the sum of their payoffs and the product of their probabilities. Each can
  happen, and their weighted mean is the expected payoff.
- The spread lists each total that the plan can pay once, from lowest to highest, with the combined
  probability of the outcomes that pay it.
- The probabilities of the outcomes add up to exactly one, and so do those of the spread.

### Reports as text

- A report has one line for each outcome or total, in the order of the exact list. A line feed comes
  between the lines and nowhere else, even if a label holds one. Rarer line breaks in a label, such as a
  vertical tab or U+2028, are left in.
- Each line of a report starts with a percentage that has just the places you asked for, and is off by
  less than one in its last place. So a chance that fits is shown exactly.
- A report's percentages, as they're written, total exactly 100. Each running total of them is less
  than one in the last place from the exact one.

### Break-even points

- `with_payoff` changes the one payoff to a fixed amount, and leaves the rest of the tree as it was.
- Whatever amount you give `with_payoff`, a different plan wins exactly when the break-even point's
  `is_passed_by(amount)` says so, even at the point itself. If there's no point, no amount changes the
  plan. `distance` and `direction` say how far the point is from the present payoff, and which way.
- Every point in `break_evens` is right in that way, and no payoff that has one is left out.
- `break_even` and `with_payoff` refuse a path exactly when it names no branch.

### Nodes, figures and ranges

- A chance node is accepted exactly when its probabilities total one, none is negative, its labels
  differ, no name has two values in it, no number with a figure has been overwritten with another, and each
  figure's multiples in its probabilities total zero. It then holds the events just as they were given. A
  choice is accepted exactly when it has an option, its labels differ, no name has two values in it and no
  payoff with a figure has been overwritten with another.
- `Option(…)` and `Event(…)` put each amount in its place. In any tree, a number that follows figures
  equals the amount that it was made from, at their present values.
- Adding, subtracting, negating and multiplying amounts is exact, in their present values and in each
  figure's multiple. A sum is refused exactly when it would give one name two values.
- `figures` lists just the figures that the tree uses, once each, with their values, in order of name.
- `with_figure` works out each payoff and probability at the figure's new value, and leaves the rest of
  the tree as it was. It's refused exactly when the tree has no such figure, or a probability would
  become negative. No setting gives a chance node whose probabilities are negative or don't total one.
- Each value that a figure can be set to lies in exactly one of its ranges, and any other value lies in
  none. Setting it to that value gives that range's plan, apart from events that are impossible there.
  At an end that belongs to the range, it also gives that end's expected payoff.
- `ranges` fails with `NoSuchFigure` exactly when the tree has no such figure, and with
  `CompoundedFigure` exactly when the figure moves both an event's probability and that event's payoff or
  something after it.

### Fractions

- Making fractions from integers, and adding, subtracting, multiplying, dividing and comparing them,
  is exact. That a common divisor really divides is checked on every call.

The proofs rely on the claims of Stet's own packages `big` and `std`.

## What's only tested

- That fractions stay in lowest terms. `==` relies on that, on fractions and on the records that hold
  them, but `compare` doesn't.
- That `break_evens` is in the tree's order, and lists no payoff twice.
- That ranges run from lowest to highest, that none is empty, and that neighbors have different plans.
- The expected payoff at an end that doesn't belong to its range, and what a range's plan says about an
  event that's impossible throughout that range.
- Which reason a node's refusal gives, and which label, total, path or figure any refusal names.
- Which of the two ways of rounding a report uses, which of its percentages are rounded up, and how its
  payoffs and paths are written, including that a carriage return becomes a space.
- All parsing, all other printing, `to_fixed` and `to_float`.
- That a tree of a million branches can be analyzed, and so can one of 100,000 levels with a single
  outcome. With an outcome at every level, only `spread` and `spread_text` are run at that depth, and a
  spread of 100,000 lines is written within ten seconds (test/size.stet).
- That 1,000 ranges are found within ten seconds, and that a tree of 100,000 levels with a new figure at
  each can be built in 512 MB, set and asked for its ranges (test/figures_size.stet).
- That the ranges for 1,825 days with failures are found within 30 seconds, and that the node for 10,000
  customers is made and changed within ten (test/long_fractions.sh).
- That a program that imports the package can be released. test/release.sh tries the example under
  "Figures" and a program that makes every call. slow/release_each_call.sh, which is run by hand, tries the
  demo and each call alone.
- That the memory for `best_plan`, `spread`, `spread_text`, `break_even` and `with_payoff` grows in
  proportion to the tree, while its fractions stay short (tests/memory.tests).
- That the two programs above print just what's shown, and check with no warning (test/readme.sh).

Plans, outcomes, spreads, reports and break-even points are also compared on random trees with a model
that tries every plan (tests/model.tests). Those trees have up to nine branches at a node, mixed
fractions, frequent ties, and labels that are easy to confuse.

Random trees with figures are compared with the same trees that have the numbers written in
(tests/formulas.tests). That's done after each of a run of settings and replaced payoffs, and at and on
both sides of every range's ends.

To check all of this yourself, run `stet prove --thorough`, and then `stet test --thorough --scripts`.
