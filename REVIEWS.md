# Reviews

## 2027-01-07, of commit 49cd1b8

I found no wrong answer and no panic, and one case that takes minutes where seconds would do.

### What I tried
- Compared a built caller with a separate model in Python, on 6,000 random trees with figures, frequent
  ties, impossible events, multiples of 0 and 50-digit numbers. Each was checked as built, and again
  after each of two settings or replaced payoffs: its plan, figures, both reports, ranges (69,000 in all)
  and break-even points (25,000, at and on both sides of each). All agreed, and so did `parse`,
  `to_fixed` and `to_float` on 60,000 numbers of up to 400 digits.
- Ran README.md's examples from a program that added the package, and the demo. Tried odd numbers as
  text, odd line breaks in labels, and reports with 100,000 places.
- Timed trees of 100,000 levels, and of 100,000 ties, figures or unlike denominators, a binomial of 3,000
  trials, and keep-or-sell trees with and without failures and discounting.

### Bugs
1. **`ranges` takes 22 minutes on a ten-year keep-or-sell tree, if the machine can fail.**
   ```stet
   x = Amount.figure("x", Fraction.whole(10))
   var tree = Tree.end()
   for day in reverse 0..3650 {
     next = Tree.chance([
       Event { label: "fails", probability: Fraction(1, 1000) },
       Event { label: "runs", probability: Fraction(999, 1000), then: tree },
     ])
     tree = Tree.choice([Option { label: "sell" }, Option("keep", x.sub(Amount.whole(day)), next)])
   }
   ranges = tree.ranges("x")
   ```
   - Right: 3,651 ranges, with boundaries at 0, 1, … 3649, in seconds. README.md gives 16 seconds and
     650 MB for "a keep-or-sell tree of 3,650 days, with a range for each day", and at most 15 seconds
     for runs of 99.9% chances twice this long. The owner accepted slow runs of chances with those limits.
     The answer's size doesn't explain it: without the chance nodes the call takes 8 seconds, and Python
     finds all the ends' exact expected payoffs in 3.
   - Seen, with `stet build`: 1,333 seconds and 2.1 GB. It's 0.9 seconds for 365 days, 7 for 730, 26 for
     1,095 and 136 for 1,825. The count of ranges was right each time, and at 200 days I checked their
     upper ends too.

### For the owner to decide
1. **A report of many small chances can put all of the weight on the worst totals.** With 1,000 equally
   likely events paying 0 to 999, `spread_text(0, 0)` reads `1%` for each of 0 to 99, and `0%` for the
   rest. A reader would take it as certain that the plan pays under 100, when the chance is 10%. The
   ticket's case 7 does the same with one place: 0 to 999 read `0.1%`, and the other 99,000 read `0.0%`.
   Each line is within the ticket's bound. This follows from the first open question in NOTES.md, which
   mentions only the difference between single lines. Is a total of 100 worth it?
2. **One chance can read two ways in one report.** With "a" (1/8, paying 1) and "b" (7/8, paying 0), and
   no places, the outcomes give "a" 13% and the spread gives it 12%. NOTES.md names this too.
3. **Only LF and CR count as line breaks in a report.** A vertical tab, a form feed, U+0085, U+2028 or
   U+2029 in a label is passed through. Where the text is pasted into something that breaks lines at
   those, an outcome takes two lines. Should they become spaces too?
4. **A payoff that's overwritten by hand still follows its figure.** With price at 900,
   `Option { ..Option("replace", price.neg()), payoff: Fraction.whole(-500) }` pays -500, and then -600
   once price is set to 1000. Assigning to `option.payoff` does the same, where `with_payoff` makes it a
   fixed amount. Only a comment in decisions.stet hints at this. Should it be prevented, or documented?

## 2027-01-07, a second review, of commit 0534127

I found no wrong answer and no panic. But a program that calls `ranges` can't be released, and two more
inputs take minutes where seconds would do. The bug above is still open.

### What I tried
- Added the package to fresh programs, and ran `stet release` on README.md's examples, the demo and
  small callers.
- Ran three shapes of tree with 100,000 levels in tasks and in a `--dev` build, and two of them in
  `cores.compute` and from several threads at once.
- Compared 23,771 pairs of fractions with Python's, in arithmetic, lowest terms, `==`, `to_fixed` and
  `to_float`. They had up to 44,000 digits, large common factors, Fibonacci ratios, and values at and
  beside the halfway points of the smallest and largest floats. All agreed.
- Scaled the payoffs of 1,500 random trees of up to seven levels, mirrored their figure, and set it far
  away. Their plans, spreads, 14,000 ranges and 650,000 break-even points changed just as they should.
- Tried a figure that can take only one value, two figures in one node's probabilities, empty labels, a
  tree joined to a changed copy of itself, and using a tree after a refused change.
- Timed wide nodes with long probabilities, aging machines, daily discounting, options that never win,
  and reports with more places. Times are from `stet build`, with up to four runs at once on four cores.

### Bugs
1. **A program that calls `ranges` can't be released.** Run `stet new app tool`, and in it
   `stet add PATH/TO/THIS/FOLDER local/decisions`. Empty src/ and test/, and put README.md's example under
   "Figures" in src/main.stet, or just this. Then run `stet check --fix` and `stet release`.
   ```stet
   import local/decisions { Amount, Fraction, Option, Tree }

   fn main() {
     tree = Tree.choice([Option("buy", Amount.figure("x", Fraction.whole(1)))])
     for range in tree.ranges("x") { Console.print("{range}") }
   }
   ```
   - Right: a release. SPEC.md asks for a package that other programs import, this is the README's own
     way to use it, and the caller has no claims of its own.
   - Seen, with stet 20270105-b000e3838: it exits with 1, and builds nothing.
     ```text
     deps/local.decisions/proofs/figures.stet:69: not proved: no proof was found. The search reached its limit …
     release: FAILED: the claim at deps/local.decisions/proofs/figures.stet:69 isn't proved.
     ```
     That happened to this program, the README's example and the demo, each in a fresh project. The
     README's example failed twice more, and so did its `stet prove`, with and without `--thorough`.
   - This project's gate doesn't show it. The package's own `stet release` passes, and so do the caller's
     `stet build` and `stet prove deps`. Callers that don't use `ranges` were released: the README's first
     example, one with `with_figure`, and one with both reports, `break_evens` and `with_payoff`.

2. **One chance node of 10,001 events takes nearly two minutes to make, and as long for each change.**
   Each of 10,000 customers buys with a chance of 13.7%, and pays 25.
   ```stet
   n = 10_000
   var events = List<Event>(), chance = Fraction.whole(1)
   for _ in 0..n { chance = chance.mul(Fraction(863, 1000)) }
   for k in 0..=n {
     events.push(Event { label: "{k}", probability: copy chance, payoff: Fraction.whole(25 * k) })
     chance = chance.mul(Fraction((n - k) * 137, (k + 1) * 863))
   }

   tree = Tree.chance(events)
   changed = tree.with_payoff(["0"], Fraction.whole(-100))
   ```
   - Right: an expected payoff of 34250, in seconds. Making the events takes 0.8 seconds, and a Stet caller
     that adds them over a common denominator gets the exact total and mean, in lowest terms, in 1.0. The
     owner accepted that long runs of chances are slow, but this is a single node, and README.md gives a
     few seconds for a shallow tree of a million branches.
   - Seen: the right answer, after 105 seconds in `Tree.chance`, and then 121 more in `with_payoff`. Each
     takes about 5 seconds for 3,000 customers, and 15 for 5,000.

3. **`ranges` takes minutes and gigabytes to give two ranges with one-line plans.** This has no chance
   nodes, and only whole numbers. Buying a machine, and deciding each day whether to keep it, never wins.
   ```stet
   days = 10_950
   x = Amount.figure("x", Fraction.whole(10))
   var own = Tree.end()
   for day in reverse 0..days {
     own = Tree.choice([Option { label: "sell" }, Option("keep", x.sub(Amount.whole(day)), own)])
   }

   tree = Tree.choice([
     Option("buy", Amount.whole(-1000), own),
     Option("lease", x.mul(Fraction.whole(days))),
     Option { label: "pass" },
   ])
   ranges = tree.ranges("x")
   ```
   - Right: "pass" below 0 and "lease" from 0 up, in seconds. README.md puts the cost of a keep-or-sell tree
     down to "many ranges with large plans", and there are none here. The tree has 22,000 branches, and
     one of 200,000 whose keep-or-sell choices all change at one value gives its two ranges in 0.4 seconds.
   - Seen: the right ranges, after 82 seconds and 1.9 GB. It's 10 seconds for 3,650 days, and 233 seconds
     and 5.2 GB for 18,250.

### For the owner to decide
1. **Long runs of chances can be several times slower than README.md's figures, which you accepted.** It
   gives 4 seconds for a report's rounding after 7,300 chances of 99.9%. That holds with one place for
   chances, but it's 14 with four. If each day's payoffs are also discounted by 7300/7301, building the
   tree takes 50 seconds, `spread` 53 and one `break_even` 30. Are those acceptable too?
