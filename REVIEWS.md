# Reviews

## 2027-01-07, of commit 49cd1b8

I found no wrong answer and no panic, and one case that takes minutes where seconds would do.

### What I tried
- Compared a built caller with a separate model in Python, on 6,000 random trees with figures, frequent
  ties, impossible events, multiples of 0 and 50-digit numbers. Each was checked as built, and again
  after each of two settings or replaced payoffs: its plan, figures, both reports, ranges (69,000 in all)
  and break-even points (25,000, at and on both sides of each). All agreed, and so did `parse`,
  `to_fixed` and `to_float` on 60,000 numbers of up to 400 digits.
- Ran README.md's examples from a program that added the package, and the demo. Tried odd numbers as
  text, odd line breaks in labels, and reports with 100,000 places.
- Timed trees of 100,000 levels, and of 100,000 ties, figures or unlike denominators, a binomial of 3,000
  trials, and keep-or-sell trees with and without failures and discounting.

### Bugs
1. **`ranges` takes 22 minutes on a ten-year keep-or-sell tree, if the machine can fail.**
   ```stet
   x = Amount.figure("x", Fraction.whole(10))
   var tree = Tree.end()
   for day in reverse 0..3650 {
     next = Tree.chance([
       Event { label: "fails", probability: Fraction(1, 1000) },
       Event { label: "runs", probability: Fraction(999, 1000), then: tree },
     ])
     tree = Tree.choice([Option { label: "sell" }, Option("keep", x.sub(Amount.whole(day)), next)])
   }
   ranges = tree.ranges("x")
   ```
   - Right: 3,651 ranges, with boundaries at 0, 1, … 3649, in seconds. README.md gives 16 seconds and
     650 MB for "a keep-or-sell tree of 3,650 days, with a range for each day", and at most 15 seconds
     for runs of 99.9% chances twice this long. The owner accepted slow runs of chances with those limits.
     The answer's size doesn't explain it: without the chance nodes the call takes 8 seconds, and Python
     finds all the ends' exact expected payoffs in 3.
   - Seen, with `stet build`: 1,333 seconds and 2.1 GB. It's 0.9 seconds for 365 days, 7 for 730, 26 for
     1,095 and 136 for 1,825. The count of ranges was right each time, and at 200 days I checked their
     upper ends too.

### For the owner to decide
1. **A report of many small chances can put all of the weight on the worst totals.** With 1,000 equally
   likely events paying 0 to 999, `spread_text(0, 0)` reads `1%` for each of 0 to 99, and `0%` for the
   rest. A reader would take it as certain that the plan pays under 100, when the chance is 10%. The
   ticket's case 7 does the same with one place: 0 to 999 read `0.1%`, and the other 99,000 read `0.0%`.
   Each line is within the ticket's bound. This follows from the first open question in NOTES.md, which
   mentions only the difference between single lines. Is a total of 100 worth it?
2. **One chance can read two ways in one report.** With "a" (1/8, paying 1) and "b" (7/8, paying 0), and
   no places, the outcomes give "a" 13% and the spread gives it 12%. NOTES.md names this too.
3. **Only LF and CR count as line breaks in a report.** A vertical tab, a form feed, U+0085, U+2028 or
   U+2029 in a label is passed through. Where the text is pasted into something that breaks lines at
   those, an outcome takes two lines. Should they become spaces too?
4. **A payoff that's overwritten by hand still follows its figure.** With price at 900,
   `Option { ..Option("replace", price.neg()), payoff: Fraction.whole(-500) }` pays -500, and then -600
   once price is set to 1000. Assigning to `option.payoff` does the same, where `with_payoff` makes it a
   fixed amount. Only a comment in decisions.stet hints at this. Should it be prevented, or documented?
