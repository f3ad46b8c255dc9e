# Notes

## Open questions about the spec
- **May an event have probability 0?** The spec only asks for a total of one, so it's accepted, and
  treated as something that never happens. The plan makes no choices after it, it leads to no
  outcome, and the payoffs on and after it have no break-even point.
- **Is a "result" a way through the tree, or a total payoff?** The package gives both: `outcomes`
  has each way that the plan can end, and `spread` adds up those that pay the same.
- **How deep must a tree be able to go?** The spec gives no size, so nothing is refused, and README.md
  says what depth costs. A tree of 150,000 levels can end in a panic, and `outcomes` and `break_evens`
  take gigabytes at 10,000. To go further, the walks would have to be loops, and results would have to
  share their paths, which changes `Outcome` and `BreakEven`.
- **Must long runs of chance events be quick?** Probabilities are kept exact and in lowest terms, so
  `spread` can take 15 seconds after 7,300 events in a row. Rounding would be far quicker, but would
  break rules 3 and 6.
- **Should a subtree that's used twice be shared?** It's copied, so a decision that repeats for 25
  rounds may not fit in memory. Sharing would let it fold, but it would have as many outcomes as before.
- **Should printed labels be quoted?** They're printed as they're written. So one with a line break can
  look like two steps of a plan, and one with " > " like two steps of a path. The `Plan` and `path`
  values are never ambiguous.

## Rules that must always hold
1. No other plan has a higher expected payoff than the one I'm given, and the figure that I'm told
   is that plan's.
2. When options tie, I'm given the one that I listed first.
3. The chances of my plan's outcomes add up to exactly one.
4. A chance node whose probabilities don't total one is refused. My probabilities are never rescaled.
5. Short of a payoff's break-even point my plan stays the same, and past it a different plan wins.
6. Nothing is rounded, and nothing overflows, however large or fine my numbers are.

## Other rules
- A negative probability is refused, even if the total is one.
- A choice needs at least one option.
- Two branches of one node can't have the same label, since plans and paths name branches by label.
  Labels are compared exactly as they're written, and any text will do.
