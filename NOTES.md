# Notes

## Open questions about the spec
- **May an event have probability 0?** The spec only asks for a total of one, so it's accepted, and
  treated as something that never happens. The plan makes no choices after it, it leads to no
  outcome, and the payoffs on and after it have no break-even point.
- **Is a "result" a way through the tree, or a total payoff?** The package gives both: `outcomes`
  has each way that the plan can end, and `spread` adds up those that pay the same.

## Rules that must always hold
1. No other plan has a higher expected payoff than the one I'm given, and the figure that I'm told
   is that plan's.
2. When options tie, I'm given the one that I listed first.
3. The chances of my plan's outcomes add up to exactly one.
4. A chance node whose probabilities don't total one is refused. My probabilities are never rescaled.
5. Short of a payoff's break-even point my plan stays the same, and past it a different plan wins.
6. Nothing is rounded, and nothing overflows, however large or fine my numbers are.

## Other rules
- A negative probability is refused, even if the total is one.
- A choice needs at least one option.
- Two branches of one node can't have the same label, since plans and paths name branches by label.
  Labels are compared exactly as they're written, and any text will do.
