# Notes

## Open questions about the spec
- **Is a figure in an amount if its multiple is 0, as in "0 times x" or "x - x"?** The ticket doesn't
  say, so I chose what refuses least. The tree has the figure: it's listed, has one value, and can be
  set. But it moves nothing there, so it's no reason to refuse the figure's ranges.

## Rules that must always hold
1. No other plan has a higher expected payoff than the one I'm given, and the payoff that I'm told
   is that plan's.
2. When options tie, I'm given the one that I listed first.
3. The chances of my plan's outcomes add up to exactly one.
4. A chance node whose probabilities don't total one is refused. My probabilities are never rescaled.
5. Short of a payoff's break-even point my plan stays the same, and past it a different plan wins.
6. Nothing is rounded, and nothing overflows, however large or fine my numbers are.
7. Every value that a figure may take lies in exactly one of its ranges, and setting it to that value
   gives that range's plan, apart from events that have become impossible.
8. A tree with figures gives the same plan, outcomes, spread and break-even points as that tree with
   the present numbers written in, however often I've set them.
9. No setting of a figure gives a chance node whose probabilities are negative or don't total one.

## Other rules
- A negative probability is refused, even if the total is one.
- A choice needs at least one option.
- Two branches of one node can't have the same label, since plans and paths name branches by label.
  Labels are compared exactly as they're written, and any text will do. So are figures' names.
- A name has one value throughout a tree. A node that would join two values under one name is
  refused, naming the figure, and so is a sum of two amounts that would.
- A chance node is refused, naming the figure, if that figure's multiples in its probabilities don't
  total zero. If its present probabilities are wrong too, I'm told that first.
- Figures are listed in the order of their names' bytes, so "Z" comes before "a".
- Setting a figure is refused if the tree has no such figure, or if any probability would become
  negative, even one that no plan reaches. The refusal gives that event's label.
- A figure's ranges run from lowest to highest, and cover just the values that it may be set to.
- A boundary belongs to the plan that wins the tie there, so a range may be a single value.
- Neighboring ranges have different plans. A change in a part of the tree that the plan doesn't reach
  starts no range, and neither does an event's becoming impossible at the lowest or highest value.
- A range's plan calls an event impossible only if it's impossible throughout that range.
- Ranges are refused for a figure that the tree doesn't have. With a different reason, they're refused
  for one that's in an event's probability and again in that event's payoff or anywhere after it, even
  if no plan reaches that event.
- A payoff's break-even point moves that branch alone, and is given as its whole amount.
- Replacing a payoff makes it a fixed amount. If that was a figure's last use, the tree no longer has
  the figure.

### Decided by the owner
- An event may have probability 0, and is treated as something that never happens. The plan makes no
  choices after it, it leads to no outcome, and the payoffs on and after it have no break-even point.
- A "result" is given both ways: `outcomes` has each way that the plan can end, and `spread` adds up
  those that pay the same.
- No tree is refused for its depth, and the limits that README.md gives stand.
- Probabilities stay exact and in lowest terms, though that makes long runs of chance events slow.
- A subtree that's used twice is copied, and not shared.
- Labels are printed as they're written, with no quotes. So one with a line break can look like two
  steps of a plan, and one with " > " like two steps of a path. The `Plan` and `path` values are never
  ambiguous.
