# Notes

## Rules that must always hold
1. No other plan has a higher expected payoff than the one I'm given, and the payoff that I'm told
   is that plan's.
2. When options tie, I'm given the one that I listed first.
3. The chances of my plan's outcomes add up to exactly one.
4. No chance node has a negative probability, or probabilities that don't total one. A node or a setting
   of a figure that would give one is refused. My probabilities are never rescaled.
5. Short of a payoff's break-even point my plan stays the same, and past it a different plan wins.
6. Nothing is rounded, except in text whose places I choose. Nothing overflows, however large or fine
   my numbers are.
7. Every value that a figure may take lies in exactly one of its ranges, and setting it to that value
   gives that range's plan, apart from events that have become impossible.
8. A number that follows figures always equals the amount that I wrote, at their present values. So a
   tree with figures gives the same plan, outcomes, spread and break-even points as that tree with the
   present numbers written in, however often I've set them.
9. A report has one line for each outcome or total, in the order of the exact list, however small its
   chance and however alike two lines look. Its percentages add up to exactly 100. Each of them, and each
   running total of them, is less than one in its last place away from the exact one.
10. A program that imports the package can be released, whichever calls it uses.
11. No tree is refused for its depth, and 100,000 levels fit on the stack, in an optimized build too.

## Other rules

### Labels and names
- Any text will do as a label or as a figure's name, and both are compared exactly as they're written.
- Labels are printed as they're written, with no quotes. So one with a line break can look like two
  steps of a plan, and one with " > " like two steps of a path. The `Plan` and `path` values are never
  ambiguous.
- Figures are listed in the order of their names' bytes, so "Z" comes before "a".

### Refusals
- A node is refused for the first of these reasons that applies:
  1. It's a choice with no options.
  2. Two of its branches have the same label. The refusal gives the label.
  3. It would join two values under one name. The refusal gives the name, as it does for a sum of amounts.
  4. A probability is negative. The refusal gives the event's label, as it does when setting a figure
     would make one negative.
  5. Its probabilities don't total one. The refusal gives their total.
  6. A figure's multiples in its probabilities don't total zero. The refusal gives the figure's name.
  7. A payoff or a probability that was made with a figure has been overwritten with a different number.
     The refusal gives the first such branch's label.
- Setting a figure, or asking for its ranges, is refused even if no plan reaches the event at fault.

### Events that can't happen
- An event may have probability 0, and is treated as something that never happens. The plan makes no
  choices after it, it leads to no outcome, and the payoffs on and after it have no break-even point.

### Figures and their ranges
- A figure whose multiple is 0, as in "0 times x" or "x - x", is listed and can be set, and it counts for
  overwriting. It moves nothing there, so it's no reason to refuse the figure's ranges.
- The break-even point of a payoff that follows figures is given as its whole amount.
- If I replace the payoff that was a figure's last use, the tree no longer has the figure.
- A boundary belongs to the plan that wins the tie there, so a range may be a single value.
- A change in a part of the tree that the plan doesn't reach starts no range, and neither does an event's
  becoming impossible at the lowest or highest value.
- A range's plan calls an event impossible only if it's impossible throughout that range.

### Reports
- Where chances are equally near to the next percentage up, the earlier line is rounded up first. So one
  chance may differ by one in the last place between the outcomes and the spread.
- Payoffs are each rounded to the nearest, with halves away from zero.
- No line break follows the last line.
