# Notes

## Open questions about the spec
None.

## Rules that must always hold
1. No other plan has a higher expected payoff than the one I'm given, and the payoff that I'm told
   is that plan's.
2. When options tie, I'm given the one that I listed first.
3. The chances of my plan's outcomes add up to exactly one. In a report, their percentages add up to
   exactly 100.
4. A chance node whose probabilities don't total one is refused. My probabilities are never rescaled.
5. Short of a payoff's break-even point my plan stays the same, and past it a different plan wins.
6. Nothing is rounded, except in text whose places I choose. Nothing overflows, however large or fine
   my numbers are.
7. Every value that a figure may take lies in exactly one of its ranges, and setting it to that value
   gives that range's plan, apart from events that have become impossible.
8. A tree with figures gives the same plan, outcomes, spread and break-even points as that tree with
   the present numbers written in, however often I've set them.
9. No setting of a figure gives a chance node whose probabilities are negative or don't total one.
10. Every percentage in a report is less than one in its last place away from the exact chance.
    So is every running total, which is a line's percentage plus all those above it, from the exact one.
11. A report has one line for each outcome or total, in the order of the exact list.
12. A program that imports the package can be released, whichever calls it uses.
13. A number that follows figures always equals the amount that I wrote, at their present values.

## Other rules
- A negative probability is refused, even if the total is one.
- A choice needs at least one option.
- Two branches of one node can't have the same label, since plans and paths name branches by label.
  Labels are compared exactly as they're written, and any text will do. So are figures' names.
- A name has one value throughout a tree. A node that would join two values under one name is
  refused, naming the figure, and so is a sum of two amounts that would.
- A chance node is refused, naming the figure, if that figure's multiples in its probabilities don't
  total zero. If its present probabilities are wrong too, I'm told that first.
- A node is refused, naming the first such branch, if a payoff or probability that was made with a figure
  has been overwritten with a different number, even if that figure's multiple is 0. Every other reason
  for refusing comes first.
- Figures are listed in the order of their names' bytes, so "Z" comes before "a".
- Setting a figure is refused if the tree has no such figure, or if any probability would become
  negative, even one that no plan reaches. The refusal gives that event's label.
- A figure's ranges run from lowest to highest, and cover just the values that it may be set to.
- A boundary belongs to the plan that wins the tie there, so a range may be a single value.
- Neighboring ranges have different plans. A change in a part of the tree that the plan doesn't reach
  starts no range, and neither does an event's becoming impossible at the lowest or highest value.
- A range's plan calls an event impossible only if it's impossible throughout that range.
- Ranges are refused for a figure that the tree doesn't have. With a different reason, they're refused
  for one that's in an event's probability and again in that event's payoff or anywhere after it, even
  if no plan reaches that event.
- A payoff's break-even point moves that branch alone, and is given as its whole amount.
- Replacing a payoff makes it a fixed amount. If that was a figure's last use, the tree no longer has
  the figure.
- A report is the outcomes or the spread as text. No line is left out, however small its chance, two
  totals that look alike once rounded keep their own lines, and no line break follows the last.
- A chance that fits in a report's places is shown exactly. Of the others, those that are nearest to
  the next percentage up are rounded up, as many as it takes to total 100, and the rest are rounded
  down. Ties go to the earlier line. If that would break rule 10 for any running total, then throughout
  that report each exact running total is rounded to the nearest, with halves up, and each line shows
  its rise over the line before.
- A report's payoffs are each rounded to the nearest, with halves away from zero.

### Decided by the owner
- An event may have probability 0, and is treated as something that never happens. The plan makes no
  choices after it, it leads to no outcome, and the payoffs on and after it have no break-even point.
- A "result" is given both ways: `outcomes` has each way that the plan can end, and `spread` adds up
  those that pay the same.
- No tree is refused for its depth, and the limits that README.md gives stand.
- Probabilities stay exact and in lowest terms, though that makes long runs of chance events slow.
- A subtree that's used twice is copied, and not shared.
- Labels are printed as they're written, with no quotes. So one with a line break can look like two
  steps of a plan, and one with " > " like two steps of a path. The `Plan` and `path` values are never
  ambiguous.
- A figure whose multiple is 0, as in "0 times x" or "x - x", is listed and can be set. It moves nothing
  there, so it's no reason to refuse the figure's ranges.
- A report's percentages total exactly 100. So equal chances may differ by one in the last place, as may
  one chance in the outcomes and the spread.
- In a report, LF, CR and CR LF in a label become a space. Rarer line breaks are left in.
- A long keep-or-sell option that never wins, daily discounting, and more places after a long run of
  chances may stay slow. README.md gives those limits.
