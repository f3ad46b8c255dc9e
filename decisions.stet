// Folds a tree of choices and chance events into its best plan, the chances of that plan's
// outcomes, and the break-even points at which the plan would change. All arithmetic is exact.

pub module

import ./fraction

pub type Fraction = fraction.Fraction
pub type ZeroDenominator = fraction.ZeroDenominator
pub type NotAFraction = fraction.NotAFraction
