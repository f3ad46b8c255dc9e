# decisions

Folds a tree of decisions and uncertain events into a best plan, its spread of outcomes and the
break-even points at which the plan would change.
