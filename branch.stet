// One view of options and events, for the walks that treat them alike.

part of decisions

type Branch { label: Str, payoff: read Fraction, then: read Tree }

fn Tree.branches(self) -> List<Branch> {
  claim result.size == @spec_branches().size
  claim every i, branch in @spec_branches() {
    result[i].label == branch.label
      and result[i].payoff.value() == branch.payoff
      and identical(result[i].then, branch.then)
  }

  match @node {
    :end => []
    :choice(choice) =>
      choice.options.map(each => Branch { label: each.label, payoff: each.payoff, then: each.then })
    :chance(events) =>
      events.map(each => Branch { label: each.label, payoff: each.payoff, then: each.then })
  }
}

// The claims above are written in terms of these definitions, which are never compiled.

// A Branch as claims see it, with its payoff as a number and nothing borrowed.
spec data SpecBranch { label: Text, payoff: Rational, then: Tree }

spec fn Tree.spec_branches(self) -> [SpecBranch] {
  match @node {
    :end => []
    :choice(choice) => choice.options.map(each => SpecBranch {
      label: each.label,
      payoff: each.payoff.value(),
      then: each.then,
    })
    :chance(events) => events.map(each => SpecBranch {
      label: each.label,
      payoff: each.payoff.value(),
      then: each.then,
    })
  }
}
