// Why taking the best option at each node gives the best plan of all.

part of decisions

// The plan takes the option that the fold found best, at each choice that it can reach.
spec fn Tree.is_followed_by(self, plan: Plan) -> Bool {
  match @node {
    :end => plan is :done
    :choice(choice) => plan is :choose(label, rest)
      and label == choice.options[choice.best].label
      and choice.options[choice.best].then.is_followed_by(rest)
    :chance(events) => plan is :wait(responses)
      and responses.size == events.size
      and every i in 0..events.size {
        responses[i].event == events[i].label
          and if events[i].is_possible() {
            events[i].then.is_followed_by(responses[i].plan)
          } else {
            responses[i].plan is :impossible
          }
      }
  }
}

proof fn no_plan_is_better(tree: Tree, plan: Plan) {
  claim if tree.allows(plan) { tree.worth_of(plan).at_most(tree.expected_payoff.value()) }

  if not tree.allows(plan) { return }
  if tree.node is :choice(choice)
      and plan is :choose(label, rest)
      and choice.position(label) is some(at) {
    option = choice.options[at]
    no_plan_is_better(option.then, rest)
    rational.adding_keeps_order(
      option.payoff.value(),
      option.then.worth_of(rest),
      option.then.expected_payoff.value(),
    )
    rational.order_is_transitive(tree.worth_of(plan), option.worth(), tree.expected_payoff.value())
  }

  if tree.node is :chance(events) and plan is :wait(responses) {
    prove every i in 0..events.size { is_no_better(events[i], responses[i]) } by {
      no_plan_is_better(events[i].then, responses[i].plan)
    }

    no_responses_are_better(events, responses, events.size)
  }
}

spec fn is_no_better(event: Event, response: Response) -> Bool {
  if event.is_possible() {
    event.then.worth_of(response.plan).at_most(event.then.expected_payoff.value())
  } else {
    true
  }
}

proof fn no_responses_are_better(events: [Event], responses: [Response], count: Int) {
  require 0 <= count <= events.size, responses.size == events.size, none_is_negative(events)
  require every i in 0..events.size { is_no_better(events[i], responses[i]) }
  decreases count
  claim worth_of_responses(events, responses, count).at_most(mean_worth(events[..count]))

  if count == 0 { return }
  event = events[count - 1]
  weight = event.probability.value()
  after = event.then.worth_of(responses[count - 1].plan)
  worth = event.payoff.value().plus(after)
  no_responses_are_better(events, responses, count - 1)
  prove weight.times(worth).at_most(weight.times(event.worth())) by {
    rational.order_is_total(zero(), weight)
    rational.identities(worth)
    rational.identities(event.worth())
    rational.adding_keeps_order(event.payoff.value(), after, event.then.expected_payoff.value())
    if event.is_possible() { rational.weighting_keeps_order(weight, worth, event.worth()) }
  }

  rational.sums_keep_order(
    worth_of_responses(events, responses, count - 1),
    mean_worth(events[..count - 1]),
    weight.times(worth),
    weight.times(event.worth()),
  )
}

proof fn best_plan_is_right(tree: Tree, plan: Plan) {
  require tree.is_followed_by(plan)
  claim tree.allows(plan) and tree.worth_of(plan) == tree.expected_payoff.value()
  claim tree.settles_ties_early(plan)

  if tree.node is :choice(choice) and plan is :choose(label, rest) {
    prove choice.position(label) == choice.best
    best_plan_is_right(choice.options[choice.best].then, rest)
    prove every other: Plan {
      if tree.allows(other) and choice.takes_one_before(other, choice.best) {
        tree.worth_of(other).less_than(tree.expected_payoff.value())
      }
    } by {
      earlier_options_are_worse(tree, other)
    }
  }

  if tree.node is :chance(events) and plan is :wait(responses) {
    prove every i in 0..events.size {
      if events[i].is_possible() {
        events[i].then.allows(responses[i].plan)
          and events[i].then.settles_ties_early(responses[i].plan)
          and events[i].then.worth_of(responses[i].plan) == events[i].then.expected_payoff.value()
      }
    } by {
      if events[i].is_possible() { best_plan_is_right(events[i].then, responses[i].plan) }
    }

    best_responses_reach_the_mean(events, responses, events.size)
  }
}

proof fn earlier_options_are_worse(tree: Tree, plan: Plan) {
  claim if tree.node is :choice(choice)
      and tree.allows(plan)
      and choice.takes_one_before(plan, choice.best) {
    tree.worth_of(plan).less_than(tree.expected_payoff.value())
  }

  if tree.node is :choice(choice)
      and plan is :choose(label, rest)
      and choice.position(label) is some(at) {
    option = choice.options[at]
    no_plan_is_better(option.then, rest)
    rational.adding_keeps_order(
      option.payoff.value(),
      option.then.worth_of(rest),
      option.then.expected_payoff.value(),
    )
    rational.order_is_transitive(tree.expected_payoff.value(), tree.worth_of(plan), option.worth())
  }
}

proof fn best_responses_reach_the_mean(events: [Event], responses: [Response], count: Int) {
  require 0 <= count <= events.size, responses.size == events.size
  require every i in 0..events.size {
    if events[i].is_possible() {
      events[i].then.worth_of(responses[i].plan) == events[i].then.expected_payoff.value()
    }
  }

  decreases count
  claim worth_of_responses(events, responses, count) == mean_worth(events[..count])

  if count == 0 { return }
  event = events[count - 1]
  best_responses_reach_the_mean(events, responses, count - 1)
  rational.identities(event.payoff.value().plus(event.then.worth_of(responses[count - 1].plan)))
  rational.identities(event.worth())
}

// What `choice_after` reads from a plan, with no tree to go by.
spec fn Plan.first_choice_after(self, path: [Text]) -> Text? {
  match self {
    :choose(taken, rest) => {
      label = path.first() else return taken
      if label == taken { rest.first_choice_after(path[1..]) } else { none }
    }
    :wait(responses) => {
      label = try path.first()
      at = try responses.find_where(each => each.event == label)
      responses[at].plan.first_choice_after(path[1..])
    }
    :done | :impossible => none
  }
}

proof fn followed_plan_advises_the_best(tree: Tree, plan: Plan, path: [Text]) {
  require tree.is_followed_by(plan)
  claim plan.first_choice_after(path) == tree.best_option_after(path)

  label = path.first() else return
  if tree.node is :choice(choice) and plan is :choose(_, rest) {
    followed_plan_advises_the_best(choice.options[choice.best].then, rest, path[1..])
  }

  if tree.node is :chance(events) and plan is :wait(responses) {
    if events.find_where(each => each.label == label) is some(at) and events[at].is_possible() {
      followed_plan_advises_the_best(events[at].then, responses[at].plan, path[1..])
    }
  }
}
