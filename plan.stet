// The best plan for a tree.

part of decisions

// What to do from some node on. A Text is the label of a branch.
pub type Plan =
  | done                  // The tree has ended.
  | choose(Text, Plan)    // Take this option, and then follow the inner plan.
  | wait(List<Response>)  // See which event happens. There's a response to each, in their order.
  | impossible            // This is the response to an event whose probability is 0.

pub data Response { event: Text, plan: Plan }

// Returns the plan with the highest expected payoff. Ties go to the earlier option.
pub fn Tree.best_plan(self) -> Plan {
  claim @allows(result) and @worth_of(result) == @expected_payoff.value()
  claim every other: Plan {
    if @allows(other) { @worth_of(other).at_most(@worth_of(result)) }
  }

  claim @settles_ties_early(result)

  plan = @follow_best()
  proof best_plan_is_right(self, plan)
  prove every other: Plan {
    if @allows(other) { @worth_of(other).at_most(@worth_of(plan)) }
  } by {
    no_plan_is_better(self, other)
  }

  plan
}

fn Tree.follow_best(self) -> Plan {
  claim @is_followed_by(result)

  match @node {
    :end => :done
    :choice(choice) => {
      option = choice.options[choice.best]
      :choose(option.label, option.then.follow_best())
    }
    :chance(events) => {
      var responses = List<Response>()
      for at, event in events {
        invariant responses.size == at

        plan = if event.probability.is_zero() { Plan.impossible } else { event.then.follow_best() }
        responses.push(Response { event: event.label, plan })
      }

      :wait(responses)
    }
  }
}

// Returns the option to take after following these branches from the root. Returns none if the plan
// never goes that way, or has no choice to make there.
pub fn Plan.choice_after(self, path: [Text]) -> Text? {
  claim result == @first_choice_after(path)

  match self {
    :choose(label, _) if path.is_empty() => label
    :choose(label, rest) if label == path[0] => rest.choice_after(path[1..])
    :wait(responses) if not path.is_empty() => {
      response = try responses.first_where(each => each.event == path[0])
      response.plan.choice_after(path[1..])
    }
    else => none
  }
}

// A program that asks `choice_after` at each step follows the best plan. It's told the first of the
// best options at each choice that it can reach that way, and nothing anywhere else.
pub proof fn choice_after_follows_the_best_plan(tree: Tree, path: [Text]) {
  claim tree.best_plan().choice_after(path) == tree.best_option_after(path)

  followed_plan_advises_the_best(tree, tree.best_plan(), path)
}

// Prints a line for each choice, under the events that lead to it. An event that leads to no
// further choice is left out.
pub Plan is Shown {
  fn text(self) -> Text { @indented(0) }
}

fn Plan.indented(self, depth: Size) -> Text {
  var lines = List<PrintedLine>()
  @add_lines(depth, edit lines)
  if lines.is_empty() { lines.push(PrintedLine { depth, text: "nothing to choose" }) }
  lines.map(line => "  ".repeat(line.depth) + line.text).join("\n")
}

type PrintedLine { depth: Size, text: Text }

fn Plan.add_lines(self, depth: Size, edit lines: List<PrintedLine>) {
  match self {
    :done | :impossible => {}
    :choose(label, rest) => {
      lines.push(PrintedLine { depth, text: "choose {label}" })
      rest.add_lines(depth, edit lines)
    }
    :wait(responses) => for response in responses {
      start = lines.size
      lines.push(PrintedLine { depth, text: "if {response.event}:" })
      response.plan.add_lines(depth + 1, edit lines)
      if lines.size == start + 1 { lines.truncate(start) }
    }
  }
}

// The claims above are written in terms of these definitions. They describe any plan at all, and
// don't look at what the fold found.

// The plan fits the tree: it takes a real option at each choice, and responds to every event.
spec fn Tree.allows(self, plan: Plan) -> Bool {
  match @node {
    :end => plan is :done
    :choice(choice) => plan is :choose(label, rest)
      and choice.position(label) is some(at)
      and choice.options[at].then.allows(rest)
    :chance(events) => plan is :wait(responses)
      and responses.size == events.size
      and every i in 0..events.size {
        responses[i].event == events[i].label
          and if events[i].is_possible() {
            events[i].then.allows(responses[i].plan)
          } else {
            responses[i].plan is :impossible
          }
      }
  }
}

// The expected payoff of a plan that the tree allows.
spec fn Tree.worth_of(self, plan: Plan) -> Rational {
  match (@node, plan) {
    (:choice(choice), :choose(label, rest)) => {
      at = choice.position(label) else return zero()
      option = choice.options[at]
      option.payoff.value().plus(option.then.worth_of(rest))
    }
    (:chance(events), :wait(responses)) => worth_of_responses(events, responses, events.size)
    else => zero()
  }
}

// What the first `count` events add to the expected payoff.
spec fn worth_of_responses(events: [Event], responses: [Response], count: Int) -> Rational {
  if not 0 < count <= min(events.size, responses.size) { return zero() }
  event = events[count - 1]
  worth = event.payoff.value().plus(event.then.worth_of(responses[count - 1].plan))
  worth_of_responses(events, responses, count - 1).plus(event.probability.value().times(worth))
}

// At each choice that the plan reaches, any plan that takes an earlier option is strictly worse.
spec fn Tree.settles_ties_early(self, plan: Plan) -> Bool {
  match @node {
    :end => true
    :choice(choice) => plan is :choose(label, rest)
      and choice.position(label) is some(at)
      and choice.options[at].then.settles_ties_early(rest)
      and every other: Plan {
        if @allows(other) and choice.takes_one_before(other, at) {
          @worth_of(other).less_than(@worth_of(plan))
        }
      }
    :chance(events) => plan is :wait(responses)
      and responses.size == events.size
      and every i in 0..events.size {
        if events[i].is_possible() { events[i].then.settles_ties_early(responses[i].plan) }
      }
  }
}

// The label of the best option at the choice that the path leads to, if the path takes only best
// options, and events that can happen.
spec fn Tree.best_option_after(self, path: [Text]) -> Text? {
  match @node {
    :end => none
    :choice(choice) => {
      best = choice.options[choice.best]
      label = path.first() else return best.label
      if label == best.label { best.then.best_option_after(path[1..]) } else { none }
    }
    :chance(events) => {
      label = try path.first()
      at = try events.find_where(each => each.label == label)
      if events[at].is_possible() { events[at].then.best_option_after(path[1..]) } else { none }
    }
  }
}

spec fn Choice.takes_one_before(self, plan: Plan, at: Int) -> Bool {
  plan is :choose(label, _) and @position(label) is some(taken) and taken < at
}

spec fn Choice.position(self, label: Text) -> Int? {
  @options.find_where(each => each.label == label)
}

spec fn Event.is_possible(self) -> Bool { @probability.value() != zero() }
