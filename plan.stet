// The best plan for a tree.

part of decisions

// What to do from some node on. A Text is the label of a branch.
pub type Plan =
  | done                  // The tree has ended.
  | choose(Text, Plan)    // Take this option, and then follow the inner plan.
  | wait(List<Response>)  // See which event happens. There's a response to each, in their order.
  | impossible            // This is the response to an event whose probability is 0.

pub data Response { event: Text, plan: Plan }

// Returns the plan with the highest expected payoff. Ties go to the earlier option.
pub fn Tree.best_plan(self) -> Plan {
  match @node {
    :end => :done
    :choice(choice) => {
      option = choice.options[choice.best]
      :choose(option.label, option.then.best_plan())
    }
    :chance(events) => {
      var responses = List<Response>()
      for event in events {
        plan = if event.probability.is_zero() { Plan.impossible } else { event.then.best_plan() }
        responses.push(Response { event: event.label, plan })
      }

      :wait(responses)
    }
  }
}

// Returns the option to take after following these branches from the root. Returns none if the plan
// never goes that way, or has no choice to make there.
pub fn Plan.choice_after(self, path: [Text]) -> Text? {
  match self {
    :choose(label, _) if path.is_empty() => label
    :choose(label, rest) if label == path[0] => rest.choice_after(path[1..])
    :wait(responses) if not path.is_empty() => {
      response = try responses.first_where(each => each.event == path[0])
      response.plan.choice_after(path[1..])
    }
    else => none
  }
}

// Prints a line for each choice, under the events that lead to it. An event that leads to no
// further choice is left out.
pub Plan is Shown {
  fn text(self) -> Text {
    var lines = List<Line>()
    @add_lines(0, edit lines)
    if lines.is_empty() { return "nothing to choose" }
    lines.map(line => "  ".repeat(line.depth) + line.text).join("\n")
  }
}

type Line { depth: Size, text: Text }

fn Plan.add_lines(self, depth: Size, edit lines: List<Line>) {
  match self {
    :done | :impossible => {}
    :choose(label, rest) => {
      lines.push(Line { depth, text: "choose {label}" })
      rest.add_lines(depth, edit lines)
    }
    :wait(responses) => for response in responses {
      start = lines.size
      lines.push(Line { depth, text: "if {response.event}:" })
      response.plan.add_lines(depth + 1, edit lines)
      if lines.size == start + 1 { lines.truncate(start) }
    }
  }
}
