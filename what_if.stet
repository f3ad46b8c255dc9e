// What happens if one payoff changes. A payoff is named by its path, which has the label of each
// branch from the root up to and including its own.

part of decisions

pub data NoSuchBranch { path: List<Text> }

pub NoSuchBranch is Shown {
  fn text(self) -> Text { "the tree has no branch at {@path}" }
}

// Returns the tree with one branch's payoff replaced.
pub fn Tree.with_payoff(take self, path: [Text], take payoff: Fraction) -> Tree fails NoSuchBranch {
  @refolded(path, payoff) catch _ { panic("a payoff has no bearing on whether a node is valid") }
    else fail NoSuchBranch { path }
}

// Only the nodes on the path are folded again. Returns none if the path leads nowhere.
fn Tree.refolded(take self, path: [Text], take payoff: Fraction) -> Tree? fails Refusal {
  label = try path.first()
  match take @node {
    :end => none
    :choice(choice) => {
      var options = take choice.options
      edit option = try options.first_where(each => each.label == label)
      if path.size == 1 {
        option.payoff = payoff
      } else {
        option.then = try replace(edit option.then, Tree.end()).refolded(path[1..], payoff)
      }

      Tree.choice(options)
    }
    :chance(listed) => {
      var events = listed
      edit event = try events.first_where(each => each.label == label)
      if path.size == 1 {
        event.payoff = payoff
      } else {
        event.then = try replace(edit event.then, Tree.end()).refolded(path[1..], payoff)
      }

      Tree.chance(events)
    }
  }
}
