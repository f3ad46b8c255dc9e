// Runs the sizes that README.md gives through a built program, whose stack isn't a test's.
import decisions { Event, Fraction, Option, Tree }
import tasks
import ./support { check, search_tree }

// A single choice lies under levels that alternate between one option and one event.
fn deep(depth: Size) {
  var tree =
    Tree.choice([Option { label: "stop" }, Option { label: "go", payoff: Fraction.whole(1) }])
  for level in 1..depth {
    tree = if level % 2 == 0 {
      Tree.choice([Option { label: "go", then: tree }])
    } else {
      Tree.chance([Event { label: "go", probability: Fraction.whole(1), then: tree }])
    }
  }

  path = List<Text>.filled(depth, "go")
  plan = tree.best_plan()
  check(plan.choice_after(path[1..]) == "go", "choice")
  check(tree.outcomes().map(outcome => outcome.path) == [path], "outcomes")
  check(tree.spread().map(share => share.payoff) == [Fraction.whole(1)], "spread")
  check(tree.outcomes_text(0, 0) == "100% for 1: {path.join(" > ")}", "outcomes' text")
  check(tree.break_evens().size == 2, "count of break-even points")
  check(tree.break_even(path)?.point == Fraction.whole(0), "break-even point")

  changed = tree.with_payoff(path, Fraction.whole(0)).best_plan()
  check(changed != plan and changed.choice_after(path[1..]) == "stop", "changed plan")
}

fn search(depth: Size) {
  tree = search_tree(depth)

  // Without a limit, a spread that kept its paths would fill the machine's memory.
  spread = tasks.isolated(limits: tasks.Limits { memory: 512 << 20 }, () => tree.spread())
  check(spread.map(share => share.probability) == List.filled(depth, Fraction(1, depth)), "spread")
  text = tasks.isolated(limits: tasks.Limits { memory: 512 << 20 }, () => tree.spread_text(1, 0))
  check(text.lines().size == depth, "spread's text")
}

// The events are equally likely, and event n pays n.
fn long_report() {
  count = 100_000
  start = Clock.monotonic()
  tree = Tree.chance(List.filled_by(count, n => Event {
    label: "{n}",
    probability: Fraction(1, count),
    payoff: Fraction.whole(n),
  }))

  text = tree.spread_text(3, 0)
  check(Clock.monotonic() - start < 10s, "time")
  check(text == List.filled_by(count, n => "0.001% for {n}").join("\n"), "spread's text")

  // With a place less, no chance fits, and every tenth running total is a tie.
  lines = List.filled_by(count, n => "0.0{if n % 10 == 4 { 1 } else { 0 }}% for {n}: {n}")
  check(tree.outcomes_text(2, 0) == lines.join("\n"), "outcomes' text")
}

// Option n pays n, and then one of `width` equally likely events pays from 0 to width - 1.
fn wide(width: Size) {
  var options = List<Option>()
  for at in 0..width {
    var events = List<Event>()
    for n in 0..width {
      events.push(Event {
        label: "{n}",
        probability: Fraction(1, width),
        payoff: Fraction.whole(n),
      })
    }

    options.push(Option { label: "{at}", payoff: Fraction.whole(at), then: Tree.chance(events) })
  }

  tree = Tree.choice(options)
  last = "{width - 1}"
  check(tree.expected_payoff == Fraction(3 * (width - 1), 2), "expected payoff")
  check(tree.best_plan().choice_after([]) == last, "choice")
  check(tree.spread().size == width, "spread")
  check(tree.break_evens().size == width * (width + 1), "count of break-even points")
  check(tree.break_even([last, "0"])?.point == Fraction.whole(-width), "break-even point")

  changed = tree.with_payoff([last, "0"], Fraction.whole(-width))
  check(changed.best_plan().choice_after([]) == "{width - 2}", "changed plan")
}

fn main() {
  deep(100_000)
  search(100_000)
  long_report()
  wide(1000)
}
