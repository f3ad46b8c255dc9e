// Runs large trees that have figures through a built program, whose stack and clock aren't a
// test's.
import decisions { Amount, End, Event, Fraction, Option, Tree }
import tasks
import ./support { check }

// Option k pays 2k times x, less k squared, so it wins when x is nearest to k.
fn many_ranges(count: Size) {
  start = Clock.monotonic()
  x = Amount.figure("x", Fraction.whole(0))
  tree = Tree.choice(
    List.filled_by(count, k => Option("{k}", x.mul(Fraction.whole(2 * k)).sub(Amount.whole(k * k))))
  )
  ranges = tree.ranges("x")
  check(Clock.monotonic() - start < 10s, "time")
  check(ranges.size == count, "count of ranges")
  for k, range in ranges {
    low = End {
      value: Fraction(2 * k - 1, 2),
      is_included: false,
      expected_payoff: Fraction.whole(k * (k - 1)),
    }

    high = End {
      value: Fraction(2 * k + 1, 2),
      is_included: true,
      expected_payoff: Fraction.whole(k * (k + 1)),
    }

    check(range.plan == :choose("{k}", :done), "plan")
    check(if k == 0 { range.low is none } else { range.low == low }, "low end")
    check(if k == count - 1 { range.high is none } else { range.high == high }, "high end")
  }
}

// A choice that follows x lies at the bottom, and each level above it has a figure of its own.
fn deep(depth: Size) -> Tree {
  var tree =
    Tree.choice([Option { label: "stop" }, Option("go", Amount.figure("x", Fraction.whole(1)))])
  for level in 1..depth {
    toll = Amount.figure("toll {level}", Fraction.whole(0))
    tree = if level % 2 == 0 {
      Tree.choice([Option("go", toll, tree)])
    } else {
      Tree.chance([Event("go", Amount.whole(1), toll, tree)])
    }
  }

  tree
}

fn many_figures(depth: Size) {
  // Without a limit, a whole list of figures at each level would fill the machine's memory.
  tree = tasks.isolated(limits: tasks.Limits { memory: 512 << 20 }, () => deep(depth))
  path = List<Text>.filled(depth, "go")
  check(tree.figures().size == depth, "count of figures")
  check(
    tree.ranges("x").map(range => range.plan.choice_after(path[1..]) else "") == ["stop", "go"],
    "ranges",
  )
  check(tree.with_figure("x", Fraction.whole(7)).expected_payoff == Fraction.whole(7), "setting")
  check(
    not tree.with_payoff(path, Fraction.whole(0)).figures().any(each => each.name == "x"),
    "figures",
  )
}

// Each event leads to a choice that changes at a value of its own, but the plan reaches few of
// those.
fn unreached_changes(width: Size) {
  x = Amount.figure("x", Fraction.whole(0))
  events = List.filled_by(width, n => Event {
    label: "{n}",
    probability: Fraction(1, width),
    then: Tree.choice([Option("hold", Amount.whole(n)), Option("sell", x)]),
  })

  tree = Tree.choice([
    Option("pass", Amount.whole(width)),
    Option { label: "play", then: Tree.chance(events) },
  ])
  ranges = tasks.isolated(limits: tasks.Limits { memory: 512 << 20 }, () => tree.ranges("x"))
  check(ranges.size == 2 and ranges[0].high?.value == Fraction.whole(width), "ranges")
}

fn main() {
  many_ranges(1000)
  many_figures(100_000)
  unreached_changes(20_000)
}
