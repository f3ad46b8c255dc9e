// Trees whose fractions have thousands of digits. test/long_fractions.sh times each of them.
import decisions { Amount, End, Event, Fraction, Option, Tree }
import ../support { check }

// Keeping the machine on day d pays x - d, and then it may fail. So it's worth keeping until day x.
fn keep_or_sell(days: Size) {
  x = Amount.figure("x", Fraction.whole(10))
  var tree = Tree.end()
  for day in reverse 0..days {
    next = Tree.chance([
      Event { label: "fails", probability: Fraction(1, 1000) },
      Event { label: "runs", probability: Fraction(999, 1000), then: tree },
    ])

    tree = Tree.choice([Option { label: "sell" }, Option("keep", x.sub(Amount.whole(day)), next)])
  }

  ranges = tree.ranges("x")
  check(ranges.size == days + 1, "count of ranges")
  check(ranges[0].low is none and ranges[days].high is none, "outer ends")
  check(ranges[3].high?.expected_payoff == Fraction.parse("5.996001"), "expected payoff")

  var expected_payoff = Fraction.whole(0)
  for day in 0..days {
    value = Fraction.whole(day)
    expected_payoff = value.add(expected_payoff.mul(Fraction(999, 1000)))
    end = End { value, is_included: true, expected_payoff: copy expected_payoff }
    check(ranges[day].high == end, "high end")
    check(ranges[day + 1].low == End { ..end, is_included: false }, "low end")
  }
}

// What else can make the fractions long, or change which lines are compared.
type Twist = aging | costly_failure | falling_figure

fn twisted_keep_or_sell(days: Size, twist: Twist) {
  x = Amount.figure("x", Fraction(1, 3))
  income = if twist is :falling_figure { x.neg() } else { x }
  cost = if twist is :costly_failure { Amount.whole(-500).sub(income) } else { Amount.whole(0) }
  var tree = Tree.end()
  for day in reverse 0..days {
    risk = if twist is :aging { Fraction(day + 1, 100_000) } else { Fraction(1, 1000) }
    next = Tree.chance([
      Event { label: "runs", probability: Fraction.whole(1).sub(risk), then: tree },
      Event("fails", Amount.fixed(risk), copy cost),
    ])

    tree = Tree.choice([
      Option("keep", income.sub(Amount.whole(day)), next),
      Option { label: "sell", payoff: Fraction(days - day, 3) },
    ])
  }

  ranges = tree.ranges("x")
  check(ranges.size == days + 1, "count of ranges")
  end = ranges[days / 2].high else panic("a middle range has two ends")
  check(tree.with_figure("x", end.value).expected_payoff == end.expected_payoff, "expected payoff")
}

// An event for each count of buyers, who buy independently and pay 25 each.
fn buyers(customers: Size, chance: Fraction) -> List<Event> {
  miss = Fraction.whole(1).sub(chance)
  odds = chance.div(miss) else panic("a sale isn't certain")
  var events = List<Event>(), probability = Fraction.whole(1)
  for _ in 0..customers { probability = probability.mul(miss) }
  for count in 0..=customers {
    payoff = Fraction.whole(25 * count)
    events.push(Event { label: "{count}", probability: copy probability, payoff })
    probability = probability.mul(odds.mul(Fraction(customers - count, count + 1)))
  }

  events
}

fn many_customers() {
  var events = buyers(10_000, Fraction.parse("13.7%"))
  loss = events[0].probability.mul(Fraction.whole(100))
  tree = Tree.chance(copy events)
  check(tree.expected_payoff == Fraction.whole(34_250), "expected payoff")

  changed = tree.with_payoff(["0"], Fraction.whole(-100))
  check(changed.expected_payoff == Fraction.whole(34_250).sub(loss), "changed payoff")

  everyone = events.pop() else panic("there are events")
  _ = Tree.chance(events) catch e {
    check(e == :total_is_not_one(Fraction.whole(1).sub(everyone.probability)), "refusal")
    return
  }

  panic("a node that lacks an event was accepted")
}

// Either of two markets is as likely, and their denominators have next to nothing in common.
fn two_markets() {
  good = buyers(7000, Fraction(3, 7)).map(event => Event { ..event, label: "good {event.label}" })
  var events = buyers(7000, Fraction.parse("13.7%")) + good
  for edit event in events { event.probability = event.probability.mul(Fraction(1, 2)) }
  check(Tree.chance(events).expected_payoff == Fraction(25 * (959 + 3000), 2), "expected payoff")
}

// An event for each day on which a machine may fail, so that each denominator is longer than the
// last. It earns 1 for each day that it starts.
fn days_to_failure() {
  var events = List<Event>(), running = Fraction.whole(1)
  for day in 1..=10_000 {
    probability = running.mul(Fraction(1, 1000))
    events.push(Event { label: "{day}", probability, payoff: Fraction.whole(day) })
    running = running.mul(Fraction(999, 1000))
  }

  events.push(Event { label: "later", probability: running, payoff: Fraction.whole(11_000) })
  check(Tree.chance(events.reversed()).expected_payoff == Fraction.whole(1000), "reversed payoff")
  check(Tree.chance(events).expected_payoff == Fraction.whole(1000), "expected payoff")
}

// Every running total of these is short, but their least common denominator is very long.
fn unlike_denominators() {
  count = 300_000
  events = List.filled_by(count, n => Event {
    label: "{n}",
    probability: Fraction(1, if n == 0 { count } else { n * (n + 1) }),
    payoff: Fraction.whole(7),
  })

  check(Tree.chance(events).expected_payoff == Fraction.whole(7), "expected payoff")
}

fn main() {
  [name] = Env.args() else panic("give the name of one case")
  match "{name}" {
    "keep_or_sell" => keep_or_sell(1825)
    "many_customers" => many_customers()
    "unlike_denominators" => unlike_denominators()
    "two_markets" => two_markets()
    "days_to_failure" => days_to_failure()
    else => twisted_keep_or_sell(1100, Twist.from_name("{name}") else panic("there's no such case"))
  }
}
