// Trees that are far wider, deeper or finer than the model's.

import decisions { Event, Fraction, Option, Tree }
import tasks
import ../test/support { search_tree }

test "a chance node can have many events" {
  count = 20_000
  var events = List<Event>()
  for at in 0..count {
    events.push(Event {
      label: "{at}",
      probability: Fraction(1, count),
      payoff: Fraction.whole(at % 100),
    })
  }

  tree =
    Tree.choice([Option { label: "pass" }, Option { label: "play", then: Tree.chance(events) }])
  expect tree.expected_payoff == Fraction(99, 2)
  expect tree.outcomes().size == count
  expect tree.spread().map(share => share.payoff) == List.filled_by(100, n => Fraction.whole(n))
  expect tree.spread().map(share => share.probability) == List.filled(100, Fraction(1, 100))
  expect tree.break_evens().size == count + 2
}

test "a tree can be thousands of levels deep" {
  depth = 10_000
  var tree =
    Tree.choice([Option { label: "stop" }, Option { label: "go", payoff: Fraction.whole(1) }])
  for _ in 1..depth {
    tree = Tree.chance([Event { label: "go", probability: Fraction.whole(1), then: tree }])
  }

  path = List<Text>.filled(depth, "go")
  expect tree.outcomes().map(outcome => outcome.path) == [path]
  expect tree.break_evens().size == 2
  expect tree.break_even(path)?.point == Fraction.whole(0)
  expect tree.with_payoff(path, Fraction.whole(0)).best_plan().choice_after(path[1..]) == "stop"
}

test "the spread of a search through 10,000 places fits in 64 MB" {
  places = 10_000
  tree = search_tree(places)
  spread = tasks.isolated(limits: tasks.Limits { memory: 64 << 20 }, () => tree.spread())
  expect spread.map(share => share.payoff)
    == List.filled_by(places, at => Fraction.whole(at + 1 - places))
  expect spread.map(share => share.probability) == List.filled(places, Fraction(1, places))
}

// Each round of this St. Petersburg game adds exactly 1 to its worth.
test "chances as small as 1 in 2^200 are still exact" {
  rounds = 200
  var prize = Fraction.whole(1), game = Tree.end()
  for _ in 0..rounds { prize = prize.add(prize) }
  for _ in 0..rounds {
    game = Tree.chance([
      Event { label: "heads", probability: Fraction(1, 2), payoff: prize },
      Event { label: "tails", probability: Fraction(1, 2), then: game },
    ])

    prize = prize.mul(Fraction(1, 2))
  }

  var total = Fraction.whole(0)
  for share in game.spread() { total = total.add(share.probability) }
  expect total == Fraction.whole(1)
  expect game.expected_payoff == Fraction.whole(rounds)
}
