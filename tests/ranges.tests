import decisions { Amount, CompoundedFigure, End, Event, Fraction, NoSuchFigure, Option, Plan }
import decisions { Figure, Range, Tree }
import random
import ./formulas
import ./samples { event, figure, gamble, number, option, priced_pump, risky_repair }

// Writes each range as an interval, with the expected payoff after each end, and then its plan.
fn described(tree: Tree, name: Str) -> List<Text> {
  tree.ranges(name).map(range => {
    low = if range.low is some(end) {
      (if end.is_included { "[" } else { "(" }) + at(end)
    } else {
      "(.."
    }

    high = if range.high is some(end) {
      at(end) + if end.is_included { "]" } else { ")" }
    } else {
      "..)"
    }

    "{low}, {high} {"{range.plan}".replace("choose ", "").words().list().join(" ")}"
  })
}

fn at(end: End) -> Text { "{end.value}: {end.expected_payoff}" }

test "the pump's price has three ranges, wherever it stands now" {
  tree = priced_pump().with_figure("price", number(each("900", "1300", "640", "1280", "-5")))
  expect described(tree, "price") == [
    "(.., 640: -640] replace",
    "(640: -640, 1280: -960) test if sound: repair if worn: replace",
    "[1280: -960, ..) repair",
  ]
}

test "a payoff that's been replaced no longer follows the figure" {
  expect described(priced_pump().with_payoff(["replace"], number("-1000")), "price") == [
    "(.., 540: -590] test if sound: replace if worn: replace",
    "(540: -590, 1280: -960) test if sound: repair if worn: replace",
    "[1280: -960, ..) repair",
  ]
}

test "a probability's ranges run from 0 to 1, with the other figures held still" {
  expect described(risky_repair(), "p")
    == ["[0: -900, 1/2: -900] replace", "(1/2: -900, 1: -400] repair"]
  expect described(risky_repair(), "price")
    == ["(.., 2200/3: -2200/3] replace", "(2200/3: -2200/3, ..) repair"]
  expect described(risky_repair().with_figure("price", number("1100")), "p")
    == ["[0: -1100, 5/12: -1100] replace", "(5/12: -1100, 1: -400] repair"]
}

test "a probability's ranges end where another figure leaves it no more room" {
  (p, q) = (figure("p", "1/5"), figure("q", "1/2"))
  game = Tree.chance([
    Event("win", p, Amount.whole(10)),
    Event("draw", q),
    Event("lose", Amount.whole(1).sub(p).sub(q), Amount.whole(-10)),
  ])

  tree = Tree.choice([option("stay", "0"), option("go", "0", game)])
  expect described(tree, "p") == ["[0: 0, 1/4: 0] stay", "(1/4: 0, 1/2: 5] go"]
  expect described(tree.with_figure("q", number("1/4")), "p")
    == ["[0: 0, 3/8: 0] stay", "(3/8: 0, 3/4: 15/2] go"]
}

test "a boundary belongs to the plan that wins the tie, even if it wins nowhere else" {
  gain = figure("x", "5").sub(figure("fee", "2"))
  (wait, buy, sell) = (option("wait", "0"), Option("buy", gain), Option("sell", gain.neg()))
  expect described(Tree.choice([wait, buy, sell]), "x")
    == ["(.., 2: 0) sell", "[2: 0, 2: 0] wait", "(2: 0, ..) buy"]
  expect described(Tree.choice([buy, sell, wait]), "x") == ["(.., 2: 0) sell", "[2: 0, ..) buy"]
}

test "a tie at the lowest value can be a range of its own" {
  (stay, go) =
    (option("stay", "0"), option("go", "0", gamble(figure("p", "1/2"), Amount.whole(10))))
  expect described(Tree.choice([stay, go]), "p") == ["[0: 0, 0: 0] stay", "(0: 0, 1: 10] go"]
  expect described(Tree.choice([go, stay]), "p") == ["[0: 0, 1: 10] go"]
}

test "two choices that change at one value, with ties going opposite ways, leave it a range" {
  (hold, buy) = (option("hold", "0"), Option("buy", figure("x", "1")))
  tree = Tree.chance([
    event("a", "1/2", "0", Tree.choice([hold, buy])),
    event("b", "1/2", "0", Tree.choice([buy, hold])),
  ])

  expect described(tree, "x") == [
    "(.., 0: 0) if a: hold if b: hold",
    "[0: 0, 0: 0] if a: hold if b: buy",
    "(0: 0, ..) if a: buy if b: buy",
  ]
}

test "a change that the plan doesn't reach starts no range" {
  inner = Tree.choice([
    option("hold", "0"),
    Option("buy", figure("p", "1/2").sub(Amount.fixed(number("1/3")))),
  ])
  expect described(gamble(Amount.whole(0), Amount.whole(0), inner), "p")
    == ["(.., ..) nothing to choose"]

  bet = gamble(figure("p", "1/2"), Amount.whole(1))
  expect described(Tree.choice([option("look", "0", inner), option("bet", "5", bet)]), "p")
    == ["[0: 5, 1: 6] bet"]
}

test "an event's becoming impossible isn't a change of plan, even if it's impossible now" {
  prizes = Tree.choice([option("small", "1"), option("large", "2")])
  tree = gamble(figure("p", each("0", "1/2", "1")), Amount.whole(0), prizes)
  expect described(tree, "p") == ["[0: 0, 1: 2] if win: large"]
}

test "a figure that can't move has one range, whose plan is the present one" {
  p = figure("p", "0")
  later = Tree.choice([option("a", "1")])
  tree = Tree.chance([Event("up", p, then: later), Event("down", p.neg()), event("rest", "1", "7")])
  expect described(tree, "p") == ["[0: 7, 0: 7] nothing to choose"]
  expect tree.ranges("p")[0].plan == tree.best_plan()
}

test "a figure that the tree doesn't have has no ranges" {
  expect priced_pump().ranges("cost") fails NoSuchFigure { name: "cost" }
  expect Tree.end().ranges("") fails NoSuchFigure { name: "" }
}

test "nor has one that's in an event's probability, and again in its payoff or after it" {
  (p, nothing) = (figure("p", "3/5"), Amount.whole(0))
  going = each(
    gamble(p, nothing, gamble(p, Amount.whole(100))),
    gamble(p, p),
    gamble(p, nothing, Tree.choice([
      option("a", "9"),
      option("b", "0", Tree.choice([Option("c", p)])),
    ])),
  )
  tree = Tree.choice([option("stay", "50"), option("go", "0", going)])
  expect tree.ranges("p") fails CompoundedFigure { name: "p", event: "win" }
}

test "a figure may come before an event, or after its sibling, or after it with a multiple of 0" {
  p = figure("p", "1/4")
  tree = Tree.choice([
    Option("go", p, Tree.chance([
      Event("a", p, p.sub(p), Tree.choice([Option("idle", p.mul(number("0")))])),
      Event("b", Amount.fixed(number("1/2")).sub(p)),
      Event("c", Amount.fixed(number("1/2")), p),
    ])),
  ])
  expect described(tree, "p") == ["[0: 0, 1/2: 3/4] go if a: idle"]
}

test "a printed range shows which ends belong to it" {
  expect priced_pump().ranges("price").map(range => "{range}") == [
    "at most 640, expecting -640 at 640:\n  choose replace",
    "above 640 and below 1280, expecting -640 at 640 and -960 at 1280:\n"
      + "  choose test\n  if sound:\n    choose repair\n  if worn:\n    choose replace",
    "at least 1280, expecting -960 at 1280:\n  choose repair",
  ]
  expect "{risky_repair().ranges("p")[0]}"
    == "at least 0 and at most 1/2, expecting -900 at 0 and -900 at 1/2:\n  choose replace"

  x = figure("x", "5")
  tree = Tree.choice([option("wait", "0"), Option("buy", x), Option("sell", x.neg())])
  expect tree.ranges("x").map(range => "{range}") == [
    "below 0, expecting 0 at 0:\n  choose sell",
    "exactly 0, expecting 0:\n  choose wait",
    "above 0, expecting 0 at 0:\n  choose buy",
  ]
  expect "{gamble(Amount.whole(1), x).ranges("x")[0]}" == "at any value:\n  nothing to choose"
}

expect "{CompoundedFigure { name: "p", event: "win" }}"
  == `the figure "p" is both in the probability of "win" and in what that event leads to, `
    + "so its boundaries needn't be fractions"

// Whether the plans are the same, apart from events that the first calls impossible.
fn agree(actual: Plan, listed: Plan) -> Bool {
  match (actual, listed) {
    (:impossible, _) | (:done, :done) => true
    (:choose(a, after_a), :choose(b, after_b)) => a == b and agree(after_a, after_b)
    (:wait(a), :wait(b)) => a.size == b.size
      and every i in 0..a.size { a[i].event == b[i].event and agree(a[i].plan, b[i].plan) }
    else => false
  }
}

// No two boundaries in the model's trees are this near, and none is this far from 0.
const hair = "0.000000000000000000000000000001"
const far = "1000000000000000000000000000000"

// A plan wins over one unbroken stretch, so if it wins just inside both ends, it wins all along.
fn values_to_try(ranges: [Range]) -> List<Fraction> {
  var found: List<Fraction> = [number(far), number(far).neg()]
  for range in ranges {
    for end in [range.low, range.high].filter_map(each => each) {
      found.extend([end.value.sub(number(hair)), end.value, end.value.add(number(hair))])
    }
  }

  found
}

test "the ranges agree with trees that have each value written in" (seed: u64) {
  var rng = random.new(seed)
  sketch = formulas.random_sketch(edit rng, each(formulas.FormulaStyle.all))
  first = formulas.first_values()
  tree = sketch.tree(first)
  for Figure { name, value: present } in sketch.figures(first) {
    compounding = sketch.compounding_events(name)
    if not compounding.is_empty() {
      expect tree.ranges(name) fails CompoundedFigure(found) and compounding.has(found.event)
      continue
    }

    ranges = tree.ranges(name)
    for at in 1..ranges.size {
      expect (ranges[at - 1].high, ranges[at].low) is (some(high), some(low))
        and high == End { ..low, is_included: not low.is_included }
      expect not agree(ranges[at - 1].plan, ranges[at].plan)
      expect not agree(ranges[at].plan, ranges[at - 1].plan)
    }

    tried = values_to_try(ranges) + [present]
    expect ranges.all(range => tried.any(value => range.has(value)))
    for value in tried {
      var values = copy first
      values[name] = value
      holders = ranges.filter(range => range.has(value))
      if not sketch.negative_events(values).is_empty() {
        expect holders.is_empty()
        continue
      }

      plain = sketch.written_in(values)
      expect holders.size == 1
      (low, high) = (holders[0].low, holders[0].high)
      if (low?.value == value) == (high?.value == value) {
        expect holders[0].plan == plain.best_plan()
      } else {
        expect agree(plain.best_plan(), holders[0].plan)
      }

      for end in [low, high].filter_map(each => each) {
        if end.value == value { expect end.expected_payoff == plain.expected_payoff }
      }

      expect tree.with_figure(name, value).ranges(name) == ranges
    }
  }
}
