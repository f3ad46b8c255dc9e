import decisions { Fraction, Tree }
import ./model
import ./samples { event, number, option, priced_pump }

test "the pump's outcomes are ready to paste" {
  expect priced_pump().outcomes_text(1, 2) == """
    45.0% for -450.00: test > sound > repair > holds
    5.0% for -1850.00: test > sound > repair > breaks
    50.0% for -950.00: test > worn > replace
    """
}

test "the pump's spread is shown at its present price" {
  expect priced_pump().spread_text(0, 0) == "5% for -1850\n50% for -950\n45% for -450"
  expect priced_pump().with_figure("price", number("1300")).spread_text(0, 0)
    == "40% for -1800\n60% for -400"
}

test "chances and payoffs that don't fit are rounded" {
  tree = Tree.chance([event("win", "1/3", "200/3"), event("lose", "2/3", "-1/8")])
  expect tree.spread_text(1, 2) == "66.7% for -0.13\n33.3% for 66.67"
  expect tree.outcomes_text(0, 0) == "33% for 67: win\n67% for 0: lose"
}

test "a tiny chance keeps its line, and an impossible event has none" {
  tree = Tree.chance([
    event("fire", "1/8000", "-1000000"),
    event("flood", "0", "-5"),
    event("quiet", "7999/8000", "0"),
  ])

  expect tree.outcomes_text(4, 0) == "0.0125% for -1000000: fire\n99.9875% for 0: quiet"
  expect tree.outcomes_text(1, 0) == "0.0% for -1000000: fire\n100.0% for 0: quiet"
}

test "totals that look alike keep their own lines" {
  tree = Tree.chance([
    event("a", "1/4", "1.002"),
    event("b", "1/4", "1.001"),
    event("c", "1/2", "1.002"),
  ])

  expect tree.spread_text(0, 2) == "25% for 1.00\n75% for 1.00"
}

test "a bare leaf has no path to show" {
  expect Tree.end().outcomes_text(1, 2) == "100.0% for 0.00"
  expect Tree.end().spread_text(1, 2) == "100.0% for 0.00"
}

test "a path with one empty label isn't an empty path" {
  expect Tree.choice([option("", "1")]).outcomes_text(0, 0) == "100% for 1: "
}

test "three thirds total 100" {
  tree = Tree.chance([event("a", "1/3", "3"), event("b", "1/3", "2"), event("c", "1/3", "1")])
  expect tree.outcomes_text(1, 0) == "33.4% for 3: a\n33.3% for 2: b\n33.3% for 1: c"
  expect tree.spread_text(1, 0) == "33.4% for 1\n33.3% for 2\n33.3% for 3"
}

// Event n has the nth chance, and pays n.
fn lottery(chances: [Text]) -> Tree {
  Tree.chance(List.filled_by(chances.size, n => event("{n}", chances[n], "{n}")))
}

fn percentages_in(report: Str) -> List<Text> { report.lines().map(line => copy line.cut('%').0) }

test "many small chances don't pile up on the first lines" {
  tree = lottery(List<Text>.filled(1000, "1/1000"))
  lines = List.filled_by(1000, n => "{if n % 10 == 4 { 1 } else { 0 }}% for {n}")
  expect tree.spread_text(0, 0) == lines.join("\n")
  expect percentages_in(tree.outcomes_text(0, 0)) == percentages_in(tree.spread_text(0, 0))
  expect percentages_in(lottery(List<Text>.filled(40, "1/40")).spread_text(0, 0))
    == List.filled_by(40, n => "{3 - n % 2}")
}

test "a running total may be off by less than one, but not by exactly one" {
  expect percentages_in(lottery(["1/8", "1/8", "3/8", "3/8"]).outcomes_text(0, 0))
    == ["13", "12", "38", "37"]
  expect percentages_in(lottery(["20.4%", "20.4%", "29.6%", "29.6%"]).outcomes_text(0, 0))
    == ["20", "20", "30", "30"]
}

test "the outcomes and the spread are each rounded in their own order" {
  tree = Tree.chance([
    event("a", "1/8", "5"),
    event("b", "1/4", "4"),
    event("c", "1/8", "3"),
    event("d", "1/8", "2"),
    event("e", "3/8", "1"),
  ])

  expect percentages_in(tree.outcomes_text(0, 0)) == ["13", "25", "12", "13", "37"]
  expect tree.spread_text(0, 0) == "38% for 1\n12% for 2\n13% for 3\n25% for 4\n12% for 5"
}

test "a line break in a label is shown as a space" {
  line_break = each("\n", "\r", "\r\n")
  tree = Tree.choice([option("a{line_break}b", "1", Tree.choice([option("c{line_break}", "0")]))])
  expect tree.outcomes_text(0, 0) == "100% for 1: a b > c "
  expect tree.outcomes()[0].path[0] == "a{line_break}b"
}

test "an LF and then a CR are two line breaks, and rarer ones are left in" {
  tree = Tree.choice([option("a\n\rb\u{b}c\u{2028}d", "1")])
  expect tree.outcomes_text(0, 0) == "100% for 1: a  b\u{b}c\u{2028}d"
}

// Checks a report against the model's endings, by reading its percentages back.
fn check(text: Str, endings: [model.Ending], chance_places: Size, payoff_places: Size) {
  lines = text.split('\n').list()
  expect lines.size == endings.size

  whole = 100 * 10.pow(chance_places)
  var total = 0, total_chance = 0
  for at, ending in endings {
    (percentage, rest) = lines[at].cut('%')
    payoff = Fraction(ending.payoff, model.parts).to_fixed(payoff_places)
    path = if ending.path.is_empty() { "" } else { ": {ending.path.join(" > ")}" }
    expect rest == " for {payoff}{path}"

    units = percentage.replace(".", "").to_int() else panic("a percentage is a decimal")
    expect percentage == Fraction(100 * units, whole).to_fixed(chance_places)
    expect (units * model.certain - ending.chance * whole).abs() < model.certain
    total += units
    total_chance += ending.chance
    expect (total * model.certain - total_chance * whole).abs() < model.certain
  }

  expect total == whole
}

type Places = Size where it <= 5

test "a report shows the best plan's endings" (
  seed: u64,
  for_chances: Places,
  for_payoffs: Places,
) {
  sketch = model.random_sketch(seed, each(model.Style.all))
  best = sketch.best()
  tree = sketch.tree()
  check(tree.outcomes_text(for_chances, for_payoffs), best.endings, for_chances, for_payoffs)
  check(tree.spread_text(for_chances, for_payoffs), best.spread(), for_chances, for_payoffs)
}
