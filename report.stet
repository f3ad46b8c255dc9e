// The outcomes and the spread as text that's ready to paste into a report.

part of decisions

// Returns a line for each outcome, such as "45.0% for -450.00: test > sound > repair > holds". The
// percentages total exactly 100, and each is less than one in its last place from the exact chance.
// So is each running total of them, from the exact one.
pub fn Tree.outcomes_text(self, chance_places: Size, payoff_places: Size) -> Text {
  spec lines = result.bytes.parts('\n')

  claim if @outcomes() returns outcomes {
    has_the_percentages(lines, outcomes.map(outcome => outcome.probability), chance_places)
  }

  claim every at, outcome in @outcomes() { goes_on_with(lines[at], outcome.summary(payoff_places)) }

  report(@outcomes(), chance_places, payoff_places)
}

// Returns a line for each total in the spread, such as "45.0% for -450.00", rounded likewise.
pub fn Tree.spread_text(self, chance_places: Size, payoff_places: Size) -> Text {
  spec lines = result.bytes.parts('\n')

  claim if @spread() returns exact {
    has_the_percentages(lines, exact.map(share => share.probability), chance_places)
  }

  claim every at, share in @spread() {
    goes_on_with(lines[at], share.payoff.to_fixed(payoff_places))
  }

  shares = @spread()
  outcomes = shares.map(share => share.as_outcome())
  proof shares_total_as_outcomes(shares, outcomes)
  prove outcomes.map(outcome => outcome.probability) == shares.map(share => share.probability)
  report(outcomes, chance_places, payoff_places)
}

// A share is shown just as an outcome with no path is.
fn Share.as_outcome(self) -> Outcome {
  Outcome { path: [], payoff: @payoff, probability: @probability }
}

fn report(outcomes: [Outcome], chance_places: Size, payoff_places: Size) -> Text {
  spec printed = result.bytes.parts('\n')

  proved require total_chance(outcomes) == one(), all_can_happen(outcomes)
  claim has_the_percentages(printed, outcomes.map(outcome => outcome.probability), chance_places)
  claim every at, outcome in outcomes { goes_on_with(printed[at], outcome.summary(payoff_places)) }

  chances = outcomes.map(outcome => outcome.probability)
  proof chances_total_as_outcomes(chances, outcomes)
  percentages = percent.percentages(chances, chance_places)
  var lines = List<Text>()
  for at, outcome in outcomes {
    invariant lines.size == at
    invariant every i in 0..at {
      not lines[i].bytes.has('\n') and percentage_in(lines[i]) == percentages[i].bytes
    }

    invariant every i in 0..at { goes_on_with(lines[i], outcomes[i].summary(payoff_places)) }

    lines.push("{percentages[at]}% for {outcome.summary(payoff_places)}")
  }

  proof joined_lines_split(lines)
  prove lines.map(line => fraction.units_in(percentage_in(line), chance_places))
    == percentages.map(text => fraction.units_in(text, chance_places))
  lines.join("\n")
}

// The payoff, and the path if there is one.
fn Outcome.summary(self, places: Size) -> Text {
  claim not result.bytes.has('\n')

  payoff = @payoff.to_fixed(places)
  if @path.is_empty() { payoff } else { "{payoff}: {on_one_line(@path.join(" > "))}" }
}

// A label can hold a line break, which would give its outcome a second line.
fn on_one_line(text: Str) -> Text {
  text.replace("\r\n", " ").replace("\r", " ").replace("\n", " ")
}

// The claims above are written in terms of these definitions, which are never compiled.

// There's a line for each chance, in order, which starts with its percentage. Those total 100,
// and each is near its chance, as is each running total.
spec fn has_the_percentages(lines: [[u8]], chances: [Fraction], places: Int) -> Bool {
  lines.size == chances.size
    and (every at, line in lines {
      percent.shows(percentage_in(line), chances[at].value(), places)
    })
    and lines.sum(line => fraction.units_in(percentage_in(line), places)) == 100 * pow10(places)
    and percent.runs_near(
      lines.map(line => fraction.units_in(percentage_in(line), places)),
      100 * pow10(places),
      chances,
    )
}

spec fn percentage_in(line: [u8]) -> [u8] { line[..line.find_or_end('%')] }

spec fn goes_on_with(line: [u8], rest: [u8]) -> Bool {
  line == percentage_in(line) + "% for " + rest
}
