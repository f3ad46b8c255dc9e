// The outcomes and the spread as text that's ready to paste into a report.

part of decisions

// Returns a line for each outcome, such as "45.0% for -450.00: test > sound > repair > holds". The
// percentages total exactly 100, and each is less than one in its last place from the exact chance.
pub fn Tree.outcomes_text(self, chance_places: Size, payoff_places: Size) -> Text {
  report(@outcomes(), chance_places, payoff_places)
}

// Returns a line for each total in the spread, such as "45.0% for -450.00", rounded likewise.
pub fn Tree.spread_text(self, chance_places: Size, payoff_places: Size) -> Text {
  report(@spread().map(share => share.as_outcome()), chance_places, payoff_places)
}

// A share is shown just as an outcome with no path is.
fn Share.as_outcome(self) -> Outcome {
  Outcome { path: [], payoff: @payoff, probability: @probability }
}

fn report(outcomes: [Outcome], chance_places: Size, payoff_places: Size) -> Text {
  percentages = percent.percentages(outcomes.map(outcome => outcome.probability), chance_places)
  var lines = List<Text>()
  for at, outcome in outcomes {
    lines.push("{percentages[at]}% for {outcome.summary(payoff_places)}")
  }

  lines.join("\n")
}

// The payoff, and the path if there is one.
fn Outcome.summary(self, places: Size) -> Text {
  payoff = @payoff.to_fixed(places)
  if @path.is_empty() { payoff } else { "{payoff}: {on_one_line(@path.join(" > "))}" }
}

// A label can hold a line break, which would give its outcome a second line.
fn on_one_line(text: Str) -> Text {
  text.replace("\r\n", " ").replace("\r", " ").replace("\n", " ")
}
