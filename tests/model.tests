// A slow model, written from the spec. It lists every plan that a tree allows and works each one
// out forward from the root, in plain Ints. It never folds, and uses none of the package's
// arithmetic.

import decisions { Event, Fraction, Option, Plan, Response, Tree }
import random

const max_levels = 4

// This keeps a tree to at most 3^7 plans.
const max_choices = 7

// Probabilities are sixths, so every chance in a tree is a whole number of parts in 6^4.
pub const certain = 1296

pub type Sketch = end | choice(List<Branch>) | chance(List<Branch>)

// An option's `sixths` is 6, since it's sure to be followed if it's taken.
pub data Branch { label: Text, sixths: Int, payoff: Int, then: Sketch }

// One way that a plan can end. Its chance is out of `certain`.
pub data Ending { path: List<Text>, payoff: Int, chance: Int }

pub data Candidate { plan: Plan, endings: List<Ending> }

// The payoffs are few and small, so that ties are common. So are events that can't happen.
pub fn random_sketch(seed: u64) -> Sketch {
  var rng = random.new(seed), choices_left = max_choices
  random_node(edit rng, max_levels, edit choices_left)
}

fn random_node(edit rng: random.Rng, levels: Int, edit choices_left: Int) -> Sketch {
  if levels == 0 or rng.below(levels + 2) == 0 { return :end }

  is_choice = choices_left > 0 and rng.below(2) == 0
  if is_choice { choices_left -= 1 }
  count = 1 + rng.below(3)
  var branches = List<Branch>(), left = 6
  for at in 0..count {
    sixths = if is_choice or at == count - 1 { left } else { rng.below(left + 1) }
    if not is_choice { left -= sixths }
    payoff = rng.below(5) - 2
    branches.push(Branch {
      label: "b{at}",
      sixths,
      payoff,
      then: random_node(edit rng, levels - 1, edit choices_left),
    })
  }

  if is_choice { :choice(branches) } else { :chance(branches) }
}

pub fn Sketch.tree(self) -> Tree fails decisions.Refusal | decisions.ZeroDenominator {
  match self {
    :end => Tree.end()
    :choice(branches) => Tree.choice(branches.map(b => Option {
      label: b.label,
      payoff: Fraction.whole(b.payoff),
      then: b.then.tree(),
    }))
    :chance(branches) => Tree.chance(branches.map(b => Event {
      label: b.label,
      probability: Fraction(b.sixths, 6),
      payoff: Fraction.whole(b.payoff),
      then: b.then.tree(),
    }))
  }
}

// Every plan, with those that take earlier options first.
pub fn Sketch.candidates(self) -> List<Candidate> {
  match self {
    :end => [Candidate { plan: :done, endings: [Ending { path: [], payoff: 0, chance: certain }] }]
    :choice(branches) => branches.flat_map(branch => branch.candidates()
      .map(rest => Candidate { plan: :choose(branch.label, rest.plan), endings: rest.endings }))
    :chance(branches) => {
      var partial: List<(List<Response>, List<Ending>)> = [([], [])]
      for branch in branches {
        rests = branch.candidates()
        partial = partial.flat_map(
          ((responses, endings)) => rests.map(
            rest => (
              responses + [Response { event: branch.label, plan: rest.plan }],
              endings + rest.endings,
            )
          )
        )
      }

      partial.map(((responses, endings)) => Candidate { plan: :wait(responses), endings })
    }
  }
}

// Every plan for what follows a branch, with its endings as they look from before the branch.
fn Branch.candidates(self) -> List<Candidate> {
  if @sixths == 0 { return [Candidate { plan: :impossible, endings: [] }] }

  var candidates = @then.candidates()
  for edit candidate in candidates {
    for edit ending in candidate.endings {
      ending.path.insert(0, @label)
      ending.payoff += @payoff
      ending.chance = ending.chance * @sixths / 6
    }
  }

  candidates
}

// The plan's expected payoff, times `certain`.
pub fn Candidate.worth(self) -> Int { @endings.sum(ending => ending.chance * ending.payoff) }

// The first of the plans that score highest.
pub fn winner(candidates: [Candidate], score: fn(Candidate) -> Int) -> Candidate {
  scores = candidates.map(score)
  at = scores.find_where(each => each == scores.max()) else panic("every tree has a plan")
  candidates[at]
}

// The plan's worth if the payoff at `path` moved by top / bottom, times `bottom`.
pub fn Candidate.worth_if_moved(self, path: [Text], top: Int, bottom: Int) -> Int {
  @endings.sum(ending => {
    is_on_the_way = ending.path.first_items(path.size) == path
    ending.chance * (ending.payoff * bottom + if is_on_the_way { top } else { 0 })
  })
}

// The path and the payoff of every branch, in the tree's order.
pub fn Sketch.payoffs(self) -> List<(List<Text>, Int)> {
  (:choice(branches) | :chance(branches)) = self else return []
  var found = List<(List<Text>, Int)>()
  for branch in branches {
    here: List<Text> = [branch.label]
    found.push((here, branch.payoff))
    for (path, payoff) in branch.then.payoffs() { found.push((here + path, payoff)) }
  }

  found
}
