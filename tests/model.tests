// A slow model of plans, written from SPEC.md. It lists every plan that a tree allows and works
// each one out forward from the root, in plain integers. It never folds, and uses none of the
// package's arithmetic. The model of figures is in formulas.tests.

import big { Integer }
import decisions { Event, Fraction, Option, Plan, Response, Tree }
import random

const max_levels = 4

// A tree has at most this many plans, which is 3^7.
const max_plans = 2187

// Payoffs and probabilities are counted in 420ths, so they can be halves, thirds, sevenths and
// more.
pub const parts = 420

// Every chance in a tree is a whole number of parts in this.
pub const certain = parts.pow(max_levels)

pub type Sketch = end | choice(List<Branch>) | chance(List<Branch>)

// An option's `share` is all of the parts, since it's sure to be followed if it's taken.
pub data Branch { label: Text, share: Int, payoff: Int, then: Sketch }

// One way that a plan can end. Its chance is out of `certain`.
pub data Ending { path: List<Text>, payoff: Int, chance: Int }

pub data Candidate { plan: Plan, endings: List<Ending> }

// In a plain tree, the payoffs are few and whole, and the probabilities are sixths, so ties are
// common. The others have mixed fractions, and labels that are easy to confuse. Events that can't
// happen are common in all of them.
pub table Style | levels: Int | max_branches: Int {
  plain         | max_levels  | 3
  mixed         | max_levels  | 3
  wide          | 2           | 9
}

// These start, end or contain one another, or differ only in case, spacing or how an accent is
// written.
pub const labels: List<Text> = [
  "repair",
  "repair twice",
  "Repair",
  "repair ",
  "pair",
  "",
  "repair > pair",
  "r\u{e9}pair",
  "re\u{301}pair",
]

const mixed_payoffs = [-1050, -420, -140, -60, 0, 0, 84, 210, 420, 735]
const mixed_denominators = [2, 3, 5, 7, 12, 420]

pub fn random_sketch(seed: u64, style: Style) -> Sketch {
  var rng = random.new(seed), plans_left = max_plans
  random_node(edit rng, style, style.levels, edit plans_left)
}

fn random_node(edit rng: random.Rng, style: Style, levels: Int, edit plans_left: Int) -> Sketch {
  if levels == 0 or rng.below(levels + 2) == 0 { return :end }

  count = 1 + rng.below(style.max_branches)
  is_choice = count <= plans_left and rng.below(2) == 0
  if is_choice { plans_left /= count }
  denominator = if style is :plain { 6 } else { pick(edit rng, mixed_denominators) }
  var names = copy labels, branches = List<Branch>(), left = denominator
  rng.shuffle(edit names)
  for at in 0..count {
    numerator = if is_choice or at == count - 1 { left } else { rng.below(left + 1) }
    if not is_choice { left -= numerator }
    payoff = if style is :plain {
      (rng.below(5) - 2) * parts
    } else {
      pick(edit rng, mixed_payoffs)
    }

    branches.push(Branch {
      label: if style is :plain { "b{at}" } else { names[at] },
      share: numerator * parts / denominator,
      payoff,
      then: random_node(edit rng, style, levels - 1, edit plans_left),
    })
  }

  if is_choice { return :choice(branches) }

  // Otherwise the first events of a wide node would have nearly all of the probability.
  rng.shuffle(edit branches)
  :chance(branches)
}

fn pick(edit rng: random.Rng, numbers: [Int]) -> Int { numbers[rng.below(numbers.size)] }

pub fn fraction(top: i128, bottom: i128) -> Fraction {
  Fraction.from_big(Integer.from_i128(top), Integer.from_i128(bottom))
}

pub fn Sketch.tree(self) -> Tree fails decisions.Refusal | decisions.ZeroDenominator {
  match self {
    :end => Tree.end()
    :choice(branches) => Tree.choice(branches.map(b => Option {
      label: b.label,
      payoff: Fraction(b.payoff, parts),
      then: b.then.tree(),
    }))
    :chance(branches) => Tree.chance(branches.map(b => Event {
      label: b.label,
      probability: Fraction(b.share, parts),
      payoff: Fraction(b.payoff, parts),
      then: b.then.tree(),
    }))
  }
}

// Every plan, with those that take earlier options first.
pub fn Sketch.candidates(self) -> List<Candidate> {
  match self {
    :end => [Candidate { plan: :done, endings: [Ending { path: [], payoff: 0, chance: certain }] }]
    :choice(branches) => branches.flat_map(branch => branch.candidates()
      .map(rest => Candidate { plan: :choose(branch.label, rest.plan), endings: rest.endings }))
    :chance(branches) => {
      var partial: List<(List<Response>, List<Ending>)> = [([], [])]
      for branch in branches {
        rests = branch.candidates()
        partial = partial.flat_map(
          ((responses, endings)) => rests.map(
            rest => (
              responses + [Response { event: branch.label, plan: rest.plan }],
              endings + rest.endings,
            )
          )
        )
      }

      partial.map(((responses, endings)) => Candidate { plan: :wait(responses), endings })
    }
  }
}

// Every plan for what follows a branch, with its endings as they look from before the branch.
fn Branch.candidates(self) -> List<Candidate> {
  if @share == 0 { return [Candidate { plan: :impossible, endings: [] }] }

  var candidates = @then.candidates()
  for edit candidate in candidates {
    for edit ending in candidate.endings {
      ending.path.insert(0, @label)
      ending.payoff += @payoff
      ending.chance = ending.chance * @share / parts
    }
  }

  candidates
}

// The plan's expected payoff, times `certain` and `parts`.
pub fn Candidate.worth(self) -> Int { @endings.sum(ending => ending.chance * ending.payoff) }

// The first of the plans that score highest.
pub fn winner(candidates: [Candidate], score: fn(Candidate) -> i128) -> Candidate {
  scores = candidates.map(score)
  highest = scores.max()
  at = scores.find_where(each => each == highest) else panic("every tree has a plan")
  candidates[at]
}

// The first of the plans with the highest expected payoff.
pub fn Sketch.best(self) -> Candidate { winner(@candidates(), candidate => candidate.worth()) }

// The plan's endings combined by payoff, from lowest to highest, with no paths.
pub fn Candidate.spread(self) -> List<Ending> {
  var chances = Map<Int, Int>()
  for ending in @endings { chances.get_or_insert(ending.payoff, 0) += ending.chance }
  chances.keys().sorted().map(payoff => Ending { path: [], payoff, chance: chances[payoff] })
}

// The plan's worth if the payoff at `path` moved by top / bottom parts, times `bottom`.
pub fn Candidate.worth_if_moved(self, path: [Text], top: i128, bottom: i128) -> i128 {
  @endings.sum(ending => {
    is_on_the_way = ending.path.first_items(path.size) == path
    ending.chance * (ending.payoff * bottom + if is_on_the_way { top } else { 0 })
  })
}

// The path and the payoff of every branch, in the tree's order.
pub fn Sketch.payoffs(self) -> List<(List<Text>, Int)> {
  (:choice(branches) | :chance(branches)) = self else return []
  var found = List<(List<Text>, Int)>()
  for branch in branches {
    here: List<Text> = [branch.label]
    found.push((here, branch.payoff))
    for (path, payoff) in branch.then.payoffs() { found.push((here + path, payoff)) }
  }

  found
}

// The node that these branches lead to, or none if one of them isn't there.
pub fn Sketch.node_at(self, path: [Text]) -> read Sketch? {
  label = path.first() else return self
  (:choice(branches) | :chance(branches)) = self else return none
  branch = try branches.first_where(each => each.label == label)
  branch.then.node_at(path[1..])
}

pub fn Sketch.set_payoff(edit self, path: [Text], payoff: Int) {
  if edit self is :choice(branches) | :chance(branches) {
    for edit branch in branches {
      if branch.label != path[0] { continue }
      if path.size == 1 {
        branch.payoff = payoff
      } else {
        branch.then.set_payoff(path[1..], payoff)
      }
    }
  }
}

// The path of every node, and paths that only just miss one, by a wrong, extra or skipped label.
pub fn Sketch.paths_and_near_misses(self) -> List<List<Text>> {
  var paths = Set<List<Text>>.of([[]])
  for (path, _) in @payoffs() {
    paths.add(path)
    for at in 0..path.size {
      paths.add(path[..at] + path[at + 1..])
      for label in labels[..3] { paths.add(path[..at] + [label] + path[at + 1..]) }
    }

    paths.add(path + [path[path.size - 1]])
  }

  paths.keys()
}
