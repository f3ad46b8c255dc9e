// Why a report can be read back line by line, and why the chances that it's given total one.

part of decisions

proof fn joined_lines_split(lines: [[u8]]) {
  require lines.size > 0, every line in lines { not line.has('\n') }
  decreases lines.size
  claim lines.join("\n").parts('\n') == lines

  if lines.size > 1 { joined_lines_split(lines[..lines.size - 1]) }
}

proof fn chances_total_as_outcomes(chances: [Fraction], outcomes: [Outcome]) {
  require chances.size == outcomes.size
  require every at, chance in chances { chance.value() == outcomes[at].probability.value() }
  decreases chances.size
  claim percent.total(chances) == total_chance(outcomes)

  if chances.size > 0 {
    chances_total_as_outcomes(chances[..chances.size - 1], outcomes[..outcomes.size - 1])
  }
}

proof fn shares_total_as_outcomes(shares: [Share], outcomes: [Outcome]) {
  require shares.size == outcomes.size
  require every at, share in shares {
    share.probability.value() == outcomes[at].probability.value()
  }

  decreases shares.size
  claim total_share(shares) == total_chance(outcomes)

  if shares.size > 0 {
    shares_total_as_outcomes(shares[..shares.size - 1], outcomes[..outcomes.size - 1])
  }
}
