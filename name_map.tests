test "a map agrees with a plain one, and so does each earlier copy" (puts: List<(u8, Int)>) {
  var map = NameMap.empty(), plain = Map<Text, Fraction>()
  var copies: List<(NameMap, Map<Text, Fraction>)> = [(map, plain)]
  for (key, value) in puts {
    map.put("{key % 24}", Fraction.whole(value))
    plain["{key % 24}"] = Fraction.whole(value)
    copies.push((map, plain))
  }

  for (kept, expected) in copies {
    expect kept.size() == expected.size and kept.entries().size == expected.size
    expect Map.of(kept.entries(), entry => (entry.name, entry.number)) == expected
    for key in 0..24 { expect kept.get("{key}") == expected.get("{key}") }
  }
}

fn NameMap.depth(self) -> Int {
  some(fork) = @root else return 0
  1 + max(fork.left.depth(), fork.right.depth())
}

test "names that are alike, and come in order, still make a shallow map" {
  var map = NameMap.empty()
  for day in 0..10_000 {
    map.put("price on day {day.zero_pad(5)}", Fraction.whole(day))
  }

  expect map.size() == 10_000
  expect map.get("price on day 04321") == Fraction.whole(4321)
  expect map.depth() <= 20
}
