import random

fn expect_plain_counts(edit counts: PairCounts, pairs: [PackedPair]) {
  var firsts = Map<u64, Int>(), tallies = Map<u64, Int>()
  for index, pair in pairs {
    _ = firsts.get_or_insert(pair, index)
    tallies.increment(pair)
  }

  counts.count(pairs)
  for index, pair in pairs {
    number = Int(counts.numbers[index])
    expect firsts.get(pair) == number and tallies.get(pair) == Int(counts.tallies[number])
  }
}

type Small = u32 where it < 4

test "it numbers and counts pairs as a Map does, whatever it counted before" (
  rounds: List<List<(Small, Small)>>,
) {
  var counts = PairCounts.new()
  for round in rounds {
    expect_plain_counts(edit counts, round.map(((phrase, word)) => pair_of(phrase, word)))
  }
}

test "pairs that share a slot are told apart" {
  var rng = random.new(1), counts = PairCounts.new()
  colliding = List
    .filled_by(20_000, word => pair_of(1, u32(word)))
    .filter(pair => slot_of(pair, golden_factor, slots_for(200)) == 0)
  expect colliding.size > 20
  expect_plain_counts(edit counts, List.filled_by(200, _ => colliding[rng.below(colliding.size)]))
}
