// Terms and lemmas for the proof of `PairCounts.count`.
part of pair_counts

// Each pair that's placed has its number, and is in that number's tally.
spec fn is_progress(pairs: [PackedPair], numbers: [u32], tallies: [u32], placed: [Bool]) -> Bool {
  numbers.size == pairs.size
    and tallies.size == pairs.size
    and placed.size == pairs.size
    and (every i in 0..pairs.size {
      if placed[i] { is_first(pairs, i, numbers[i]) }
    })
    and every number in 0..pairs.size {
      if is_first(pairs, number, number) {
        tallies[number] == tally(pairs, placed, pairs[number], pairs.size)
      }
    }
}

// Counts the uses of a pair that are placed, among the first `end`.
spec fn tally(pairs: [PackedPair], placed: [Bool], pair: PackedPair, end: Int) -> Int {
  if end <= 0 { return 0 }
  tally(pairs, placed, pair, end - 1)
    + Int(placed.get(end - 1) == true and pairs.get(end - 1) == pair)
}

// The list has, in order, just the indexes below `end` that aren't placed.
spec fn lists_unplaced(list: [u32], placed: [Bool], end: Int) -> Bool {
  end <= placed.size
    and (every index in list { index < end and not placed[index] })
    and (every j in 0..list.size {
      every i in 0..j { list[i] < list[j] }
    })
    and every index in 0..end {
      placed[index] or any listed in list { listed == index }
    }
}

spec fn is_winner(pairs: [PackedPair], slots: [u32], factor: u64, index: Int) -> Bool {
  pairs.get(index) is some(pair)
    and 0 < slots.size <= Size.max_items()
    and slots.get(slot_of(pair, factor, slots.size)) is some(winner)
    and pairs.get(winner) == pair
}

proof fn placing_adds_one(
  pairs: [PackedPair],
  placed: [Bool],
  index: Int,
  is_placed: Bool,
  pair: PackedPair,
  end: Int,
) {
  require placed.size == pairs.size, 0 <= index < pairs.size, not placed[index]
  claim tally(pairs, placed.with_item_at(index, is_placed), pair, end)
    == tally(pairs, placed, pair, end) + Int(is_placed and index < end and pairs[index] == pair)

  if end > 0 {
    placing_adds_one(pairs, placed, index, is_placed, pair, end - 1)
  }
}

proof fn tally_at_ends(pairs: [PackedPair], placed: [Bool], pair: PackedPair, end: Int) {
  require placed.size == pairs.size, 0 <= end <= pairs.size
  claim if placed.all(is_placed => not is_placed) { tally(pairs, placed, pair, end) == 0 }
  claim if placed.all(is_placed => is_placed) {
    tally(pairs, placed, pair, end) == pairs[..end].count_of(pair)
  }

  if end > 0 { tally_at_ends(pairs, placed, pair, end - 1) }
}
