// Terms and lemmas for the proof that `Growth.regroup` sorts a round's uses by their pairs.
part of growth

spec fn is_common(pairs: [PackedPair], pair: PackedPair, min_count: Int) -> Bool {
  pairs.count_of(pair) >= min_count and word_of(pair) != boundary
}

// `keys` has each common pair once, and no others.
spec fn are_common_pairs(keys: [PackedPair], pairs: [PackedPair], min_count: Int) -> Bool {
  (every key in keys { pairs.has(key) and is_common(pairs, key, min_count) })
    and (every pair in pairs { not is_common(pairs, pair, min_count) or keys.has(pair) })
    and every j in 0..keys.size {
      every i in 0..j { keys[i] != keys[j] }
    }
}

// Those of the first `end` uses that make the pair.
spec fn uses_of(uses: [u32], pairs: [PackedPair], pair: PackedPair, end: Int) -> [u32] {
  if end <= 0 { return [] }
  uses_of(uses, pairs, pair, end - 1)
    + if pairs.get(end - 1) == pair and uses.get(end - 1) is some(at) { [at] } else { [] }
}

spec fn lists_for(keys: [PackedPair], uses: [u32], pairs: [PackedPair]) -> [[u32]] {
  opaque

  claim result.size == keys.size
  claim every k, key in keys { result[k] == uses_of(uses, pairs, key, pairs.size) }

  keys.map(key => uses_of(uses, pairs, key, pairs.size))
}

// Each group's range of the positions has its list.
spec fn holds_lists(positions: [u32], groups: [Group], lists: [[u32]]) -> Bool {
  groups.size == lists.size
    and every k, group in groups { is_filled(positions, group.start, group.end, lists[k]) }
}

spec fn is_filled(positions: [u32], start: Int, end: Int, list: [u32]) -> Bool {
  0 <= start
    and end == start + list.size
    and (list.size == 0 or end <= positions.size)
    and every at in start..end { positions[at] == list[at - start] }
}

spec fn index_or_end(indexes: [u32], at: Int, end: Int) -> Int {
  if indexes.get(at) is some(index) { index } else { end }
}

spec fn lists_common(list: [u32], pairs: [PackedPair], min_count: Int, end: Int) -> Bool {
  end <= pairs.size
    and is_rising(list)
    and (every index in list { index < end and is_common(pairs, pairs[index], min_count) })
    and every index in 0..end {
      if is_common(pairs, pairs[index], min_count) {
        any listed in list { listed == index }
      }
    }
}

spec fn lists_firsts(list: [u32], indexes: [u32], numbers: [u32]) -> Bool {
  is_rising(list)
    and (every index in list { indexes.has(index) and numbers.get(index) == index })
    and every index in indexes { numbers.get(index) != index or list.has(index) }
}

spec fn are_laid_out(groups: [Group], numbers: [u32], sizes: [u32], places: [u32]) -> Bool {
  groups.size <= numbers.size
    and (every k, group in groups {
      places.get(numbers[k]) == group.start
        and sizes.get(numbers[k]) is some(size)
        and group.end == group.start + size
    })
    and every j in 0..groups.size {
      every i in 0..j { groups[i].end <= groups[j].start }
    }
}

proof fn firsts_have_common_pairs(
  firsts: [u32],
  keys: [PackedPair],
  common: [u32],
  pairs: [PackedPair],
  numbers: [u32],
  tallies: [u32],
  min_count: Int,
) {
  require are_counted(pairs, numbers, tallies), lists_common(common, pairs, min_count, pairs.size)
  require lists_firsts(firsts, common, numbers)
  require keys.size == firsts.size,
    every k, number in firsts { keys[k] == (pairs.get(number) else 0) }
  claim every k, number in firsts {
    number < pairs.size and keys[k] == pairs[number] and tallies[number] == pairs.count_of(keys[k])
  }

  claim every index in common { firsts.has(numbers[index]) }
  claim are_common_pairs(keys, pairs, min_count)
}

proof fn size_of_uses(uses: [u32], pairs: [PackedPair], pair: PackedPair, end: Int) {
  require uses.size == pairs.size, 0 <= end <= pairs.size
  claim uses_of(uses, pairs, pair, end).size == pairs[..end].count_of(pair)

  if end > 0 { size_of_uses(uses, pairs, pair, end - 1) }
}

proof fn passes_over(uses: [u32], pairs: [PackedPair], pair: PackedPair, from: Int, end: Int) {
  require 0 <= from <= end, every index in from..end { pairs.get(index) != pair }
  claim uses_of(uses, pairs, pair, end) == uses_of(uses, pairs, pair, from)

  if from < end { passes_over(uses, pairs, pair, from, end - 1) }
}

proof fn only_grows(uses: [u32], pairs: [PackedPair], pair: PackedPair, from: Int, end: Int) {
  require 0 <= from <= end
  claim uses_of(uses, pairs, pair, from).size <= uses_of(uses, pairs, pair, end).size

  if from < end { only_grows(uses, pairs, pair, from, end - 1) }
}
