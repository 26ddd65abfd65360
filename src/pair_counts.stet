// Numbers and counts a round's pairs of integers, in a flat table that's used over and over.
//
// A whole list of pairs is written to the table before any is looked up, and those that lost their
// slot to another pair go again with another hash. So no branch depends on the data, and the table
// never has to be cleared. The price is that it can't be searched or added to afterward, so a tree
// of phrases uses the table in pairs.stet.
part proofs/pair_counts

import ./hashing { golden_factor }

// What a `pairs.Pair` holds, as one number: a phrase's number, and a word that comes right after
// it. That takes one step to compare or to hash, and suits vector code.
pub type PackedPair = u64

pub inline fn pair_of(phrase: u32, word: u32) -> PackedPair {
  // So two pairs are only equal if both their parts are.
  claim result == phrase * (1 << 32) + word and word_of(result) == word

  (u64(phrase) << 32) | u64(word)
}

pub inline fn word_of(pair: PackedPair) -> u32 { u32.wrap(pair) }

// Each list may be longer than the pairs that were last counted.
pub type PairCounts {
  pub readonly numbers: List<u32> = [],  // For each pair, the index of the first that equals it.
  pub tallies: List<u32> = [],           // For each of those numbers, how many pairs have it.
  slots: List<u32> = [],
  unplaced: List<u32> = [],
}

pub fn PairCounts.new() -> PairCounts { PairCounts {} }

// Says whether `number` is the index of the first pair that equals the one at `index`.
pub spec fn is_first(pairs: [PackedPair], index: Int, number: Int) -> Bool {
  0 <= number <= index < pairs.size
    and pairs[number] == pairs[index]
    and every earlier in 0..number { pairs[earlier] != pairs[index] }
}

pub spec fn are_counted(pairs: [PackedPair], numbers: [u32], tallies: [u32]) -> Bool {
  pairs.size <= numbers.size and pairs.size <= tallies.size and every index in 0..pairs.size {
    is_first(pairs, index, numbers[index])
      and tallies[numbers[index]] == pairs.count_of(pairs[index])
  }
}

pub simd fn PairCounts.count(edit self, pairs: [PackedPair]) {
  claim are_counted(pairs, @numbers, @tallies)

  // Equal pairs share a number, and no others do.
  claim every i in 0..pairs.size {
    every j in 0..pairs.size { (@numbers[i] == @numbers[j]) == (pairs[i] == pairs[j]) }
  }

  @numbers.grow_to(pairs.size, 0)
  @tallies.grow_to(pairs.size, 0)
  @unplaced.grow_to(pairs.size, 0)
  @slots.grow_to(slots_for(pairs.size), 0)

  edit numbers = @numbers[..pairs.size]
  edit tallies = @tallies[..pairs.size]
  edit unplaced = @unplaced[..pairs.size]
  edit slots = @slots[..slots_for(pairs.size)]
  tallies.fill(0)

  // Going backward leaves the earliest pair in each slot.
  for index in reverse 0..pairs.size {
    invariant every i in index..pairs.size {
      slot = slot_of(pairs[i], golden_factor, slots.size)
      numbers[i] == slot and index <= slots[slot] <= i
    }

    slot = slot_of(pairs[index], golden_factor, slots.size)
    slots[slot] = u32(index)
    numbers[index] = u32(slot)
  }

  var left = 0
  spec var placed = List.filled(pairs.size, false)
  for index, pair in pairs {
    invariant 0 <= left <= index
    invariant every i in index..pairs.size {
      numbers[i] == slot_of(pairs[i], golden_factor, slots.size)
    }

    invariant is_progress(pairs, numbers, tallies, placed)
    invariant every i in 0..pairs.size {
      placed[i] == (i < index and is_winner(pairs, slots, golden_factor, i))
    }

    invariant lists_unplaced(unplaced[..left], placed, index)

    number = slots[numbers[index]]
    is_placed = pairs[number] == pair
    numbers[index] = number
    tallies[number] += u32(Int(is_placed))
    unplaced[left] = u32(index)
    left += Int(not is_placed)
    prove every other in pairs {
      tally(pairs, placed.with_item_at(index, is_placed), other, pairs.size)
        == tally(pairs, placed, other, pairs.size) + Int(is_placed and pair == other)
    } by {
      placing_adds_one(pairs, placed, index, is_placed, other, pairs.size)
    }

    spec placed = placed.with_item_at(index, is_placed)
  }

  // Each turn places at least the earliest pair that's left.
  var factor = golden_factor
  while left > 0 {
    invariant 0 <= left <= pairs.size
    invariant is_progress(pairs, numbers, tallies, placed)
    invariant lists_unplaced(unplaced[..left], placed, pairs.size)
    invariant every i in 0..pairs.size {
      every j in 0..pairs.size {
        if pairs[i] == pairs[j] { placed[i] == placed[j] }
      }
    }

    factor *%= golden_factor
    turn = replace(edit left, 0)
    spec waiting = unplaced[..turn]
    spec placed_before = placed
    for at, index in reverse unplaced[..turn] {
      invariant every k in at..turn {
        winner = slots[slot_of(pairs[waiting[k]], factor, slots.size)]
        winner <= waiting[k]
      }

      slots[slot_of(pairs[index], factor, slots.size)] = index
    }

    prove every i in 0..pairs.size {
      if not placed[i] { slots[slot_of(pairs[i], factor, slots.size)] <= i }
    }

    for at in 0..turn {
      spec reached = if at < turn { Int(waiting[at]) } else { pairs.size }

      invariant 0 <= left <= at
      invariant every k in at..turn { unplaced[k] == waiting[k] }
      invariant every i in 0..pairs.size {
        placed[i] == (placed_before[i] or (i < reached and is_winner(pairs, slots, factor, i)))
      }

      invariant lists_unplaced(unplaced[..left], placed, reached)

      index = unplaced[at]
      number = slots[slot_of(pairs[index], factor, slots.size)]
      is_placed = pairs[number] == pairs[index]
      numbers[index] = number
      tallies[number] += u32(Int(is_placed))
      unplaced[left] = index
      left += Int(not is_placed)
      prove if is_placed { is_first(pairs, index, number) }
      prove every other in pairs {
        tally(pairs, placed.with_item_at(index, is_placed), other, pairs.size)
          == tally(pairs, placed, other, pairs.size) + Int(is_placed and pairs[index] == other)
      } by {
        placing_adds_one(pairs, placed, index, is_placed, other, pairs.size)
      }

      spec placed = placed.with_item_at(index, is_placed)
    }
  }

  prove every pair in pairs {
    tally(pairs, placed, pair, pairs.size) == pairs.count_of(pair)
  } by {
    tally_at_ends(pairs, placed, pair, pairs.size)
  }
}

// A long list of pairs comes from one very common stem, so most of them are the same.
inline fn slots_for(pair_count: Size) -> Size { min(4 * pair_count, max(pair_count / 4, 1 << 16)) }

inline fn slot_of(pair: PackedPair, factor: u64, slot_count: Size) -> Int {
  Int((pair *% factor).mul_high(u64(slot_count)))
}
