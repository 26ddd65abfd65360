// Numbers and counts a round's pairs of integers, in a flat table that's used over and over.
//
// A whole list of pairs is written to the table before any is looked up, and those that lost their
// slot to another pair go again with another hash. So no branch depends on the data, and the table
// never has to be cleared.

// A phrase's number, and a word that comes right after it.
pub inline fn pair_of(phrase: u32, word: u32) -> u64 { (u64(phrase) << 32) | u64(word) }

pub inline fn word_of(pair: u64) -> u32 { u32.wrap(pair) }

// This is 2^64 over the golden ratio.
const hash_factor: u64 = 0x9e37_79b9_7f4a_7c15

// Each list may be longer than the pairs that were last counted.
pub type PairCounts {
  pub readonly numbers: List<u32> = [],  // For each pair, the index of the first that equals it.
  pub tallies: List<u32> = [],           // For each of those numbers, how many pairs have it.
  slots: List<u32> = [],
  unplaced: List<u32> = [],
}

pub fn PairCounts.new() -> PairCounts { PairCounts {} }

pub simd fn PairCounts.count(edit self, pairs: [u64]) {
  @numbers.grow_to(pairs.size, 0)
  @tallies.grow_to(pairs.size, 0)
  @unplaced.grow_to(pairs.size, 0)
  @slots.grow_to(slots_for(pairs.size), 0)

  edit numbers = @numbers[..pairs.size]
  edit tallies = @tallies[..pairs.size]
  edit unplaced = @unplaced[..pairs.size]
  edit slots = @slots[..slots_for(pairs.size)]
  tallies.fill(0)

  // Going backward leaves the earliest pair in each slot.
  for index in reverse 0..pairs.size {
    slot = slot_of(pairs[index], hash_factor, slots.size)
    slots[slot] = u32(index)
    numbers[index] = u32(slot)
  }

  var left = 0
  for index, pair in pairs {
    number = slots[numbers[index]]
    is_placed = pairs[number] == pair
    numbers[index] = number
    tallies[number] += u32(Int(is_placed))
    unplaced[left] = u32(index)
    left += Int(not is_placed)
  }

  // Each turn places at least the earliest pair that's left.
  var factor = hash_factor
  while left > 0 {
    factor *%= hash_factor
    turn = replace(edit left, 0)
    for index in reverse unplaced[..turn] {
      slots[slot_of(pairs[index], factor, slots.size)] = index
    }

    for at in 0..turn {
      index = unplaced[at]
      number = slots[slot_of(pairs[index], factor, slots.size)]
      is_placed = pairs[number] == pairs[index]
      numbers[index] = number
      tallies[number] += u32(Int(is_placed))
      unplaced[left] = index
      left += Int(not is_placed)
    }
  }
}

// A long list of pairs comes from one very common stem, so most of them are the same.
inline fn slots_for(pair_count: Size) -> Size { min(4 * pair_count, max(pair_count / 4, 1 << 16)) }

inline fn slot_of(pair: u64, factor: u64, slot_count: Size) -> Int {
  Int((pair *% factor).mul_high(u64(slot_count)))
}
