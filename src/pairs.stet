// A flat hash table that numbers pairs of integers, from 0 up, in the order that they first come.
// Callers keep what they know about each pair in plain lists, indexed by that number.

// A phrase, and a word that comes right after it.
pub data Pair { phrase: u32, word: u32 }

const vacant: u32 = 0xffff_ffff
const initial_slots = 1 << 10

// A slot is vacant or holds an index into `pairs`. The number of slots is a power of two, and at
// least half of them are vacant, so a search soon reaches one.
pub type PairTable { slots: List<u32>, pub readonly pairs: List<Pair> }

pub fn PairTable.new() -> PairTable {
  PairTable { slots: List.filled(initial_slots, vacant), pairs: [] }
}

pub fn PairTable.find(self, pair: Pair) -> u32? {
  claim if result is some(number) { @pairs.get(number) == pair }

  number = @slots[@slot_for(pair)]
  if number == vacant { none } else { number }
}

// Returns the pair's number, which is the next free one if the pair is new.
pub inline fn PairTable.intern(edit self, pair: Pair) -> u32 {
  // No two pairs ever share a number, and no number changes its meaning.
  claim @pairs.get(result) == pair
  claim @pairs == old @pairs or @pairs == old @pairs + [pair]

  slot = @slot_for(pair)
  if @slots[slot] != vacant { return @slots[slot] }

  number = u32(@pairs.size)
  @slots[slot] = number
  @pairs.push(pair)
  if 2 * @pairs.size > @slots.size { @grow() }
  number
}

fn PairTable.grow(edit self) {
  @slots = List.filled(2 * @slots.size, vacant)
  for number in 0..@pairs.size { @slots[@slot_for(@pairs[number])] = u32(number) }
}

// Returns the slot that holds the pair's number, or else the vacant one where it belongs.
inline fn PairTable.slot_for(self, pair: Pair) -> Int {
  mask = @slots.size - 1
  var slot = hash(pair) & mask
  while @slots[slot] != vacant and @pairs[@slots[slot]] != pair { slot = (slot + 1) & mask }
  slot
}

// The factor is 2^64 over the golden ratio. The product's high half brings the phrase's bits down.
inline fn hash(pair: Pair) -> Int {
  factor = u64(0x9e37_79b9_7f4a_7c15)
  key = (u64(pair.phrase) << 32) | u64(pair.word)
  Int(((key *% factor) ^ key.mul_high(factor)) >> 16)
}
