// A flat hash table that numbers pairs of integers, from 0 up, in the order that they first come.
// Callers keep what they know about each pair in plain lists, indexed by that number.
//
// It takes one pair at a time, grows, and can be searched afterward, as a tree of phrases needs.
// The rounds that grow phrases need none of that, and use the faster table in pair_counts.stet.
import ./hashing { golden_factor }
import ./pair_counts { pair_of }

// A phrase, and a word that comes right after it.
pub data Pair { phrase: u32, word: u32 }

const vacant: u32 = 0xffff_ffff
const initial_slots = 1 << 10

// A slot is vacant or holds an index into `pairs`. The number of slots is a power of two, and at
// least half of them are vacant, so a search soon reaches one.
pub type PairTable {
  slots: List<u32>,
  pub readonly pairs: List<Pair>,
  places: ProofOnly<List<Int>>,  // The slot that each pair has.
}
  // No pair has two numbers.
  claim every i in 0..@pairs.size {
    every j in 0..i { @pairs[i] != @pairs[j] }
  }
  claim @places.size == @pairs.size and is_table(@slots, @pairs, @places)

pub fn PairTable.new() -> PairTable {
  claim result.pairs.is_empty()

  PairTable { slots: List.filled(initial_slots, vacant), pairs: [], places: proof_only([]) }
}

pub fn PairTable.find(self, pair: Pair) -> u32? {
  // A pair is found if it was ever added, and then with its own number.
  claim (result is not none) == @pairs.has(pair)
  claim if result is some(number) { @pairs.get(number) == pair }

  number = @slots[slot_for(@slots, @pairs, pair)]
  if number == vacant { none } else { number }
}

// Returns the pair's number, which is the next free one if the pair is new.
pub inline fn PairTable.intern(edit self, pair: Pair) -> u32 {
  require @pairs.size < vacant

  // No two pairs ever share a number, and no number changes its meaning.
  claim @pairs.get(result) == pair
  claim @pairs == if (old @pairs).has(pair) { old @pairs } else { old @pairs + [pair] }

  slot = slot_for(@slots, @pairs, pair)
  if @slots[slot] != vacant { return @slots[slot] }

  number = u32(@pairs.size)
  @slots[slot] = number
  @pairs.push(pair)
  @places = proof_only(@places + [slot])
  if 2 * @pairs.size > @slots.size { @grow() }
  number
}

fn PairTable.grow(edit self) {
  claim @pairs == old @pairs

  @slots = List.filled(2 * @slots.size, vacant)
  @places = proof_only([])
  for number in 0..@pairs.size {
    slot = slot_for(@slots, @pairs, @pairs[number])
    @slots[slot] = u32(number)
    @places = proof_only(@places + [slot])
  }
}

// Returns the slot that holds the pair's number, or else the vacant one where it belongs.
inline fn slot_for(slots: [u32], pairs: [Pair], pair: Pair) -> Int {
  claim 0 <= result < slots.size
  claim slots[result] == vacant or pairs.get(slots[result]) == pair
  claim every passed in 0..slots.size {
    if is_passed(home_of(pair, slots.size), passed, result) {
      slots[passed] != vacant and pairs.get(slots[passed]) != pair
    }
  }

  var slot = home_of(pair, slots.size)
  while slots[slot] != vacant and pairs[slots[slot]] != pair {
    slot = if slot + 1 < slots.size { slot + 1 } else { 0 }
  }

  slot
}

inline fn home_of(pair: Pair, slot_count: Size) -> Int {
  claim slot_count == 0 or 0 <= result < slot_count

  hash(pair) & (slot_count - 1)
}

// `home_of` uses the low bits, so the product's high half brings the phrase's bits down.
inline fn hash(pair: Pair) -> Int {
  key = pair_of(pair.phrase, pair.word)
  Int(((key *% golden_factor) ^ key.mul_high(golden_factor)) >> 16)
}

// The slots hold the first pairs' numbers at `places`, and a search for one meets no vacant slot.
spec fn is_table(slots: [u32], pairs: [Pair], places: [Int]) -> Bool {
  0 < slots.size <= Size.max_items()
    and places.size <= pairs.size <= vacant
    and (every number in slots { number == vacant or number < places.size })
    and every number, place in places {
      0 <= place < slots.size and slots[place] == number and every passed in 0..slots.size {
        if is_passed(home_of(pairs[number], slots.size), passed, place) { slots[passed] != vacant }
      }
    }
}

// Says whether a search that goes from `home` to `end`, wrapping around, passes over the slot.
spec fn is_passed(home: Int, slot: Int, end: Int) -> Bool {
  if home <= end { home <= slot < end } else { slot >= home or slot < end }
}
