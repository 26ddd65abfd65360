// A flat hash table from the way that a short word was typed to its number.
import ./hashing { golden_factor }
import ./layout { mask_to_zero }
import ./word_list { boundary }

// A word with its ASCII in lower case, padded with zeros, which no word has in it.
pub data Spelling { low: u64, high: u64 }

pub const no_spelling = Spelling { low: 0, high: 0 }

// Takes the 16 bytes at a word's start in a finished layout. Where there's no word, this gives
// `no_spelling`. A word that fills them keeps only its second half, which no table has.
inline fn spelling_of(low: u64, high: u64) -> Spelling {
  (low_mask, high_mask) = (mask_to_zero(low), mask_to_zero(high))
  is_short = (low & low_mask) >> 56 == 0
  is_long = (not is_short) & ((high & high_mask) >> 56 != 0)
  Spelling {
    low: if is_long { 0 } else { low & low_mask },
    high: if is_short { 0 } else { high & high_mask },
  }
}

// Returns false if the word was too long.
pub fn Spelling.is_whole(self) -> Bool { @low != 0 }

// Only words with numbers below this are in a table.
pub const max_spellings = 1 << 16

const slot_bits = 18
const slot_count = 1 << slot_bits

// A slot holds a word's number. A vacant one holds the boundary's, whose spelling is empty. Its
// home is slot 0, which is kept vacant. Common words come early, so they get their home slots.
pub type SpellingTable { slots: List<u16>, spellings: List<Spelling> }

pub fn SpellingTable.new() -> SpellingTable {
  SpellingTable { slots: List.filled(slot_count, u16(0)), spellings: [no_spelling] }
}

pub fn SpellingTable.size(self) -> Size { @spellings.size }

// Gives the next number to the spelling, which has to be new or `no_spelling`.
pub fn SpellingTable.add(edit self, spelling: Spelling) {
  require @size() < max_spellings

  if spelling != no_spelling { @slots[@slot_for(spelling)] = u16(@spellings.size) }
  @spellings.push(spelling)
}

pub inline fn SpellingTable.find(self, spelling: Spelling) -> u32? {
  number = @slots[@slot_for(spelling)]
  if number == boundary { none } else { u32(number) }
}

// Words are looked up this many at a time.
pub const group_size = 512

// Vector code works on this many at once. Those past the end of a group are junk.
const lanes = 16

// The words that are being looked up. Each half of their spellings is in an array of its own.
pub data Group {
  lows: [u64; group_size] = [0; group_size],
  highs: [u64; group_size] = [0; group_size],
  numbers: [u32; group_size] = [0; group_size],
  missed: [u32; group_size] = [0; group_size],  // The indexes of those that have no number yet.
}

pub inline fn Group.spelling(self, index: Int) -> Spelling {
  Spelling { low: @lows[index], high: @highs[index] }
}

// Fills the group with the words at `starts` in a finished layout's folded text. It looks for them
// in their home slots alone, and returns how many it missed.
//
// The table is too large for the nearest cache. So there are no branches, and each word's slot and
// entry are asked for well before they're read.
pub simd fn SpellingTable.guess(self, folded: [u8], starts: [Size], edit group: Group) -> Int {
  require starts.size <= group_size

  for index, start in starts {
    group.lows[index] = folded.load_le64(start)
    group.highs[index] = folded.load_le64(start + 8)
  }

  // For now, each number is the word's home slot.
  (slots, spellings) = (@slots[..slot_count], @spellings[..])
  for first in 0..starts.size by lanes {
    edit lows = group.lows[first..][..lanes]
    edit highs = group.highs[first..][..lanes]
    edit numbers = group.numbers[first..][..lanes]
    var low = [u64(0); lanes], high = [u64(0); lanes], home = [u32(0); lanes]
    for k in 0..lanes { (low[k], high[k]) = (lows[k], highs[k]) }
    for k in 0..lanes {
      spelling = spelling_of(low[k], high[k])
      (low[k], high[k], home[k]) = (spelling.low, spelling.high, u32(home_of(spelling)))
    }

    for k in 0..lanes { (lows[k], highs[k], numbers[k]) = (low[k], high[k], home[k]) }
    for k in 0..lanes { slots.prefetch(numbers[k]) }
  }

  for edit number in group.numbers[..starts.size] {
    number = slots[number]
    spellings.prefetch(number)
  }

  var missed = 0
  for index in 0..starts.size {
    found = spellings[group.numbers[index]]
    group.missed[missed] = u32(index)
    missed += Int((found.low ^ group.lows[index]) | (found.high ^ group.highs[index]) != 0)
  }

  missed
}

// Returns the slot that has the word, or else the vacant one where it belongs.
inline fn SpellingTable.slot_for(self, spelling: Spelling) -> Int {
  var slot = max(home_of(spelling), 1)
  while @slots[slot] != boundary and @spellings[@slots[slot]] != spelling {
    slot = max((slot + 1) % slot_count, 1)
  }

  slot
}

inline fn home_of(spelling: Spelling) -> Int {
  hash = spelling.low *% golden_factor +% spelling.high *% 0xc2b2_ae3d_27d4_eb4f
  Int(hash >> (64 - slot_bits))
}
