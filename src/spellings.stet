// A flat hash table from the way that a short word was typed to its number.
import ./word_list { boundary }

pub const max_spelling_bytes = 16

// A word with its ASCII in lower case, padded with zeros, which no word has in it.
pub data Spelling { low: u64, high: u64 }

pub data Known { spelling: Spelling, number: u32 }

// These keep a word's own bytes, by its size. A longer word keeps only its second half, which makes
// a spelling that no table has.
const size_masks: List<Spelling> = List.filled_by(65, size => {
  if size > max_spelling_bytes { return Spelling { low: 0, high: ~u64(0) } }
  Spelling { low: low_bytes(min(size, 8)), high: low_bytes(max(size - 8, 0)) }
})

fn low_bytes(count: Int) -> u64 {
  if count == 8 { ~u64(0) } else { (u64(1) << (8 * count)) - 1 }
}

// A size of 0 stands for a stop.
pub inline fn spelling_at(folded: [u8], start: Int, size: Int) -> Spelling {
  mask = size_masks[size]
  Spelling {
    low: folded.load_le64(start) & mask.low,
    high: folded.load_le64(start + 8) & mask.high,
  }
}

const vacant: u32 = 0
const initial_slot_bits = 10

// A slot holds an index into the two lists, which have a placeholder at `vacant`. At least half of
// the slots are vacant. Common words come early, so they get their home slots and lie side by side.
pub type SpellingTable {
  slots: List<u32>,
  shift: Shift,
  spellings: List<Spelling>,
  numbers: List<u32>,
}

type Shift = Int where 0 <= it < 64

pub fn SpellingTable.new() -> SpellingTable {
  var table = SpellingTable {
    slots: List.filled(1 << initial_slot_bits, vacant),
    shift: 64 - initial_slot_bits,
    spellings: [Spelling { low: 0, high: 1 }],
    numbers: [boundary],
  }

  table.add(Known { spelling: Spelling { low: 0, high: 0 }, number: boundary })
  table
}

// Returns the number in the spelling's home slot, and whether it's the right one. It has no branch,
// so many lookups can wait for memory at once.
pub inline fn SpellingTable.guess(self, spelling: Spelling) -> (u32, Bool) {
  index = @slots[@home_of(spelling)]
  found = @spellings[index]
  (@numbers[index], (found.low ^ spelling.low) | (found.high ^ spelling.high) == 0)
}

pub inline fn SpellingTable.find(self, spelling: Spelling) -> u32? {
  index = @slots[@slot_for(spelling)]
  if index == vacant { none } else { @numbers[index] }
}

pub fn SpellingTable.add(edit self, known: Known) {
  slot = @slot_for(known.spelling)
  if @slots[slot] != vacant { return }
  @slots[slot] = u32(@spellings.size)
  @spellings.push(known.spelling)
  @numbers.push(known.number)
  if 2 * @spellings.size > @slots.size { @grow() }
}

fn SpellingTable.grow(edit self) {
  @slots = List.filled(2 * @slots.size, vacant)
  @shift -= 1
  for index in 1..@spellings.size { @slots[@slot_for(@spellings[index])] = u32(index) }
}

// Returns the slot that has the spelling, or else the vacant one where it belongs.
inline fn SpellingTable.slot_for(self, spelling: Spelling) -> Int {
  var slot = @home_of(spelling)
  while @slots[slot] != vacant and @spellings[@slots[slot]] != spelling {
    slot = (slot + 1) & (@slots.size - 1)
  }

  slot
}

inline fn SpellingTable.home_of(self, spelling: Spelling) -> Int {
  Int((spelling.low *% 0x9e37_79b9_7f4a_7c15 +% spelling.high *% 0xc2b2_ae3d_27d4_eb4f) >> @shift)
}
