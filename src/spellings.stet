// A flat hash table from the way that a short word was typed to its number.
import ./layout
import ./word_list { boundary }

const max_spelling_bytes = 16

// A word with its ASCII in lower case, padded with zeros, which no word has in it.
pub data Spelling { low: u64, high: u64 }

pub const no_spelling = Spelling { low: 0, high: 0 }

// These keep a word's own bytes, by its size. A longer word keeps only its second half, which makes
// a spelling that no table has.
const size_masks: List<Spelling> = List.filled_by(65, size => {
  if size > max_spelling_bytes { return Spelling { low: 0, high: ~u64(0) } }
  Spelling { low: low_bytes(min(size, 8)), high: low_bytes(max(size - 8, 0)) }
})

fn low_bytes(count: Int) -> u64 {
  if count == 8 { ~u64(0) } else { (u64(1) << (8 * count)) - 1 }
}

// Where there's no word, this is `no_spelling`.
pub inline fn spelling_at(folded: [u8], gaps: [u8], start: Size) -> Spelling {
  mask = size_masks[layout.gaps_from(gaps, start).trailing_zeros()]
  Spelling {
    low: folded.load_le64(start) & mask.low,
    high: folded.load_le64(start + 8) & mask.high,
  }
}

// Returns false if the word was too long.
pub fn Spelling.is_whole(self) -> Bool { @low != 0 }

// Only words with numbers below this are in a table.
pub const max_spellings = 1 << 16

const slot_bits = 18
const slot_count = 1 << slot_bits

// A slot holds a word's number. A vacant one holds the boundary's, whose spelling is empty. Its
// home is slot 0, which is kept vacant. Common words come early, so they get their home slots.
pub type SpellingTable { slots: List<u16>, spellings: List<Spelling> }

pub fn SpellingTable.new() -> SpellingTable {
  SpellingTable { slots: List.filled(slot_count, u16(0)), spellings: [no_spelling] }
}

pub fn SpellingTable.size(self) -> Size { @spellings.size }

// Gives the next number to the spelling, which has to be new or `no_spelling`.
pub fn SpellingTable.add(edit self, spelling: Spelling) {
  require @size() < max_spellings

  if spelling != no_spelling { @slots[@slot_for(spelling)] = u16(@spellings.size) }
  @spellings.push(spelling)
}

pub inline fn SpellingTable.find(self, spelling: Spelling) -> u32? {
  number = @slots[@slot_for(spelling)]
  if number == boundary { none } else { u32(number) }
}

// Looks for `count` spellings in their home slots alone. It lists the indexes of those that weren't
// there in `missed`, and returns how many that is.
//
// The table is too large for the nearest cache. So there are no branches, and each spelling's slot
// and entry are asked for well before they're read.
pub inline fn SpellingTable.guess(
  self,
  count: Size,
  spelling_of: fn(Int) -> Spelling,
  edit wanted: [Spelling],
  edit numbers: [u32],
  edit missed: [u32],
) -> Int {
  require wanted.size == count, numbers.size == count, missed.size == count

  slots = @slots[..slot_count]
  spellings = @spellings[..]
  for index in 0..count {
    spelling = spelling_of(index)
    wanted[index] = spelling
    numbers[index] = u32(home_of(spelling))
    slots.prefetch(home_of(spelling))
  }

  for edit number in numbers {
    number = slots[number]
    spellings.prefetch(number)
  }

  var missed_count = 0
  for index, spelling in wanted {
    found = spellings[numbers[index]]
    missed[missed_count] = u32.wrap(index)
    missed_count += Int((found.low ^ spelling.low) | (found.high ^ spelling.high) != 0)
  }

  missed_count
}

// Returns the slot that has the word, or else the vacant one where it belongs.
inline fn SpellingTable.slot_for(self, spelling: Spelling) -> Int {
  var slot = max(home_of(spelling), 1)
  while @slots[slot] != boundary and @spellings[@slots[slot]] != spelling {
    slot = max((slot + 1) % slot_count, 1)
  }

  slot
}

inline fn home_of(spelling: Spelling) -> Int {
  hash = spelling.low *% 0x9e37_79b9_7f4a_7c15 +% spelling.high *% 0xc2b2_ae3d_27d4_eb4f
  Int(hash >> (64 - slot_bits))
}
