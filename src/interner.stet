// Numbers strings of bytes, from 0 up, in the order that they first come. It keeps them end to end
// in one list, so it allocates nothing for each.
import xxh

const vacant: u32 = 0xffff_ffff
const initial_slots = 1 << 8

// Comparing the hashes spares a search most looks at the strings, and lets the table grow without.
data Slot { hash: u32 = 0, number: u32 = vacant }

// String n runs from bound n to the next. At least a quarter of the slots are vacant, and their
// count is a power of two.
pub type Interner {
  pub readonly bytes: List<u8>,
  pub readonly bounds: List<Size>,
  slots: List<Slot>,
}

pub fn Interner.new() -> Interner {
  Interner { bytes: [], bounds: [0], slots: List.filled(initial_slots, Slot {}) }
}

pub fn Interner.size(self) -> Size { @bounds.size - 1 }

pub inline fn Interner.at(self, number: u32) -> [u8] {
  @bytes[@bounds[number]..@bounds[number + 1]]
}

pub fn Interner.find(self, string: [u8]) -> u32? {
  number = @slots[@slot_for(string, hash_of(string))].number
  if number == vacant { none } else { number }
}

// Returns the string's number, which is the next free one if the string is new.
pub fn Interner.intern(edit self, string: [u8]) -> u32 {
  hash = hash_of(string)
  slot = @slot_for(string, hash)
  if @slots[slot].number != vacant { return @slots[slot].number }

  number = u32(@size())
  @slots[slot] = Slot { hash, number }
  @bytes.extend(string)
  @bounds.push(@bytes.size)
  if 4 * @size() > 3 * @slots.size { @grow() }
  number
}

fn Interner.grow(edit self) {
  mask = 2 * @slots.size - 1
  for entry in replace(edit @slots, List.filled(mask + 1, Slot {})) {
    if entry.number == vacant { continue }
    var slot = entry.hash & mask
    while @slots[slot].number != vacant { slot = (slot + 1) & mask }
    @slots[slot] = entry
  }
}

// Returns the slot that has the string, or else the vacant one where it belongs.
inline fn Interner.slot_for(self, string: [u8], hash: u32) -> Int {
  mask = @slots.size - 1
  var slot = hash & mask
  while @slots[slot].number != vacant
      and not (@slots[slot].hash == hash and @at(@slots[slot].number) == string) {
    slot = (slot + 1) & mask
  }

  slot
}

inline fn hash_of(string: [u8]) -> u32 { u32.wrap(xxh.xxh64(string)) }
