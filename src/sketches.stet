// A sketch is a 16-bit stand-in for a word, which is much cheaper to find than its number. Two uses
// of one word have the same sketch, but so may different words. Nearly all the words that aren't in
// the draft share one.
import masks
import ./bits
import ./layout { Layout, mask_to_zero }
import ./vocabulary { Vocabulary }

pub const of_stop: u16 = 0
pub const not_in_draft: u16 = 0xffff

// Tokens are sketched this many at a time.
const group_size = 512

const slot_bits = 13
const slot_count = (1 << slot_bits) + 1

// A word's head is its first 8 bytes.
const non_ascii_bits: u64 = 0x8080_8080_8080_8080

// A draft word's sketch is the slot that its key's head has.
pub type Sketcher { by_slot: List<u16>, by_number: List<u16> }

// The vocabulary has to have just the draft's words so far.
pub fn Sketcher.new(vocabulary: Vocabulary) -> Sketcher {
  by_number = List.filled_by(vocabulary.size(), number => {
    u16(slot_of(vocabulary.key_of(u32(number)).load_le64_padded()))
  })

  var by_slot = List.filled(slot_count, not_in_draft)
  for sketch in by_number { by_slot[sketch] = sketch }
  Sketcher { by_slot, by_number }
}

pub inline fn Sketcher.of_number(self, number: u32) -> u16 {
  @by_number.get(number) else not_in_draft
}

// Sketches the tokens whose heads are ASCII. It lists the indexes of the others in `unsure`, since
// their keys may begin differently, and returns how many those are.
pub simd fn Sketcher.sketch(
  self,
  layout: Layout,
  starts: [Size],
  edit sketches: [u16],
  edit unsure: [u32],
) -> Int {
  require sketches.size == starts.size, unsure.size == starts.size + bits.room

  (folded, by_slot) = (layout.folded[..], @by_slot[..slot_count])
  var heads = [u64(0); group_size], slots = [u32(0); group_size], count = 0
  for first in 0..starts.size by group_size {
    group = starts[first..].first_items(group_size)
    for index, start in group { heads[index] = folded.load_le64(start) }

    for at in 0..group.size by 64 {
      in_group = ~u64(0) >> max(at + 64 - group.size, 0)
      not_ascii = find_slots(heads[at..][..64], edit slots[at..][..64]) & in_group
      edit room = unsure[count..count + bits.room]
      count += bits.list_set<4, u32>(not_ascii, edit room, bit => u32(first + at + bit))
    }

    for index, edit sketch in sketches[first..][..group.size] { sketch = by_slot[slots[index]] }
  }

  count
}

// The heads may run on past their words. Returns a mask of the words that aren't ASCII there.
inline fn find_slots(heads: [u64], edit slots: [u32]) -> u64 {
  require heads.size == 64, slots.size == 64

  var not_ascii = u64(0)
  for at in 0..64 by 16 {
    var row = [u64(0); 16]
    for k in 0..16 { row[k] = heads[at + k] }
    for k in 0..16 { row[k] &= mask_to_zero(row[k]) }
    for k in 0..16 { slots[at + k] = slot_of(row[k]) }
    not_ascii |= u64(masks.bitmask_x16(k => row[k] & non_ascii_bits != 0)) << at
  }

  not_ascii
}

// The factor's low byte is 0, which leaves out the head's last byte. An accent after that letter
// would change it in the key. Only a stop has slot 0.
inline fn slot_of(head: u64) -> u32 {
  if head == 0 { 0 } else { u32((head *% 0x3779_b97f_4a7c_1500) >> (64 - slot_bits)) + 1 }
}
