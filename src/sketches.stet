// A sketch is a 16-bit stand-in for a word, which is much cheaper to find than its number. Two uses
// of one word have the same sketch, but so may different words. Nearly all the words that aren't in
// the draft share one.
import ./layout { Layout, gaps_from }
import ./vocabulary { Vocabulary }

pub const of_stop: u16 = 0
pub const not_in_draft: u16 = 0xffff

const slot_bits = 13
const slot_count = (1 << slot_bits) + 1

// A word's head is its first 8 bytes. These keep a word's own bytes, by the gaps among those 8.
const head_masks: List<u64> = List.filled_by(256, gaps => {
  if gaps == 0 { ~u64(0) } else { (u64(1) << (8 * gaps.trailing_zeros())) - 1 }
})

const non_ascii_bits: u64 = 0x8080_8080_8080_8080

// A draft word's sketch is the slot that its key's head has.
pub type Sketcher { by_slot: List<u16>, by_number: List<u16> }

// The vocabulary has to have just the draft's words so far.
pub fn Sketcher.new(vocabulary: Vocabulary) -> Sketcher {
  by_number = List.filled_by(vocabulary.size(), number => {
    u16(slot_of(vocabulary.key_of(u32(number)).load_le64_padded()))
  })

  var by_slot = List.filled(slot_count, not_in_draft)
  for sketch in by_number { by_slot[sketch] = sketch }
  Sketcher { by_slot, by_number }
}

pub inline fn Sketcher.of_number(self, number: u32) -> u16 {
  @by_number.get(number) else not_in_draft
}

// Sketches the tokens whose heads are ASCII. It lists the indexes of the others in `unsure`, since
// their keys may begin differently, and returns how many those are.
pub simd fn Sketcher.sketch(
  self,
  layout: Layout,
  starts: [Size],
  edit sketches: [u16],
  edit unsure: [u32],
) -> Int {
  require sketches.size == starts.size, unsure.size == starts.size

  (folded, gaps, by_slot) = (layout.folded[..], layout.gaps[..], @by_slot[..slot_count])
  var count = 0
  for index, start in starts {
    head = folded.load_le64(start) & head_masks[u8.wrap(gaps_from(gaps, start))]
    sketches[index] = by_slot[slot_of(head)]
    unsure[count] = u32.wrap(index)
    count += Int(head & non_ascii_bits != 0)
  }

  count
}

// The factor's low byte is 0, which leaves out the head's last byte. An accent after that letter
// would change it in the key. Only a stop has slot 0.
inline fn slot_of(head: u64) -> Int {
  Int((head *% 0x3779_b97f_4a7c_1500) >> (64 - slot_bits)) + Int(head != 0)
}
