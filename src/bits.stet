// Turns a mask of 64 positions into a list of them.
import masks

// The room that `write_positions` needs, whatever the mask.
pub const room = 64

// Writes `base` plus the index of each set bit, and returns how many there are. It writes 16 at a
// time, with junk after the last, since a loop that stopped at the right place would mispredict.
pub inline fn write_positions(mask: u64, base: u32, edit out: [u32]) -> Int {
  require out.size == room

  var rest = mask
  for group in 0..4 {
    for index in 0..16 {
      out[16 * group + index] = base +% u32(rest.trailing_zeros())
      rest = masks.clear_first_set_bit(rest)
    }

    if rest == 0 { break }
  }

  mask.count_ones()
}
