// Turns a mask of 64 positions into a list of them.
import masks

// The room that `write_positions` needs, whatever the mask.
pub const room = 80

// Writes `base` plus the index of each set bit, and returns how many there are. It writes a group
// at a time, with junk after the last, since a loop that stopped at the right place would
// mispredict. So a group should be a little larger than the usual count, and at most 16.
pub inline fn write_positions<group_size>(mask: u64, base: u32, edit out: [u32]) -> Int {
  require out.size == room

  var rest = mask
  for start in 0..64 by group_size {
    for index in 0..group_size {
      out[start + index] = u32(rest.trailing_zeros()) +% base
      rest = masks.clear_first_set_bit(rest)
    }

    if rest == 0 { break }
  }

  mask.count_ones()
}
