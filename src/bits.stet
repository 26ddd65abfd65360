// Turns a mask of 64 positions into a list of them.
import masks

// `each_set` never gives a place as large as this.
pub const room = 80

// Passes `put` each set bit's place in the list and its index, and returns how many there are. It
// does a group at a time, with junk after the last, since a loop that stopped at the right place
// would mispredict. So a group should be a little larger than the usual count, and at most 16.
pub inline fn each_set<group_size>(mask: u64, put: fn(Int, Int)) -> Int {
  var rest = mask
  for start in 0..64 by group_size {
    for index in 0..group_size {
      put(start + index, rest.trailing_zeros())
      rest = masks.clear_first_set_bit(rest)
    }

    if rest == 0 { break }
  }

  mask.count_ones()
}
