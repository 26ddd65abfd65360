// Turns a mask of 64 positions into a list of them.
part proofs/bits

import masks

// `list_set` never writes more items than this.
pub const room = 80

// Lists an item for each set bit's index, in order, and returns how many there are. It does a group
// at a time, with junk after the last, since a loop that stopped at the right place would
// mispredict. So a group should be a little larger than the usual count, and at most 16.
pub inline fn list_set<group_size, T: Equal>(mask: u64, edit list: [T], item: fn(Int) -> T) -> Int {
  claim result == mask.count_ones() and result <= list.size
  claim every i in 0..result { list[i] == item(nth_set(mask, i)) }

  var rest = mask
  spec var listed = 0
  for start in 0..64 by group_size {
    invariant listed == start and rest == without_first(mask, listed)
    invariant listed <= list.size and every i in 0..listed { list[i] == item(nth_set(mask, i)) }

    for index in 0..group_size {
      invariant listed == start + index and rest == without_first(mask, listed)
      invariant listed <= list.size and every i in 0..listed { list[i] == item(nth_set(mask, i)) }

      list[start + index] = item(rest.trailing_zeros())
      rest = masks.clear_first_set_bit(rest)
      spec listed += 1
    }

    if rest == 0 { break }
  }

  proof one_bit_goes(mask, listed)
  mask.count_ones()
}

// Returns the index of a set bit, counting from the lowest.
pub spec fn nth_set(mask: u64, n: Int) -> Int { without_first(mask, n).trailing_zeros() }
