test "it lists the index of each set bit" (some_bits: u64) {
  mask = each(some_bits, ~some_bits)
  var out = List.filled(room, 0)
  count = if each(true, false) {
    each_set<10>(mask, (at, bit) => { out[at] = bit })
  } else {
    each_set<16>(mask, (at, bit) => { out[at] = bit })
  }

  expect out[..count] == List.filled_by(64, bit => bit).filter(bit => (mask >> bit) & 1 == 1)
}
