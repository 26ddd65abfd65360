test "it lists the index of each set bit" (some_bits: u64) {
  mask = each(some_bits, ~some_bits)
  var out = List.filled(room, 0)
  count = if each(true, false) {
    list_set<10, Int>(mask, edit out, bit => bit)
  } else {
    list_set<16, Int>(mask, edit out, bit => bit)
  }

  expect out[..count] == List.filled_by(64, bit => bit).filter(bit => (mask >> bit) & 1 == 1)
}
