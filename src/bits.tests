test "it writes the position of each set bit" (some_bits: u64, base: u16) {
  mask = each(some_bits, ~some_bits)
  var out = List.filled(room, u32(0))
  count = if each(true, false) {
    write_positions<10>(mask, base, edit out)
  } else {
    write_positions<16>(mask, base, edit out)
  }

  expect out[..count] == List
    .filled_by(64, bit => u32(base + bit))
    .filter(position => { (mask >> Int(position - base)) & 1 == 1 })
}
