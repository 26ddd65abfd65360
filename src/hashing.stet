// What the program's hash tables and filters share.

// This is 2^64 over the golden ratio. Multiplying by it spreads nearby keys evenly over the
// product's high bits, so those are the ones to use.
pub const golden_factor: u64 = 0x9e37_79b9_7f4a_7c15

// Hashes the 16-bit codes of a stem's three words. Use the result's high bits.
pub inline fn hash_stem(first: u16, second: u16, third: u16) -> u64 {
  (u64(first) | (u64(second) << 16) | (u64(third) << 32)) *% golden_factor
}
