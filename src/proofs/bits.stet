// Lemmas for the proof of `list_set`.
part of bits

// The mask less its lowest `count` set bits.
spec fn without_first(mask: u64, count: Int) -> u64 {
  if count <= 0 { mask } else { masks.clear_first_set_bit(without_first(mask, count - 1)) }
}

proof fn one_bit_goes(mask: u64, count: Int) {
  require count >= 0
  claim without_first(mask, count).count_ones() == max(mask.count_ones() - count, 0)
  claim (without_first(mask, count) == 0) == (count >= mask.count_ones())

  if count > 0 { one_bit_goes(mask, count - 1) }
}

// Each of the mask's bits is either in the list, or above all of those and still to come.
pub proof fn lists_bits(mask: u64, base: Int, list: [u32]) {
  require list.size <= mask.count_ones(), every i, at in list { at == base + nth_set(mask, i) }

  spec rest = without_first(mask, list.size)
  claim every j in 0..list.size {
    every i in 0..j { list[i] < list[j] }
  }

  claim every at in list { 0 <= at - base < 64 and has_bit(mask, at - base) }
  claim every bit in 0..64 {
    if has_bit(rest, bit) {
      has_bit(mask, bit) and every at in list { at < base + bit }
    }
  }

  claim every bit in 0..64 {
    if has_bit(mask, bit) {
      has_bit(rest, bit) or any at in list { at == base + bit }
    }
  }

  claim if list.size == mask.count_ones() { rest == 0 }

  one_bit_goes(mask, list.size)
  if list.size > 0 {
    one_bit_goes(mask, list.size - 1)
    lists_bits(mask, base, list[..list.size - 1])
    before = without_first(mask, list.size - 1)
    prove has_bit(before, before.trailing_zeros())
    prove every bit in 0..64 {
      has_bit(rest, bit) == (has_bit(before, bit) and bit > before.trailing_zeros())
    }

    prove every bit in 0..64 {
      if has_bit(before, bit) { bit >= before.trailing_zeros() }
    }
  }
}
