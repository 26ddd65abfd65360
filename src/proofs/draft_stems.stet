// Terms and a lemma for the proof that `DraftStems.find_in` misses none of the draft's stems.
part of draft_stems

spec fn is_likely(sentences: [u16], at: Int, size: Int) -> Bool {
  (first, middle, last) = stem_at(sentences, at, size)
  are_in_draft(first, middle, last)
}

// The starts are in order, and are just the likely ones below `end`.
spec fn lists_likely(starts: [u32], sentences: [u16], size: Int, end: Int) -> Bool {
  is_rising(starts)
    and (every at in starts { at < end and is_likely(sentences, at, size) })
    and every at in 0..end {
      if is_likely(sentences, at, size) {
        any listed in starts { listed == at }
      }
    }
}

proof fn more_likely(starts: [u32], count: Int, sentences: [u16], size: Int, at: Int, mask: u64) {
  require 0 <= count <= starts.size, at >= 0, lists_likely(starts[..count], sentences, size, at)
  require every k in 0..64 { has_bit(mask, k) == is_likely(sentences, at + k, size) }
  require starts.size == count + mask.count_ones()
  require every i, start in starts[count..] { start == at + bits.nth_set(mask, i) }
  claim lists_likely(starts, sentences, size, at + 64)

  bits.lists_bits(mask, at, starts[count..])
  prove every start in at..at + 64 {
    if is_likely(sentences, start, size) {
      any listed in starts { listed == start }
    }
  } by {
    prove has_bit(mask, start - at)
  }
}
