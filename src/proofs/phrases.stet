// Lemmas about uses and their counts.
part of phrases

pub proof fn use_swaps(words: [u32], start: Int, length: Int, at: Int) {
  require is_use(words, start, length, at)
  claim is_use(words, at, length, start)
  claim is_use(words, at, length, at) and is_use(words, start, length, start)
}

pub proof fn use_chains(words: [u32], start: Int, length: Int, via: Int, at: Int) {
  require is_use(words, start, length, via), is_use(words, via, length, at)
  claim is_use(words, start, length, at)
}

// Any use of a phrase can name it.
pub proof fn same_uses(words: [u32], start: Int, length: Int, other: Int) {
  require is_use(words, start, length, other)
  claim every at in 0..words.size {
    is_use(words, start, length, at) == is_use(words, other, length, at)
  }

  claim count_uses(words, start, length) == count_uses(words, other, length)
}

// The `length` words at `inner` are part of the phrase at `long`.
pub proof fn use_has_part(
  words: [u32],
  long: Int,
  long_length: Int,
  at: Int,
  inner: Int,
  length: Int,
) {
  require is_use(words, long, long_length, at)
  require long <= inner, 0 < length, inner + length <= long + long_length
  claim is_use(words, inner, length, inner + at - long)
}

pub proof fn use_repeats(words: [u32], start: Int, length: Int, at: Int, position: Int) {
  require is_use(words, start, length, at), start <= position < start + length
  claim repeats(words, position, at - start)
}

pub proof fn no_uses_between(words: [u32], start: Int, length: Int, from: Int, end: Int) {
  require from <= end, every at in from..end { not is_use(words, start, length, at) }
  claim uses_before(words, start, length, end) == uses_before(words, start, length, from)
  decreases end - from

  if from < end { no_uses_between(words, start, length, from, end - 1) }
}

// Each use of the first phrase has one of the second, `offset` further on.
pub proof fn count_is_no_less(
  words: [u32],
  start: Int,
  length: Int,
  other: Int,
  other_length: Int,
  offset: Int,
  end: Int,
) {
  require every at in 0..words.size {
    if is_use(words, start, length, at) { is_use(words, other, other_length, at + offset) }
  }

  claim uses_before(words, start, length, end)
    <= uses_before(words, other, other_length, end + offset)

  if end > 0 {
    count_is_no_less(words, start, length, other, other_length, offset, end - 1)
  }
}

pub proof fn part_is_as_common(words: [u32], long: Int, long_length: Int, inner: Int, length: Int) {
  require long <= inner, 0 < length, inner + length <= long + long_length
  claim count_uses(words, long, long_length) <= count_uses(words, inner, length)

  count_is_no_less(words, long, long_length, inner, length, inner - long, words.size)
}

pub proof fn counted_is_used(words: [u32], start: Int, length: Int) {
  require count_uses(words, start, length) > 0
  claim is_use(words, start, length, start)
}

// Returns the position of a use, or the end of the words if the index is past the last.
pub spec fn use_or_end(words: [u32], uses: [u32], index: Int) -> Int {
  if uses.get(index) is some(at) { at } else { words.size }
}

pub proof fn count_of_list(words: [u32], uses: [u32], length: Int, index: Int) {
  require are_all_uses(words, uses, length), 0 <= index <= uses.size
  claim uses_before(words, uses[0], length, use_or_end(words, uses, index)) == index

  if index > 0 { count_of_list(words, uses, length, index - 1) }
}

// Returns the index of a use in the list of them all.
pub spec fn index_of(uses: [u32], at: Int) -> Int {
  opaque

  claim if any listed in uses { listed == at } { 0 <= result < uses.size and uses[result] == at }

  uses.find_where(listed => listed == at) else 0
}

// Returns the use of the phrase at `long` that the words at `at` are inside.
pub spec fn outer_of(words: [u32], at: Int, length: Int, long: Int, long_length: Int) -> Int {
  opaque

  claim if is_inside(words, at, length, long, long_length) {
    is_use(words, long, long_length, result)
      and result <= at
      and at + length <= result + long_length
  }

  for outer in 0..words.size {
    if is_use(words, long, long_length, outer)
        and outer <= at
        and at + length <= outer + long_length {
      return outer
    }
  }

  0
}

pub proof fn same_listing(words: [u32], start: Int, length: Int, other: Int, min_count: Int) {
  require is_use(words, start, length, other)
  claim count_uses(words, start, length) == count_uses(words, other, length)
  claim is_only_inside_longer(words, start, length, min_count)
    == is_only_inside_longer(words, other, length, min_count)

  same_uses(words, start, length, other)
}

// The phrase with that word added is a longer one that holds it.
pub proof fn fixed_neighbor_hides(
  words: [u32],
  start: Int,
  length: Int,
  offset: Int,
  min_count: Int,
) {
  require offset == -1 or offset == length, always_has_word(words, start, length, offset)
  require count_uses(words, start, length) >= min_count > 0
  claim is_only_inside_longer(words, start, length, min_count)

  counted_is_used(words, start, length)
  shift = min(offset, 0)

  count_is_no_less(words, start, length, start + shift, length + 1, shift, words.size)
}

// A listed phrase can be grown from any of its beginnings, since those recur, and don't always
// follow one word. `other` is any use of that beginning.
pub proof fn beginning_survives(
  words: [u32],
  start: Int,
  full_length: Int,
  length: Int,
  min_count: Int,
) {
  require 0 < length <= full_length, count_uses(words, start, full_length) >= min_count > 0
  require not is_only_inside_longer(words, start, full_length, min_count)
  claim count_uses(words, start, length) >= min_count and is_use(words, start, length, start)
  claim every other in 0..words.size {
    if is_use(words, other, length, start) { not always_has_word(words, other, length, -1) }
  } by {
    if always_has_word(words, other, length, -1) {
      fixed_neighbor_hides(words, start, full_length, -1, min_count)
    }
  }
}

proof fn longest_hider_is_listed(
  words: [u32],
  long: Int,
  size: Int,
  start: Int,
  length: Int,
  min_count: Int,
  min_words: Int,
) {
  require length >= min_words, min_count > 0, 0 <= long < words.size, 0 <= size <= words.size
  require hides(words, long, size, start, length, min_count)
  decreases words.size - size
  claim is_inside_listed(words, start, length, min_count, min_words)

  prove every top in 0..words.size {
    every top_size in 0..words.size + 1 {
      if hides(words, top, top_size, long, size, min_count) {
        is_inside_listed(words, start, length, min_count, min_words)
      }
    }
  } by {
    longest_hider_is_listed(words, top, top_size, start, length, min_count, min_words)
  }
}
