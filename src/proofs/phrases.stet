// Lemmas about uses and their counts.
part of phrases

pub proof fn use_swaps(words: [u32], start: Int, length: Int, at: Int) {
  require is_use(words, start, length, at)
  claim is_use(words, at, length, start)
  claim is_use(words, at, length, at) and is_use(words, start, length, start)

  prove every position in at..at + length { repeats(words, position, start - at) } by {
    prove repeats(words, position + start - at, at - start)
  }
}

pub proof fn use_chains(words: [u32], start: Int, length: Int, via: Int, at: Int) {
  require is_use(words, start, length, via), is_use(words, via, length, at)
  claim is_use(words, start, length, at)

  prove every position in start..start + length { repeats(words, position, at - start) } by {
    prove repeats(words, position, via - start) and repeats(words, position + via - start, at - via)
  }
}

// Any use of a phrase can name it.
pub proof fn same_uses(words: [u32], start: Int, length: Int, other: Int) {
  require is_use(words, start, length, other)
  claim every at in 0..words.size {
    is_use(words, start, length, at) == is_use(words, other, length, at)
  }

  claim count_uses(words, start, length) == count_uses(words, other, length)

  use_swaps(words, start, length, other)
  prove every at in 0..words.size {
    is_use(words, start, length, at) == is_use(words, other, length, at)
  } by {
    if is_use(words, start, length, at) { use_chains(words, other, length, start, at) }
    if is_use(words, other, length, at) { use_chains(words, start, length, other, at) }
  }

  count_is_no_less(words, start, length, other, length, 0, words.size)
  count_is_no_less(words, other, length, start, length, 0, words.size)
}

// The `length` words at `inner` are part of the phrase at `long`.
pub proof fn use_has_part(
  words: [u32],
  long: Int,
  long_length: Int,
  at: Int,
  inner: Int,
  length: Int,
) {
  require is_use(words, long, long_length, at)
  require long <= inner, 0 < length, inner + length <= long + long_length
  claim is_use(words, inner, length, inner + at - long)
}

pub proof fn use_grows(words: [u32], start: Int, length: Int, at: Int) {
  require length > 0
  claim is_use(words, start, length + 1, at)
    == (is_use(words, start, length, at) and repeats(words, start + length, at - start))
  claim is_use(words, start - 1, length + 1, at - 1)
    == (is_use(words, start, length, at) and repeats(words, start - 1, at - start))
}

pub proof fn use_repeats(words: [u32], start: Int, length: Int, at: Int, position: Int) {
  require is_use(words, start, length, at), start <= position < start + length
  claim repeats(words, position, at - start)
}

pub proof fn no_uses_between(words: [u32], start: Int, length: Int, from: Int, end: Int) {
  require from <= end, every at in from..end { not is_use(words, start, length, at) }
  claim uses_before(words, start, length, end) == uses_before(words, start, length, from)
  decreases end - from

  if from < end { no_uses_between(words, start, length, from, end - 1) }
}

// Each use of the first phrase has one of the second, `offset` further on.
pub proof fn count_is_no_less(
  words: [u32],
  start: Int,
  length: Int,
  other: Int,
  other_length: Int,
  offset: Int,
  end: Int,
) {
  require offset >= 0,
    every at in 0..words.size {
      if is_use(words, start, length, at) { is_use(words, other, other_length, at + offset) }
    }

  claim uses_before(words, start, length, end)
    <= uses_before(words, other, other_length, end + offset)

  if end > 0 {
    count_is_no_less(words, start, length, other, other_length, offset, end - 1)
  }
}

pub proof fn part_is_as_common(words: [u32], long: Int, long_length: Int, inner: Int, length: Int) {
  require long <= inner, 0 < length, inner + length <= long + long_length
  claim count_uses(words, long, long_length) <= count_uses(words, inner, length)

  prove every at in 0..words.size {
    if is_use(words, long, long_length, at) { is_use(words, inner, length, at + (inner - long)) }
  } by {
    use_has_part(words, long, long_length, at, inner, length)
  }

  count_is_no_less(words, long, long_length, inner, length, inner - long, words.size)
  no_uses_between(words, inner, length, words.size, words.size + inner - long)
}

pub proof fn counted_is_used(words: [u32], start: Int, length: Int) {
  require count_uses(words, start, length) > 0
  claim is_use(words, start, length, start)

  if not is_use(words, start, length, start) {
    prove every at in 0..words.size { not is_use(words, start, length, at) } by {
      if is_use(words, start, length, at) { use_swaps(words, start, length, at) }
    }

    no_uses_between(words, start, length, 0, words.size)
  }
}

// Returns the position of a use, or the end of the words if the index is past the last.
pub spec fn use_or_end(words: [u32], uses: [u32], index: Int) -> Int {
  if uses.get(index) is some(at) { at } else { words.size }
}

pub proof fn count_of_list(words: [u32], uses: [u32], length: Int, index: Int) {
  require are_all_uses(words, uses, length), 0 <= index <= uses.size
  claim uses_before(words, uses[0], length, use_or_end(words, uses, index)) == index

  if index == 0 {
    no_uses_between(words, uses[0], length, 0, uses[0])
  } else {
    count_of_list(words, uses, length, index - 1)
    no_uses_between(words, uses[0], length, uses[index - 1] + 1, use_or_end(words, uses, index))
  }
}

// Returns the index of a use in the list of them all.
pub spec fn index_of(uses: [u32], at: Int) -> Int {
  opaque

  claim if any listed in uses { listed == at } { 0 <= result < uses.size and uses[result] == at }

  uses.find_where(listed => listed == at) else 0
}

// Returns the use of the phrase at `long` that the words at `at` are inside.
pub spec fn outer_of(words: [u32], at: Int, length: Int, long: Int, long_length: Int) -> Int {
  opaque

  claim if is_inside(words, at, length, long, long_length) {
    is_use(words, long, long_length, result)
      and result <= at
      and at + length <= result + long_length
  }

  for outer in 0..words.size {
    if is_use(words, long, long_length, outer)
        and outer <= at
        and at + length <= outer + long_length {
      return outer
    }
  }

  0
}
