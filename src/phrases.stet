// SPEC.md's rules about phrases, as terms for claims. None of this is compiled.
//
// `words` has a number for each word of the issues, with a boundary after each sentence. A phrase
// is named by the position of any one of its uses, `start`, and by its length.
part proofs/phrases

import ./word_list { boundary }

// There's a word at `position`, and the same one is `distance` further on.
pub spec fn repeats(words: [u32], position: Int, distance: Int) -> Bool {
  words.get(position) is some(word) and word != boundary and words.get(position + distance) == word
}

// The phrase is within one sentence, and is used at `at`.
pub spec fn is_use(words: [u32], start: Int, length: Int, at: Int) -> Bool {
  opaque

  claim if result {
    0 < length and 0 <= start <= words.size - length and 0 <= at <= words.size - length
  }

  0 < length
    and 0 <= start <= words.size - length
    and 0 <= at <= words.size - length
    and every position in start..start + length { repeats(words, position, at - start) }
}

pub spec fn count_uses(words: [u32], start: Int, length: Int) -> Int {
  uses_before(words, start, length, words.size)
}

pub spec fn uses_before(words: [u32], start: Int, length: Int, end: Int) -> Int {
  claim result >= 0

  if end <= 0 { return 0 }
  uses_before(words, start, length, end - 1) + Int(is_use(words, start, length, end - 1))
}

// `uses` has all the positions of one phrase, in order.
pub spec fn are_all_uses(words: [u32], uses: [u32], length: Int) -> Bool {
  uses.size > 0
    and is_rising(uses)
    and (every at in uses { is_use(words, uses[0], length, at) })
    and every at in 0..words.size {
      if is_use(words, uses[0], length, at) {
        any listed in uses { listed == at }
      }
    }
}

// With each position, `starts` has every other use of the `length` words there.
pub spec fn has_all_uses(words: [u32], starts: [u32], length: Int) -> Bool {
  every start in starts {
    every at in 0..words.size {
      if is_use(words, start, length, at) {
        any listed in starts { listed == at }
      }
    }
  }
}

pub spec fn is_rising(positions: [u32]) -> Bool {
  every j in 0..positions.size {
    every i in 0..j { positions[i] < positions[j] }
  }
}

// The `length` words at `at` are inside a use of the phrase at `long`.
pub spec fn is_inside(words: [u32], at: Int, length: Int, long: Int, long_length: Int) -> Bool {
  any outer in 0..words.size {
    is_use(words, long, long_length, outer) and outer <= at and at + length <= outer + long_length
  }
}

// The phrase at `long` is longer than the one at `start`, recurs, and holds every use of it.
pub spec fn hides(
  words: [u32],
  long: Int,
  long_length: Int,
  start: Int,
  length: Int,
  min_count: Int,
) -> Bool {
  opaque

  long_length > length
    and count_uses(words, long, long_length) >= min_count
    and every at in 0..words.size {
      if is_use(words, start, length, at) { is_inside(words, at, length, long, long_length) }
    }
}

pub spec fn is_only_inside_longer(words: [u32], start: Int, length: Int, min_count: Int) -> Bool {
  opaque

  any long in 0..words.size {
    any long_length in 0..words.size + 1 {
      hides(words, long, long_length, start, length, min_count)
    }
  }
}

// Every use has the same word at this offset, which is -1 for the word before it.
pub spec fn always_has_word(words: [u32], start: Int, length: Int, offset: Int) -> Bool {
  every at in 0..words.size {
    if is_use(words, start, length, at) { repeats(words, start + offset, at - start) }
  }
}

// The phrase belongs on the list.
pub spec fn is_listed(
  words: [u32],
  start: Int,
  length: Int,
  min_count: Int,
  min_words: Int,
) -> Bool {
  length >= min_words
    and count_uses(words, start, length) >= min_count
    and not is_only_inside_longer(words, start, length, min_count)
}

// The next two say that those terms mean what SPEC.md does.

// No phrase crosses a sentence boundary, at any use that's counted.
pub proof fn uses_stay_in_sentence(words: [u32], start: Int, length: Int, at: Int) {
  require is_use(words, start, length, at)
  claim words[at..at + length] == words[start..start + length]
  claim not words[at..at + length].has(boundary)
}

// A phrase that meets the thresholds is left off the list when, and only when, one longer phrase
// that's on the list holds every use of it. So nothing is hidden by a phrase that she can't see.
pub proof fn hidden_by_listed(
  words: [u32],
  start: Int,
  length: Int,
  min_count: Int,
  min_words: Int,
) {
  require length >= min_words, count_uses(words, start, length) >= min_count > 0
  claim (not is_listed(words, start, length, min_count, min_words))
    == is_inside_listed(words, start, length, min_count, min_words)

  prove every long in 0..words.size {
    every size in 0..words.size + 1 {
      if hides(words, long, size, start, length, min_count) {
        is_inside_listed(words, start, length, min_count, min_words)
      }
    }
  } by {
    longest_hider_is_listed(words, long, size, start, length, min_count, min_words)
  }
}

pub spec fn is_inside_listed(
  words: [u32],
  start: Int,
  length: Int,
  min_count: Int,
  min_words: Int,
) -> Bool {
  any long in 0..words.size {
    any size in 0..words.size + 1 {
      is_listed(words, long, size, min_count, min_words)
        and hides(words, long, size, start, length, min_count)
    }
  }
}
