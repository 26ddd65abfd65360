// Terms and lemmas for the claims about a tree of phrases.
part of phrase_tree

// The number of the phrase that has these words, or -1 if the tree hasn't got it.
pub spec fn number_of(pairs: [Pair], words: [u32]) -> Int {
  claim -1 <= result <= pairs.size and (result == 0) == (words.size == 0)

  last = words.last() else return 0
  shorter = number_of(pairs, words[..words.size - 1])
  number_after(pairs, shorter, last)
}

pub spec fn number_after(pairs: [Pair], phrase: Int, word: u32) -> Int {
  opaque

  claim result == -1
    or (0 < result <= pairs.size
      and pairs[result - 1].phrase == phrase
      and pairs[result - 1].word == word)
  claim every i, pair in pairs {
    if pair.phrase == phrase and pair.word == word { 0 < result <= i + 1 }
  }

  if pairs.find_where(pair => pair.phrase == phrase and pair.word == word) is some(i) {
    i + 1
  } else {
    -1
  }
}

// Each phrase's last pair has its index, and no other pair has one.
spec fn is_tree(pairs: [Pair], listed: [u32?], phrases: [[u32]]) -> Bool {
  (every index, phrase in phrases {
    0 < number_of(pairs, phrase) <= listed.size
      and listed[number_of(pairs, phrase) - 1] is some(named)
      and named == index
  })
    and every pair, entry in listed {
      if entry is some(index) {
        index < phrases.size and number_of(pairs, phrases[index]) == pair + 1
      }
    }
}

proof fn numbers_stay(pairs: [Pair], more: [Pair], words: [u32]) {
  require pairs.is_prefix_of(more), number_of(pairs, words) >= 0
  claim number_of(more, words) == number_of(pairs, words)

  if words.size > 0 { numbers_stay(pairs, more, words[..words.size - 1]) }
}

pub proof fn numbers_differ(pairs: [Pair], one: [u32], other: [u32]) {
  require number_of(pairs, one) == number_of(pairs, other) >= 0
  claim one == other

  if one.size > 0 {
    numbers_differ(pairs, one[..one.size - 1], other[..other.size - 1])
  }
}

pub proof fn beginning_has_number(pairs: [Pair], words: [u32], size: Int) {
  require 0 <= size <= words.size, number_of(pairs, words) >= 0
  claim number_of(pairs, words[..size]) >= 0

  if size < words.size { beginning_has_number(pairs, words[..words.size - 1], size) }
}
