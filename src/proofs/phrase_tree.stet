// Terms and lemmas for the claims about a tree of phrases.
part of phrase_tree

// The number of the phrase that has these words, or -1 if the tree hasn't got it.
pub spec fn number_of(pairs: [Pair], words: [u32]) -> Int {
  claim -1 <= result <= pairs.size and (result == 0) == (words.size == 0)

  last = words.last() else return 0
  shorter = number_of(pairs, words[..words.size - 1])
  number_after(pairs, shorter, last)
}

pub spec fn number_after(pairs: [Pair], phrase: Int, word: u32) -> Int {
  opaque

  claim result == -1
    or (0 < result <= pairs.size
      and pairs[result - 1].phrase == phrase
      and pairs[result - 1].word == word)
  claim every i, pair in pairs {
    if pair.phrase == phrase and pair.word == word { 0 < result <= i + 1 }
  }

  if pairs.find_where(pair => pair.phrase == phrase and pair.word == word) is some(i) {
    i + 1
  } else {
    -1
  }
}

// Each phrase's last pair has its index, and no other pair has one.
spec fn is_tree(pairs: [Pair], listed: [u32?], phrases: [[u32]]) -> Bool {
  (every index, phrase in phrases {
    0 < number_of(pairs, phrase) <= listed.size
      and listed[number_of(pairs, phrase) - 1] is some(named)
      and named == index
  })
    and every pair, entry in listed {
      if entry is some(index) {
        index < phrases.size and number_of(pairs, phrases[index]) == pair + 1
      }
    }
}

proof fn numbers_stay(pairs: [Pair], more: [Pair], words: [u32]) {
  require pairs.is_prefix_of(more), number_of(pairs, words) >= 0
  claim number_of(more, words) == number_of(pairs, words)

  if words.size > 0 { numbers_stay(pairs, more, words[..words.size - 1]) }
}

pub proof fn numbers_differ(pairs: [Pair], one: [u32], other: [u32]) {
  require number_of(pairs, one) == number_of(pairs, other) >= 0
  claim one == other

  if one.size > 0 {
    numbers_differ(pairs, one[..one.size - 1], other[..other.size - 1])
  }
}

pub proof fn beginning_has_number(pairs: [Pair], words: [u32], size: Int) {
  require 0 <= size <= words.size, number_of(pairs, words) >= 0
  claim number_of(pairs, words[..size]) >= 0

  if size < words.size { beginning_has_number(pairs, words[..words.size - 1], size) }
}

// A phrase that goes on to word `next` has a pair for it, and is that pair's phrase if it ends
// there.
proof fn one_more_word(tree: PhraseTree, words: [u32], start: Int, next: Int) {
  require 0 <= start <= next < words.size

  spec pairs = tree.table.pairs
  spec longer = words[start..next + 1]
  spec number = number_of(pairs, longer)
  claim number == number_after(pairs, number_of(pairs, words[start..next]), words[next])
  claim every end in next + 1..words.size + 1 {
    if tree.has(words, start, end) { number > 0 }
  } by {
    beginning_has_number(pairs, words[start..end], next + 1 - start)
  }

  claim if number > 0 {
    tree.has(words, start, next + 1) == (tree.listed[number - 1] is not none)
  } by {
    if tree.listed[number - 1] is some(index) { numbers_differ(pairs, tree.phrases[index], longer) }
  }
}

// No use that begins by `position` ends after `reach`, and one ends there unless that's 0.
spec fn PhraseTree.is_reach(self, words: [u32], position: Int, reach: Int) -> Bool {
  (reach == 0 or any first in 0..position + 1 { @has(words, first, reach) })
    and every first in 0..position + 1 {
      every end in reach + 1..words.size + 1 { not @has(words, first, end) }
    }
}
