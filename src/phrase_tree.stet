// Holds some phrases, so that one walk from a word finds all those that begin there.
part proofs/phrase_tree

import ./pairs { Pair, PairTable }
import ./word_list { WordList }

// Pair n of the table makes phrase n + 1, and phrase 0 has no words.
pub type PhraseTree {
  pub readonly table: PairTable = PairTable.new(),
  // For each pair, the index of the listed phrase that it completes.
  pub readonly listed: List<u32?> = [],
  // The words of those listed phrases.
  pub readonly phrases: ProofOnly<List<List<u32>>> = proof_only([]),
}
  claim @listed.size == @table.pairs.size and is_tree(@table.pairs, @listed, @phrases)

pub fn PhraseTree.new() -> PhraseTree {
  claim result.phrases.is_empty()

  PhraseTree {}
}

// The phrases have to be different.
pub fn PhraseTree.of(phrases: [List<u32>]) -> PhraseTree {
  claim result.phrases == phrases

  var tree = PhraseTree.new()
  for index, phrase in phrases { tree.add(phrase, u32(index)) }

  tree
}

pub fn PhraseTree.is_empty(self) -> Bool {
  claim if result { @phrases.is_empty() }

  @listed.is_empty()
}

pub fn PhraseTree.add(edit self, words: [u32], index: u32) {
  proved require index == @phrases.size
  claim @phrases == old @phrases + [words]

  var phrase = u32(0)
  for done, word in words {
    invariant (old @table.pairs).is_prefix_of(@table.pairs)
      and number_of(@table.pairs, words[..done]) == phrase

    spec before = @table.pairs
    phrase = @table.intern(Pair { phrase, word }) + 1
    proof numbers_stay(before, @table.pairs, words[..done])
  }

  @listed.grow_to(@table.pairs.size, none)
  if @listed[phrase - 1] is not none { panic("no phrase is listed twice") }
  @listed[phrase - 1] = index
  @phrases = proof_only(@phrases + [words])
}

// The words from `start` up to `end` are one of the phrases.
pub spec fn PhraseTree.has(self, words: [u32], start: Int, end: Int) -> Bool {
  0 <= start < end <= words.size and @phrases.has(words[start..end])
}

// Returns the end of the longest phrase that begins at `start` and ends by `limit`.
pub inline fn PhraseTree.end_of_longest(self, words: WordList, start: Size, limit: Size) -> Int? {
  require limit <= words.size()
  claim if result is some(end) { end <= limit and @has(words.numbers, start, end) }
  claim every end in (result else start) + 1..limit + 1 { not @has(words.numbers, start, end) }

  var phrase = u32(0), longest: Int? = none
  for next in start..limit {
    invariant if next > start {
      number_of(@table.pairs, words.numbers[start..next]) == phrase
    } else {
      phrase == 0
    }

    proof one_more_word(self, words.numbers, start, next)
    pair = @table.find(Pair { phrase, word: words.at(next) }) else break
    if @listed[pair] is not none { longest = next + 1 }
    phrase = pair + 1
  }

  longest
}

// The words from `start` up to `end` lie wholly inside one use of a phrase.
pub spec fn PhraseTree.holds(self, words: [u32], start: Int, end: Int) -> Bool {
  any first in 0..start + 1 {
    any last in end..words.size + 1 { @has(words, first, last) }
  }
}

// For each position, returns the furthest end of a use that begins there or earlier.
pub fn PhraseTree.reaches(self, words: WordList) -> List<Int> {
  claim result.size == words.numbers.size
  claim every start, reach in result {
    every end in start + 1..words.numbers.size + 1 {
      (end <= reach) == @holds(words.numbers, start, end)
    }
  }

  var reaches = List<Int>(), reach = 0
  for start in 0..words.size() {
    invariant @is_reach(words.numbers, start - 1, reach)

    reach = max(reach, @end_of_longest(words, start, words.size()) else 0)
    reaches.push(reach)
  }

  reaches
}
