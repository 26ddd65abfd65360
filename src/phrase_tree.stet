// Holds some phrases, so that one walk from a word finds all those that begin there.
part proofs/phrase_tree

import ./pairs { Pair, PairTable }

// Pair n of the table makes phrase n + 1, and phrase 0 has no words.
pub type PhraseTree {
  pub readonly table: PairTable = PairTable.new(),
  // For each pair, the index of the listed phrase that it completes.
  pub readonly listed: List<u32?> = [],
  // The words of those listed phrases.
  pub readonly phrases: ProofOnly<List<List<u32>>> = proof_only([]),
}
  claim @listed.size == @table.pairs.size and is_tree(@table.pairs, @listed, @phrases)

pub fn PhraseTree.new() -> PhraseTree {
  claim result.phrases.is_empty()

  PhraseTree {}
}

pub fn PhraseTree.add(edit self, words: [u32], index: u32) {
  proved require index == @phrases.size
  claim @phrases == old @phrases + [words]

  var phrase = u32(0)
  for done, word in words {
    invariant (old @table.pairs).is_prefix_of(@table.pairs)
      and number_of(@table.pairs, words[..done]) == phrase

    spec before = @table.pairs
    phrase = @table.intern(Pair { phrase, word }) + 1
    proof numbers_stay(before, @table.pairs, words[..done])
  }

  @listed.grow_to(@table.pairs.size, none)
  if @listed[phrase - 1] is not none { panic("no phrase is listed twice") }
  @listed[phrase - 1] = index
  @phrases = proof_only(@phrases + [words])
}
