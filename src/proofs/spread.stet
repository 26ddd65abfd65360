// Lemmas for the claim that a phrase's issues are counted exactly.
part of spread

proof fn unused_issues_add_nothing(
  words: [u32],
  start: Int,
  length: Int,
  ends: [Size],
  fewer: Int,
  more: Int,
) {
  require ends.is_sorted(), 0 <= fewer <= more <= ends.size
  require every at in end_of(ends, fewer)..end_of(ends, more) {
    not is_use(words, start, length, at)
  }

  claim issues_using(words, start, length, ends, fewer)
    == issues_using(words, start, length, ends, more)
  decreases more - fewer

  if fewer < more {
    unused_issues_add_nothing(words, start, length, ends, fewer, more - 1)
  }
}

// Any use of a phrase can name it.
pub proof fn same_spread(spread: Spread, words: [u32], start: Int, length: Int, other: Int) {
  require is_use(words, start, length, other)
  claim spread.admits(words, start, length) == spread.admits(words, other, length)
}
