// Lemmas for the claim that a phrase's issues are counted exactly.
part of spread

proof fn count_only_rises(
  words: [u32],
  start: Int,
  length: Int,
  ends: [Size],
  fewer: Int,
  more: Int,
) {
  require fewer <= more
  claim issues_using(words, start, length, ends, fewer)
    <= issues_using(words, start, length, ends, more)
  decreases more - fewer

  if fewer < more {
    count_only_rises(words, start, length, ends, fewer, more - 1)
  }
}

proof fn unused_issues_add_nothing(
  words: [u32],
  start: Int,
  length: Int,
  ends: [Size],
  fewer: Int,
  more: Int,
) {
  require ends.is_sorted(), 0 <= fewer <= more <= ends.size
  require every at in end_of(ends, fewer)..end_of(ends, more) {
    not is_use(words, start, length, at)
  }

  claim issues_using(words, start, length, ends, fewer)
    == issues_using(words, start, length, ends, more)
  decreases more - fewer

  if fewer < more {
    unused_issues_add_nothing(words, start, length, ends, fewer, more - 1)
  }
}

proof fn same_issues(words: [u32], start: Int, length: Int, other: Int, ends: [Size], count: Int) {
  require is_use(words, start, length, other)
  claim issues_using(words, start, length, ends, count)
    == issues_using(words, other, length, ends, count)

  same_uses(words, start, length, other)
  if count > 0 { same_issues(words, start, length, other, ends, count - 1) }
}

// Any use of a phrase can name it.
pub proof fn same_spread(spread: Spread, words: [u32], start: Int, length: Int, other: Int) {
  require is_use(words, start, length, other)
  claim spread.admits(words, start, length) == spread.admits(words, other, length)

  same_issues(words, start, length, other, spread.issue_ends, spread.issue_ends.size)
}
