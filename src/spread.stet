// Tells a habit from a topic, by how many different issues use a phrase.
part proofs/spread

import ./phrases { are_all_uses, is_use, same_uses }

pub type MinIssues = Int where it >= 1, "must be at least 1"

// How widely a phrase has to be used. `issue_ends` has the position after each issue's words.
pub data Spread { min_issues: MinIssues = 1, issue_ends: [Size] = [] } where issue_ends.is_sorted()

// Any phrase that's used at all is in one issue.
pub spec fn Spread.admits(self, words: [u32], start: Int, length: Int) -> Bool {
  opaque

  @min_issues == 1
    or issues_using(words, start, length, @issue_ends, @issue_ends.size) >= @min_issues
}

// How many of the first `count` issues use the phrase.
spec fn issues_using(words: [u32], start: Int, length: Int, ends: [Size], count: Int) -> Int {
  if count <= 0 { return 0 }
  is_used = any at in end_of(ends, count - 1)..end_of(ends, count) {
    is_use(words, start, length, at)
  }

  issues_using(words, start, length, ends, count - 1) + Int(is_used)
}

// Where the first `count` issues end.
spec fn end_of(ends: [Size], count: Int) -> Int { ends.get(count - 1) else 0 }

// `uses` has all the positions of a phrase, in order.
pub inline fn Spread.is_met_by(
  self,
  uses: [u32],
  words: ProofOnly<List<u32>>,
  length: ProofOnly<Int>,
) -> Bool {
  proved require are_all_uses(words, uses, length)
  claim result == @admits(words, uses[0], length)

  if @min_issues == 1 { return true }
  var issue_count = 0, counted_end = 0
  spec var counted = 0
  for index, at in uses {
    invariant 0 <= counted <= @issue_ends.size and counted_end == end_of(@issue_ends, counted)
    invariant issue_count
      == issues_using(words, uses[0], length, @issue_ends, counted)
      < @min_issues
    invariant every earlier in 0..index { uses[earlier] < counted_end }

    if at < counted_end { continue }
    issue = @issue_ends.partition_point(end => end <= at)
    proof unused_issues_add_nothing(words, uses[0], length, @issue_ends, counted, issue)
    counted_end = @issue_ends.get(issue) else return false
    issue_count += 1
    spec counted = issue + 1
    if issue_count == @min_issues { return true }
  }

  false
}
