// Leaves out each use of the writer's standing words, by putting boundaries in its place.
//
// That's done once all the issues are read, so the words keep their positions and their issues.
import parallel
import ./phrase_tree { PhraseTree }
import ./word_list { Run, WordList, boundary, is_in_a_run }

// A core looks for the uses that begin among this many words at a time.
const chunk_size = 1 << 16

pub fn leave_out(edit words: WordList, standing: PhraseTree) {
  claim is_left_out(old words.numbers, words.numbers, standing)

  if standing.is_empty() { return }
  by_chunk = parallel.filled_by(words.size().ceil_div(chunk_size), chunk => {
    find_uses(words, standing, chunk * chunk_size, min((chunk + 1) * chunk_size, words.size()))
  })

  words.erase(by_chunk.flatten())
}

// Each word that's in a use has become a boundary, and each other word is as it was.
pub spec fn is_left_out(before: [u32], after: [u32], standing: PhraseTree) -> Bool {
  after.size == before.size and every position, number in before {
    after[position]
      == if standing.holds(before, position, position + 1) { boundary } else { number }
  }
}

// Returns the words of the uses that begin from `first` up to `end`. Uses that touch share a run.
fn find_uses(words: WordList, standing: PhraseTree, first: Size, end: Size) -> List<Run> {
  var runs = List<Run>()
  for start in first..end {
    use_end = standing.end_of_longest(words, start, words.size()) else continue
    if edit runs.last() is some(last) and start <= last.end {
      last.end = max(last.end, u32(use_end))
    } else {
      runs.push(Run { start: u32(start), end: u32(use_end) })
    }
  }

  runs
}
