// Leaves out each use of the writer's standing words, by putting boundaries in its place.
//
// That's done once all the issues are read, so the words keep their positions and their issues.
part proofs/standing

import parallel
import ./hashing { hash_stem }
import ./phrase_tree { PhraseTree }
import ./word_list { Run, WordList, boundary, code_of, is_in_a_run }

// A core looks for the uses that begin among this many words at a time.
const chunk_size = 1 << 16

const slot_bits = 19

// A phrase's stem is its first three words, with boundaries for any that it lacks. `stems` has the
// slot of each one set, which spares nearly every position a walk in the tree.
pub type Standing { pub readonly tree: PhraseTree, stems: List<Bool> }
  claim every phrase in @tree.phrases {
    @stems.get(slot_of_stem(phrase.get(0), phrase.get(1), phrase.get(2))) == true
  }

// The phrases have to be different.
pub fn Standing.of(phrases: [List<u32>]) -> Standing {
  claim result.tree.phrases == phrases

  var stems = List.filled(if phrases.is_empty() { 0 } else { 1 << slot_bits }, false)
  for phrase in phrases {
    stems[slot_of_stem(phrase.get(0), phrase.get(1), phrase.get(2))] = true
  }

  Standing { tree: PhraseTree.of(phrases), stems }
}

pub fn Standing.leave_out(self, edit words: WordList) {
  claim is_left_out(old words.numbers, words.numbers, @tree)

  if @tree.is_empty() { return }
  by_chunk = parallel.filled_by(words.size().ceil_div(chunk_size), chunk => {
    @find_uses(words, chunk * chunk_size, min((chunk + 1) * chunk_size, words.size()))
  })

  proof chunks_join(self, by_chunk, words.numbers)
  words.erase(by_chunk.flatten())
}

// Each word that's in a use has become a boundary, and each other word is as it was.
pub spec fn is_left_out(before: [u32], after: [u32], standing: PhraseTree) -> Bool {
  after.size == before.size and every position, number in before {
    after[position]
      == if standing.holds(before, position, position + 1) { boundary } else { number }
  }
}

// The runs have every word of the uses that begin from `first` up to `end`, and only words of uses.
spec fn Standing.are_uses(self, runs: [Run], words: [u32], first: Int, end: Int) -> Bool {
  (every run in runs {
    every position in run.start..run.end { @tree.holds(words, position, position + 1) }
  })
    and every start in first..end {
      every use_end in start..words.size + 1 {
        if @tree.has(words, start, use_end) {
          any run in runs { run.start <= start and use_end <= run.end }
        }
      }
    }
}

// Returns the words of the uses that begin from `first` up to `end`. Uses that touch share a run.
fn Standing.find_uses(self, words: WordList, first: Size, end: Size) -> List<Run> {
  claim @are_uses(result, words.numbers, first, end)

  var runs = List<Run>()
  for start in first..end {
    invariant @are_uses(runs, words.numbers, first, start)
    invariant every run in runs { run.start <= start }

    if not @may_begin_at(words, start) { continue }
    use_end = @tree.end_of_longest(words, start, words.size()) else continue
    if edit runs.last() is some(last) and start <= last.end {
      last.end = max(last.end, u32(use_end))
    } else {
      runs.push(Run { start: u32(start), end: u32(use_end) })
    }
  }

  runs
}

inline fn Standing.may_begin_at(self, words: WordList, start: Size) -> Bool {
  claim result
    or every end in start..words.numbers.size + 1 { not @tree.has(words.numbers, start, end) }

  [first, second, third, ..] = words.codes[start..] else return true
  @stems[slot_of(first, 0, 0)]
    | @stems[slot_of(first, second, 0)]
    | @stems[slot_of(first, second, third)]
}

fn slot_of_stem(first: u32?, second: u32?, third: u32?) -> Int {
  slot_of(code_of(first else boundary), code_of(second else boundary), code_of(third else boundary))
}

inline fn slot_of(first: u16, second: u16, third: u16) -> Int {
  Int(hash_stem(first, second, third) >> (64 - slot_bits))
}
