// Finds the recurring phrases in a list of numbered words, by growing them one word at a time.
//
// `starts` has the position of every word, arranged so that the uses of each phrase are side by
// side. A round counts the pairs of a surviving phrase and its next word, and then regroups that
// phrase's stretch of `starts` by pair. The longer phrases divide the stretch among them, so every
// phrase ever found keeps all of its uses, and a round needs no more room than the one before.
import ./hiding
import ./pairs { Pair, PairTable }
import ./word_list { WordList, boundary }

// A phrase's pairs aren't needed once it's been extended. Clearing them out whenever there are this
// many keeps the table in the processor's cache.
const max_finished_pairs = 256

// A phrase has to be used twice to recur.
pub type MinCount = Int where it >= 2, "must be at least 2"
pub type MinWords = Int where it >= 1, "must be at least 1"
pub data Thresholds { min_count: MinCount, min_words: MinWords }

// `first` and `last` are the positions of the earliest and latest uses. All `count` of them are in
// `starts`, from index `offset` on, in no particular order.
pub data Phrase { length: u32, count: u32, first: u32, last: u32, offset: u32 }

// Returns the phrases that meet the thresholds and aren't hidden, in no particular order.
pub fn find_phrases(words: WordList, thresholds: Thresholds) -> List<Phrase> {
  var growth = Growth { min_count: thresholds.min_count }, matches = hiding.Matches.new()
  var phrases = List<Phrase>(), survivors = List<Phrase>()
  growth.seed(words)
  while not growth.next_round.is_empty() {
    swap(edit survivors, edit growth.next_round)
    growth.next_round.clear()
    growth.clear_table()
    for number, phrase in survivors {
      is_hidden = phrase.length < thresholds.min_words
        or hiding.is_hidden(
          words,
          growth.starts[phrase.offset..phrase.offset + phrase.count],
          phrase.length,
          thresholds.min_count,
          edit matches,
        )
      always_continues = growth.extend(words, u32(number), phrase)
      if not always_continues and not is_hidden { phrases.push(phrase) }
    }
  }

  phrases
}

// A use of the phrase that's being extended, and the number of the pair that it makes.
data Use { start: u32, next_word: u32, pair: u32 }

type Growth {
  min_count: MinCount,
  starts: List<u32> = [],
  next_round: List<Phrase> = [],
  table: PairTable = PairTable.new(),
  tallies: List<u32> = [],  // One for each pair in the table.
  scratch: List<Use> = [],
}

// Groups the positions by their word, which makes the phrases of one word.
fn Growth.seed(edit self, words: WordList) {
  var tallies = List<u32>()
  for position in 0..words.size() {
    tallies.grow_to(Int(words.at(position)) + 1, 0)
    tallies[words.at(position)] += 1
  }

  counts_to_offsets(edit tallies, 0)

  @starts = List.filled(words.size(), u32(0))
  for position in 0..words.size() {
    word = words.at(position)
    @starts[tallies[word]] = u32(position)
    tallies[word] += 1
  }

  for word in 1..tallies.size {
    @keep_if_promising(words, 1, tallies[word - 1], tallies[word])
  }
}

// Passes the phrase's extensions on to the next round. Returns true if one of them has every use.
fn Growth.extend(edit self, words: WordList, number: u32, phrase: Phrase) -> Bool {
  if @tallies.size > max_finished_pairs { @clear_table() }
  first_pair = @tallies.size
  @count_pairs(words, number, phrase)

  // This keeps the uses of each pair in the order that they had, so they stay in order of position.
  counts_to_offsets(edit @tallies[first_pair..], phrase.offset)
  for use in @scratch {
    @starts[@tallies[use.pair]] = use.start
    @tallies[use.pair] += 1
  }

  var offset = phrase.offset, always_continues = false
  for pair in first_pair..@tallies.size {
    end = @tallies[pair]
    if @table.pairs[pair].word != boundary {
      always_continues = end - offset == phrase.count
      @keep_if_promising(words, phrase.length + 1, offset, end)
    }

    offset = end
  }

  always_continues
}

fn Growth.count_pairs(edit self, words: WordList, number: u32, phrase: Phrase) {
  // These reads mostly miss the cache. In a loop of their own, they can all wait at once.
  @scratch.clear()
  for start in @starts[phrase.offset..phrase.offset + phrase.count] {
    @scratch.push(Use { start, next_word: words.at(start + phrase.length), pair: 0 })
  }

  for edit use in @scratch {
    use.pair = @table.intern(Pair { phrase: number, word: use.next_word })
    if use.pair == @tallies.size { @tallies.push(0) }
    @tallies[use.pair] += 1
  }
}

// A rare phrase can only grow into rare ones. And if a phrase always follows the same word, so does
// all that grows from it. Dropping those means that a repeated passage grows once, from its first
// word, and not once from each of its words.
inline fn Growth.keep_if_promising(edit self, words: WordList, length: u32, offset: u32, end: u32) {
  count = end - offset
  if count < @min_count or always_follows_one_word(words, @starts[offset..end]) { return }
  @next_round.push(Phrase { length, count, first: @starts[offset], last: @starts[end - 1], offset })
}

fn Growth.clear_table(edit self) {
  @table.clear()
  @tallies.clear()
}

fn always_follows_one_word(words: WordList, starts: [u32]) -> Bool {
  before = words.at(starts[0] - 1)
  before != boundary and starts.all(start => words.at(start - 1) == before)
}

// Replaces each group's size with where it begins, if the groups are laid end to end from `base`.
fn counts_to_offsets(edit tallies: [u32], base: u32) {
  var offset = base
  for edit tally in tallies { offset += replace(edit tally, offset) }
}
