// Finds the recurring phrases in a list of numbered words, by growing them one word at a time.
//
// The sieve hands over a bin of positions at a time. A round counts the pairs of a surviving phrase
// and its next word, drops the rare ones, and groups the other uses by pair. Those groups are the
// next round's phrases, so a round needs no more room than the one before.
part proofs/grouping

import ./hiding
import ./pair_counts { PairCounts, are_counted, pair_of, word_of }
import ./phrases { index_of, is_rising }
import ./sieve { Plan }
import ./word_list { WordList, boundary }

// A phrase has to be used twice to recur.
pub type MinCount = Int where it >= 2, "must be at least 2"
pub type MinWords = Int where it >= 1, "must be at least 1"
pub data Thresholds { min_count: MinCount, min_words: MinWords }

// Every phrase that's reported has at least this many words.
pub fn Thresholds.stem_size(self) -> sieve.StemSize { min(@min_words, sieve.max_stem_size) }

// `first` and `last` are the positions of the earliest and latest uses.
pub data Phrase { length: u32, count: u32, first: u32, last: u32 }

// Returns the phrases that meet the thresholds and aren't hidden, in no particular order.
pub fn find_phrases(words: WordList, thresholds: Thresholds) -> List<Phrase> {
  plan = Plan.for_words(words.size(), thresholds.stem_size())
  sieve
    .map_bins(words, plan, bins => {
      var growth = Growth { thresholds }
      bins.each(thresholds.min_count, starts => growth.grow(words, starts, plan.stem_size))
      take growth.found
    })
    .flatten()
}

// The uses of one phrase, as a range of a list of them.
data Group { start: u32, end: u32 }

// The lists of numbers are as long as the largest bin so far, and a round uses the start of each.
type Growth {
  thresholds: Thresholds,
  found: List<Phrase> = [],
  uses: List<u32> = [],   // The positions of the round's phrases. Each phrase's are in order.
  pairs: List<u64> = [],  // The pair that each of those uses makes.
  counts: PairCounts = PairCounts.new(),
  common: List<u32> = [],  // The indexes of the pairs that aren't rare.
  regrouped: List<u32> = [],
  groups: List<Group> = [],
  matches: hiding.Matches = hiding.Matches.new(),
}

fn Growth.grow(edit self, words: WordList, starts: [u32], stem_size: Int) {
  @uses.grow_to(starts.size, 0)
  @pairs.grow_to(starts.size, 0)
  @common.grow_to(starts.size, 0)
  @regrouped.grow_to(starts.size, 0)

  @seed(words, starts, stem_size)
  var size = starts.size, length = stem_size
  while size > 0 {
    _ = @regroup(size)
    size = @pair_with_next_words(words, length)
    @counts.count(@pairs[..size])
    if length >= @thresholds.min_words { @report(words, length) }
    length += 1
  }
}

// Counts the pairs that make the stems. The sieve has done the dropping for the rounds before that.
fn Growth.seed(edit self, words: WordList, starts: [u32], stem_size: Int) {
  @uses[..starts.size].copy_from(starts)
  edit pairs = @pairs[..starts.size]

  // A phrase of one word has that word's number.
  second = min(1, stem_size - 1)
  for index, start in starts {
    pairs[index] = pair_of(words.at(start), words.at(start + second))
  }

  @counts.count(pairs)
  for length in 2..stem_size {
    numbers = @counts.numbers[..starts.size]
    for index, start in starts {
      pairs[index] = pair_of(numbers[index], words.at(start + length))
    }

    @counts.count(pairs)
  }
}

// Drops the uses whose pairs are rare or end a sentence, and groups the rest in `regrouped`. For
// the proof, it returns each group's pair.
fn Growth.regroup(edit self, size: Int) -> ProofOnly<List<u64>> {
  proved require 0 <= size <= @pairs.size, size <= @uses.size
  proved require are_counted(@pairs[..size], @counts.numbers, @counts.tallies)
  claim are_common_pairs(result, @pairs[..size], @thresholds.min_count)
  claim holds_lists(@regrouped, @groups, lists_for(result, @uses[..size], @pairs[..size]))

  (uses, pairs, numbers) = (@uses[..size], @pairs[..size], @counts.numbers[..size])
  edit tallies = @counts.tallies[..size]
  edit regrouped = @regrouped[..size]
  common_count = list_common(pairs, numbers, tallies, @thresholds.min_count, edit @common[..size])
  common = @common[..common_count]

  // `regrouped` briefly holds the numbers of the common pairs.
  group_count = list_firsts(common, numbers, edit regrouped)
  spec firsts = regrouped[..group_count]
  spec keys = firsts.map(number => pairs.get(number) else 0)
  proof firsts_have_common_pairs(
    firsts, keys, common, pairs, numbers, tallies, @thresholds.min_count,
  )
  spec lists = lists_for(keys, uses, pairs)
  prove every k in 0..group_count { lists[k].size == tallies[firsts[k]] } by {
    size_of_uses(uses, pairs, keys[k], size)
  }

  lay_out_groups(regrouped[..group_count], edit tallies, edit @groups)
  prove every k in 0..group_count {
    uses_of(uses, pairs, keys[k], index_or_end(common, 0, size)).size == 0
  } by {
    passes_over(uses, pairs, keys[k], 0, index_or_end(common, 0, size))
  }

  for at, index in common {
    spec done = index_or_end(common, at, size)

    invariant every k in 0..group_count {
      is_filled(
        regrouped,
        @groups[k].start,
        tallies[firsts[k]],
        uses_of(uses, pairs, keys[k], done),
      )
    }

    spec next = index_or_end(common, at + 1, size)
    prove every k in 0..group_count {
      uses_of(uses, pairs, keys[k], next)
        == uses_of(uses, pairs, keys[k], index)
          + if firsts[k] == numbers[index] { [uses[index]] } else { [] }
    } by {
      passes_over(uses, pairs, keys[k], index + 1, next)
    }

    prove every k in 0..group_count {
      uses_of(uses, pairs, keys[k], next).size <= lists[k].size
    } by {
      only_grows(uses, pairs, keys[k], next, size)
    }

    spec group = index_of(firsts, numbers[index])
    prove 0 <= group < group_count and firsts[group] == numbers[index]
    prove @groups[group].start <= tallies[numbers[index]] < @groups[group].end
    prove every k in 0..group_count { tallies[firsts[k]] <= @groups[k].end }

    edit place = tallies[numbers[index]]
    regrouped[place] = uses[index]
    place += 1
  }

  proof_only(keys)
}

// Lists the indexes of the pairs that aren't rare and don't end a sentence, and returns how many.
inline fn list_common(
  pairs: [u64],
  numbers: [u32],
  tallies: [u32],
  min_count: Int,
  edit common: [u32],
) -> Int {
  proved require are_counted(pairs, numbers, tallies), numbers.size == pairs.size
  claim 0 <= result <= common.size and lists_common(common[..result], pairs, min_count, pairs.size)

  var count = 0
  for index, number in numbers {
    invariant 0 <= count <= common.size and lists_common(common[..count], pairs, min_count, index)

    common[count] = u32(index)
    count += Int(tallies[number] >= min_count) & Int(word_of(pairs[index]) != boundary)
  }

  count
}

// Lists those of the indexes that are the first of their pairs, and returns how many.
inline fn list_firsts(indexes: [u32], numbers: [u32], edit firsts: [u32]) -> Int {
  proved require is_rising(indexes)
  claim 0 <= result <= firsts.size and lists_firsts(firsts[..result], indexes, numbers)

  var count = 0
  for at, index in indexes {
    invariant 0 <= count <= firsts.size and lists_firsts(firsts[..count], indexes[..at], numbers)

    firsts[count] = index
    count += Int(numbers[index] == index)
  }

  count
}

// Makes a group for each number. Its tally becomes the place for that pair's next use.
inline fn lay_out_groups(numbers: [u32], edit tallies: [u32], edit groups: List<Group>) {
  proved require is_rising(numbers), every number in numbers { number < tallies.size }
  claim groups.size == numbers.size and are_laid_out(groups, numbers, old tallies, tallies)

  groups.clear()
  var end = u32(0)
  for at, number in numbers {
    invariant groups.size == at and are_laid_out(groups, numbers, old tallies, tallies)
    invariant every group in groups { group.end <= end }
    invariant every later in at..numbers.size {
      tallies[numbers[later]] == (old tallies)[numbers[later]]
    }

    start = end
    end += replace(edit tallies[number], start)
    groups.push(Group { start, end })
  }
}

// Moves the groups back to `uses`, with their pairs, and returns how many uses there are.
//
// If a phrase always follows the same word, so does all that grows from it. Dropping those means
// that a repeated passage grows once, from its first word, and not once from each of its words.
fn Growth.pair_with_next_words(edit self, words: WordList, length: Int) -> Int {
  edit uses = @uses[..]
  edit pairs = @pairs[..uses.size]
  var size = 0, kept = 0
  for index in 0..@groups.size {
    starts = @regrouped[@groups[index].start..@groups[index].end]
    if always_follows_one_word(words, starts) { continue }
    @groups[kept] = Group { start: u32(size), end: u32(size + starts.size) }
    for start in starts {
      uses[size] = start
      pairs[size] = pair_of(u32(kept), words.at(start + length))
      size += 1
    }

    kept += 1
  }

  @groups.truncate(kept)
  size
}

// A phrase that always has the same word after it is only ever inside a longer one.
fn Growth.report(edit self, words: WordList, length: Int) {
  for group in @groups {
    uses = @uses[group.start..group.end]
    if @counts.tallies[group.start] == uses.size and word_of(@pairs[group.start]) != boundary {
      continue
    }

    if hiding.is_hidden(words, uses, length, @thresholds.min_count, edit @matches) { continue }
    @found.push(Phrase {
      length: u32(length),
      count: u32(uses.size),
      first: uses[0],
      last: uses[uses.size - 1],
    })
  }
}

inline fn always_follows_one_word(words: WordList, starts: [u32]) -> Bool {
  before = words.at(starts[0] - 1)
  starts[1..].all(start => words.at(start - 1) == before) and before != boundary
}
