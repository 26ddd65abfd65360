// Finds the recurring phrases in a list of numbered words, by growing them one word at a time.
//
// The sieve hands over a bin of positions at a time. A round counts the pairs of a surviving phrase
// and its next word, drops the rare ones, and groups the other uses by pair. Those groups are the
// next round's phrases, so a round needs no more room than the one before.
part proofs/grouping, proofs/growth, proofs/jobs

import parallel
import ./hiding
import ./pair_counts { PackedPair, PairCounts, are_counted, is_first, pair_of, word_of }
import ./phrases {
  always_has_word, are_all_uses, beginning_survives, count_of_list, count_uses,
  fixed_neighbor_hides, has_all_uses, index_of, is_listed, is_rising, is_use, part_is_as_common,
  repeats, same_listing, same_uses, use_chains, use_swaps,
}
import ./sieve { Plan, Sieve, Sifter, home_of, is_bin }
import ./spread { Spread, same_spread }
import ./word_list { WordList, boundary }

// A phrase has to be used twice to recur.
pub type MinCount = Int where it >= 2, "must be at least 2"
pub type MinWords = Int where it >= 1, "must be at least 1"
pub data Thresholds { min_count: MinCount, min_words: MinWords, spread: Spread = Spread {} }

// Every phrase that's reported has at least this many words.
pub fn Thresholds.stem_size(self) -> sieve.StemSize { min(@min_words, sieve.max_stem_size) }

// `first` and `last` are the positions of the earliest and latest uses.
pub data Phrase { length: u32, count: u32, first: u32, last: u32 }

// The phrase belongs on the list.
pub spec fn Thresholds.list(self, words: [u32], start: Int, length: Int) -> Bool {
  is_listed(words, start, length, @min_count, @min_words) and @spread.admits(words, start, length)
}

// The phrase belongs on the list, and its count and its first and last uses are exact.
pub spec fn Phrase.is_right(self, words: [u32], thresholds: Thresholds) -> Bool {
  opaque

  thresholds.list(words, @first, @length)
    and @count == count_uses(words, @first, @length)
    and is_use(words, @first, @length, @last)
    and every at in 0..words.size {
      if is_use(words, @first, @length, at) { @first <= at <= @last }
    }
}

// One of the phrases is the `length` words at `start`.
pub spec fn is_among(found: [Phrase], words: [u32], start: Int, length: Int) -> Bool {
  any phrase in found {
    phrase.length == length and is_use(words, phrase.first, length, start)
  }
}

// No two are the same phrase, since a phrase has only one first use.
pub spec fn are_different(found: [Phrase]) -> Bool {
  every j in 0..found.size {
    every i in 0..j {
      found[i].first != found[j].first or found[i].length != found[j].length
    }
  }
}

// Each phrase is right, none is missed, and none is there twice.
pub spec fn is_the_list(found: [Phrase], words: [u32], thresholds: Thresholds) -> Bool {
  (every phrase in found { phrase.is_right(words, thresholds) })
    and are_different(found)
    and every start in 0..words.size {
      every length in 0..words.size + 1 {
        if thresholds.list(words, start, length) { is_among(found, words, start, length) }
      }
    }
}

// Asking for more issues never adds a row or changes one, and takes off just those in too few.
pub proof fn more_issues_only_take_off(
  words: [u32],
  loose: Thresholds,
  strict: Thresholds,
  all: [Phrase],
  fewer: [Phrase],
) {
  require loose.min_count == strict.min_count, loose.min_words == strict.min_words
  require loose.spread.issue_ends == strict.spread.issue_ends,
    loose.spread.min_issues <= strict.spread.min_issues
  require is_the_list(all, words, loose), is_the_list(fewer, words, strict)
  claim every phrase in fewer { all.has(phrase) } by { is_on_list(words, loose, all, phrase) }

  claim every phrase in all {
    fewer.has(phrase) == strict.spread.admits(words, phrase.first, phrase.length)
  }
}

// Returns the phrases that meet the thresholds and aren't hidden, in no particular order.
pub fn find_phrases(words: WordList, thresholds: Thresholds) -> List<Phrase> {
  claim is_the_list(result, words.numbers, thresholds)

  plan = Plan.for_words(words.size(), thresholds.stem_size())
  by_job = find_by_job(words, plan, thresholds)
  proof jobs_find_all(by_job, words, plan, thresholds)
  by_job.flatten()
}

fn find_by_job(words: WordList, plan: Plan, thresholds: Thresholds) -> List<List<Phrase>> {
  proved require plan.stem_size == thresholds.stem_size()
  claim result.size == plan.pass_count() * plan.job_count()
    and are_by_job(result, words, plan, thresholds)

  var bins = Sieve.new(words, plan), found = List<List<Phrase>>()
  for pass in 0..plan.pass_count() {
    invariant found.size == pass * plan.job_count() and are_by_job(found, words, plan, thresholds)

    bins.fill(u16(pass))
    more = parallel.filled_by(plan.job_count(), job => grow_job(bins, job, thresholds))
    prove every job, of_job in more {
      is_for_job(of_job, words, plan, thresholds, found.size + job)
    }

    found.append(more)
  }

  found
}

fn grow_job(bins: Sieve, job: Size, thresholds: Thresholds) -> List<Phrase> {
  proved require bins.is_filled(),
    bins.plan.stem_size == thresholds.stem_size(),
    job < bins.plan.job_count()
  claim is_for_job(
    result,
    bins.words,
    bins.plan,
    thresholds,
    bins.pass * bins.plan.job_count() + job,
  )

  (words, plan) = (bins.words, bins.plan)
  var growth = Growth { thresholds }, sifter = Sifter.new(bins, job, thresholds.min_count)
  spec (base, first) = (bins.pass * plan.bin_count(), sifter.next_bin)
  while sifter.next_bin < sifter.end_bin {
    // It has just the phrases of the bins so far.
    invariant is_for_bins(
      growth.found,
      words,
      plan,
      thresholds,
      base + first,
      base + sifter.next_bin,
    )

    spec (before, bin) = (growth.found, sifter.next_bin)
    sifter.advance()
    growth.grow(words, sifter.starts(), plan.stem_size)
    proof one_more_bin(
      before,
      growth.found,
      sifter.starts(),
      words,
      plan,
      thresholds,
      base + first,
      bins.pass,
      bin,
    )
  }

  take growth.found
}

// The uses of one phrase, as a range of a list of them.
data Group { start: u32, end: u32 }

// The lists of numbers are as long as the largest bin so far, and a round uses the start of each.
type Growth {
  thresholds: Thresholds,
  found: List<Phrase> = [],
  uses: List<u32> = [],  // The positions of the round's phrases. Each phrase's are in order.
  pairs: List<PackedPair> = [],  // The pair that each of those uses makes.
  counts: PairCounts = PairCounts.new(),
  common: List<u32> = [],  // The indexes of the pairs that aren't rare.
  regrouped: List<u32> = [],
  groups: List<Group> = [],
  matches: hiding.Matches = hiding.Matches.new(),
  lists: ProofOnly<List<List<u32>>> = proof_only([]),  // The uses that each group stands for.
}

// All that it has found or remembered is true of these words.
spec fn Growth.is_right(self, words: [u32]) -> Bool {
  @matches.are_in(words) and every phrase in @found { phrase.is_right(words, @thresholds) }
}

fn Growth.grow(edit self, words: WordList, starts: [u32], stem_size: Int) {
  proved require stem_size == @thresholds.stem_size(), is_bin(words.numbers, starts, stem_size)
  proved require @is_right(words.numbers)
  claim @is_right(words.numbers) and @thresholds == old @thresholds
  claim has_added(old @found, @found, starts, words.numbers.size + 1)
  claim has_shorter(@found, words.numbers, starts, words.numbers.size + 1, @thresholds)

  @uses.grow_to(starts.size, 0)
  @pairs.grow_to(starts.size, 0)
  @common.grow_to(starts.size, 0)
  @regrouped.grow_to(starts.size, 0)

  @seed(words, starts, stem_size)
  var size = starts.size, length = stem_size
  while size > 0 {
    // Each shorter phrase that's listed has been found.
    invariant has_shorter(@found, words.numbers, starts, length, @thresholds)

    // Each other one is still being grown.
    invariant keeps_wanted(words.numbers, starts, @uses[..size], length, @thresholds)

    spec (found, uses) = (@found, @uses[..size])
    size = @round(words, size, length)
    proof round_is_progress(
      words.numbers,
      starts,
      old @found,
      found,
      @found,
      uses,
      @uses[..size],
      length,
      @thresholds,
    )
    length += 1
  }
}

// The first `size` uses have been paired and counted, for the phrases of `length` words.
spec fn Growth.is_ready(self, words: [u32], size: Int, length: Int) -> Bool {
  0 <= size <= min(@uses.size, @pairs.size)
    and is_round(words, @uses[..size], @pairs[..size], length)
    and are_counted(@pairs[..size], @counts.numbers, @counts.tallies)
}

// Reports the phrases of `length` words, and returns how many uses go on to the next round.
inline fn Growth.round(edit self, words: WordList, size: Int, length: Int) -> Int {
  spec text = words.numbers
  proved require length > 0, @is_ready(text, size, length), @is_right(text)
  claim @is_ready(text, result, length + 1) and @is_right(text) and @thresholds == old @thresholds
  claim is_step(text, old @found, @found, (old @uses)[..size], @uses[..result], length, @thresholds)

  spec (uses, pairs) = (@uses[..size], @pairs[..size])
  keys = @regroup(size)
  spec common = lists_for(keys, uses, pairs)
  proof groups_are_phrases(text, uses, pairs, keys, length, @thresholds.min_count)
  @lists = proof_only(common)

  kept = @pair_with_next_words(words, length)
  proof next_round(text, @grown(kept), length, @thresholds.min_count)
  @counts.count(@pairs[..kept])
  if length >= @thresholds.min_words { @report(words, length, proof_only(kept)) }
  proof makes_step(text, old @found, @found, uses, common, @grown(kept), length, @thresholds)
  kept
}

// Counts the pairs that make the stems. The sieve has done the dropping for the rounds before that.
fn Growth.seed(edit self, words: WordList, starts: [u32], stem_size: Int) {
  proved require 1 <= stem_size, is_bin(words.numbers, starts, stem_size)
  claim starts.size <= @uses.size and starts.size <= @pairs.size and @uses[..starts.size] == starts
  claim is_round(words.numbers, starts, @pairs[..starts.size], stem_size)
  claim are_counted(@pairs[..starts.size], @counts.numbers, @counts.tallies)

  @uses[..starts.size].copy_from(starts)
  edit pairs = @pairs[..starts.size]

  // A phrase of one word has that word's number.
  second = min(1, stem_size - 1)
  for index, start in starts {
    pairs[index] = pair_of(words.at(start), words.at(start + second))
  }

  proof first_pairs(words.numbers, starts, pairs, stem_size, second)
  @counts.count(pairs)
  for length in 2..stem_size {
    invariant pairs_stand_for(words.numbers, starts, pairs, min(length, stem_size))
    invariant are_counted(pairs, @counts.numbers, @counts.tallies)

    spec shorter = pairs
    numbers = @counts.numbers[..starts.size]
    for index, start in starts {
      pairs[index] = pair_of(numbers[index], words.at(start + length))
    }

    proof longer_pairs(words.numbers, starts, shorter, numbers, pairs, stem_size, length)
    @counts.count(pairs)
  }
}

// Drops the uses whose pairs are rare or end a sentence, and groups the rest in `regrouped`. For
// the proof, it returns each group's pair.
fn Growth.regroup(edit self, size: Int) -> ProofOnly<List<PackedPair>> {
  proved require 0 <= size <= @pairs.size, size <= @uses.size
  proved require are_counted(@pairs[..size], @counts.numbers, @counts.tallies)
  claim are_common_pairs(result, @pairs[..size], @thresholds.min_count)
  claim holds_lists(@regrouped, @groups, lists_for(result, @uses[..size], @pairs[..size]))

  (uses, pairs, numbers) = (@uses[..size], @pairs[..size], @counts.numbers[..size])
  edit tallies = @counts.tallies[..size]
  edit regrouped = @regrouped[..size]
  common_count = list_common(pairs, numbers, tallies, @thresholds.min_count, edit @common[..size])
  common = @common[..common_count]

  // `regrouped` briefly holds the numbers of the common pairs.
  group_count = list_firsts(common, numbers, edit regrouped)
  spec firsts = regrouped[..group_count]
  spec keys = firsts.map(number => pairs.get(number) else 0)
  proof firsts_have_common_pairs(
    firsts, keys, common, pairs, numbers, tallies, @thresholds.min_count,
  )
  spec lists = lists_for(keys, uses, pairs)
  prove every k in 0..group_count { lists[k].size == tallies[firsts[k]] } by {
    size_of_uses(uses, pairs, keys[k], size)
  }

  lay_out_groups(regrouped[..group_count], edit tallies, edit @groups)
  prove every k in 0..group_count {
    uses_of(uses, pairs, keys[k], index_or_end(common, 0, size)).size == 0
  } by {
    passes_over(uses, pairs, keys[k], 0, index_or_end(common, 0, size))
  }

  for at, index in common {
    spec done = index_or_end(common, at, size)

    invariant every k in 0..group_count {
      is_filled(
        regrouped,
        @groups[k].start,
        tallies[firsts[k]],
        uses_of(uses, pairs, keys[k], done),
      )
    }

    spec next = index_or_end(common, at + 1, size)
    prove every k in 0..group_count {
      uses_of(uses, pairs, keys[k], next)
        == uses_of(uses, pairs, keys[k], index)
          + if firsts[k] == numbers[index] { [uses[index]] } else { [] }
    } by {
      passes_over(uses, pairs, keys[k], index + 1, next)
    }

    prove every k in 0..group_count {
      uses_of(uses, pairs, keys[k], next).size <= lists[k].size
    } by {
      only_grows(uses, pairs, keys[k], next, size)
    }

    spec group = index_of(firsts, numbers[index])
    prove 0 <= group < group_count and firsts[group] == numbers[index]
    prove @groups[group].start <= tallies[numbers[index]] < @groups[group].end
    prove every k in 0..group_count { tallies[firsts[k]] <= @groups[k].end }

    edit place = tallies[numbers[index]]
    regrouped[place] = uses[index]
    place += 1
  }

  proof_only(keys)
}

// Lists the indexes of the pairs that aren't rare and don't end a sentence, and returns how many.
inline fn list_common(
  pairs: [PackedPair],
  numbers: [u32],
  tallies: [u32],
  min_count: Int,
  edit common: [u32],
) -> Int {
  proved require are_counted(pairs, numbers, tallies), numbers.size == pairs.size
  claim 0 <= result <= common.size and lists_common(common[..result], pairs, min_count, pairs.size)

  var count = 0
  for index, number in numbers {
    common[count] = u32(index)
    count += Int(tallies[number] >= min_count) & Int(word_of(pairs[index]) != boundary)
  }

  count
}

// Lists those of the indexes that are the first of their pairs, and returns how many.
inline fn list_firsts(indexes: [u32], numbers: [u32], edit firsts: [u32]) -> Int {
  proved require is_rising(indexes)
  claim 0 <= result <= firsts.size and lists_firsts(firsts[..result], indexes, numbers)

  var count = 0
  for index in indexes {
    firsts[count] = index
    count += Int(numbers[index] == index)
  }

  count
}

// Makes a group for each number. Its tally becomes the place for that pair's next use.
inline fn lay_out_groups(numbers: [u32], edit tallies: [u32], edit groups: List<Group>) {
  proved require is_rising(numbers), every number in numbers { number < tallies.size }
  claim groups.size == numbers.size and are_laid_out(groups, numbers, old tallies, tallies)

  groups.clear()
  var end = u32(0)
  for at, number in numbers {
    invariant every later in at..numbers.size {
      tallies[numbers[later]] == (old tallies)[numbers[later]]
    }

    start = end
    end += replace(edit tallies[number], start)
    groups.push(Group { start, end })
  }
}

// Moves the groups back to `uses`, with their pairs, and returns how many uses there are.
//
// If a phrase always follows the same word, so does all that grows from it. Dropping those means
// that a repeated passage grows once, from its first word, and not once from each of its words.
fn Growth.pair_with_next_words(edit self, words: WordList, length: Int) -> Int {
  proved require are_phrases(words.numbers, @lists, length, @thresholds.min_count)
  proved require holds_lists(@regrouped, @groups, @lists)
  claim 0 <= result <= @uses.size and result <= @pairs.size
  claim is_grown(words.numbers, @grown(result), length, @thresholds.min_count)
  claim every list in @lists { not always_has_word(words.numbers, list[0], length, -1) }
  claim every list in @lists { (old @lists).has(list) }
  claim every list in old @lists {
    always_has_word(words.numbers, list[0], length, -1) or @lists.has(list)
  }

  spec all = @lists
  @lists = proof_only([])
  edit uses = @uses[..]
  edit pairs = @pairs[..uses.size]
  var size = 0, kept = 0
  for index in 0..@groups.size {
    invariant 0 <= size <= uses.size and 0 <= kept <= index and @groups.size == all.size
    invariant every later in index..all.size { @groups[later] == (old @groups)[later] }
    invariant @lists.size == kept
      and are_phrases(words.numbers, @lists, length, @thresholds.min_count)
    invariant holds_lists(uses[..size], @groups[..kept], @lists)
    invariant every list in @lists {
      not always_has_word(words.numbers, list[0], length, -1)
        and any earlier in 0..index { all[earlier] == list }
    }

    starts = @regrouped[@groups[index].start..@groups[index].end]
    prove starts == all[index] and are_all_uses(words.numbers, starts, length)
    if always_follows_one_word(words, starts) { continue }
    spec (uses_before, pairs_before, groups_before) = (uses[..size], pairs[..size], @groups[..kept])
    @groups[kept] = Group { start: u32(size), end: u32(size + starts.size) }
    for start in starts {
      invariant uses[..uses_before.size] == uses_before
        and pairs[..uses_before.size] == pairs_before
      invariant every i in uses_before.size..size {
        uses[i] == starts[i - uses_before.size]
          and phrase_of(pairs[i]) == kept
          and words.numbers.get(uses[i] + length) == word_of(pairs[i])
      }

      uses[size] = start
      pairs[size] = pair_of(u32(kept), words.at(start + length))
      size += 1
    }

    @lists = proof_only(@lists + [starts])
    kept += 1
  }

  @groups.truncate(kept)
  size
}

// A phrase that always has the same word after it is only ever inside a longer one.
fn Growth.report(edit self, words: WordList, length: Int, size: ProofOnly<Int>) {
  proved require 0 <= size <= @uses.size, size <= @pairs.size, length >= @thresholds.min_words
  proved require is_grown(words.numbers, @grown(size), length, @thresholds.min_count)
  proved require every list in @lists { not always_has_word(words.numbers, list[0], length, -1) }
  proved require are_counted(@pairs[..size], @counts.numbers, @counts.tallies),
    @is_right(words.numbers)
  claim @is_right(words.numbers) and has_reported(old @found, @found, @lists, length)
  claim every list in @lists {
    is_reported(@found, words.numbers, list[0], length, @thresholds)
  }

  for index, group in @groups {
    invariant @is_right(words.numbers) and has_reported(old @found, @found, @lists[..index], length)
    invariant every k in 0..index {
      is_reported(@found, words.numbers, @lists[k][0], length, @thresholds)
    }

    proof full_tally(words.numbers, @grown(size), length, @thresholds.min_count, index)
    uses = @uses[group.start..group.end]
    prove uses == @lists[index] and are_all_uses(words.numbers, uses, length)
    prove @counts.numbers[group.start] == group.start
    prove @counts.tallies[group.start] == @pairs[..size].count_of(@pairs[group.start])
    proof count_of_list(words.numbers, uses, length, uses.size)
    if @counts.tallies[group.start] == uses.size and word_of(@pairs[group.start]) != boundary {
      proof fixed_neighbor_hides(words.numbers, uses[0], length, length, @thresholds.min_count)
      continue
    }

    if not @thresholds.spread.is_met_by(uses, words.numbers, proof_only(length)) { continue }
    if hiding.is_hidden(words, uses, length, @thresholds.min_count, edit @matches) { continue }
    prove every list in @lists[..index] { list[0] != uses[0] }
    @found.push(Phrase {
      length: u32(length),
      count: u32(uses.size),
      first: uses[0],
      last: uses[uses.size - 1],
    })

    prove @found[@found.size - 1].is_right(words.numbers, @thresholds)
  }
}

inline fn always_follows_one_word(words: WordList, starts: [u32]) -> Bool {
  claim result == every start in starts { repeats(words.numbers, starts[0] - 1, start - starts[0]) }

  before = words.at(starts[0] - 1)
  starts[1..].all(start => words.at(start - 1) == before) and before != boundary
}
