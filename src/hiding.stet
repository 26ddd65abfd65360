// Hides each phrase that only ever appears inside one reported longer phrase.
//
// Growth has already dropped those that are always at the same place in the longer one. What's
// left are those that it holds more than once, as "on and on and on" holds "on and on".
//
// A phrase's own uses are enough to decide that. The longer phrase only has to recur, since if it's
// hidden in turn, what hides it hides both. And it can be trimmed to begin and end with the shorter
// one. So it runs from the phrase's first use to the end of a later one, and recurs only at others.
part proofs/hiding

import ./phrases {
  always_has_word, are_all_uses, count_is_no_less, count_of_list, count_uses, hides, index_of,
  is_inside, is_only_inside_longer, is_use, no_uses_between, outer_of, part_is_as_common, repeats,
  same_uses, use_has_part, use_swaps, uses_before,
}
import ./word_list { WordList, boundary, has_no_longer_run }

// A match of more words than this is worth remembering.
const short_match = 64

// Each word from `start` up to `end` comes again at one distance, and the word at `end` doesn't.
data Match { start: Int, end: Int }

// It has the latest long match at each distance. Without those, a long sentence that's repeated
// would be compared again for every phrase in it.
pub type Matches { by_distance: Map<Int, Match> }

pub fn Matches.new() -> Matches {
  claim result.is_empty()

  Matches { by_distance: Map() }
}

pub spec fn Matches.is_empty(self) -> Bool { @by_distance.size == 0 }

// All that it remembers is true of these words.
pub spec fn Matches.are_in(self, words: [u32]) -> Bool {
  every distance, known in @by_distance {
    all_repeat(words, known.start, known.end, distance) and not repeats(words, known.end, distance)
  }
}

spec fn all_repeat(words: [u32], start: Int, end: Int, distance: Int) -> Bool {
  every position in start..end { repeats(words, position, distance) }
}

// `uses` has all the positions of a phrase of `length` words, in order.
pub inline fn is_hidden(
  words: WordList,
  uses: [u32],
  length: Int,
  min_count: Int,
  edit matches: Matches,
) -> Bool {
  proved require are_all_uses(words.numbers, uses, length), matches.are_in(words.numbers)
  proved require min_count >= 2
  claim matches.are_in(words.numbers)

  // Unless it always has the same word on one side, which is growth's job to notice, a phrase is
  // hidden just when one longer phrase recurs and holds every use of it.
  spec is_inside_longer = is_only_inside_longer(words.numbers, uses[0], length, min_count)
  claim if result { is_inside_longer }
  claim if is_inside_longer {
    result
      or always_has_word(words.numbers, uses[0], length, -1)
      or always_has_word(words.numbers, uses[0], length, length)
  }

  // The longer phrase that's being tried holds `held` uses.
  var held = 2
  while held + min_count <= uses.size + 1 and uses[held - 1] - uses[0] < words.longest_part {
    // None that holds fewer uses hides the phrase, even those that were skipped.
    invariant every fewer in 2..held {
      not span_hides(words.numbers, uses, length, fewer, min_count)
    }

    if not matches.recur_together(words, uses, length, uses.size - held, held) {
      prove not span_hides(words.numbers, uses, length, held, min_count) by {
        if span_hides(words.numbers, uses, length, held, min_count) {
          ends_with_span(words.numbers, uses, length, held, min_count)
        }
      }

      held += 1
    } else if covers_every_use(words, uses, length, min_count, held, edit matches) {
      return true
    } else {
      // Any that holds up to twice as many would begin and end with this one, and cover no more.
      prove every more in held + 1..2 * held + 1 {
        not span_hides(words.numbers, uses, length, more, min_count)
      } by {
        if span_hides(words.numbers, uses, length, more, min_count) {
          shorter_span_hides(words.numbers, uses, length, held, more, min_count)
        }
      }

      held = 2 * held + 1
    }
  }

  prove every more in held..uses.size + 1 {
    not span_hides(words.numbers, uses, length, more, min_count)
  } by {
    if span_hides(words.numbers, uses, length, more, min_count) {
      limits_of_hiding(words.numbers, uses, length, more, min_count, words.longest_part)
    }
  }

  proof spans_are_enough(words.numbers, uses, length, min_count)
  false
}

// Says whether the phrase that holds the first `held` uses recurs enough, and holds all the others.
fn covers_every_use(
  words: WordList,
  uses: [u32],
  length: Int,
  min_count: Int,
  held: Int,
  edit matches: Matches,
) -> Bool {
  proved require are_all_uses(words.numbers, uses, length), matches.are_in(words.numbers)
  proved require 2 <= held <= uses.size,
    recurs_at(words.numbers, uses, length, held, uses.size - held)
  claim result == span_hides(words.numbers, uses, length, held, min_count)
  claim matches.are_in(words.numbers)

  proof hiding_is_covering(words.numbers, uses, length, held, min_count)
  proof use_swaps(words.numbers, uses[0], span(uses, length, held), uses[uses.size - held])
  proof count_steps(words.numbers, uses, length, held, 0)
  var count = 1, covered = held
  for index in 1..uses.size - held + 1 {
    invariant matches.are_in(words.numbers) and covered <= uses.size
    invariant count == uses_before(words.numbers, uses[0], span(uses, length, held), uses[index])
    invariant every use in 0..covered { is_covered(words.numbers, uses, length, held, use) }
    invariant every earlier in 0..index {
      if recurs_at(words.numbers, uses, length, held, earlier) { earlier + held <= covered }
    }

    if index > covered { return false }
    proof count_steps(words.numbers, uses, length, held, index)
    if matches.recur_together(words, uses, length, index, held) {
      count += 1
      covered = index + held
    }
  }

  count >= min_count and covered == uses.size
}

// Says whether the first `held` uses, and the words among them, come again from `uses[index]` on.
inline fn Matches.recur_together(
  edit self,
  words: WordList,
  uses: [u32],
  length: Int,
  index: Int,
  held: Int,
) -> Bool {
  proved require are_all_uses(words.numbers, uses, length), @are_in(words.numbers)
  proved require 1 <= held, 0 <= index <= uses.size - held
  claim result == recurs_at(words.numbers, uses, length, held, index) and @are_in(words.numbers)

  proof span_is_used(words.numbers, uses, length, held, index)
  distance = Int(uses[index] - uses[0])
  uses[index + held - 1] - uses[held - 1] == distance
    and @all_recur(words, uses[0] + length, uses[held - 1] + length, distance)
}

// Says whether the words from `start` up to `end` are in one sentence, and come again at
// `distance`.
inline fn Matches.all_recur(
  edit self,
  words: WordList,
  start: Int,
  end: Int,
  distance: Int,
) -> Bool {
  proved require @are_in(words.numbers)
  claim result == all_repeat(words.numbers, start, end, distance) and @are_in(words.numbers)

  for position in start..min(end, start + short_match) {
    if not recurs(words, position, distance) { return false }
  }

  end <= start + short_match or end <= @end_of_match(words, start, distance)
}

fn Matches.end_of_match(edit self, words: WordList, position: Int, distance: Int) -> Int {
  proved require @are_in(words.numbers)
  claim all_repeat(words.numbers, position, result, distance) and position <= result
  claim not repeats(words.numbers, result, distance) and @are_in(words.numbers)

  if @by_distance.get(distance) is some(known) and known.start <= position < known.end {
    return known.end
  }

  var start = position, end = position
  while recurs(words, start - 1, distance) {
    invariant start <= position and all_repeat(words.numbers, start, position, distance)

    start -= 1
  }

  while recurs(words, end, distance) { end += 1 }

  @by_distance[distance] = Match { start, end }
  end
}

inline fn recurs(words: WordList, position: Int, distance: Int) -> Bool {
  claim result == repeats(words.numbers, position, distance)

  word = words.at(position)
  word != boundary and word == words.at(position + distance)
}
