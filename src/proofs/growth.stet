// Terms and lemmas for the proof that the rounds find just the listed phrases.
part of growth

// Each use's pair stands for the `length` words there. Each of those phrases has all of its uses
// here, in order.
spec fn is_round(words: [u32], uses: [u32], pairs: [PackedPair], length: Int) -> Bool {
  opaque

  claim if result { uses.size == pairs.size }

  pairs_stand_for(words, uses, pairs, length)
    and has_all_uses(words, uses, length)
    and every j in 0..uses.size {
      every i in 0..j {
        if pairs[i] == pairs[j] { uses[i] < uses[j] }
      }
    }
}

spec fn pairs_stand_for(words: [u32], uses: [u32], pairs: [PackedPair], length: Int) -> Bool {
  uses.size == pairs.size and every i in 0..uses.size {
    every j in 0..uses.size {
      is_use(words, uses[i], length, uses[j])
        == (pairs[i] == pairs[j] and word_of(pairs[i]) != boundary)
    }
  }
}

// Each list has the uses of another recurring phrase.
spec fn are_phrases(words: [u32], lists: [[u32]], length: Int, min_count: Int) -> Bool {
  (every list in lists { are_all_uses(words, list, length) and list.size >= min_count })
    and every j in 0..lists.size {
      every i in 0..j { not is_use(words, lists[i][0], length, lists[j][0]) }
    }
}

spec fn is_in_lists(words: [u32], lists: [[u32]], length: Int, start: Int) -> Bool {
  any list in lists { list.size > 0 and is_use(words, list[0], length, start) }
}

spec fn phrase_of(pair: PackedPair) -> Int { Int(pair) / (1 << 32) }

// The groups divide up the uses, and each use is paired with its group's number and its next word.
spec fn are_paired(
  words: [u32],
  uses: [u32],
  pairs: [PackedPair],
  groups: [Group],
  length: Int,
) -> Bool {
  uses.size == pairs.size
    and (every i, pair in pairs {
      groups.get(phrase_of(pair)) is some(group)
        and group.start <= i < group.end
        and words.get(uses[i] + length) == word_of(pair)
    })
    and every k, group in groups {
      group.end <= pairs.size and every i in group.start..group.end { phrase_of(pairs[i]) == k }
    }
}

spec data Grown {
  uses: List<u32>,
  pairs: List<PackedPair>,
  groups: List<Group>,
  lists: List<List<u32>>,
}

spec fn Growth.grown(self, size: Int) -> Grown {
  if not (0 <= size <= min(@uses.size, @pairs.size)) {
    return Grown { uses: [], pairs: [], groups: @groups, lists: @lists }
  }

  Grown { uses: @uses[..size], pairs: @pairs[..size], groups: @groups, lists: @lists }
}

// The phrases are as `Growth.pair_with_next_words` leaves them.
spec fn is_grown(words: [u32], grown: Grown, length: Int, min_count: Int) -> Bool {
  uses = grown.uses
  pairs = grown.pairs
  groups = grown.groups
  lists = grown.lists
  are_phrases(words, lists, length, min_count)
    and holds_lists(uses, groups, lists)
    and are_paired(words, uses, pairs, groups, length)
}

// A listed phrase of `length` words or more begins at `start`.
spec fn is_wanted(words: [u32], start: Int, length: Int, thresholds: Thresholds) -> Bool {
  any longer in length..words.size + 1 { thresholds.list(words, start, longer) }
}

proof fn members_of_uses(uses: [u32], pairs: [PackedPair], pair: PackedPair, end: Int) {
  require uses.size == pairs.size, 0 <= end <= pairs.size
  require every j in 0..uses.size {
    every i in 0..j {
      if pairs[i] == pairs[j] { uses[i] < uses[j] }
    }
  }

  claim is_rising(uses_of(uses, pairs, pair, end))
  claim every at in uses_of(uses, pairs, pair, end) {
    any i in 0..end { pairs[i] == pair and uses[i] == at }
  }

  claim every i in 0..end {
    if pairs[i] == pair { uses_of(uses, pairs, pair, end).has(uses[i]) }
  }

  if end > 0 { members_of_uses(uses, pairs, pair, end - 1) }
}

// The uses that make one pair are all the uses of one phrase.
proof fn pair_is_phrase(words: [u32], uses: [u32], pairs: [PackedPair], length: Int, index: Int) {
  require is_round(words, uses, pairs, length),
    0 <= index < pairs.size,
    word_of(pairs[index]) != boundary

  spec list = uses_of(uses, pairs, pairs[index], pairs.size)
  claim are_all_uses(words, list, length) and is_use(words, list[0], length, uses[index])
  claim list.size == pairs.count_of(pairs[index])
    and list.size == count_uses(words, uses[index], length)

  members_of_uses(uses, pairs, pairs[index], pairs.size)
  size_of_uses(uses, pairs, pairs[index], pairs.size)
  prove every at in 0..words.size {
    if is_use(words, uses[index], length, at) {
      any listed in list { listed == at }
    }
  }

  count_of_list(words, list, length, list.size)
}

proof fn groups_are_phrases(
  words: [u32],
  uses: [u32],
  pairs: [PackedPair],
  keys: [PackedPair],
  length: Int,
  min_count: Int,
) {
  require is_round(words, uses, pairs, length),
    are_common_pairs(keys, pairs, min_count),
    min_count > 0

  spec lists = lists_for(keys, uses, pairs)
  claim are_phrases(words, lists, length, min_count)
  claim every k, list in lists {
    every at in list { uses.has(at) }
  } by {
    members_of_uses(uses, pairs, keys[k], pairs.size)
  }

  claim every start in uses {
    if count_uses(words, start, length) >= min_count { is_in_lists(words, lists, length, start) }
  }

  prove every k, key in keys {
    0 <= place_of(pairs, key) < pairs.size
      and are_all_uses(words, lists[k], length)
      and lists[k].size >= min_count
      and is_use(words, lists[k][0], length, uses[place_of(pairs, key)])
  } by {
    pair_is_phrase(words, uses, pairs, length, place_of(pairs, key))
  }

  prove every j in 0..lists.size {
    every i in 0..j { not is_use(words, lists[i][0], length, lists[j][0]) }
  } by {
    (one, other) = (place_of(pairs, keys[i]), place_of(pairs, keys[j]))
    same_uses(words, lists[i][0], length, uses[one])
  }

  prove every index, start in uses {
    if count_uses(words, start, length) >= min_count { is_in_lists(words, lists, length, start) }
  } by {
    pair_is_phrase(words, uses, pairs, length, index)
  }
}

spec fn place_of(pairs: [PackedPair], pair: PackedPair) -> Int {
  opaque

  claim if pairs.has(pair) { 0 <= result < pairs.size and pairs[result] == pair }

  pairs.find_where(other => other == pair) else 0
}

// Two uses are of one phrase just when they're in one group.
proof fn same_group(words: [u32], grown: Grown, length: Int, min_count: Int, i: Int, j: Int) {
  spec uses = grown.uses
  spec pairs = grown.pairs
  spec groups = grown.groups
  spec lists = grown.lists

  require is_grown(words, grown, length, min_count), 0 <= i < uses.size, 0 <= j < uses.size

  claim is_use(words, uses[i], length, uses[j]) == (phrase_of(pairs[i]) == phrase_of(pairs[j]))
  claim if phrase_of(pairs[i]) == phrase_of(pairs[j]) and i < j { uses[i] < uses[j] }

  (k, l) = (phrase_of(pairs[i]), phrase_of(pairs[j]))
  prove uses[i] == lists[k][i - groups[k].start] and uses[j] == lists[l][j - groups[l].start]
  prove are_all_uses(words, lists[k], length) and are_all_uses(words, lists[l], length)
  use_swaps(words, lists[l][0], length, uses[j])
}

proof fn next_round(words: [u32], grown: Grown, length: Int, min_count: Int) {
  spec uses = grown.uses
  spec pairs = grown.pairs

  require is_grown(words, grown, length, min_count), length > 0

  claim is_round(words, uses, pairs, length + 1)

  prove every i in 0..uses.size {
    every j in 0..uses.size {
      is_use(words, uses[i], length + 1, uses[j])
          == (pairs[i] == pairs[j] and word_of(pairs[i]) != boundary)
        and (i >= j or pairs[i] != pairs[j] or uses[i] < uses[j])
    }
  } by {
    same_group(words, grown, length, min_count, i, j)
  }
}

// A group's first pair is as common as its phrase just when the same word always comes next.
proof fn full_tally(words: [u32], grown: Grown, length: Int, min_count: Int, k: Int) {
  spec uses = grown.uses
  spec pairs = grown.pairs
  spec groups = grown.groups
  spec lists = grown.lists

  require is_grown(words, grown, length, min_count), 0 <= k < groups.size

  spec (start, end) = (groups[k].start, groups[k].end)
  claim start < end <= pairs.size and uses[start..end] == lists[k] and is_first(pairs, start, start)
  claim always_has_word(words, lists[k][0], length, length)
    == (pairs.count_of(pairs[start]) == lists[k].size and word_of(pairs[start]) != boundary)

  pair = pairs[start]

  only_between(pairs, pair, start, end, pairs.size)
}

proof fn only_between(pairs: [PackedPair], pair: PackedPair, start: Int, end: Int, size: Int) {
  require 0 <= start <= end <= pairs.size, 0 <= size <= pairs.size
  require every i in 0..pairs.size {
    if pairs[i] == pair { start <= i < end }
  }

  spec most = max(min(end, size) - start, 0)
  claim pairs[..size].count_of(pair) <= most
  claim (pairs[..size].count_of(pair) == most)
    == every i in start..min(end, size) { pairs[i] == pair }

  if size > 0 { only_between(pairs, pair, start, end, size - 1) }
}

// What's wanted stays among the uses, or else is a phrase that this round reports.
proof fn wanted_survives(
  words: [u32],
  uses: [u32],
  groups: [Group],
  common: [[u32]],
  kept: [[u32]],
  start: Int,
  length: Int,
  thresholds: Thresholds,
) {
  require length > 0, is_wanted(words, start, length, thresholds)
  require if count_uses(words, start, length) >= thresholds.min_count {
    is_in_lists(words, common, length, start)
  }

  require every list in common {
    list.size > 0 and (always_has_word(words, list[0], length, -1) or kept.has(list))
  }

  require are_phrases(words, kept, length, thresholds.min_count), holds_lists(uses, groups, kept)
  claim is_in_lists(words, kept, length, start) and any listed in uses { listed == start }

  prove every longer in length..words.size + 1 {
    if thresholds.list(words, start, longer) { is_in_lists(words, kept, length, start) }
  } by {
    beginning_survives(words, start, longer, length, thresholds.min_count)
  }
}

// If the phrase whose first use is at `first` belongs on the list, it has been found.
spec fn is_reported(
  found: [Phrase],
  words: [u32],
  first: Int,
  length: Int,
  thresholds: Thresholds,
) -> Bool {
  not thresholds.list(words, first, length)
    or any phrase in found { phrase.length == length and phrase.first == first }
}

proof fn first_pairs(
  words: [u32],
  starts: [u32],
  pairs: [PackedPair],
  stem_size: Int,
  second: Int,
) {
  require is_bin(words, starts, stem_size),
    pairs.size == starts.size,
    0 <= second == min(1, stem_size - 1)
  require every i in 0..starts.size {
    words.get(starts[i]) is some(first)
      and phrase_of(pairs[i]) == first
      and words.get(starts[i] + second) == word_of(pairs[i])
  }

  claim pairs_stand_for(words, starts, pairs, second + 1)
}

proof fn longer_pairs(
  words: [u32],
  starts: [u32],
  shorter: [PackedPair],
  numbers: [u32],
  pairs: [PackedPair],
  stem_size: Int,
  length: Int,
) {
  require is_bin(words, starts, stem_size),
    pairs_stand_for(words, starts, shorter, length),
    0 < length < stem_size
  require pairs.size == starts.size, numbers.size == starts.size
  require every i in 0..starts.size {
    is_first(shorter, i, numbers[i])
      and phrase_of(pairs[i]) == numbers[i]
      and words.get(starts[i] + length) == word_of(pairs[i])
  }

  claim pairs_stand_for(words, starts, pairs, length + 1)
}

// The phrases that were added are all different, start at `starts`, and are shorter than `length`.
spec fn has_added(before: [Phrase], found: [Phrase], starts: [u32], length: Int) -> Bool {
  before.is_prefix_of(found) and every j in before.size..found.size {
    starts.has(found[j].first) and found[j].length < length and every i in before.size..j {
      found[i].first != found[j].first or found[i].length != found[j].length
    }
  }
}

// Those that were added have `length` words, and each is for another of the lists.
spec fn has_reported(before: [Phrase], found: [Phrase], lists: [[u32]], length: Int) -> Bool {
  before.is_prefix_of(found) and every j in before.size..found.size {
    found[j].length == length
      and (any list in lists { list.get(0) == found[j].first })
      and every i in before.size..j { found[i].first != found[j].first }
  }
}

// Each listed phrase at `starts` that's shorter than `length` has been found.
spec fn has_shorter(
  found: [Phrase],
  words: [u32],
  starts: [u32],
  length: Int,
  thresholds: Thresholds,
) -> Bool {
  every start in starts {
    every shorter in 0..length {
      if thresholds.list(words, start, shorter) { is_among(found, words, start, shorter) }
    }
  }
}

// The uses are some of `starts`, with all those where a listed phrase may yet be found.
spec fn keeps_wanted(
  words: [u32],
  starts: [u32],
  uses: [u32],
  length: Int,
  thresholds: Thresholds,
) -> Bool {
  (every at in uses { starts.has(at) }) and every start in starts {
    if is_wanted(words, start, length, thresholds) { uses.has(start) }
  }
}

// What one round does, which goes from `uses` to `kept`.
spec fn is_step(
  words: [u32],
  before: [Phrase],
  found: [Phrase],
  uses: [u32],
  kept: [u32],
  length: Int,
  thresholds: Thresholds,
) -> Bool {
  opaque

  keeps_wanted(words, uses, kept, length, thresholds)
    and has_added(before, found, uses, length + 1)
    and (every j in before.size..found.size { found[j].length == length })
    and every start in uses {
      if thresholds.list(words, start, length) { is_among(found, words, start, length) }
    }
}

proof fn makes_step(
  words: [u32],
  before: [Phrase],
  found: [Phrase],
  uses: [u32],
  common: [[u32]],
  grown: Grown,
  length: Int,
  thresholds: Thresholds,
) {
  require length > 0, is_grown(words, grown, length, thresholds.min_count)
  require every start in uses {
    if count_uses(words, start, length) >= thresholds.min_count {
      is_in_lists(words, common, length, start)
    }
  }

  require every list in common {
    list.size > 0
      and (every at in list { uses.has(at) })
      and (always_has_word(words, list[0], length, -1) or grown.lists.has(list))
  }

  require every list in grown.lists {
    common.has(list) and is_reported(found, words, list[0], length, thresholds)
  }

  require has_reported(before, found, grown.lists, length)
  claim is_step(words, before, found, uses, grown.uses, length, thresholds)

  prove every start in uses {
    if is_wanted(words, start, length, thresholds) {
      is_in_lists(words, grown.lists, length, start) and grown.uses.has(start)
    }
  } by {
    wanted_survives(words, grown.uses, grown.groups, common, grown.lists, start, length, thresholds)
  }

  prove every start in uses {
    if thresholds.list(words, start, length) { is_among(found, words, start, length) }
  } by {
    prove every list in grown.lists {
      if is_use(words, list[0], length, start) { is_among(found, words, start, length) }
    } by {
      same_listing(words, list[0], length, start, thresholds.min_count)
      same_spread(thresholds.spread, words, list[0], length, start)
    }
  }
}

proof fn round_is_progress(
  words: [u32],
  starts: [u32],
  at_first: [Phrase],
  before: [Phrase],
  found: [Phrase],
  uses: [u32],
  kept: [u32],
  length: Int,
  thresholds: Thresholds,
) {
  require has_added(at_first, before, starts, length),
    has_shorter(before, words, starts, length, thresholds)
  require keeps_wanted(words, starts, uses, length, thresholds),
    is_step(words, before, found, uses, kept, length, thresholds)
  claim has_added(at_first, found, starts, length + 1)
  claim has_shorter(found, words, starts, length + 1, thresholds)
  claim keeps_wanted(words, starts, kept, length + 1, thresholds)
}

// A phrase has only one right row.
proof fn is_on_list(words: [u32], thresholds: Thresholds, found: [Phrase], phrase: Phrase) {
  require is_the_list(found, words, thresholds)
  claim found.has(phrase) == phrase.is_right(words, thresholds)

  prove every other in found {
    if phrase.is_right(words, thresholds)
        and other.length == phrase.length
        and is_use(words, other.first, other.length, phrase.first) {
      other == phrase
    }
  } by {
    same_uses(words, other.first, other.length, phrase.first)
  }
}
