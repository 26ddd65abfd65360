// Picks out the parts of the issues that can bear on a draft's marks.
//
// A phrase can only be marked if its stem, which is its first few words, is in the draft. So from
// each sentence it's enough to keep the stretch from the first such stem to the last, and one more
// word on each side. That has every use of the draft's phrases, the words next to them, and any
// longer phrase that hides them (see hiding.stet). Other phrases' counts come out wrong.
part proofs/draft_stems

import masks
import ./bits
import ./hashing { hash_stem }
import ./phrases { is_rising }
import ./sieve { StemSize }
import ./sketches { Sketcher, not_in_draft, of_stop }
import ./word_list { WordList }

// The filter has at least this many bits for each word of the draft, so few other stems pass.
const bits_per_word = 64

// A filter that passes all of the draft's stems, by their words' sketches.
pub type DraftStems {
  pub readonly sketcher: Sketcher,
  size: StemSize,
  filter: List<u64>,
  pub readonly draft: ProofOnly<List<u16>>,  // The sketches of the draft's words.
}
  claim passes_stems(@filter, @draft, @size, @draft.size - @size)

// The filter has the bit of each stem that starts before `end`.
spec fn passes_stems(filter: [u64], sketches: [u16], size: StemSize, end: Int) -> Bool {
  every start in 0..end {
    (first, middle, last) = stem_at(sketches, start, size)
    if are_in_draft(first, middle, last) {
      is_set(filter, bit_of(first, middle, last, filter.size))
    }
  }
}

spec fn is_set(filter: [u64], bit: Int) -> Bool {
  bit >= 0 and filter.get(bit / 64) is some(row) and has_bit(row, bit % 64)
}

spec fn stem_at(sketches: [u16], at: Int, size: Int) -> (u16, u16, u16) {
  (
    sketches.get(at) else of_stop,
    sketches.get(at + size / 2) else of_stop,
    sketches.get(at + size - 1) else of_stop,
  )
}

// The draft has a stem with these sketches.
spec fn DraftStems.has(self, stem: (u16, u16, u16)) -> Bool {
  are_in_draft(stem.0, stem.1, stem.2)
    and any start in 0..@draft.size - @size { stem_at(@draft, start, @size) == stem }
}

spec fn DraftStems.is_draft_stem(self, sentences: [u16], at: Int) -> Bool {
  0 <= at < sentences.size - @size and @has(stem_at(sentences, at, @size))
}

// `draft` has the numbers of its words, with a boundary after each sentence.
pub fn DraftStems.new(draft: [u32], take sketcher: Sketcher, size: StemSize) -> DraftStems {
  claim result.draft == draft.map(number => sketcher.of_number(number))
  claim result.size == size and result.sketcher == sketcher

  sketched = draft.map(number => sketcher.of_number(number))
  var filter = List.filled(draft.size * bits_per_word / 64 + 1, u64(0))
  for start in 0..draft.size - size {
    invariant passes_stems(filter, sketched, size, start)

    stem = sketched[start..start + size]
    if stem.has(of_stop) { continue }
    bit = bit_of(stem[0], stem[size / 2], stem[size - 1], filter.size)
    set_bit(edit filter, bit)
  }

  DraftStems { sketcher, size, filter, draft: proof_only(sketched) }
}

inline fn set_bit(edit filter: [u64], bit: Size) {
  claim is_set(filter, bit)
  claim every other in 0..64 * filter.size {
    if is_set(old filter, other) { is_set(filter, other) }
  }

  filter[bit / 64] |= u64(1) << (bit % 64)
}

pub fn DraftStems.may_start_at(self, words: WordList, start: Int) -> Bool {
  // It never says no where the words are those of one of the draft's stems.
  spec sketches = words.numbers.map(number => @sketcher.of_number(number))
  claim result or not @has(stem_at(sketches, start, @size))

  first = @sketcher.of_number(words.at(start))
  middle = @sketcher.of_number(words.at(start + @size / 2))
  last = @sketcher.of_number(words.at(start + @size - 1))
  are_in_draft(first, middle, last) and @may_have(first, middle, last)
}

// A range of words.
pub data Stretch { start: Int, end: Int }

// It has the stem at `at`, and any word that's next to that in its sentence.
spec fn Stretch.has_stem(self, sentences: [u16], at: Int, size: Int) -> Bool {
  (@start < at or (@start == at and (at == 0 or sentences.get(at - 1) == of_stop)))
    and (at + size < @end or (at + size == @end and (sentences.get(@end) else of_stop) == of_stop))
}

// They're in order, and each is within another sentence.
spec fn are_in_own_sentences(stretches: [Stretch], sentences: [u16]) -> Bool {
  every j, stretch in stretches {
    (every at in stretch.start..stretch.end { sentences.get(at) != of_stop })
      and (j == 0 or any at in stretches[j - 1].end..stretch.start { sentences.get(at) == of_stop })
  }
}

// Returns the stretches of words that matter. `sentences` has their sketches, with a stop after
// each sentence.
pub inline fn DraftStems.stretches(self, sentences: [u16]) -> List<Stretch> {
  claim are_in_own_sentences(result, sentences)
  claim every at in 0..sentences.size {
    if @is_draft_stem(sentences, at) {
      any stretch in result { stretch.has_stem(sentences, at, @size) }
    }
  }

  hits = @find_in(sentences)
  var stretches = List<Stretch>(), next = 0
  spec var last_stop = -1
  while next < hits.size {
    invariant every i in 0..next {
      any stretch in stretches { stretch.has_stem(sentences, hits[i], @size) }
    }

    invariant if next < hits.size and stretches.last() is some(last) {
      last.end <= last_stop < hits[next] and sentences.get(last_stop) == of_stop
    }

    first = Int(hits[next])
    stop = first + sentences[first..].find_unit_or_end(of_stop)
    spec earlier = next
    while next < hits.size and hits[next] < stop {
      invariant earlier <= next <= hits.size and every i in earlier..next { hits[i] < stop }

      next += 1
    }

    has_word_before = first > 0 and sentences[first - 1] != of_stop
    stretch = Stretch {
      start: first - Int(has_word_before),
      end: min(hits[next - 1] + @size + 1, stop),
    }

    stretches.push(stretch)
    spec last_stop = stop
  }

  stretches
}

// Returns where each stem that passes starts, in order.
simd fn DraftStems.find_in(self, sentences: [u16]) -> List<u32> {
  claim is_rising(result) and every at in result { is_likely(sentences, at, @size) }
  claim every at in 0..sentences.size {
    if @is_draft_stem(sentences, at) {
      any hit in result { hit == at }
    }
  }

  if sentences.size <= @size { return [] }

  // A stem of fewer than three words has one of them twice.
  count = sentences.size - @size
  firsts = sentences[..count]
  middles = sentences[@size / 2..][..count]
  lasts = sentences[@size - 1..][..count]

  var starts = List.filled(count + bits.room, u32(0)), likely = 0

  for row in 0..count / 64 {
    invariant 0 <= likely <= starts.size
      and lists_likely(starts[..likely], sentences, @size, 64 * row)

    at = 64 * row
    (first, middle, last) = (firsts[at..][..64], middles[at..][..64], lasts[at..][..64])
    mask = masks.bitmask_x64(k => are_in_draft(first[k], middle[k], last[k]))
    spec earlier = likely
    likely += bits.list_set<16, u32>(
      mask,
      edit starts[likely..likely + bits.room],
      bit => u32(bit + at),
    )
    proof more_likely(starts[..likely], earlier, sentences, @size, at, mask)
  }

  for start in count.round_down(64)..count {
    invariant 0 <= likely <= starts.size and lists_likely(starts[..likely], sentences, @size, start)

    starts[likely] = u32(start)
    likely += Int(are_in_draft(firsts[start], middles[start], lasts[start]))
  }

  var found = 0
  spec listed = starts[..likely]
  for index in 0..likely {
    invariant 0 <= found <= index
      and likely <= starts.size
      and every i in index..likely { starts[i] == listed[i] }
    invariant is_rising(starts[..found]) and every at in starts[..found] { listed[..index].has(at) }
    invariant every at in listed[..index] {
      if @is_draft_stem(sentences, at) { starts[..found].has(at) }
    }

    start = starts[index]
    starts[found] = start
    found += Int(@may_have(firsts[start], middles[start], lasts[start]))
  }

  starts.truncate(found)
  starts
}

spec fn is_draft_word(sketch: u16) -> Bool { sketch != of_stop and sketch != not_in_draft }

// A stop is 0, so it wraps around to be out of range too.
inline fn are_in_draft(first: u16, middle: u16, last: u16) -> Bool {
  claim result == (is_draft_word(first) and is_draft_word(middle) and is_draft_word(last))

  max(max(first -% 1, middle -% 1), last -% 1) < not_in_draft - 1
}

inline fn DraftStems.may_have(self, first: u16, middle: u16, last: u16) -> Bool {
  claim result or not @has((first, middle, last))

  bit = bit_of(first, middle, last, @filter.size)
  (@filter[bit / 64] >> (bit % 64)) & 1 == 1
}

inline fn bit_of(first: u16, middle: u16, last: u16, filter_size: Size) -> Int {
  Int(hash_stem(first, middle, last).mul_high(u64(64 * filter_size)))
}
