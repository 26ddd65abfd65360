// Picks out the parts of the issues that can bear on a draft's marks.
//
// A phrase can only be marked if its stem, which is its first few words, is in the draft. So from
// each sentence it's enough to keep the stretch from the first such stem to the last, and one more
// word on each side. That has every use of the draft's phrases, the words next to them, and any
// longer phrase that hides them (see hiding.stet). Other phrases' counts come out wrong.
import masks
import ./bits
import ./sieve { StemSize }
import ./sketches { Sketcher, not_in_draft, of_stop }
import ./word_list { WordList }

// The filter has at least this many bits for each word of the draft, so few other stems pass.
const bits_per_word = 64

// A filter that passes all of the draft's stems, by their words' sketches.
pub type DraftStems { pub readonly sketcher: Sketcher, size: StemSize, filter: List<u64> }

// `draft` has the numbers of its words, with a boundary after each sentence.
pub fn DraftStems.new(draft: [u32], take sketcher: Sketcher, size: StemSize) -> DraftStems {
  sketched = draft.map(number => sketcher.of_number(number))
  filter = List.filled(draft.size * bits_per_word / 64 + 1, u64(0))
  var stems = DraftStems { sketcher, size, filter }
  for start in 0..draft.size - size {
    stem = sketched[start..start + size]
    if stem.has(of_stop) { continue }
    bit = stems.bit_of(stem[0], stem[size / 2], stem[size - 1])
    stems.filter[bit / 64] |= u64(1) << (bit % 64)
  }

  stems
}

pub fn DraftStems.may_start_at(self, words: WordList, start: Int) -> Bool {
  first = @sketcher.of_number(words.at(start))
  middle = @sketcher.of_number(words.at(start + @size / 2))
  last = @sketcher.of_number(words.at(start + @size - 1))
  are_in_draft(first, middle, last) and @may_have(first, middle, last)
}

// Passes `keep` the start and the end of each stretch of words that matters, in order. `sentences`
// has their sketches, with a stop after each sentence.
pub inline fn DraftStems.each_stretch(self, sentences: [u16], keep: fn(Int, Int)) {
  hits = @find_in(sentences)
  var next = 0
  while next < hits.size {
    first = Int(hits[next])
    stop = first + sentences[first..].find_unit_or_end(of_stop)
    while next < hits.size and hits[next] < stop { next += 1 }
    has_word_before = first > 0 and sentences[first - 1] != of_stop
    keep(first - Int(has_word_before), min(hits[next - 1] + @size + 1, stop))
  }
}

// Returns where each stem that passes starts, in order.
simd fn DraftStems.find_in(self, sentences: [u16]) -> List<u32> {
  if sentences.size <= @size { return [] }

  // A stem of fewer than three words has one of them twice.
  count = sentences.size - @size
  firsts = sentences[..count]
  middles = sentences[@size / 2..][..count]
  lasts = sentences[@size - 1..][..count]

  var starts = List.filled(count + bits.room, u32(0)), likely = 0
  for at in 0..count.round_down(64) by 64 {
    (first, middle, last) = (firsts[at..][..64], middles[at..][..64], lasts[at..][..64])
    mask = masks.bitmask_x64(k => are_in_draft(first[k], middle[k], last[k]))
    likely += bits.list_set<16, u32>(
      mask,
      edit starts[likely..likely + bits.room],
      bit => u32(bit + at),
    )
  }

  for start in count.round_down(64)..count {
    starts[likely] = u32(start)
    likely += Int(are_in_draft(firsts[start], middles[start], lasts[start]))
  }

  var found = 0
  for index in 0..likely {
    start = starts[index]
    starts[found] = start
    found += Int(@may_have(firsts[start], middles[start], lasts[start]))
  }

  starts.truncate(found)
  starts
}

// A stop is 0, so it wraps around to be out of range too.
inline fn are_in_draft(first: u16, middle: u16, last: u16) -> Bool {
  max(max(first -% 1, middle -% 1), last -% 1) < not_in_draft - 1
}

inline fn DraftStems.may_have(self, first: u16, middle: u16, last: u16) -> Bool {
  bit = @bit_of(first, middle, last)
  (@filter[bit / 64] >> (bit % 64)) & 1 == 1
}

inline fn DraftStems.bit_of(self, first: u16, middle: u16, last: u16) -> Int {
  stem = u64(first) | (u64(middle) << 16) | (u64(last) << 32)
  Int((stem *% 0x9e37_79b9_7f4a_7c15).mul_high(u64(64 * @filter.size)))
}
