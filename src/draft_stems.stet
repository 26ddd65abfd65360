// Picks out the parts of the issues that can bear on a draft's marks.
//
// A phrase can only be marked if its stem, which is its first few words, is in the draft. So from
// each sentence it's enough to keep the stretch from the first such stem to the last, and one more
// word on each side. That has every use of the draft's phrases, the words next to them, and any
// longer phrase that hides them (see hiding.stet). Other phrases' counts come out wrong.
import masks
import ./bits
import ./sieve { StemSize }
import ./word_list { WordList, boundary }

// The filter has at least this many bits for each word of the draft, so few other stems pass.
const bits_per_word = 64

// A filter that passes all of the draft's stems.
pub type DraftStems {
  size: StemSize,
  largest: u32,  // The draft's words are numbered first, so this rules out most stems by itself.
  filter: List<u64>,
}

// `draft` has the numbers of its words, with a boundary after each sentence.
pub fn DraftStems.new(draft: [u32], size: StemSize) -> DraftStems {
  filter = List.filled(draft.size * bits_per_word / 64 + 1, u64(0))
  var stems = DraftStems { size, largest: draft.max() else boundary, filter }
  for start in 0..draft.size - size {
    stem = draft[start..start + size]
    if stem.has(boundary) { continue }
    bit = stems.bit_of(stem[0], stem[size / 2], stem[size - 1])
    stems.filter[bit / 64] |= u64(1) << (bit % 64)
  }

  stems
}

pub inline fn DraftStems.may_start_at(self, words: WordList, start: Int) -> Bool {
  @may_have(words.at(start), words.at(start + @size / 2), words.at(start + @size - 1))
}

// A stem of fewer than three words has one of them twice.
inline fn DraftStems.may_have(self, first: u32, middle: u32, last: u32) -> Bool {
  bit = @bit_of(first, middle, last)
  (@filter[bit / 64] >> (bit % 64)) & 1 == 1
}

// Returns each stretch of an issue's words that matters, with a boundary after it.
pub fn DraftStems.excerpt(self, issue: [u32]) -> List<u32> {
  var kept = List<u32>(), end = 0
  for hit in @find_in(issue) {
    // `end` is just past the last stem that was kept.
    var start = end
    if kept.is_empty() or (end <= hit and issue[end..hit].has(boundary)) {
      close(edit kept, issue[end..])
      start = if hit > 0 and issue[hit - 1] != boundary { hit - 1 } else { hit }
    }

    end = hit + @size
    kept.extend(issue[start..end])
  }

  close(edit kept, issue[end..])
  kept
}

// Ends the latest stretch, if there is one. `rest` is what follows its last stem.
inline fn close(edit kept: List<u32>, rest: [u32]) {
  if kept.is_empty() { return }
  kept.push(rest[0])
  if rest[0] != boundary { kept.push(boundary) }
}

// Returns where each stem that passes starts, in order.
simd fn DraftStems.find_in(self, issue: [u32]) -> List<u32> {
  count = max(issue.size - @size, 0)
  firsts = issue[..count]
  middles = issue.last_items(count + @size - @size / 2)[..count]
  lasts = issue.last_items(count + 1)[..count]

  var starts = List.filled(count + bits.room, u32(0)), likely = 0
  for block in 0..count / 64 {
    at = 64 * block
    (first, middle, last) = (firsts[at..][..64], middles[at..][..64], lasts[at..][..64])
    mask = masks.bitmask_x64(k => @are_in_range(first[k], middle[k], last[k]))
    edit room = starts[likely..likely + bits.room]
    likely += bits.each_set<16>(mask, (place, bit) => { room[place] = u32(bit + at) })
  }

  for start in count.round_down(64)..count {
    starts[likely] = u32(start)
    likely += Int(@are_in_range(firsts[start], middles[start], lasts[start]))
  }

  var found = 0
  for index in 0..likely {
    start = starts[index]
    starts[found] = start
    found += Int(@may_have(firsts[start], middles[start], lasts[start]))
  }

  starts.truncate(found)
  starts
}

// A boundary is 0, so it wraps around to be out of range.
inline fn DraftStems.are_in_range(self, first: u32, middle: u32, last: u32) -> Bool {
  max(max(first -% 1, middle -% 1), last -% 1) < @largest
}

inline fn DraftStems.bit_of(self, first: u32, middle: u32, last: u32) -> Int {
  stem = u64(first) ^ (u64(middle) << 20) ^ u64(last).rotate_left(40)
  Int((stem *% 0x9e37_79b9_7f4a_7c15).mul_high(u64(64 * @filter.size)))
}
