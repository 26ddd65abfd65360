// Hides each phrase that only ever appears inside one reported longer phrase.
//
// Growth has already dropped those that are always at the same place in the longer one. What's
// left are those that it holds more than once, as "on and on and on" holds "on and on". Their
// counts differ, so this compares the uses themselves.
import ./growth { Phrase, Repeats }

// Returns the phrases to report, in order of first use.
pub fn visible_phrases(repeats: Repeats) -> List<Phrase> {
  var phrases = copy repeats.phrases
  phrases.sort_by_int(phrase => phrase.first)
  var longest_first = List.filled_by(phrases.size, i => u32(i))
  longest_first.sort_by_int(i => -Int(phrases[i].length))

  // Only a longer phrase can hide one, so each phrase's own fate is settled before its turn.
  var is_hidden = List.filled(phrases.size, false), long_starts = List<u32>()
  for index in longest_first {
    if is_hidden[index] { continue }
    long = phrases[index]
    long_starts.clear()
    for other in phrases.partition_point(phrase => phrase.first < long.first)..phrases.size {
      short = phrases[other]
      if short.first >= long.first + long.length { break }
      if is_hidden[other] or not may_hide(long, short) { continue }
      if long_starts.is_empty() {
        long_starts.extend(repeats.uses(long))
        long_starts.sort()
      }

      is_hidden[other] = repeats.uses(short)
        .all(start => is_inside_any(start, short.length, long_starts, long.length))
    }
  }

  var visible = List<Phrase>()
  for index, phrase in phrases {
    if not is_hidden[index] { visible.push(phrase) }
  }

  visible
}

// A hidden phrase's first use is inside the first use of the phrase that hides it, and likewise its
// last. That rules out nearly every pair, without a look at their other uses.
fn may_hide(long: Phrase, short: Phrase) -> Bool {
  short.length < long.length
    and is_inside(short.first, short.length, long.first, long.length)
    and is_inside(short.last, short.length, long.last, long.length)
}

fn is_inside(start: Int, length: Int, long_start: Int, long_length: Int) -> Bool {
  long_start <= start and start + length <= long_start + long_length
}

// Of the uses that begin early enough, the latest reaches furthest.
fn is_inside_any(start: u32, length: u32, long_starts: [u32], long_length: u32) -> Bool {
  proved require long_starts.is_sorted()
  claim result == any long_start in long_starts {
    long_start <= start and start + length <= long_start + long_length
  }

  begun = long_starts.partition_point(long_start => long_start <= start)
  begun > 0 and is_inside(start, length, long_starts[begun - 1], long_length)
}
