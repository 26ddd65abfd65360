// Hides each phrase that only ever appears inside one reported longer phrase.
//
// Growth has already dropped those that are always at the same place in the longer one. What's
// left are those that it holds more than once, as "on and on and on" holds "on and on".
//
// A phrase's own uses are enough to decide that. The longer phrase only has to recur, since if it's
// hidden in turn, what hides it hides both. And it can be trimmed to begin and end with the shorter
// one. So it runs from the phrase's first use to the end of a later one, and recurs only at others.
import ./word_list { WordList, boundary }

// A match of more words than this is worth remembering.
const short_match = 64

// Each word from `start` up to `end` comes again at one distance, and the word at `end` doesn't.
data Match { start: Int, end: Int }

// It has the latest long match at each distance. Without those, a long sentence that's repeated
// would be compared again for every phrase in it.
pub type Matches { by_distance: Map<Int, Match> }

pub fn Matches.new() -> Matches { Matches { by_distance: Map() } }

// `uses` has all the positions of a phrase of `length` words, in order.
pub inline fn is_hidden(
  words: WordList,
  uses: [u32],
  length: Int,
  min_count: Int,
  edit matches: Matches,
) -> Bool {
  // The longer phrase that's being tried holds `held` uses.
  var held = 2
  while held + min_count <= uses.size + 1 and uses[held - 1] - uses[0] < words.longest_part {
    if not matches.recur_together(words, uses, length, uses.size - held, held) {
      held += 1
    } else if covers_every_use(words, uses, length, min_count, held, edit matches) {
      return true
    } else {
      // Any that holds up to twice as many would begin and end with this one, and cover no more.
      held = 2 * held + 1
    }
  }

  false
}

// Says whether the phrase that holds the first `held` uses recurs enough, and holds all the others.
fn covers_every_use(
  words: WordList,
  uses: [u32],
  length: Int,
  min_count: Int,
  held: Int,
  edit matches: Matches,
) -> Bool {
  var count = 1, covered = held
  for index in 1..=uses.size - held {
    if index > covered { return false }
    if matches.recur_together(words, uses, length, index, held) {
      count += 1
      covered = index + held
    }
  }

  count >= min_count and covered == uses.size
}

// Says whether the first `held` uses, and the words among them, come again from `uses[index]` on.
inline fn Matches.recur_together(
  edit self,
  words: WordList,
  uses: [u32],
  length: Int,
  index: Int,
  held: Int,
) -> Bool {
  distance = Int(uses[index] - uses[0])
  uses[index + held - 1] - uses[held - 1] == distance
    and @all_recur(words, uses[0] + length, uses[held - 1] + length, distance)
}

// Says whether the words from `start` up to `end` are in one sentence, and come again at
// `distance`.
inline fn Matches.all_recur(
  edit self,
  words: WordList,
  start: Int,
  end: Int,
  distance: Int,
) -> Bool {
  for position in start..min(end, start + short_match) {
    if not recurs(words, position, distance) { return false }
  }

  end <= start + short_match or end <= @end_of_match(words, start, distance)
}

fn Matches.end_of_match(edit self, words: WordList, position: Int, distance: Int) -> Int {
  if @by_distance.get(distance) is some(known) and known.start <= position < known.end {
    return known.end
  }

  var start = position, end = position
  while recurs(words, start - 1, distance) { start -= 1 }
  while recurs(words, end, distance) { end += 1 }
  @by_distance[distance] = Match { start, end }
  end
}

inline fn recurs(words: WordList, position: Int, distance: Int) -> Bool {
  word = words.at(position)
  word != boundary and word == words.at(position + distance)
}
