// A slow and obvious version of SPEC.md, for the tests to compare with. It calls none of the
// program's code. A word is a number, and 0 stands between sentences.

// With so few words, generated sentences often repeat and overlap.
pub type Token = u32 where it <= 3

pub fn between_boundaries(tokens: [Token]) -> List<u32> {
  var words: List<u32> = [0]
  for token in tokens { words.push(token) }
  words + [0]
}

// Spells a text with a letter for each word, and a period between sentences.
pub fn spell(letters: Str) -> List<u32> {
  ".{letters}.".bytes.map(letter => if letter == '.' { 0 } else { u32(letter - 'a') + 1 })
}

// Returns every run of words within a sentence, with the positions where it's used.
pub fn all_phrases(words: [u32]) -> Map<List<u32>, List<Int>> {
  var phrases = Map<List<u32>, List<Int>>()
  for start in 0..words.size {
    for last in start..words.size {
      if words[last] == 0 { break }
      phrases.get_or_insert(words[start..last + 1], []).push(start)
    }
  }

  phrases
}

// Returns the phrases to report, with the positions where each is used.
pub fn reported(words: [u32], min_count: Int, min_words: Int) -> Map<List<u32>, List<Int>> {
  recurring = all_phrases(words).entry_list().filter(entry => {
    entry.value.size >= min_count and entry.key.size >= min_words
  })

  var result = Map<List<u32>, List<Int>>()
  for short in recurring.sorted_by(entry => -entry.key.size) {
    is_hidden = result.any((long, long_starts) => {
      long.size > short.key.size and short.value.all(start => {
        long_starts.any(at => at <= start and start + short.key.size <= at + long.size)
      })
    })

    if not is_hidden { result[short.key] = short.value }
  }

  result
}

// Says whether the words from `start` up to `end` lie wholly inside one use of one of the phrases.
pub fn is_inside(words: [u32], start: Int, end: Int, phrases: [List<u32>]) -> Bool {
  for phrase in phrases {
    for at in 0..=start {
      if words[at..].starts_with(phrase) and end <= at + phrase.size { return true }
    }
  }

  false
}

// No phrase runs across a standing word, so it's as good as the end of a sentence.
pub fn without_standing(words: [u32], standing: [List<u32>]) -> List<u32> {
  List.filled_by(words.size, at => if is_inside(words, at, at + 1, standing) {
    0
  } else {
    words[at]
  })
}
