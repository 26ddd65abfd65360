import tasks
import ./model { Token, spell }

type Low = Int where 1 <= it <= 3

fn counts(letters: Str) -> List<(List<u32>, Int)> {
  words = spell(letters)
  find_repeats(words, Thresholds { min_count: 2, min_words: 1 }).phrases.map(phrase => {
    (words[phrase.first..phrase.first + phrase.length].list(), Int(phrase.count))
  })
}

test "a phrase stops at the end of its sentence" {
  expect counts("ab.cd.ab.cd") == [([1, 2], 2), ([3, 4], 2)]
}

test "uses may overlap" { expect counts("aaa") == [([1], 3), ([1, 1], 2)] }

test "a text with no repeats has no phrases" {
  expect counts("").is_empty() and counts("abc").is_empty()
}

test "it finds the model's phrases, each with exactly its uses" (
  tokens: List<Token>,
  extra_uses: Low,
  min_words: Low,
) {
  words = model.between_boundaries(tokens)
  min_count = extra_uses + 1
  expected = model.all_phrases(words).filter((phrase, starts) => {
    starts.size >= min_count
      and phrase.size >= min_words
      and not is_one_word_at(words, starts, -1)
      and not is_one_word_at(words, starts, phrase.size)
  })

  repeats = find_repeats(words, Thresholds { min_count, min_words })
  var found = Map<List<u32>, List<Int>>()
  for phrase in repeats.phrases {
    starts = repeats.uses(phrase).map(start => Int(start)).sorted()
    expect starts.first() == Int(phrase.first) and starts.last() == Int(phrase.last)
    expect found.put(words[phrase.first..phrase.first + phrase.length].list(), starts) is none
  }

  expect found == expected
}

fn is_one_word_at(words: [u32], starts: [Int], distance: Int) -> Bool {
  neighbors = Set.of(starts.map(start => words[start + distance]))
  neighbors.size == 1 and not neighbors.has(0)
}

// The passage has 200 million phrases in it, so keeping them or even visiting them would show.
test "a long repeated passage takes little time and memory" {
  passage = List.filled_by(20_000, i => u32(i + 1)) + [boundary]
  words = List.filled(1, boundary) + passage.repeat(3)
  phrases = tasks.isolated(
    limits: tasks.Limits { cpu: :total(5s), memory: 1 << 22 },
    () => find_repeats(words, Thresholds { min_count: 3, min_words: 3 }).phrases,
  )
  expect phrases.map(phrase => (phrase.length, phrase.count)) == [(20_000, 3)]
}

test "counts stay exact when the table is cleared partway through a round" {
  var words: List<u32> = [boundary]
  for word in 1..=4 * max_finished_pairs {
    for _ in 0..2 + word % 3 { words.extend([u32(word), u32(word + 1), boundary]) }
  }

  phrases = find_repeats(words, Thresholds { min_count: 2, min_words: 2 }).phrases
  expect phrases.size == 4 * max_finished_pairs
  expect phrases.all(phrase => phrase.count == 2 + words[phrase.first] % 3)
}
