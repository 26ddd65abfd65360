import tasks
import ./helpers
import ./model { Token, spell }

type Low = Int where 1 <= it <= 3

fn counts(letters: Str) -> List<(List<u32>, Int)> {
  words = spell(letters)
  helpers.find_phrases(words, 2, 1)
    .map(phrase => (helpers.words_of(words, phrase), Int(phrase.count)))
}

test "a phrase stops at the end of its sentence" {
  expect counts("ab.cd.ab.cd") == [([1, 2], 2), ([3, 4], 2)]
}

test "uses may overlap" { expect counts("aaa.a") == [([1], 4), ([1, 1], 2)] }

test "a text with no repeats has no phrases" {
  expect counts("").is_empty() and counts("abc").is_empty()
}

// Half of the time, the words have such large numbers that they share one code.
test "it finds the model's phrases, each with its count and its first and last use" (
  tokens: List<Token>,
  extra_uses: Low,
  min_words: Low,
  share_code: Bool,
) {
  words = model.between_boundaries(tokens).map(word => if share_code { word << 16 } else { word })
  expect_model(words, extra_uses + 1, min_words)
}

fn expect_model(words: [u32], min_count: Int, min_words: Int) {
  expected = model.reported(words, min_count, min_words)
    .map((phrase, starts) => (phrase.size, starts[0], starts[starts.size - 1], starts.size))
  found = helpers.find_phrases(words, min_count, min_words)
    .map(phrase => (Int(phrase.length), Int(phrase.first), Int(phrase.last), Int(phrase.count)))
  expect found == expected.sorted()
}

// The passage has 200 million phrases in it, so keeping them or even visiting them would show.
test "a long repeated passage takes little time and memory" {
  passage = List.filled_by(20_000, i => u32(i + 1)) + [boundary]
  words = List.filled(1, boundary) + passage.repeat(3)
  phrases = tasks.isolated(
    limits: tasks.Limits { cpu: :total(5s), memory: 1 << 22 },
    () => helpers.find_phrases(words, 3, 3),
  )
  expect phrases.map(phrase => (phrase.length, phrase.count)) == [(20_000, 3)]
}

test "counts stay exact when the table is used again for another bin" {
  var words: List<u32> = [boundary]
  for word in 1..=2048 {
    for _ in 0..2 + word % 3 { words.extend([u32(word), u32(word + 1), boundary]) }
  }

  phrases = helpers.find_phrases(words, 2, 2)
  expect phrases.size == 2048
  expect phrases.all(phrase => phrase.count == 2 + words[phrase.first] % 3)
}
