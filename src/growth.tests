import tasks
import ./helpers { counts, expect_model }
import ./model { Token, spell }

type Low = Int where 1 <= it <= 3

test "a phrase stops at the end of its sentence" {
  expect counts(spell("ab.cd.ab.cd")) == [([1, 2], 2), ([3, 4], 2)]
}

test "uses may overlap" { expect counts(spell("aaa.a")) == [([1], 4), ([1, 1], 2)] }

test "a text with no repeats has no phrases" {
  expect counts(spell("")).is_empty() and counts(spell("abc")).is_empty()
}

// Half of the time, the words have such large numbers that they share one code.
test "it finds the model's phrases, each with its count and its first and last use" (
  tokens: List<Token>,
  extra_uses: Low,
  min_words: Low,
  share_code: Bool,
) {
  words = model.between_boundaries(tokens).map(word => if share_code { word << 16 } else { word })
  expect_model(words, extra_uses + 1, min_words)
}

// The passage has 200 million phrases in it, so keeping them or even visiting them would show.
test "a long repeated passage takes little time and memory" {
  passage = List.filled_by(20_000, i => u32(i + 1)) + [boundary]
  words = List.filled(1, boundary) + passage.repeat(3)
  phrases = tasks.isolated(
    limits: tasks.Limits { cpu: :total(5s), memory: 1 << 22 },
    () => helpers.find_phrases(words, 3, 3),
  )
  expect phrases.map(phrase => (phrase.length, phrase.count)) == [(20_000, 3)]
}

test "counts stay exact when the table is used again for another bin" {
  var words: List<u32> = [boundary]
  for word in 1..=2048 {
    for _ in 0..2 + word % 3 { words.extend([u32(word), u32(word + 1), boundary]) }
  }

  phrases = helpers.find_phrases(words, 2, 2)
  expect phrases.size == 2048
  expect phrases.all(phrase => phrase.count == 2 + words[phrase.first] % 3)
}
