import random
import ./helpers { counts, expect_model }
import ./model { spell }

// Returns the phrases as letters, each with its count, as in "ab 2, c 3".
fn listed(letters: Str, min_count: Int = 2) -> Text {
  counts(spell(letters), min_count)
    .map(((phrase, count)) => "{phrase.map(word => "{Char(u8(word - 1) + 'a')}").join("")} {count}")
    .sorted()
    .join(", ")
}

test "the parts of a phrase are hidden" { expect listed("abc.abc") == "abc 2" }

test "one use elsewhere brings a part back, with all of its uses" {
  expect listed("abc.abc.bc") == "abc 2, bc 3"
}

test "a phrase that's twice in a longer one is hidden, though their counts differ" {
  expect listed("ababa.ababa") == "ababa 2"
  expect listed("abcab.abcab") == "abcab 2"
  expect listed("abcab.ab.abcab") == "ab 5, abcab 2"
}

test "overlapping uses of the longer phrase can hide one" { expect listed("aaaaa") == "aaaa 2" }

test "two longer phrases can't hide one between them" {
  expect listed("abc.abd.abc.abd") == "ab 4, abc 2, abd 2"
}

test "a longer phrase that's too rare to report hides nothing" {
  expect listed("abcab.abcab", min_count: 3) == "ab 4"
}

test "it agrees with the model on every text of eight words or boundaries, from two words" {
  for code in 0..3.pow(8) {
    words = model.between_boundaries(List.filled_by(8, i => u32(code / 3.pow(i) % 3)))
    for min_count in 2..=3 { expect_model(words, min_count, 1) }
  }
}

// Stringing a few stock pieces together makes long phrases that nest and overlap.
test "it agrees with the model on texts made of repeated pieces" (seed: Int) {
  var rng = random.new(seed), tokens = List<model.Token>()
  pieces = List.filled_by(4, _ => List.filled_by(1 + rng.below(7), _ => u32(1 + rng.below(3))))
  for _ in 0..rng.below(25) {
    for word in pieces[rng.below(4)] { tokens.push(word) }
    if rng.below(2) == 0 { tokens.push(0) }
  }

  expect_model(model.between_boundaries(tokens), 2 + rng.below(3), 1 + rng.below(3))
}

test "it agrees with the model on every sentence of twelve words, from two words" {
  for code in 0..1 << 11 {
    words = model.between_boundaries(List.filled_by(12, i => u32(1 + ((code >> i) & 1))))
    expect_model(words, 2 + code % 2, 1)
  }
}

test "a phrase at both ends of a long one is hidden, unless a copy differs anywhere between" {
  middle = List.filled_by(2 * short_match, i => u32(i + 3))
  sentence = [1, 2].list().map(word => u32(word)) + middle + [1, 2, 0]
  var words = [u32(0)].list() + sentence.repeat(3)
  expect counts(words).all(((phrase, _)) => phrase != [1, 2])

  copy_start = 1 + each(0..3) * sentence.size
  words[copy_start + 2 + each(0, short_match - 1, short_match, middle.size - 1)] = each(0, 999)
  expect counts(words).has(([1, 2], 6))
}
