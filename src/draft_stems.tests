import random
import ./helpers
import ./model

fn excerpt_of(issue: [u32], draft: [u32], size: StemSize) -> List<u32> {
  [boundary].list() + DraftStems.new(draft, size).excerpt(issue[1..])
}

test "it keeps each sentence's stretch of the draft's stems, with a word on each side" {
  expect excerpt_of(model.spell("xyabzzabxy.zz.ab.zabc"), model.spell("abc"), 2)
    == model.spell("yabzzabx.ab.zabc")
  expect excerpt_of(model.spell("xyz"), model.spell(each("abc", "")), 3) == [boundary]
  expect excerpt_of([boundary], model.spell("abc"), each(1, 2, 3)) == [boundary]
}

// Returns the reported phrases that are in the draft, with their counts.
fn in_draft(words: [u32], draft: [u32], min_words: Int) -> Map<List<u32>, Int> {
  wanted = model.all_phrases(draft)
  phrases = helpers.find_phrases(words, 2, min_words)
  Map
    .of(phrases, phrase => (helpers.words_of(words, phrase), Int(phrase.count)))
    .filter((phrase, _) => wanted.has(phrase))
}

// Stringing a few stock pieces together makes phrases that nest, overlap and hide each other.
fn generate(edit rng: random.Rng, pieces: [List<u32>], count: Int) -> List<u32> {
  var words: List<u32> = [boundary]
  for index in 0..count {
    words.extend(pieces[rng.below(pieces.size)])
    if index == count - 1 or rng.below(3) == 0 { words.push(boundary) }
  }

  words
}

test "the draft's phrases are the same in the excerpt as in all the words" (seed: Int) {
  var rng = random.new(seed)
  pieces = List.filled_by(5, _ => List.filled_by(1 + rng.below(9), _ => u32(1 + rng.below(5))))
  issue = generate(edit rng, pieces, rng.below(60))
  draft = generate(edit rng, pieces.map(piece => piece.first_items(4).list()), 2)
  for min_words in 1..=4 {
    excerpt = excerpt_of(issue, draft, min(min_words, 3))
    expect in_draft(excerpt, draft, min_words) == in_draft(issue, draft, min_words)
  }
}
