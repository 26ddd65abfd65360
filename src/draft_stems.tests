import random
import ./helpers
import ./model
import ./reader { Reader }
import ./vocabulary { Vocabulary }
import ./word_list { boundary }

// The words have each kind of head, and two ways to be typed.
const spellings: List<List<Text>> = [
  [".", "!"],
  ["a", "A"],
  ["it's", "It’s"],
  ["été", "e\u{301}te\u{301}"],
  ["attaché", "Attache\u{301}"],
  ["consommé", "consomme\u{301}"],
  ["b", "B"],
]

// The spaces can spread the words over several of the reader's windows.
fn typed(words: [u32], spaces: Int) -> Text {
  List.filled_by(words.size, at => spellings[words[at]][at % 2]).join(" ".repeat(spaces))
}

fn excerpt_of(issue: [u32], draft: [u32], size: StemSize, spaces: Int = 1) -> List<u32> {
  // This gives each word the number that it has here.
  var vocabulary = Vocabulary.new(), kept: List<u32> = [boundary]
  _ = reader.numbers_of(typed([1, 2, 3, 4, 5, 6], 1), edit vocabulary)
  stems = DraftStems.new(draft, Sketcher.new(vocabulary), size)

  var issue_reader = Reader.new()
  skipped = issue_reader.read_excerpt(
    typed(issue, spaces),
    stems,
    (new_words, known) => vocabulary.learn(new_words, known),
    more => kept.extend(more),
  )
  expect kept.size + skipped == issue.size
  kept
}

test "it keeps each sentence's stretch of the draft's stems, with a word on each side" {
  expect excerpt_of(
    model.spell("deabffabde.ff.ab.fabc"),
    model.spell("abc"),
    2,
    each(1, 3000, 9000),
  ) == model.spell("eabffabd.ab.fabc")
  expect excerpt_of(model.spell("def"), model.spell(each("abc", "")), 3) == [boundary]
  expect excerpt_of([boundary], model.spell("abc"), each(1, 2, 3)) == [boundary]
}

// Returns the reported phrases that are in the draft, with their counts.
fn in_draft(words: [u32], draft: [u32], min_words: Int) -> Map<List<u32>, Int> {
  wanted = model.all_phrases(draft)
  phrases = helpers.find_phrases(words, 2, min_words)
  Map
    .of(phrases, phrase => (helpers.words_of(words, phrase), Int(phrase.count)))
    .filter((phrase, _) => wanted.has(phrase))
}

// Stringing a few stock pieces together makes phrases that nest, overlap and hide each other.
fn generate(edit rng: random.Rng, pieces: [List<u32>], count: Int) -> List<u32> {
  var words: List<u32> = [boundary]
  for index in 0..count {
    words.extend(pieces[rng.below(pieces.size)])
    if index == count - 1 or rng.below(3) == 0 { words.push(boundary) }
  }

  words
}

test "the draft's phrases are the same in the excerpt as in all the words" (seed: Int) {
  var rng = random.new(seed)
  pieces = List.filled_by(5, _ => List.filled_by(1 + rng.below(9), _ => u32(1 + rng.below(5))))
  issue = generate(edit rng, pieces, rng.below(60))
  draft = generate(edit rng, pieces.map(piece => piece.first_items(4).list()), 2)
  for min_words in 1..=4 {
    excerpt = excerpt_of(issue, draft, min(min_words, 3), 1 + 100 * rng.below(2))
    expect in_draft(excerpt, draft, min_words) == in_draft(issue, draft, min_words)
  }
}
