import random
import ./corpus { Batch, Corpus }
import ./growth { Phrase, Thresholds }
import ./model
import ./pages { Pages }
import ./prose
import ./reader
import ./vocabulary { Vocabulary }
import ./word_list { WordList }
import ./words

// `words` begins and ends with a boundary.
pub fn find_phrases(words: [u32], min_count: Int, min_words: Int) -> List<Phrase> {
  var list = WordList.new()
  list.add(words[1..])
  growth.find_phrases(list, Thresholds { min_count, min_words })
    .sorted_by(phrase => (phrase.length, phrase.first))
}

pub fn words_of(words: [u32], phrase: Phrase) -> List<u32> {
  words[phrase.first..phrase.first + phrase.length].list()
}

// Returns the words of each phrase that's found, with its count.
pub fn counts(words: [u32], min_count: Int = 2) -> List<(List<u32>, Int)> {
  find_phrases(words, min_count, 1).map(phrase => (words_of(words, phrase), Int(phrase.count)))
}

// The phrases have to be the model's, each with its count and its first and last use.
pub fn expect_model(words: [u32], min_count: Int, min_words: Int) {
  expected = model.reported(words, min_count, min_words)
    .map((phrase, starts) => (phrase.size, starts[0], starts[starts.size - 1], starts.size))
  found = find_phrases(words, min_count, min_words)
    .map(phrase => (Int(phrase.length), Int(phrase.first), Int(phrase.last), Int(phrase.count)))
  expect found == expected.sorted()
}

// Each issue is a name and a text, and is read as a batch of its own.
pub fn corpus_of(issues: [(Text, Text)]) -> Corpus {
  var all = Batch.new(), known = Vocabulary.new()
  for (name, text) in issues {
    var batch = Batch.new()
    batch.start_issue(name)
    batch.add(reader.numbers_of(text, edit known))
    all.append(batch)
  }

  Corpus.new(all, known)
}

// It also checks that both ways of writing the pages agree.
pub fn written<P: Pages + Copy>(result: P) -> Text {
  var first = copy result, second = copy result, in_turn = List<u8>(), overlapped = List<u8>()
  pages.write_in_turn(edit first, piece => in_turn.extend(piece))
  pages.write_overlapped(edit second, piece => overlapped.extend(piece))
  expect in_turn == overlapped
  in_turn.utf8_lossy()
}

// Returns the words' keys, with a bar wherever a phrase has to stop.
pub fn runs(text: Str) -> Text {
  var finished = List<Text>(), run = List<Text>()
  prose.each_token(text, token => match token {
    :word(span) => run.push(words.key(text[span.start..span.end]))
    :stop => if not run.is_empty() { finished.push(replace(edit run, []).join(" ")) }
  })

  finished.join(" | ")
}

pub fn pick(edit rng: random.Rng, choices: [Text]) -> Text { choices[rng.below(choices.size)] }

pub fn pick_pair(edit rng: random.Rng, choices: [(Text, Text)]) -> (Text, Text) {
  choices[rng.below(choices.size)]
}

// The marks that open and close a quotation.
pub const mark_pairs: List<(Text, Text)> = [
  ("\"", "\""),
  ("“", "”"),
  ("„", "“"),
  ("\u{201f}", "”"),
  ("«", "»"),
  ("»", "«"),
  ("\u{ff02}", "\u{ff02}"),
  ("「", "」"),
  ("『", "』"),
  ("'", "'"),
  ("‘", "’"),
  ("‚", "‘"),
  ("‹", "›"),
  ("›", "‹"),
  ("&ldquo;", "&rdquo;"),
  ("\\\"", "\\\""),
]
