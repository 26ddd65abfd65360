import random
import ./corpus { Batch, Corpus }
import ./growth { Phrase, Thresholds }
import ./prose
import ./reader
import ./vocabulary { Vocabulary }
import ./word_list { WordList }
import ./words

// `words` begins and ends with a boundary.
pub fn find_phrases(words: [u32], min_count: Int, min_words: Int) -> List<Phrase> {
  var list = WordList.new()
  list.add(words[1..])
  growth.find_phrases(list, Thresholds { min_count, min_words })
    .sorted_by(phrase => (phrase.length, phrase.first))
}

pub fn words_of(words: [u32], phrase: Phrase) -> List<u32> {
  words[phrase.first..phrase.first + phrase.length].list()
}

// Each issue is a name and a text, and is read as a batch of its own.
pub fn corpus_of(issues: [(Text, Text)]) -> Corpus {
  var all = Batch.new(), known = Vocabulary.new()
  for (name, text) in issues {
    var batch = Batch.new()
    batch.start_issue(name)
    batch.add(reader.numbers_of(text, edit known))
    all.append(batch)
  }

  Corpus.new(all, known)
}

// Returns the words' keys, with a bar wherever a phrase has to stop.
pub fn runs(text: Str) -> Text {
  var finished = List<Text>(), run = List<Text>()
  prose.each_token(text, token => match token {
    :word(span) => run.push(words.key(text[span.start..span.end]))
    :stop => if not run.is_empty() { finished.push(replace(edit run, []).join(" ")) }
  })

  finished.join(" | ")
}

pub fn pick(edit rng: random.Rng, choices: [Text]) -> Text { choices[rng.below(choices.size)] }
