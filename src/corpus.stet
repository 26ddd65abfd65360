// The writer's issues as one list of numbered words. Their text isn't kept.
import ./growth { Phrase }
import ./vocabulary { Vocabulary }
import ./word_list { WordList }

// `start` is the position of the issue's first word.
data Issue { name: Text, start: Size }

// Some issues in a row, from the oldest to the newest.
pub type Batch { pub readonly words: WordList, issues: List<Issue> }

pub fn Batch.new() -> Batch { Batch { words: WordList.new(), issues: [] } }

pub fn Batch.is_empty(self) -> Bool { @issues.is_empty() }

pub fn Batch.start_issue(edit self, take name: Text) {
  @issues.push(Issue { name, start: @words.size() })
  @words.start_part()
}

// Adds words to the latest issue. Each of its sentences has to have a boundary after it.
pub fn Batch.add(edit self, numbers: [u32]) { @words.add(numbers) }

pub fn Batch.append(edit self, take later: Batch) {
  for issue in take later.issues {
    @issues.push(Issue { name: take issue.name, start: @words.size() - 1 + issue.start })
  }

  @words.append(later.words)
}

pub fn Batch.reserve(edit self, word_count: Size) { @words.reserve(word_count) }

pub type Corpus { pub readonly words: WordList, issues: List<Issue>, vocabulary: Vocabulary }

pub fn Corpus.new(take all: Batch, take vocabulary: Vocabulary) -> Corpus {
  Corpus { words: take all.words, issues: take all.issues, vocabulary }
}

// Returns none if no issue has the word.
pub fn Corpus.find_word(self, spelling: Str) -> u32? { @vocabulary.find(spelling) }

pub fn Corpus.words_of(self, phrase: Phrase) -> List<u32> {
  List.filled_by(phrase.length, index => @words.at(phrase.first + index))
}

pub fn Corpus.text_of(self, phrase: Phrase) -> Text {
  var text = ""
  for word in @words_of(phrase) {
    if not text.is_empty() { text.push(' ') }
    text.add(@vocabulary.key_of(word))
  }

  text
}

// Returns the name of the last issue that used the phrase.
pub fn Corpus.last_issue(self, phrase: Phrase) -> Str {
  @issues[@issues.partition_point(issue => issue.start <= phrase.last) - 1].name
}
