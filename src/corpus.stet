// The writer's issues as one list of numbered words. Their text isn't kept.
import ./growth { Phrase }
import ./reader { Reader }
import ./vocabulary { Vocabulary }
import ./word_list { WordList }

// Positions are 32 bits wide, which halves the memory that the search needs.
const max_positions = 0xffff_ffff

pub type TooManyWords {}

// `start` is the position of the issue's first word.
data Issue { name: Text, start: Size }

pub type Corpus {
  pub readonly words: WordList,
  issues: List<Issue>,
  vocabulary: Vocabulary,
  reader: Reader,
}

pub fn Corpus.new() -> Corpus {
  Corpus { words: WordList.new(), issues: [], vocabulary: Vocabulary.new(), reader: Reader.new() }
}

// Issues have to be added from the oldest to the newest.
pub fn Corpus.add_issue(edit self, name: Str, text: Str) {
  @issues.push(Issue { name, start: @words.size() })
  var numbers = List<u32>()
  @reader.read(
    text,
    (new_words, told) => @vocabulary.learn(new_words, told),
    more => numbers.extend(more),
  )
  @words.add(numbers)
  if @words.size() > max_positions { fail TooManyWords {} }
}

// Returns none if no issue has the word.
pub fn Corpus.find_word(self, spelling: Str) -> u32? { @vocabulary.find(spelling) }

pub fn Corpus.words_of(self, phrase: Phrase) -> List<u32> {
  List.filled_by(phrase.length, index => @words.at(phrase.first + index))
}

pub fn Corpus.text_of(self, phrase: Phrase) -> Text {
  var text = ""
  for word in @words_of(phrase) {
    if not text.is_empty() { text.push(' ') }
    text.add(@vocabulary.key_of(word))
  }

  text
}

// Returns the name of the last issue that used the phrase.
pub fn Corpus.last_issue(self, phrase: Phrase) -> Str {
  @issues[@issues.partition_point(issue => issue.start <= phrase.last) - 1].name
}
