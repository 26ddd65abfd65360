// The writer's issues as one list of numbered words. Their text isn't kept.
import ./growth { Phrase }
import ./prose
import ./word_list { WordList, boundary }
import ./words

// Positions are 32 bits wide, which halves the memory that the search needs.
const max_positions = 0xffff_ffff

pub type TooManyWords {}

// `start` is the position of the issue's first word.
data Issue { name: Text, start: Size }

// A short word as it was typed, padded with zeros, which no word has in it. Comparing two of these
// follows no pointer.
data Spelling { low: u64, high: u64 }

const max_spelling_bytes = 16

pub type Corpus {
  pub readonly words: WordList,
  issues: List<Issue>,
  vocabulary: Map<Text, u32>,     // From each key to its number, which is its position here plus 1.
  spellings: Map<Spelling, u32>,  // Spares working out the key each time that a word is used.
}

pub fn Corpus.new() -> Corpus {
  Corpus { words: WordList.new(), issues: [], vocabulary: Map(), spellings: Map() }
}

// Issues have to be added from the oldest to the newest.
pub fn Corpus.add_issue(edit self, name: Str, text: Str) {
  @issues.push(Issue { name, start: @words.size() })
  var numbers = List<u32>()
  prose.each_token(text, token => match token {
    :word(span) => {
      number = @intern(text[span.start..span.end])
      numbers.push(number)
    }
    :stop => if (numbers.last() else boundary) != boundary { numbers.push(boundary) }
  })

  @words.add(numbers)
  if @words.size() > max_positions { fail TooManyWords {} }
}

// Returns none if no issue has the word.
pub fn Corpus.find_word(self, spelling: Str) -> u32? { @vocabulary.get(words.key(spelling)) }

pub fn Corpus.words_of(self, phrase: Phrase) -> List<u32> {
  List.filled_by(phrase.length, index => @words.at(phrase.first + index))
}

pub fn Corpus.text_of(self, phrase: Phrase) -> Text {
  var text = ""
  for word in @words_of(phrase) {
    if not text.is_empty() { text.push(' ') }
    text.add(@vocabulary.key_at(word - 1))
  }

  text
}

// Returns the name of the last issue that used the phrase.
pub fn Corpus.last_issue(self, phrase: Phrase) -> Str {
  @issues[@issues.partition_point(issue => issue.start <= phrase.last) - 1].name
}

inline fn Corpus.intern(edit self, word: Str) -> u32 {
  if word.size > max_spelling_bytes { return @intern_by_key(word) }
  spelling = Spelling {
    low: word.bytes.load_le64_padded(),
    high: word.bytes[min(8, word.size)..].load_le64_padded(),
  }

  if @spellings.get(spelling) is some(known) { return known }
  number = @intern_by_key(word)
  @spellings[spelling] = number
  number
}

fn Corpus.intern_by_key(edit self, word: Str) -> u32 {
  @vocabulary.get_or_insert(words.key(word), u32(@vocabulary.size + 1))
}
