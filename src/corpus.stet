// The writer's issues as one list of numbered words. Their text isn't kept.
import ./growth { Phrase }
import ./vocabulary { Vocabulary }
import ./word_list { WordList }

// `start` is the position of the issue's first word.
data Issue { name: Text, start: Size }

// Some issues in a row, from the oldest to the newest.
pub type Batch { pub readonly words: WordList, issues: List<Issue>, left_out: Size = 0 }

pub fn Batch.new() -> Batch { Batch { words: WordList.new(), issues: [] } }

pub fn Batch.is_empty(self) -> Bool { @issues.is_empty() }

pub fn Batch.start_issue(edit self, take name: Text) {
  @issues.push(Issue { name, start: @words.size() })
  @words.start_part()
}

// Adds words to the latest issue. Each of its sentences has to have a boundary after it.
pub fn Batch.add(edit self, numbers: [u32]) { @words.add(numbers) }

pub fn Batch.leave_out(edit self, count: Size) { @left_out += count }

// Counts the words and boundaries, with any that were left out.
pub fn Batch.full_size(self) -> Size { @words.size() + @left_out }

pub fn Batch.append(edit self, take later: Batch) {
  @left_out += later.left_out
  for issue in take later.issues {
    @issues.push(Issue { name: take issue.name, start: @words.size() - 1 + issue.start })
  }

  @words.append(later.words)
}

pub fn Batch.reserve(edit self, word_count: Size) { @words.reserve(word_count) }

// The positions are divided into stretches of this many, to find their issues quickly.
const stretch_size = 512

pub type Corpus {
  pub readonly words: WordList,
  pub readonly issue_names: List<Text>,
  issue_ends: List<Size>,
  first_issues: List<Size>,  // The issue that each stretch starts in.
  vocabulary: Vocabulary,
}

pub fn Corpus.new(take all: Batch, take vocabulary: Vocabulary) -> Corpus {
  var issue_names = List<Text>(), issue_ends = List<Size>(), first_issues = List<Size>()
  for index in 0..all.issues.size {
    end = all.issues.get(index + 1)?.start else all.words.size()
    issue_names.push(replace(edit all.issues[index].name, ""))
    issue_ends.push(end)
    first_issues.grow_to(end.ceil_div(stretch_size), index)
  }

  Corpus { words: take all.words, issue_names, issue_ends, first_issues, vocabulary }
}

// Returns none if no issue has the word.
pub fn Corpus.find_word(self, spelling: Str) -> u32? { @vocabulary.find(spelling) }

pub fn Corpus.words_of(self, phrase: Phrase) -> List<u32> {
  List.filled_by(phrase.length, index => @words.at(phrase.first + index))
}

// Adds the phrase's words, with spaces between them.
pub inline fn Corpus.write_phrase(self, phrase: Phrase, edit out: List<u8>) {
  for position in phrase.first..phrase.first + phrase.length {
    out.extend(@vocabulary.key_of(@words.at(position)))
    out.push(' ')
  }

  out.pop()
}

pub fn Corpus.text_of(self, phrase: Phrase) -> Text {
  var text = List<u8>()
  @write_phrase(phrase, edit text)
  text.into_text() else panic("keys are text")
}

// Returns the index of the last issue that used the phrase.
pub inline fn Corpus.last_issue(self, phrase: Phrase) -> Int {
  var issue = @first_issues[phrase.last / stretch_size]
  while @issue_ends[issue] <= phrase.last { issue += 1 }
  issue
}
