// The writer's issues as one list of numbered words. Their text isn't kept.
import ./growth { Phrase }
import ./standing { Standing }
import ./vocabulary { Vocabulary }
import ./warnings { Warning }
import ./word_list { WordList }

// `start` is the position of the issue's first word.
data Issue { name: Text, start: Size }

// Some issues in a row, from the oldest to the newest.
pub type Batch {
  pub readonly words: WordList,
  issues: List<Issue>,
  skipped: Size = 0,  // How many words and boundaries were read but not added.
  warnings: List<Warning> = [],
  // For each position, the name of the issue that it was added to. The first boundary has none.
  pub readonly sources: ProofOnly<List<Text>> = proof_only([""]),
}
  claim @sources.size == @words.numbers.size and are_sources(@sources, @issues)

spec fn are_sources(sources: [Text], issues: [Issue]) -> Bool {
  end_of(issues, -1, sources.size) == 1 and every index, issue in issues {
    1 <= issue.start <= end_of(issues, index, sources.size) <= sources.size
      and every position in issue.start..end_of(issues, index, sources.size) {
        sources[position] == issue.name
      }
  }
}

spec fn end_of(issues: [Issue], index: Int, size: Int) -> Int {
  if issues.get(index + 1) is some(next) { next.start } else { size }
}

pub fn Batch.new() -> Batch { Batch { words: WordList.new(), issues: [] } }

pub spec fn Batch.latest_name(self) -> Text { @issues.last()?.name else "" }

pub fn Batch.is_empty(self) -> Bool { @issues.is_empty() }

pub fn Batch.start_issue(edit self, take name: Text) {
  claim @latest_name() == name and @sources == old @sources

  @issues.push(Issue { name, start: @words.size() })
  @words.start_part()
}

// Adds words to the latest issue. Each of its sentences has to have a boundary after it.
pub fn Batch.add(edit self, numbers: [u32]) {
  require not @is_empty()
  claim @words.numbers == old @words.numbers + numbers
    and @latest_name() == (old self).latest_name()
  claim @sources == old @sources + numbers.map(_ => @latest_name())

  @sources = proof_only(@sources + numbers.map(_ => @latest_name()))
  @words.add(numbers)
}

pub fn Batch.count_skipped(edit self, count: Size) { @skipped += count }

pub fn Batch.warn(edit self, take warnings: List<Warning>) { @warnings.append(warnings) }

// Counts the words and boundaries, with any that were skipped.
pub fn Batch.full_size(self) -> Size { @words.size() + @skipped }

pub fn Batch.append(edit self, later: Batch) {
  claim @words.numbers == old @words.numbers + later.words.numbers[1..]
  claim @sources == old @sources + later.sources[1..]

  @skipped += later.skipped
  @warnings.extend(later.warnings)
  shift = @words.size() - 1
  for index, issue in later.issues {
    invariant @issues.size == old @issues.size + index
      and @issues[..old @issues.size] == old @issues
    invariant every i in old @issues.size..@issues.size {
      moved = later.issues[i - old @issues.size]
      @issues[i].name == moved.name and @issues[i].start == shift + moved.start
    }

    @issues.push(Issue { name: issue.name, start: shift + issue.start })
  }

  @sources = proof_only(@sources + later.sources[1..])

  @words.append(later.words)
}

pub fn Batch.reserve(edit self, word_count: Size) { @words.reserve(word_count) }

// The positions are divided into stretches of this many, to find their issues quickly.
const stretch_size = 512

pub type Corpus {
  pub readonly words: WordList,
  pub readonly issue_names: List<Text>,
  pub readonly warnings: List<Warning>,  // In the order of the issues, and then of their lines.
  pub readonly issue_ends: List<Size>,
  first_issues: List<Size>,  // The issue that each stretch starts in.
  vocabulary: Vocabulary,
  pub readonly sources: ProofOnly<List<Text>>,
}
  claim @issue_names.size == @issue_ends.size
  claim every index, end in @issue_ends {
    every position in (@issue_ends.get(index - 1) else 1)..end {
      @sources.get(position) == @issue_names[index]
    }
  }
  claim are_first_issues(@first_issues, @issue_ends)

// No stretch starts in an earlier issue than it says.
spec fn are_first_issues(first_issues: [Size], ends: [Size]) -> Bool {
  every stretch, issue in first_issues {
    issue < ends.size and (issue == 0 or ends[issue - 1] <= stretch * stretch_size)
  }
}

pub fn Corpus.new(take all: Batch, take vocabulary: Vocabulary) -> Corpus {
  claim result.words.numbers == all.words.numbers and result.sources == all.sources

  var issue_names = List<Text>(), issue_ends = List<Size>(), first_issues = List<Size>()
  for index in 0..all.issues.size {
    invariant issue_names.size == index and issue_ends.size == index
    invariant every i in 0..index {
      issue_names[i] == all.issues[i].name
        and issue_ends[i] == end_of(all.issues, i, all.sources.size)
    }

    invariant (issue_ends.last() else 0) <= first_issues.size * stretch_size

    end = all.issues.get(index + 1)?.start else all.words.size()
    issue_names.push(all.issues[index].name)
    issue_ends.push(end)
    first_issues.grow_to(end.ceil_div(stretch_size), index)
  }

  sources = all.sources
  Corpus {
    words: take all.words,
    issue_names,
    warnings: take all.warnings,
    issue_ends,
    first_issues,
    vocabulary,
    sources,
  }
}

pub fn Corpus.leave_out_standing(edit self, phrases: Standing) {
  claim standing.is_left_out(old @words.numbers, @words.numbers, phrases.tree)
  claim @sources == old @sources and @issue_ends == old @issue_ends

  phrases.leave_out(edit @words)
}

// Returns none if the word has no number. In `mark`, the draft's words have theirs too, even those
// that no issue has.
pub fn Corpus.find_word(self, spelling: Str) -> u32? { @vocabulary.find(spelling) }

pub spec fn Corpus.numbers_of(self, phrase: Phrase) -> [u32] {
  end = min(phrase.first + phrase.length, @words.numbers.size)
  @words.numbers[min(phrase.first, end)..end]
}

pub fn Corpus.words_of(self, phrase: Phrase) -> List<u32> {
  claim result == @numbers_of(phrase)

  List.filled_by(phrase.length, index => @words.at(phrase.first + index))
}

// Adds the phrase's words, with spaces between them.
pub inline fn Corpus.write_phrase(self, phrase: Phrase, edit out: List<u8>) {
  for position in phrase.first..phrase.first + phrase.length {
    out.extend(@vocabulary.key_of(@words.at(position)))
    out.push(' ')
  }

  out.pop()
}

pub fn Corpus.text_of(self, phrase: Phrase) -> Text {
  var text = List<u8>()
  @write_phrase(phrase, edit text)
  text.into_text() else panic("keys are text")
}

// Returns the index of the last issue that used the phrase.
pub inline fn Corpus.last_issue(self, phrase: Phrase) -> Int {
  claim phrase.last == 0 or @sources.get(phrase.last) == @issue_names[result]

  var issue = @first_issues[phrase.last / stretch_size]
  while @issue_ends[issue] <= phrase.last { issue += 1 }

  issue
}
