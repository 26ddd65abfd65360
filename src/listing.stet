// Ranks the writer's recurring phrases, and lays them out as a table.
import parallel
import unicode
import ./corpus { Corpus }
import ./growth { Phrase, Thresholds }
import ./pages { Page, Pages }
import ./phrase_tree { PhraseTree }

// A core lays out rows with about this many words at a time, and a page of such pieces is written
// at once. A limit on the rows wouldn't bound a page's memory, since a phrase can be any length.
const words_per_piece = 3072
const words_per_page = 32 * words_per_piece

// A phrase's words are asked for this many rows before they're needed.
const prefetch_distance = 8

// The most used come first. Ties go to the longer phrase, and then to the one that she used first.
pub fn pet_phrases(issues: Corpus, thresholds: Thresholds) -> List<Phrase> {
  claim growth.is_the_list(result, issues.words.numbers, thresholds)

  var phrases = growth.find_phrases(issues.words, thresholds)
  rank(edit phrases)
  phrases
}

// Takes off the rows of the accepted phrases, and leaves the others as they were.
pub fn without_accepted(
  issues: Corpus,
  take phrases: List<Phrase>,
  accepted: PhraseTree,
) -> List<Phrase> {
  claim result == phrases.filter(phrase => {
    not accepted.has(issues.words.numbers, phrase.first, Int(phrase.first) + phrase.length)
  })

  if accepted.is_empty() { return phrases }
  parallel.filter(phrases, phrase => {
    end = Int(phrase.first) + phrase.length
    accepted.end_of_longest(issues.words, phrase.first, end) != end
  })
}

fn rank(edit phrases: [Phrase]) {
  claim is_permutation(phrases, old phrases)

  var any_count = u32(0), any_length = u32(0), any_first = u32(0)
  for phrase in phrases {
    any_count |= phrase.count
    any_length |= phrase.length
    any_first |= phrase.first
  }

  // The three keys nearly always fit in one number.
  (first_bits, length_bits) = (any_first.bit_width(), any_length.bit_width())
  if any_count.bit_width() + length_bits + first_bits < 63 {
    parallel.sort_by_int(edit phrases, phrase => {
      phrase.first - (((Int(phrase.count) << length_bits) + phrase.length) << first_bits)
    })
  } else {
    parallel.sort_by(
      edit phrases,
      phrase => (-Int(phrase.count), -Int(phrase.length), phrase.first),
    )
  }
}

// The list as it's printed. `rest` has the rows that haven't been laid out.
pub type Table { issues: read Corpus, columns: Columns, first_line: Text?, rest: [Phrase] }

pub fn Table.new(issues: Corpus, phrases: [Phrase]) -> Table {
  columns = Columns.new(issues, phrases)
  first_line = columns.first_line(phrases)
  Table { issues, columns, first_line, rest: phrases }
}

pub Table is Pages {
  fn next_page(edit self) -> Page? {
    if @first_line.take() is some(line) { return [line.into_bytes()] }
    if @rest.is_empty() { return none }
    page = first_page(@rest)
    @rest = @rest[page.sum(rows => rows.size)..]
    parallel.map(page, rows => @columns.lay_out(@issues, rows))
  }
}

// Returns the rows of each of its pieces.
fn first_page(phrases: [Phrase]) -> List<[Phrase]> {
  var page = List<[Phrase]>(), end = 0, words = 0
  while end < phrases.size and words < words_per_page {
    (start, limit) = (end, words + words_per_piece)
    while end < phrases.size and words < limit {
      words += phrases[end].length
      end += 1
    }

    page.push(phrases[start..end])
  }

  page
}

// `name_widths` has each issue's width on a screen.
type Columns { count_width: Int, issue_width: Int, name_widths: List<Int> }

fn Columns.new(issues: Corpus, phrases: [Phrase]) -> Columns {
  name_widths = issues.issue_names.map(name => unicode.display_width(name))
  (count, issue_width) = parallel.reduce(
    phrases,
    (u32(0), "last used in".size),
    (most, phrase) => (
      max(most.0, phrase.count),
      max(most.1, name_widths[issues.last_issue(phrase)]),
    ),
    (a, b) => (max(a.0, b.0), max(a.1, b.1)),
  )
  Columns { count_width: max("uses".size, "{count}".size), issue_width, name_widths }
}

// The phrase is the last column, so that a long one doesn't push the others out of line.
fn Columns.first_line(self, phrases: [Phrase]) -> Text {
  if phrases.is_empty() { return "No recurring phrases.\n" }
  "{"uses".pad_start(@count_width)}  {"last used in".pad_end(@issue_width)}  phrase\n"
}

simd fn Columns.lay_out(self, issues: Corpus, phrases: [Phrase]) -> List<u8> {
  var out = List<u8>(), count = u32(0), count_cell = ""
  out.reserve(64 * phrases.size)
  for index, phrase in phrases {
    if phrases.get(index + prefetch_distance) is some(later) {
      issues.words.codes.prefetch(later.first)
    }

    if phrase.count != count {
      count = phrase.count
      count_cell = "{count}".pad_start(@count_width) + "  "
    }

    issue = issues.last_issue(phrase)
    out.extend(count_cell)
    out.extend(issues.issue_names[issue])
    out.grow_by(@issue_width - @name_widths[issue] + 2, ' ')
    issues.write_phrase(phrase, edit out)
    out.push('\n')
  }

  out
}
