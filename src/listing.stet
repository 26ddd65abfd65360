// Ranks the writer's recurring phrases, and lays them out as a table.
import parallel
import unicode
import ./corpus { Corpus }
import ./growth { Phrase, Thresholds }
import ./phrase_tree { PhraseTree }

// A core lays out rows with about this many words at a time, and a page of such pieces is written
// at once. A limit on the rows wouldn't bound a page's memory, since a phrase can be any length.
const words_per_piece = 3072
const words_per_page = 32 * words_per_piece

// A phrase's words are asked for this many rows before they're needed.
const prefetch_distance = 8

// The most used come first. Ties go to the longer phrase, and then to the one that she used first.
pub fn pet_phrases(issues: Corpus, thresholds: Thresholds) -> List<Phrase> {
  claim growth.is_the_list(result, issues.words.numbers, thresholds)

  var phrases = growth.find_phrases(issues.words, thresholds)
  rank(edit phrases)
  phrases
}

// Takes off the rows of the accepted phrases, and leaves the others as they were.
pub fn without_accepted(
  issues: Corpus,
  take phrases: List<Phrase>,
  accepted: PhraseTree,
) -> List<Phrase> {
  claim result == phrases.filter(phrase => {
    not accepted.has(issues.words.numbers, phrase.first, Int(phrase.first) + phrase.length)
  })

  if accepted.is_empty() { return phrases }
  parallel.filter(phrases, phrase => {
    end = Int(phrase.first) + phrase.length
    accepted.end_of_longest(issues.words, phrase.first, end) != end
  })
}

fn rank(edit phrases: [Phrase]) {
  claim is_permutation(phrases, old phrases)

  var any_count = u32(0), any_length = u32(0), any_first = u32(0)
  for phrase in phrases {
    any_count |= phrase.count
    any_length |= phrase.length
    any_first |= phrase.first
  }

  // The three keys nearly always fit in one number.
  (first_bits, length_bits) = (any_first.bit_width(), any_length.bit_width())
  if any_count.bit_width() + length_bits + first_bits < 63 {
    parallel.sort_by_int(edit phrases, phrase => {
      phrase.first - (((Int(phrase.count) << length_bits) + phrase.length) << first_bits)
    })
  } else {
    parallel.sort_by(
      edit phrases,
      phrase => (-Int(phrase.count), -Int(phrase.length), phrase.first),
    )
  }
}

// Each page is laid out while the one before is written, so `add` can't wait.
pub fn write_table<E>(issues: Corpus, phrases: [Phrase], add: nonblocking fn([u8]) fails E) {
  columns = Columns.new(issues, phrases)
  add(columns.first_line(phrases))
  if phrases.is_empty() { return }

  var pages = List.filled(2, List<List<u8>>()), done = 0
  _ = pages.pipeline(
    phrases.size,
    (_, edit pieces) => {
      pieces = columns.next_page(issues, phrases, edit done)
      not pieces.is_empty()
    },
    (_, edit pieces) => for piece in pieces { add(piece) },
  )
}

// Writes the same table one page after another, for an `add` that may wait, as a file's does.
pub fn write_table_in_turn<E>(issues: Corpus, phrases: [Phrase], add: fn([u8]) fails E) {
  columns = Columns.new(issues, phrases)
  add(columns.first_line(phrases))

  var done = 0
  while done < phrases.size {
    for piece in columns.next_page(issues, phrases, edit done) { add(piece) }
  }
}

// Returns the rows of each of its pieces.
fn first_page(phrases: [Phrase]) -> List<[Phrase]> {
  var page = List<[Phrase]>(), end = 0, words = 0
  while end < phrases.size and words < words_per_page {
    (start, limit) = (end, words + words_per_piece)
    while end < phrases.size and words < limit {
      words += phrases[end].length
      end += 1
    }

    page.push(phrases[start..end])
  }

  page
}

// `name_widths` has each issue's width on a screen.
type Columns { count_width: Int, issue_width: Int, name_widths: List<Int> }

fn Columns.new(issues: Corpus, phrases: [Phrase]) -> Columns {
  name_widths = issues.issue_names.map(name => unicode.display_width(name))
  (count, issue_width) = parallel.reduce(
    phrases,
    (u32(0), "last used in".size),
    (most, phrase) => (
      max(most.0, phrase.count),
      max(most.1, name_widths[issues.last_issue(phrase)]),
    ),
    (a, b) => (max(a.0, b.0), max(a.1, b.1)),
  )
  Columns { count_width: max("uses".size, "{count}".size), issue_width, name_widths }
}

// The phrase is the last column, so that a long one doesn't push the others out of line.
fn Columns.first_line(self, phrases: [Phrase]) -> Text {
  if phrases.is_empty() { return "No recurring phrases.\n" }
  "{"uses".pad_start(@count_width)}  {"last used in".pad_end(@issue_width)}  phrase\n"
}

// `done` counts the rows that have been laid out.
fn Columns.next_page(self, issues: Corpus, phrases: [Phrase], edit done: Int) -> List<List<u8>> {
  page = first_page(phrases[done..])
  done += page.sum(rows => rows.size)
  parallel.map(page, rows => @lay_out(issues, rows))
}

simd fn Columns.lay_out(self, issues: Corpus, phrases: [Phrase]) -> List<u8> {
  var out = List<u8>(), count = u32(0), count_cell = ""
  out.reserve(64 * phrases.size)
  for index, phrase in phrases {
    if phrases.get(index + prefetch_distance) is some(later) {
      issues.words.codes.prefetch(later.first)
    }

    if phrase.count != count {
      count = phrase.count
      count_cell = "{count}".pad_start(@count_width) + "  "
    }

    issue = issues.last_issue(phrase)
    out.extend(count_cell)
    out.extend(issues.issue_names[issue])
    out.grow_by(@issue_width - @name_widths[issue] + 2, ' ')
    issues.write_phrase(phrase, edit out)
    out.push('\n')
  }

  out
}
