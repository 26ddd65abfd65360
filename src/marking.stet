// Finds the listed phrases in a draft, and marks each with the number of a note.
part proofs/marking

import ./corpus { Corpus }
import ./growth { Phrase }
import ./ignore { Ignored }
import ./pages { Page, Pages }
import ./pairs { Pair }
import ./phrase_tree { PhraseTree, beginning_has_number, number_after, number_of, numbers_differ }
import ./prose { Span }
import ./word_list { WordList, boundary }

// A page of notes ends once it has this many bytes.
const bytes_per_page = 1 << 16

// The draft with its marks. The notes follow it, in the order that their phrases come up.
pub type MarkedDraft {
  issues: read Corpus,
  text: Text?,  // It's none once it has been laid out.
  noted: List<Phrase>,
  notes_done: Size = 0,
}

pub fn MarkedDraft.new(
  issues: Corpus,
  phrases: [Phrase],
  draft: Str,
  ignored: Ignored,
) -> MarkedDraft {
  var notes = Map<u32, Int>(), labels = List<Label>()
  for mark in find_marks(issues, phrases, words_of_draft(issues, draft, ignored)) {
    numbers = mark.phrases.map(phrase => "{notes.get_or_insert(phrase, notes.size + 1)}")
    labels.push(Label { span: mark.span, numbers: numbers.join(",") })
  }

  var text = with_labels(draft, labels)
  if not notes.is_empty() {
    text.add(if draft.ends_with("\n") { "\n" } else { "\n\n" })
  }

  MarkedDraft { issues, text, noted: notes.map((index, _) => phrases[index]) }
}

pub MarkedDraft is Pages {
  fn next_page(edit self) -> Page? {
    if @text.take() is some(text) { return [text.into_bytes()] }
    var notes = ""
    while notes.size < bytes_per_page and @noted.get(@notes_done) is some(phrase) {
      @notes_done += 1
      notes.add("[{@notes_done}] {@issues.text_of(phrase)}: ")
      notes.add("{phrase.count} uses, last in {@issues.issue_names[@issues.last_issue(phrase)]}\n")
    }

    if notes.is_empty() { none } else { [notes.into_bytes()] }
  }
}

// A mark as it's printed, with the numbers of its notes.
data Label { span: Span, numbers: Text }

fn with_labels(draft: Str, labels: [Label]) -> Text {
  claim result.bytes == labeled(draft, labels)

  // Taking the marks out again gives back every byte of the draft.
  claim unlabeled(result, labels) == draft.bytes

  var output = "", copied = 0
  for index, label in labels {
    invariant copied == end_of_last(labels[..index]) and 0 <= copied <= draft.size

    output.add(draft[copied..label.span.start])
    output.add("=={draft[label.span.start..label.span.end]}==[{label.numbers}]")
    copied = label.span.end
  }

  output.add(draft[copied..])
  proof labels_come_out(draft, labels, [])
  output
}

// The text with "==" put in before each span, and "==[numbers]" after it.
spec fn labeled(text: [u8], labels: [Label]) -> [u8] {
  last = labels.last() else return text
  (start, end) = (last.span.start, last.span.end)
  if not (0 <= start <= end <= text.size) { return [] }
  labeled(text[..start], labels[..labels.size - 1])
    + "==".bytes
    + text[start..end]
    + "==[".bytes
    + last.numbers.bytes
    + "]".bytes
    + text[end..]
}

// The text with as many bytes as those cut out, from the last mark back to the first.
spec fn unlabeled(text: [u8], labels: [Label]) -> [u8] {
  last = labels.last() else return text
  earlier = labels[..labels.size - 1]
  start = last.span.start + earlier.sum(label => "====[]".size + label.numbers.size)
  end = start + "==".size + last.span.end - last.span.start
  after = end + "==[]".size + last.numbers.size
  if not (0 <= start and start + 2 <= end and after <= text.size) { return [] }
  unlabeled(text[..start] + text[start + 2..end] + text[after..], earlier)
}

// Phrases that share a word are in one mark, which has their indexes in the list.
data Mark { span: Span, phrases: Set<u32> }

// `number` is none where a phrase has to stop, and for a word that has none. A use that begins
// here and ends by word `accepted_end` lies inside an accepted phrase.
data DraftWord { span: Span, number: u32?, accepted_end: Int }

// The vocabulary has to have the draft's words, or an accepted phrase that the issues lack is
// missed.
fn words_of_draft(issues: Corpus, draft: Str, ignored: Ignored) -> List<DraftWord> {
  // A list of words begins with a boundary.
  nowhere = Span { start: 0, end: 0 }
  var spans: List<Span> = [nowhere], numbers = List<u32>()
  prose.each_token(draft, token => match token {
    :word(span) => {
      spans.push(span)
      numbers.push(issues.find_word(draft[span.start..span.end]) else boundary)
    }
    :stop => {
      spans.push(nowhere)
      numbers.push(boundary)
    }
  })

  var words = WordList.new()
  words.add(numbers)
  ignored.standing.leave_out(edit words)
  accepted_ends = ignored.accepted.reaches(words)
  List.filled_by(spans.size, at => DraftWord {
    span: spans[at],
    number: if words.at(at) == boundary { none } else { words.at(at) },
    accepted_end: accepted_ends[at],
  })
}

// The draft has the phrase's words from word `at` on.
spec fn is_used_at(words: [DraftWord], at: Int, phrase: [u32]) -> Bool {
  phrase.size > 0
    and 0 <= at <= words.size - phrase.size
    and every k, word in phrase { words[at + k].number == word }
}

// That use doesn't lie inside an accepted phrase.
spec fn is_due_at(words: [DraftWord], at: Int, phrase: [u32]) -> Bool {
  is_used_at(words, at, phrase) and at + phrase.size > words[at].accepted_end
}

// The mark names the phrase, and goes around its use at word `at`.
spec fn Mark.has_use(self, words: [DraftWord], listed: [[u32]], index: Int, at: Int) -> Bool {
  0 <= index < listed.size
    and is_due_at(words, at, listed[index])
    and u32.of(index) is some(named)
    and @phrases.has(named)
    and @span.start <= words[at].span.start
    and words[at + listed[index].size - 1].span.end <= @span.end
}

// Each use of a listed phrase that's due a mark, and starts before word `end`, has one.
spec fn has_every_use(marks: [Mark], words: [DraftWord], listed: [[u32]], end: Int) -> Bool {
  every at in 0..end {
    every index, phrase in listed {
      if is_due_at(words, at, phrase) {
        any mark in marks { mark.has_use(words, listed, index, at) }
      }
    }
  }
}

// The mark only names phrases that are in it, and each of its bytes is in a use that's due one.
spec fn Mark.is_earned(self, words: [DraftWord], listed: [[u32]]) -> Bool {
  (every index in @phrases {
    any at in 0..words.size { @has_use(words, listed, index, at) }
  }) and every byte in @span.start..@span.end { is_in_a_use(words, listed, byte) }
}

spec fn is_in_a_use(words: [DraftWord], listed: [[u32]], byte: Int) -> Bool {
  any at in 0..words.size {
    any phrase in listed {
      is_due_at(words, at, phrase)
        and words[at].span.start <= byte < words[at + phrase.size - 1].span.end
    }
  }
}

fn find_marks(issues: Corpus, phrases: [Phrase], words: [DraftWord]) -> List<Mark> {
  spec listed = phrases.map(phrase => issues.numbers_of(phrase))
  claim has_every_use(result, words, listed, words.size)
  claim every mark in result { mark.is_earned(words, listed) }

  var tree = PhraseTree.new()
  for index, phrase in phrases {
    invariant tree.phrases == listed[..index]

    tree.add(issues.words_of(phrase), u32(index))
  }

  var marks = List<Mark>()
  for first in 0..words.size { mark_from(tree, words, first, edit marks) }

  marks
}

// Marks each listed phrase that begins at word `first`, unless it's inside an accepted one.
fn mark_from(tree: PhraseTree, words: [DraftWord], first: Size, edit marks: List<Mark>) {
  proved require first < words.size, has_every_use(marks, words, tree.phrases, first)
  proved require every mark in marks { mark.is_earned(words, tree.phrases) }
  claim has_every_use(marks, words, tree.phrases, first + 1)
  claim every mark in marks { mark.is_earned(words, tree.phrases) }

  var phrase = u32(0)
  for next in first..words.size {
    spec so_far = numbers_between(words, first, next)

    invariant are_words(words, first, next) and number_of(tree.table.pairs, so_far) == phrase
    invariant has_every_use(marks, words, tree.phrases, first)
      and has_short_uses(marks, words, tree.phrases, first, next - first)

    proof one_more_word(tree, words, first, next)
    word = words[next].number else return
    pair = tree.table.find(Pair { phrase, word }) else return
    if tree.listed[pair] is some(index) and next >= words[first].accepted_end {
      spec before = marks
      span = Span { start: words[first].span.start, end: words[next].span.end }
      add_mark(edit marks, span, index)
      proof mark_is_added(before, marks, words, tree.phrases, index, first, span)
    }

    phrase = pair + 1
  }
}

fn add_mark(edit marks: List<Mark>, span: Span, index: u32) {
  require (marks.last()?.span.start else span.start) <= span.start
  claim is_added(old marks, marks, span, index)

  if edit marks.last() is some(last) and span.start < last.span.end {
    last.span.end = max(last.span.end, span.end)
    last.phrases.add(index)
  } else {
    marks.push(Mark { span, phrases: Set.of([index]) })
  }
}
