// Finds the listed phrases in a draft, and marks each with the number of a note.
part proofs/marking

import ./corpus { Corpus }
import ./growth { Phrase }
import ./pairs { Pair, PairTable }
import ./prose { Span }

// Writes the draft with its marks. The notes follow it, in the order that their phrases come up.
// They're written one at a time, since together they can be far longer than the archive.
pub fn write_marked<E>(issues: Corpus, phrases: [Phrase], draft: Str, add: fn([u8]) fails E) {
  var notes = Map<u32, Int>(), labels = List<Label>()
  for mark in find_marks(issues, phrases, draft) {
    numbers = mark.phrases.map(phrase => "{notes.get_or_insert(phrase, notes.size + 1)}")
    labels.push(Label { span: mark.span, numbers: numbers.join(",") })
  }

  add(with_labels(draft, labels))
  if notes.is_empty() { return }

  add(if draft.ends_with("\n") { "\n" } else { "\n\n" })
  for index, number in notes {
    phrase = phrases[index]
    add("[{number}] {issues.text_of(phrase)}: ")
    add("{phrase.count} uses, last in {issues.issue_names[issues.last_issue(phrase)]}\n")
  }
}

// A mark as it's printed, with the numbers of its notes.
data Label { span: Span, numbers: Text }

fn with_labels(draft: Str, labels: [Label]) -> Text {
  claim result.bytes == labeled(draft, labels)

  // Taking the marks out again gives back every byte of the draft.
  claim unlabeled(result, labels) == draft.bytes

  var output = "", copied = 0
  for index, label in labels {
    invariant copied == end_of_last(labels[..index]) and 0 <= copied <= draft.size
    invariant are_in_order(labels[..index], copied)
      and output.bytes == labeled(draft.bytes[..copied], labels[..index])

    prove labels[..index + 1][..index] == labels[..index]
    output.add(draft[copied..label.span.start])
    output.add("=={draft[label.span.start..label.span.end]}==[{label.numbers}]")
    proof rest_is_kept(draft.bytes[..label.span.start], labels[..index])
    prove draft.bytes[..label.span.start][..copied] == draft.bytes[..copied]
    prove draft.bytes[..label.span.end][..label.span.start] == draft.bytes[..label.span.start]
    copied = label.span.end
  }

  output.add(draft[copied..])
  prove labels[..labels.size] == labels
  proof rest_is_kept(draft, labels)
  proof labels_come_out(draft, labels, [])
  output
}

// The text with "==" put in before each span, and "==[numbers]" after it.
spec fn labeled(text: [u8], labels: [Label]) -> [u8] {
  last = labels.last() else return text
  (start, end) = (last.span.start, last.span.end)
  if not (0 <= start <= end <= text.size) { return [] }
  labeled(text[..start], labels[..labels.size - 1])
    + "==".bytes
    + text[start..end]
    + "==[".bytes
    + last.numbers.bytes
    + "]".bytes
    + text[end..]
}

// The text with as many bytes as those cut out, from the last mark back to the first.
spec fn unlabeled(text: [u8], labels: [Label]) -> [u8] {
  last = labels.last() else return text
  earlier = labels[..labels.size - 1]
  start = last.span.start + earlier.sum(label => "====[]".size + label.numbers.size)
  end = start + "==".size + last.span.end - last.span.start
  after = end + "==[]".size + last.numbers.size
  if not (0 <= start and start + 2 <= end and after <= text.size) { return [] }
  unlabeled(text[..start] + text[start + 2..end] + text[after..], earlier)
}

// Phrases that share a word are in one mark, which has their indexes in the list.
data Mark { span: Span, phrases: Set<u32> }

// `number` is none if no issue has the word.
data DraftWord { span: Span, number: u32? }

fn find_marks(issues: Corpus, phrases: [Phrase], draft: Str) -> List<Mark> {
  var tree = PhraseTree {}
  for index, phrase in phrases { tree.add(issues.words_of(phrase), u32(index)) }

  var marks = List<Mark>(), sentence = List<DraftWord>()
  prose.each_token(draft, token => match token {
    :word(span) =>
      sentence.push(DraftWord { span, number: issues.find_word(draft[span.start..span.end]) })
    :stop => {
      for first in 0..sentence.size { tree.mark_from(sentence[first..], edit marks) }
      sentence.clear()
    }
  })

  marks
}

// Pair n of the table makes phrase n + 1, and phrase 0 has no words.
type PhraseTree {
  table: PairTable = PairTable.new(),
  listed: List<u32?> = [],  // For each pair, the index of the listed phrase that it completes.
}

fn PhraseTree.add(edit self, words: [u32], index: u32) {
  var phrase = u32(0)
  for word in words { phrase = @table.intern(Pair { phrase, word }) + 1 }
  @listed.grow_to(@table.pairs.size, none)
  @listed[phrase - 1] = index
}

// Marks each listed phrase that `words` begins with.
fn PhraseTree.mark_from(self, words: [DraftWord], edit marks: List<Mark>) {
  var phrase = u32(0)
  for next in words {
    word = next.number else return
    pair = @table.find(Pair { phrase, word }) else return
    if @listed[pair] is some(index) {
      add_mark(edit marks, Span { start: words[0].span.start, end: next.span.end }, index)
    }

    phrase = pair + 1
  }
}

// Spans have to come in order of their starts.
fn add_mark(edit marks: List<Mark>, span: Span, index: u32) {
  if edit marks.last() is some(last) and span.start < last.span.end {
    last.span.end = max(last.span.end, span.end)
    last.phrases.add(index)
  } else {
    marks.push(Mark { span, phrases: Set.of([index]) })
  }
}
