// Terms and lemmas for the claims about the marks.
part of marking

spec fn end_of_last(labels: [Label]) -> Int { labels.last()?.span.end else 0 }

// The spans come one after another, in a text of this size.
spec fn are_in_order(labels: [Label], size: Int) -> Bool {
  claim if result { 0 <= end_of_last(labels) <= size }

  last = labels.last() else return size >= 0
  last.span.start <= last.span.end <= size
    and are_in_order(labels[..labels.size - 1], last.span.start)
}

proof fn labels_come_out(text: [u8], labels: [Label], rest: [u8]) {
  require are_in_order(labels, text.size)
  claim labeled(text, labels).size
    == text.size + labels.sum(label => "====[]".size + label.numbers.size)
  claim unlabeled(labeled(text, labels) + rest, labels) == text + rest

  if labels.last() is some(last) {
    (start, end, earlier) = (last.span.start, last.span.end, labels[..labels.size - 1])
    labels_come_out(text[..start], earlier, text[start..] + rest)
  }
}

spec fn are_words(words: [DraftWord], first: Int, end: Int) -> Bool {
  0 <= first <= end <= words.size and every at in first..end { words[at].number is not none }
}

spec fn numbers_between(words: [DraftWord], first: Int, end: Int) -> [u32] {
  opaque

  claim if are_words(words, first, end) {
    result.size == end - first and every k, number in result { words[first + k].number == number }
  }

  if 0 <= first <= end <= words.size {
    words[first..end].map(word => word.number else 0)
  } else {
    []
  }
}

// Each use at word `at` of a phrase of up to `length` words is marked.
spec fn has_short_uses(
  marks: [Mark],
  words: [DraftWord],
  listed: [[u32]],
  at: Int,
  length: Int,
) -> Bool {
  every index, phrase in listed {
    if is_due_at(words, at, phrase) and phrase.size <= length {
      any mark in marks { mark.has_use(words, listed, index, at) }
    }
  }
}

// A phrase that goes on to word `next` has a pair for it, and is that pair's phrase if it ends
// there.
proof fn one_more_word(tree: PhraseTree, words: [DraftWord], first: Int, next: Int) {
  require are_words(words, first, next), next < words.size

  spec pairs = tree.table.pairs
  spec longer = numbers_between(words, first, next + 1)
  spec number = number_of(pairs, longer)
  claim if words[next].number is some(word) {
    number == number_after(pairs, number_of(pairs, numbers_between(words, first, next)), word)
  }

  claim every index, phrase in tree.phrases {
    if is_used_at(words, first, phrase) and phrase.size > next - first {
      words[next].number is not none
        and number > 0
        and (phrase.size > next + 1 - first
          or (tree.listed[number - 1] is some(named) and named == index))
    }
  } by {
    beginning_has_number(pairs, phrase, next + 1 - first)
  }

  claim if words[next].number is not none
      and number > 0
      and tree.listed[number - 1] is some(index) {
    index < tree.phrases.size
      and tree.phrases[index].size == next + 1 - first
      and is_used_at(words, first, tree.phrases[index])
  } by {
    numbers_differ(pairs, tree.phrases[tree.listed[number - 1] else 0], longer)
  }
}

// Only the last mark is new or has changed, to take in the span and name the phrase.
spec fn is_added(before: [Mark], marks: [Mark], span: Span, index: u32) -> Bool {
  last = marks.last() else return false
  was = before.get(marks.size - 1)
  marks.size - 1 <= before.size <= marks.size
    and (every i in 0..marks.size - 1 { identical(marks[i], before[i]) })
    and if was is some(mark) {
      last.span.start == mark.span.start <= span.start < mark.span.end
        and last.span.end == max(mark.span.end, span.end)
        and every named: u32 {
          last.phrases.has(named) == (named == index or mark.phrases.has(named))
        }
    } else {
      last.span == span and every named: u32 { last.phrases.has(named) == (named == index) }
    }
}

proof fn mark_is_added(
  before: [Mark],
  marks: [Mark],
  words: [DraftWord],
  listed: [[u32]],
  index: u32,
  first: Int,
  span: Span,
) {
  require is_added(before, marks, span, index),
    index < listed.size,
    is_due_at(words, first, listed[index])
  require span.start == words[first].span.start,
    span.end == words[first + listed[index].size - 1].span.end
  require every mark in before { mark.is_earned(words, listed) }
  claim every mark in marks { mark.is_earned(words, listed) }
  claim marks[marks.size - 1].has_use(words, listed, index, first)
  claim every other in 0..listed.size {
    every at in 0..words.size {
      if any mark in before { mark.has_use(words, listed, other, at) } {
        any mark in marks { mark.has_use(words, listed, other, at) }
      }
    }
  }
}
