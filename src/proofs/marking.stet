// Terms and lemmas for the claims about the marks.
part of marking

spec fn end_of_last(labels: [Label]) -> Int { labels.last()?.span.end else 0 }

// The spans come one after another, in a text of this size.
spec fn are_in_order(labels: [Label], size: Int) -> Bool {
  claim if result { 0 <= end_of_last(labels) <= size }

  last = labels.last() else return size >= 0
  last.span.start <= last.span.end <= size
    and are_in_order(labels[..labels.size - 1], last.span.start)
}

proof fn rest_is_kept(text: [u8], labels: [Label]) {
  spec end = end_of_last(labels)

  require are_in_order(labels, end), end <= text.size

  claim are_in_order(labels, text.size)
    and labeled(text, labels) == labeled(text[..end], labels) + text[end..]

  if labels.last() is some(last) {
    prove text[..end][..last.span.start] == text[..last.span.start]
  }
}

proof fn labels_come_out(text: [u8], labels: [Label], rest: [u8]) {
  require are_in_order(labels, text.size)
  claim labeled(text, labels).size
    == text.size + labels.sum(label => "====[]".size + label.numbers.size)
  claim unlabeled(labeled(text, labels) + rest, labels) == text + rest

  if labels.last() is some(last) {
    (start, end, earlier) = (last.span.start, last.span.end, labels[..labels.size - 1])
    labels_come_out(text[..start], earlier, text[start..] + rest)
    (before, whole) = (labeled(text[..start], earlier), labeled(text, labels) + rest)
    closed = before.size + 2 + end - start
    prove whole[..before.size] == before
    prove whole[before.size + 2..closed] == text[start..end]
    prove whole[closed + 4 + last.numbers.size..] == text[end..] + rest
    prove before + text[start..end] + (text[end..] + rest) == before + (text[start..] + rest)
  }
}
