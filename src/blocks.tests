import ./helpers { runs }

test "a sentence after a label in brackets isn't a link definition" {
  expect runs("[Update]: I was wrong and/or tired.") == "update i was wrong and or tired"
}

test "a divider of tildes isn't a code fence" {
  expect runs("a\n\n~~~~~~~~\nb\n\n~~~\n\nc\n\n~~~ News ~~~\n\nd") == "a | b | c | news | d"
}
