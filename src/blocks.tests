import ./helpers { runs }

test "a sentence after a label in brackets isn't a link definition" {
  expect runs("[Update]: I was wrong and/or tired.") == "update i was wrong and or tired"
}

test "a divider of tildes isn't a code fence" {
  expect runs("a\n\n~~~~~~~~\nb\n\n~~~\n\nc\n\n~~~ News ~~~\n\nd") == "a | b | c | news | d"
}

test "a link definition may have a title, and brackets around its address" {
  definition = each("/b \"It is\"", "/b  (It is)", "<b/c d>", "<b/c d> 'It is'")
  expect runs("[a]: {definition}\ne") == "e"
}

test "tildes are a code fence if code or its language follows them" {
  fence = each("~~~\nb", "~~~~\nb", "~~~python\n\nb", "~~~~~~ python\nb")
  expect runs("a\n{fence}\n~~~~~~\nc") == "a | c"
}
