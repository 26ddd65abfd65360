import ./helpers { runs }

test "a plural's apostrophe doesn't end a quotation that's closed later" {
  expect runs("a ‘the dogs’ dinner was awful,’ d") == "a | d"
}

test "a quotation may begin with a word that an apostrophe could" {
  quotation = each("‘Cause and effect matter,’", "'50 ways to go'", "'Till death do us part'")
  expect runs("a {quotation} d") == "a | d"
}

test "a quotation doesn't end where another begins inside it" {
  quotation = each("“b “*c*” b”", "“b—“c” b”", "「b「c」b」")
  expect runs("a {quotation} d") == "a | d"
}

test "a quotation may have rarer marks, or come right after punctuation" {
  quotation = each(" ‹b c›", " 『b c』", " \u{ff02}b c\u{ff02}", "/‘b c’", "…‘b c’", " ~~'b c'~~")
  expect runs("a{quotation} d") == "a | d"
}

test "a footer inside another element is seen right after a block quotation" {
  expect runs("a\n> b\n<div><footer>\n\nc</footer></div>") == "a"
}
