// These are the examples in quote_marks.stet's comments. Each gives the text before a mark, the
// mark, and the text after it.

fn mark_at(block: Str, at: Int, c: Char) -> Mark {
  kind = kind_of(c) else panic("it's a quotation mark")
  last_word = words.word_at(block[..at], (block[..at].find_last(' ') else -1) + 1)
  Mark.new(c, kind, block, at, at + c.utf8_size(), last_word)
}

fn outside(before: Str, c: Char, after: Str) -> OutsideRole {
  mark_at("{before}{c}{after}", before.size, c).role_outside()
}

test outside {
  "said", '«', " no »"    => :opens
  "said ", '"', " no \""  => :opens
  "12", '"', "x5\""       => :nothing
  "said", '"', "no\""     => :opens
  "said—", '"', "…no\""   => :opens
  "sleeve", '"', ","      => :nothing
  "so.", '"', " Then"     => :nothing
  "", '’', "round"        => :nothing
  "a ", '\'', " b"        => :nothing
  "said ", '\'', "no'"    => :opens
  "🌱", '\'', "No'"       => :opens
  "🌱", '\'', "s"         => :nothing
  "said—", '\'', "no'"    => :opens
  "said—", '\'', "...no'" => :opens
  "well—", '\'', "."      => :nothing
  "", '\'', "Till"        => :opens_or_apostrophe
  "the ", '‘', "09-10"    => :opens_or_apostrophe
}

test "a single mark opens after punctuation that sets it apart, but not after a comma" {
  expect outside(each("said-", "said:", "<p>", "|", "yes/", "well…"), '\'', "no'") == :opens
  expect outside("yes,", '\'', "no'") == :nothing
}

// The text before the mark begins with the quotation's opener.
fn inside(before: Str, c: Char, after: Str) -> InsideRole {
  mark_at("{before}{c}{after}", before.size, c).role_inside(first_char(before))
}

test inside {
  "“a ", '”', "b” c”"       => :opens_inner
  "“a ", '”', " b"          => :closes
  "「a", '「', "b」c」"     => :opens_inner
  "「a ", '」', "b"         => :closes
  "\"a ", '"', ", b"        => :closes
  "“a ", '“', "—b” c”"      => :opens_inner
  "\"a ", '"', "—b"         => :closes
  "\"a ", '"', "$5\" c\""   => :opens_inner
  "\"", '"', "a\" b\""      => :opens_inner
  "\"a—", '"', "b\" c\""    => :opens_inner
  "\"a—", '"', "$5"         => :closes
  "“a—", '“', "$5” c”"      => :opens_inner
  "“a", '“', "b"            => :closes
  "“a,", '“', "b"           => :closes
  "\"a", '"', "b"           => :closes
  "“Sow them ½", '"', " in" => :nothing
  "\"Catch 22", '"', ""     => :closes
  "'`ls`", '\'', "s a'"     => :nothing
  "'get ", '\'', "em, Tom'" => :nothing
  "'the dogs", '\'', " tea" => :closes_or_apostrophe
  "‘a jack-o", '’', " lamp" => :closes_or_apostrophe
}

fn ahead(before: Str, c: Char, after: Str) -> AheadRole {
  mark_at("{before}{c}{after}", before.size, c).role_ahead(first_char(before))
}

test ahead {
  "'a b", '\'', " c"          => :surely_closes
  "'the dogs", '\'', " tea"   => :nothing
  "'a `ls`", '\'', "s"        => :nothing
  "‘a ", '’', "round"         => :nothing
  "\"a ", '"', "b\""          => :may_open_another
  "\"a</p><p>", '"', "…no\""  => :may_open_another
  "‘a “", '‘', "No’”"         => :may_open_another
  "'a said:", '\'', "…no'"    => :may_open_another
  "'a said:", '\'', "</em> b" => :surely_closes
}
