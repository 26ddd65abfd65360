import ./helpers

fn written(issues: Corpus, phrases: [Phrase]) -> Text {
  helpers.written(Table.new(issues, phrases))
}

fn table_of(texts: [Str]) -> Text {
  issues = helpers.corpus_of(List.filled_by(texts.size, i => ("#{i + 1}", "{texts[i]}")))
  written(issues, pet_phrases(issues, Thresholds { min_count: 2, min_words: 2 }))
}

test "phrases are ranked by uses, then by length, then by first use" {
  expect table_of([
    "Oh well. Ah yes. To be fair. Go on.",
    "Go on. Ah yes. Oh well, to be fair. Go on.",
  ]) == """
    uses  last used in  phrase
       3  #2            go on
       2  #2            to be fair
       2  #2            oh well
       2  #2            ah yes

    """
}

test "the last issue is the one with the last use, even among empty issues" {
  expect table_of(["", "Go on", "", "GO ON", "", "Go. On", ""])
    .ends_with("2  #4            go on\n")
}

test "a phrase doesn't run from one issue into the next" {
  expect table_of(["go", "on go", "on go", "on"]).lines()[1..] == ["   2  #3            on go"]
}

test "it says so if nothing recurs" {
  expect table_of([]) == "No recurring phrases.\n"
  expect table_of(["Only once."]) == "No recurring phrases.\n"
}

test "the columns fit the largest count and the widest name that's shown" {
  issues = helpers.corpus_of([
    ("a name that's never shown", "Go on. ".repeat(10_000)),
    ("日本語の名前です", "Go on. Ah yes."),
    ("é", "Ah yes."),
  ])
  phrases = pet_phrases(issues, Thresholds { min_count: 2, min_words: 2 })
  expect written(issues, phrases).lines() == [
    " uses  last used in      phrase",
    "10001  日本語の名前です  go on",
    "    2  é                 ah yes",
  ]
}

test "any phrases are ranked as a plain sort ranks them" (phrases: List<Phrase>, shift: u8) {
  // The shift makes the keys small enough to share one number, about half of the time.
  bits = shift % 24
  var ranked = phrases.map(p => Phrase {
    count: p.count >> bits,
    length: p.length >> bits,
    first: p.first >> bits,
    last: p.last,
  })

  expected = ranked.sorted_by(phrase => (-Int(phrase.count), -Int(phrase.length), phrase.first))
  rank(edit ranked)
  expect ranked == expected
}

test "a page ends when it has enough words, however few rows those are" {
  length = each(1, words_per_piece - 1, words_per_page + 1)
  phrase = Phrase { length: u32(length), count: 2, first: 1, last: 1 }
  rows = first_page(List.filled(2 * words_per_page, phrase)).sum(piece => piece.size)
  expect words_per_page <= rows * length < words_per_page + words_per_piece + length
}

test "a table of several pages has each row once, in order" {
  text = "on ".repeat(words_per_piece).trim_end()
  issues = helpers.corpus_of([("#1", text)])
  length = u32(words_per_piece)
  phrases = List.filled_by(70, row => Phrase { length, count: u32(99 - row), first: 1, last: 1 })
  rows = phrases.map(phrase => "  {phrase.count}  #1            {text}\n")
  expect written(issues, phrases) == "uses  last used in  phrase\n" + rows.join("")
}
