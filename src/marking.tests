import ./growth { Thresholds }
import ./helpers
import ./ignore
import ./listing

fn marked(draft: Str, ignore_file: Str = "") -> Text {
  issues = helpers.corpus_of([
    ("one", "To be fair. To be fair. Fair enough. At the end of it. The end."),
    ("two", "Fair enough. At the end of it."),
    ("three", "The end. \"To be fair.\"\n\n> To be fair\n\n<footer>To be fair"),
  ])
  phrases = listing.pet_phrases(issues, Thresholds { min_count: 2, min_words: 2 })
  ignored = ignore.parse("", ignore_file).numbered(issues)
  helpers.written(MarkedDraft.new(issues, phrases, draft, ignored))
}

test "a phrase is marked as it was typed, and has one note however often it's used" {
  expect marked("Fair enough! So, TO be\r\n*fair*: fair enough.") == """
    ==Fair enough==[1]! So, ==TO be\r
    *fair==[2]*: ==fair enough==[1].

    [1] fair enough: 2 uses, last in two
    [2] to be fair: 2 uses, last in one

    """
}

test "phrases that overlap or nest share a mark, and each has its note" {
  expect marked("To be fair enough, at the end of it\n") == """
    ==To be fair enough==[1,2], ==at the end of it==[3,4]

    [1] to be fair: 2 uses, last in one
    [2] fair enough: 2 uses, last in two
    [3] at the end of it: 2 uses, last in two
    [4] the end: 4 uses, last in three

    """
}

test "a draft is unchanged if it has no listed phrase in her own sentences" {
  draft = each(
    "",
    "To be. Fair",
    "To be quite fair",
    "to be \"so\" fair",
    "end of it",
    "“To be fair”",
    "> To be fair",
    "<!-- footer -->\nTo be fair\n",
  )
  expect marked(draft) == draft
}

test "a use inside an accepted phrase has no mark, and a phrase with no mark has no note" {
  expect marked("To be fair enough. At the end of it. The end.\n", "be fair enough\nat the end")
    == """
      ==To be fair==[1] enough. ==At the end of it==[2]. ==The end==[3].

      [1] to be fair: 2 uses, last in one
      [2] at the end of it: 2 uses, last in two
      [3] the end: 4 uses, last in three

      """
}

test "a use is marked if it takes two accepted phrases to cover it" {
  expect marked("To be fair", each("to be\nbe fair", "to\nbe fair")).starts_with("==To be fair==")
}

test "notes that fill several pages each come once, in order" {
  sentences = List.filled_by(5000, number => "so {number}")
  issues = helpers.corpus_of([("one", "{sentences.join(". ")}. ".repeat(2))])
  phrases = listing.pet_phrases(issues, Thresholds { min_count: 2, min_words: 2 })
  ignored = ignore.parse("", "").numbered(issues)
  notes = List.filled_by(5000, index => "[{index + 1}] {sentences[index]}: 2 uses, last in one\n")
  expect notes.join("").size > 2 * bytes_per_page
  expect helpers.written(MarkedDraft.new(issues, phrases, sentences.join(". "), ignored))
    .ends_with("==[5000]\n\n" + notes.join(""))
}
