import ./helpers
import ./word_list { boundary }

test "words of any size are told apart by their last letter, and not by their case" {
  stem = "x".repeat(each(1..20))
  issues = helpers.corpus_of([("one", "{stem}a {stem}b {stem} {stem}A {stem}b")])
  expect List.filled_by(issues.words.size(), at => issues.words.at(at))
    == [boundary, 1, 2, 3, 1, 2, boundary]
  expect issues.find_word("{stem}B") == 2 and issues.find_word("{stem}c") is none
}
