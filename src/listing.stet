// Ranks the writer's recurring phrases, and lays them out as a table.
import unicode
import ./corpus { Corpus }
import ./growth { Phrase, Thresholds }

// The most used come first. Ties go to the longer phrase, and then to the one that she used first.
pub fn pet_phrases(issues: Corpus, thresholds: Thresholds) -> List<Phrase> {
  var phrases = growth.find_phrases(issues.words, thresholds)

  // These sorts are stable.
  phrases.sort_by_int(phrase => phrase.first)
  phrases.sort_by_int(phrase => -Int(phrase.length))
  phrases.sort_by_int(phrase => -Int(phrase.count))
  phrases
}

// The phrase is the last column, so that a long one doesn't push the others out of line.
pub fn write_table<E>(issues: Corpus, phrases: [Phrase], add: fn([u8]) fails E) {
  if phrases.is_empty() { return add("No recurring phrases.\n") }

  var count_width = "uses".size, issue_width = "last used in".size
  for phrase in phrases {
    count_width = max(count_width, "{phrase.count}".size)
    issue_width = max(issue_width, unicode.display_width(issues.last_issue(phrase)))
  }

  add("{"uses".pad_start(count_width)}  {"last used in".pad_end(issue_width)}  phrase\n")
  for phrase in phrases {
    count = "{phrase.count}".pad_start(count_width)
    issue = unicode.pad_end(issues.last_issue(phrase), issue_width)
    add("{count}  {issue}  {issues.text_of(phrase)}\n")
  }
}
