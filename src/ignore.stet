// Reads the file of phrases that the writer doesn't want to hear about.
import unicode
import ./corpus { Corpus }
import ./phrase_tree { PhraseTree }
import ./prose

// Each phrase has its words as they were typed.
pub data IgnoreFile { accepted: List<List<Text>> = [] }

pub data NotOnePhrase { file: Text, line: Int }

// It fails at the first line that it refuses.
pub fn parse(file: Str, text: Str) -> IgnoreFile {
  var parsed = IgnoreFile {}
  for index, typed in text.lines() {
    line = unicode.trim(typed)
    if line.is_empty() or line.starts_with("#") { continue }
    parsed.accepted.push(prose.one_phrase(line) else fail NotOnePhrase { file, line: index + 1 })
  }

  parsed
}

// The file's phrases, as numbered words.
pub data Ignored { accepted: PhraseTree }

// The words are only looked up, so a long file doesn't use up the two-byte codes.
pub fn IgnoreFile.numbered(self, issues: Corpus) -> Ignored {
  Ignored { accepted: tree_of(@accepted, issues) }
}

// A phrase has no use if one of its words has no number.
fn tree_of(phrases: [List<Text>], issues: Corpus) -> PhraseTree {
  var known = Set<List<u32>>()
  for phrase in phrases {
    numbers = phrase.filter_map(word => issues.find_word(word))
    if numbers.size == phrase.size { known.put(numbers) }
  }

  PhraseTree.of(known.into_list())
}
