// Reads the file of phrases that the writer doesn't want to hear about.
import unicode
import ./corpus { Corpus }
import ./phrase_tree { PhraseTree }
import ./prose
import ./standing { Standing }
import ./words

const standing_mark = "standing:"

// Each phrase has its words as they were typed.
pub data IgnoreFile { accepted: List<List<Text>> = [], standing: List<List<Text>> = [] }

pub data NotOnePhrase { file: Text, line: Int }

// It fails at the first line that it refuses.
pub fn parse(file: Str, text: Str) -> IgnoreFile {
  var parsed = IgnoreFile {}
  for index, typed in text.lines() {
    line = unicode.trim(typed)
    if line.is_empty() or line.starts_with("#") { continue }
    is_standing = line.bytes.starts_with_no_case_ascii(standing_mark)
    rest = if is_standing { unicode.trim(line[standing_mark.size..]) } else { line }
    readings = [prose.one_phrase(rest), copied_from_list(rest)].filter_map(reading => reading)
    if readings.is_empty() { fail NotOnePhrase { file, line: index + 1 } }
    if is_standing { parsed.standing.append(readings) } else { parsed.accepted.append(readings) }
  }

  parsed
}

// If the list would spell a phrase as this line, and the line may be read as something else,
// returns that phrase.
fn copied_from_list(line: Str) -> List<Text>? {
  if line.bytes.is_ascii() { return none }
  phrase = try prose.one_phrase(words.typed_from_keys(line))
  if phrase.map(word => words.key(word)).join(" ") == line { phrase } else { none }
}

// The file's phrases, as numbered words.
pub data Ignored { accepted: PhraseTree, standing: Standing }

// The words are only looked up, so a long file doesn't use up the two-byte codes.
pub fn IgnoreFile.numbered(self, issues: Corpus) -> Ignored {
  Ignored {
    accepted: PhraseTree.of(numbers_of(@accepted, issues)),
    standing: Standing.of(numbers_of(@standing, issues)),
  }
}

// Drops repeats, and any phrase that can't have a use since one of its words has no number.
fn numbers_of(phrases: [List<Text>], issues: Corpus) -> List<List<u32>> {
  var known = Set<List<u32>>()
  for phrase in phrases {
    numbers = phrase.filter_map(word => issues.find_word(word))
    if numbers.size == phrase.size { known.put(numbers) }
  }

  known.into_list()
}
