// Reads the file of phrases that the writer doesn't want to hear about.
import cli
import io
import system
import unicode
import ./corpus { Corpus }
import ./interner { Interner }
import ./phrase_tree { PhraseTree }
import ./prose
import ./standing { Standing }
import ./words

const standing_mark = "standing:"

// A phrase has the index of each of its words among the `spellings`, which are as they were typed.
pub type IgnoreFile {
  spellings: Interner = Interner.new(),
  accepted: List<List<u32>> = [],
  standing: List<List<u32>> = [],
  pub readonly stat: io.Stat? = none,  // Which file it is, if that's known.
}

pub fn IgnoreFile.has_standing_words(self) -> Bool { not @standing.is_empty() }

pub data NotOnePhrase { file: Text, line: Int }

NotOnePhrase is Shown {
  fn text(self) -> LogLine { "{system.unquoted_line(@file)}:{@line}: not one phrase" }
}

// Having no file is as good as having an empty one.
pub fn read(given: cli.File?) -> IgnoreFile {
  file = given else return IgnoreFile {}
  var parsed = parse(file.text(), io.read_text(file.path()))
  parsed.stat = io.stat(file.path())
  parsed
}

// It fails at the first line that it refuses.
pub fn parse(file: Str, text: Str) -> IgnoreFile {
  var parsed = IgnoreFile {}
  for index, typed in text.lines() {
    line = unicode.trim(typed)
    if line.is_empty() or line.starts_with("#") { continue }
    is_standing = line.bytes.starts_with_no_case_ascii(standing_mark)
    rest = if is_standing { unicode.trim(line[standing_mark.size..]) } else { line }
    (as_read, as_listed) = (prose.one_phrase(rest), copied_from_list(rest))
    if as_read is none and as_listed is none { fail NotOnePhrase { file, line: index + 1 } }
    if as_read is some(phrase) { parsed.add(phrase, is_standing) }
    if as_listed is some(phrase) { parsed.add(phrase.map(word => word[..]), is_standing) }
  }

  parsed
}

fn IgnoreFile.add(edit self, typed: [Str], is_standing: Bool) {
  phrase = typed.map(word => @spellings.intern(word))
  if is_standing { @standing.push(phrase) } else { @accepted.push(phrase) }
}

// If the list would spell a phrase as this line, and the line may be read as something else,
// returns that phrase.
fn copied_from_list(line: Str) -> List<Text>? {
  if line.bytes.is_ascii() { return none }
  typed = words.typed_from_keys(line)
  phrase = try prose.one_phrase(typed)
  if phrase.map(word => words.key(word)).join(" ") != line { return none }
  phrase.map(word => "{word}")
}

// The file's phrases, as numbered words.
pub data Ignored { accepted: PhraseTree, standing: Standing }

// The words are only looked up, so a long file doesn't use up the two-byte codes.
pub fn IgnoreFile.numbered(self, issues: Corpus) -> Ignored {
  numbers = List.filled_by(@spellings.size(), index => issues.find_word(@spelling(u32(index))))
  Ignored {
    accepted: PhraseTree.of(numbers_of(@accepted, numbers)),
    standing: Standing.of(numbers_of(@standing, numbers)),
  }
}

fn IgnoreFile.spelling(self, index: u32) -> Str {
  @spellings.at(index).utf8() else panic("words are text")
}

// Drops repeats, and any phrase that can't have a use since one of its words has no number.
fn numbers_of(phrases: [List<u32>], by_spelling: [u32?]) -> List<List<u32>> {
  var known = Set<List<u32>>()
  for phrase in phrases {
    numbers = phrase.filter_map(spelling => by_spelling[spelling])
    if numbers.size == phrase.size { known.put(numbers) }
  }

  known.into_list()
}
