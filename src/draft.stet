// The draft that `mark` is given.
import cli
import io
import printf
import ./draft_stems { DraftStems }
import ./prose
import ./reader
import ./sieve { StemSize }
import ./sketches { Sketcher }
import ./vocabulary { Vocabulary }
import ./warnings { Warning }

// `name` is as it was given. `stat` says which file it is, which a pipe doesn't.
pub data Draft { name: Text, text: Text, stat: io.Stat? }

pub type NotText {}

NotText is Shown {
  fn text(self) -> LogLine { "the draft isn't UTF-8 text" }
}

pub fn Draft.read(given: cli.FileOrDash) -> Draft {
  (bytes, stat) = read_bytes(given.path())
  Draft { name: given.text(), text: bytes.into_text() else fail NotText {}, stat }
}

// Reads standard input if there's no path.
fn read_bytes(draft_path: Path?) -> (List<u8>, io.Stat?) {
  if draft_path is some(path) { return (io.reader(path).read_all(), io.stat(path)) }
  file = io.open_stdin() else return (io.stdin().read_all(), none)
  (file.read_all(), file.stat())
}

pub fn Draft.warnings(self) -> List<Warning> {
  warnings.locate(printf.replace_control_chars(@name), @text, prose.find_unclosed(@text))
}

// Returns a vocabulary of just the draft's words, and its stems. The stems go by that vocabulary's
// numbers, so the issues have to be read with it.
pub fn Draft.words_and_stems(self, size: StemSize) -> (Vocabulary, DraftStems) {
  var vocabulary = Vocabulary.new()
  numbers = reader.numbers_of(@text, edit vocabulary)
  stems = DraftStems.new(numbers, Sketcher.new(vocabulary), size)
  (vocabulary, stems)
}
