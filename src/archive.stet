// Reads a folder of issues.
import io
import printf
import ./corpus { Corpus }

const extensions: List<Text> = [".md", ".markdown", ".txt"]
const digits = ascii_set("0123456789")

pub type NoIssues {}

// An issue that can't be read fails the whole call, since the counts would be wrong without it.
// A draft that's kept in the folder isn't a past issue, so it's left out.
pub fn read_issues(folder: Path, draft: io.Stat? = none) -> Corpus {
  var files = List<io.WalkEntry>()
  for entry in take io.walk(folder, enter: name => not is_hidden(name)) {
    if is_hidden(entry.name) or entry.stat.kind == :folder { continue }
    if draft is some(stat) and stat.is_same_file(entry.stat) { continue }

    // A link such as latest.md would count an issue twice.
    if entry.stat.kind == :link {
      Log.line("pet-phrases: skipped the link {entry.name}")
    } else if entry.stat.kind == :file and has_issue_extension(entry.name) {
      files.push(entry)
    }
  }

  if files.is_empty() { fail NoIssues {} }
  files.sort_by(file => order_key(file.name))

  var issues = Corpus.new()
  for file in files {
    issues.add_issue(printf.replace_control_chars(file.name), io.read_text(file.path))
  }

  issues
}

fn is_hidden(name: Str) -> Bool { name.starts_with(".") or name.contains("/.") }

fn has_issue_extension(name: Str) -> Bool {
  extensions.any(extension => name.bytes.ends_with_no_case_ascii(extension))
}

// Puts each number's count of digits in front of it, so that issue-9 sorts before issue-10. The
// extension is dropped, so that issue-9.md also comes before issue-9-extra.md.
fn order_key(name: Str) -> List<u8> {
  (stem, _) = name.bytes.cut_last('.')
  var key = List<u8>(), at = 0
  while at < stem.size {
    end = stem.skip(at, digits)
    if end == at {
      key.push(stem[at].lower_ascii())
      at += 1
    } else {
      number = stem[at..end].trim_start_chars("0")
      key.extend(number.size.zero_pad(3))
      key.extend(number)
      at = end
    }
  }

  key
}
