// Reads a folder of issues, on all cores.
import cores
import io
import printf
import system { FileKind }
import unix { FileInfo }
import ./corpus { Batch, Corpus }
import ./draft_stems { DraftStems }
import ./reader { Reader }
import ./shelf { Shelving }
import ./vocabulary { Lesson, NewWord, Vocabulary }
import ./warnings

const extensions: List<Text> = [".md", ".markdown", ".txt"]
const digits = ascii_set("0123456789")

// A core takes this many files at a time.
const files_per_batch = 16

pub type NoIssues {}

NoIssues is Shown {
  fn text(self) -> LogLine { "the archive has no past issues (.md, .markdown or .txt)" }
}

// One of the files that would be read is the `forbidden` one.
pub type Forbidden {}

// A core keeps its failure as a value, so that the oldest issue's is the one that's reported.
type Failure = unreadable(io.Error) | forbidden

locked port Words = Vocabulary { learn, finish }
locked port Shelf = Shelving<Failure> { next_batch, deliver, finish }

// What the reading leaves out. `not_issues` has the draft and the ignore file, which may be kept in
// the folder. With `stems`, it also leaves out the words that can't bear on the draft's marks.
pub data Focus { not_issues: List<io.Stat> = [], stems: read DraftStems? = none }

// An issue that can't be read fails the whole call, since the counts would be wrong without it.
// So does one that's the `forbidden` file. That's checked as each is opened, where it costs
// nothing.
pub fn read_issues(
  folder: Path,
  take vocabulary: Vocabulary,
  focus: Focus,
  forbidden: io.Stat?,
) -> Corpus {
  names = issue_names(folder)
  batch_count = names.size.ceil_div(files_per_batch)
  with Words = take vocabulary, Shelf = Shelving<Failure>.new(batch_count) {
    cores.each(batch_count.clamp(1, cores.count()), _ => {
      var reader = Reader.new()
      while Shelf.next_batch() is some(number) {
        some_names = names.chunk_up_to(number, files_per_batch)
        batch = read_batch(folder, some_names, focus, forbidden, edit reader) catch e {
          failure: Failure = match e {
            io.Error(error) => :unreadable(error)
            Forbidden(_) => :forbidden
          }

          Shelf.deliver(number, :failed(failure))
          break
        }

        Shelf.deliver(number, :read(batch))
      }
    })

    match take Shelf.finish() {
      :read(all) => {
        if all.is_empty() { fail NoIssues {} }
        Corpus.new(all, Words.finish())
      }
      :failed(:unreadable(error)) => fail error
      :failed(:forbidden) => fail Forbidden {}
    }
  }
}

fn read_batch(
  folder: Path,
  names: [Text],
  focus: Focus,
  forbidden: io.Stat?,
  edit reader: Reader,
) -> Batch {
  var batch = Batch.new(), bytes = List<u8>()
  for name in names {
    file = io.open(folder.inside(name) else fail io.error(folder, :invalid))
    stat = file.stat()
    if forbidden is some(other) and other.is_same_file(stat) { fail Forbidden {} }
    if focus.not_issues.any(other => other.is_same_file(stat)) { continue }
    read_whole(file, stat, edit bytes)
    text = bytes.utf8() else fail file.error(:not_utf8)

    shown_name = printf.replace_control_chars(name)
    batch.start_issue(shown_name)
    if focus.stems is some(stems) {
      skipped = reader.read_excerpt(text, stems, ask_vocabulary, numbers => batch.add(numbers))
      batch.count_skipped(skipped)
    } else {
      reader.read(text, ask_vocabulary, numbers => batch.add(numbers))
    }

    batch.warn(warnings.locate(shown_name, text, reader.unclosed))
  }

  batch
}

fn ask_vocabulary(new_words: [NewWord], known: Size) -> Lesson { Words.learn(new_words, known) }

// One read is enough if the file hasn't changed from `stat` by the end of it. `read_all` deals with
// one that has, and with one that doesn't know its size.
fn read_whole(file: io.File, stat: io.Stat, edit bytes: List<u8>) {
  bytes.grow_to(stat.size, 0)
  bytes.truncate(stat.size)
  is_whole = stat.size > 0 and file.read_at(0, edit bytes) == stat.size and file.stat() == stat
  if not is_whole { bytes = file.read_all() }
}

// Says whether a new file at `path`, which isn't itself a link, would be one of the folder's
// issues.
pub fn would_be_issue(folder: Path, path: Path) -> Bool {
  name = (path.name() else return false).text()
  if is_hidden(name) or not has_issue_extension(name) or not io.is_within(path, folder) {
    return false
  }

  is_new_name(path, "{folder}/{name}")
    or io.walk(folder, enter: below => not is_hidden(below)).any(entry => {
      entry.stat.kind == :folder
        and not is_hidden(entry.name)
        and is_new_name(path, "{entry.path}/{name}")
    })
}

// Says whether `name` is free, and `path` leads to it. Paths have no `==`, and `is_same_file` needs
// a file to be there. `is_within` doesn't, and no other path within a free name can be saved to.
fn is_new_name(path: Path, name: Path) -> Bool {
  io.stat_no_follow(name) is none and io.is_within(path, name)
}

// Returns their paths in the folder, from the oldest to the newest.
fn issue_names(folder: Path) -> List<Text> {
  var names = List<Text>(), links = List<Text>()
  for (name, kind) in take visible_entries(folder) {
    if kind == :link {
      links.push(name)
    } else if kind == :file and has_issue_extension(name) {
      names.push(name)
    }
  }

  // A link such as latest.md would count an issue twice.
  for name in links.sorted() { Log.line("pet-phrases: skipped the link {name}") }
  var keyed = names.map(name => (order_key(name), name[..]))
  keyed.sort_by(((key, _)) => key[..])
  keyed.map(((_, name)) => "{name}")
}

// `io.walk` is ten times slower, since it looks at each file and sorts the names. So it's kept for
// a disk that doesn't list its files' kinds, and for putting a failure into words.
fn visible_entries(folder: Path) -> List<(Text, FileKind)> {
  listed = quickly_listed(folder) catch _ { none }
  if take listed is some(entries) { return entries }
  io
    .walk(folder, enter: name => not is_hidden(name))
    .filter_map(entry => if is_hidden(entry.name) { none } else { (entry.name, entry.stat.kind) })
}

fn quickly_listed(folder: Path) -> List<(Text, FileKind)>? {
  var entries = List<(Text, FileKind)>(), unlisted: List<Text> = [""]
  while unlisted.pop() is some(below) {
    opened =
      io.Folder.open_to_read(if below.is_empty() { folder } else { try folder.inside(below) })
    :ok(found) = FileInfo.read_folder(opened.handle) else return none
    for entry in found {
      name = if below.is_empty() { entry.text() } else { "{below}/{entry.text()}" }
      if is_hidden(name) { continue }
      if entry.kind == :unknown { return none }
      if entry.kind == :folder { unlisted.push(name) } else { entries.push((name, entry.kind)) }
    }
  }

  entries
}

fn is_hidden(name: Str) -> Bool { name.starts_with(".") or name.contains("/.") }

fn has_issue_extension(name: Str) -> Bool {
  extensions.any(extension => name.bytes.ends_with_no_case_ascii(extension))
}

// Puts each number's count of digits in front of it, so that issue-9 sorts before issue-10. The
// extension is dropped, so that issue-9.md also comes before issue-9-extra.md. The whole name
// follows, to settle ties.
fn order_key(name: Str) -> List<u8> {
  (stem, _) = name.bytes.cut_last('.')
  var key = List<u8>(), at = 0
  key.reserve(2 * name.size + 8)
  while at < stem.size {
    end = stem.skip(at, digits)
    if end == at {
      key.push(stem[at].lower_ascii())
      at += 1
    } else {
      number = stem[at..end].trim_start_chars("0")
      for place in [100, 10, 1] { key.push('0' + u8(number.size / place % 10)) }
      key.extend(number)
      at = end
    }
  }

  key.push(0)
  key.extend(name)
  key
}
