// Prints a command's result, or saves it to the file that --output names, unless that would harm
// her own files.
//
// A file is refused in two places. `read_archive` refuses one that the run reads, which only the
// reading can tell. `save` refuses a new one that would be an issue.
import cli
import file_details
import io
import sockets
import system
import tasks
import ./archive { Focus }
import ./corpus { Corpus }
import ./pages { Pages }
import ./vocabulary { Vocabulary }

// The error's path is the file's name as it was given.
pub data NotSaved { error: io.Error }

NotSaved is Shown {
  fn text(self) -> LogLine { system.unquoted_line(@error.unquoted()) }
}

// An input is the draft, the ignore file or an issue.
table Harm       | message: LogLine {
  replaces_input | "can't replace a file that the run reads"
  adds_issue     | "can't save a result where it would be an issue"
}

pub type Refused { name: Text, harm: Harm }

Refused is Shown {
  fn text(self) -> LogLine { "{system.unquoted_line(@name)}: {@harm.message}" }
}

// Reads the archive for a result that will be saved to `output`, if there is one. It fails if that
// is an issue or one of the focus's other files. They're compared by what they are, since a file
// may have many names.
pub fn read_archive(
  folder: Path,
  take vocabulary: Vocabulary,
  focus: Focus,
  output: cli.File?,
) -> Corpus {
  replaced = if output is some(file) { file_to_replace(file) } else { none }
  if replaced is some(stat) and focus.not_issues.any(input => input.is_same_file(stat)) {
    fail refusal_of(output)
  }

  archive.read_issues(folder, vocabulary, focus, forbidden: replaced) catch archive.Forbidden(_) {
    fail refusal_of(output)
  }
}

fn refusal_of(output: cli.File?) -> Refused {
  file = output else panic("only an output replaces a file")
  Refused { name: file.text(), harm: :replaces_input }
}

// It's none for a new name, and for a pipe or a terminal, which is only written to.
fn file_to_replace(file: cli.File) -> io.Stat? {
  stat = try (io.stat(file.path()) catch error { fail not_saved(file, error) })
  if stat.kind == :file { stat } else { none }
}

// A name that's taken makes no new file, and `read_archive` has refused it if it's an issue's.
fn would_make_issue(path: Path, archive_folder: Path) -> Bool {
  if io.stat(path) is not none { return false }
  archive.would_be_issue(
    archive_folder,
    file_details.resolve_link(path),
  ) catch io.Error { reason: :not_folder, .. } {
    false  // Nothing can be made below a file, and the save says why.
  }
}

// Prints the result if there's no `output`.
pub fn write<P: Pages>(take result: P, output: cli.File?, archive_folder: Path) {
  if output is some(file) {
    save(file, archive_folder, add => pages.write_in_turn(edit result, add))
  } else {
    pages.write_overlapped(edit result, bytes => io.with_stdout(add => add(bytes)))
  }
}

// How long a save has to clear up after a signal.
const grace = 5s

// The file keeps its old text unless all of the new is written. A signal such as Ctrl-C cancels the
// save, so that its hidden file is removed. Once the file is replaced, the run succeeds even so.
pub fn save(
  file: cli.File,
  archive_folder: Path,
  fill: fn(fn([u8]) fails io.Error) fails io.Error,
) {
  is_refused = would_make_issue(file.path(), archive_folder) catch error {
    fail not_saved(file, error)
  }

  if is_refused { fail Refused { name: file.text(), harm: :adds_issue } }
  _ = sockets.until_signal([:int, :term, :hup, :quit], grace, () => {
    save_whole(file, add => fill(bytes => {
      // A long result could outlast the grace period, so look for a signal before each piece.
      if not tasks.yield_now() { fail io.error(file.path(), :canceled) }
      add(bytes)
    }))
  })
}

fn save_whole(file: cli.File, fill: fn(fn([u8]) fails io.Error) fails io.Error) {
  earlier = file_to_replace(file)
  io.save_or_print(file.path(), fill) catch error {
    if error.reason != :other { fail not_saved(file, error) }
    if not is_new(file, earlier) {
      remove_leftover(file, error)
      fail not_saved(file, error)
    }

    // Only the sync of the folder failed. The old text is gone, so it's too late to fail the run.
    name = system.unquoted_line(file.text())
    Log.line("pet-phrases: {name}: saved, but the disk failed, so a power cut may undo that")
  }
}

// A failing disk can make a save lose track of its hidden file. The next save removes that, even if
// it's given up at once. `error` is what the run reports, whatever happens here.
fn remove_leftover(file: cli.File, error: io.Error) {
  io.save_with(file.path(), _ => fail error) catch _ {}
}

fn is_new(file: cli.File, earlier: io.Stat?) -> Bool {
  current = file_to_replace(file) else return false
  not (earlier is some(replaced) and replaced.is_same_file(current))
}

fn not_saved(file: cli.File, error: io.Error) -> NotSaved {
  NotSaved { error: io.Error { path: file.text(), reason: error.reason } }
}
