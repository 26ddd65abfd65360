// Saves a command's result to the file that --output names.
import cli
import io

// The error's path is the file's name as it was given.
pub data NotSaved { error: io.Error }

// Saving would replace the draft, the ignore file or an issue.
pub data IsAnInput { name: Text }

// The file that a save would replace.
pub type Replaced { name: Text, stat: io.Stat }

// It's none for a new name, and for a pipe or a terminal, which is only written to.
pub fn file_to_replace(given: cli.File?) -> Replaced? {
  file = try given
  stat = try (io.stat(file.path()) catch error { fail not_saved(file, error) })
  if stat.kind == :file { Replaced { name: file.text(), stat } } else { none }
}

// Files are compared by what they are, since one may have many names.
pub fn protect(input: io.Stat, replaced: Replaced?) {
  if replaced is some(file) and file.stat.is_same_file(input) { fail IsAnInput { name: file.name } }
}

// The file keeps its old text unless all of the new is written.
pub fn save(file: cli.File, fill: fn(fn([u8]) fails io.Error) fails io.Error) {
  io.save_or_print(file.path(), fill) catch error { fail not_saved(file, error) }
}

fn not_saved(file: cli.File, error: io.Error) -> NotSaved {
  NotSaved { error: io.Error { path: file.text(), reason: error.reason } }
}
