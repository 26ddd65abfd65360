// Saves a command's result to the file that --output names.
import cli
import io

// The error's path is the file's name as it was given.
pub data NotSaved { error: io.Error }

// The file keeps its old text unless all of the new is written.
pub fn save(file: cli.File, fill: fn(fn([u8]) fails io.Error) fails io.Error) {
  io.save_or_print(file.path(), fill) catch error { fail not_saved(file, error) }
}

fn not_saved(file: cli.File, error: io.Error) -> NotSaved {
  NotSaved { error: io.Error { path: file.text(), reason: error.reason } }
}
