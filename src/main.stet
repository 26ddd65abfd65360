// pet-phrases list ARCHIVE
//
// Exits with 1 if a file can't be used, and with 2 for a wrong command line.
import cli
import io
import ./archive
import ./corpus
import ./growth { MinCount, MinWords, Thresholds }
import ./listing

// Finds a writer's habitual phrases in ARCHIVE, a folder of past issues (.md, .markdown or .txt).
data Options {
  min_count: MinCount = 3,  // how many uses make a habit
  min_words: MinWords = 3,  // the fewest words in a phrase
  top: Top?,                // keep only the N most used phrases
  command: Command,
}

type Command =
  | list(archive: cli.File)  // list the recurring phrases

type Top = Int where it >= 1, "must be at least 1"

Options is cli.Cli {
  min_count as "-c --min-count N",
  min_words as "-w --min-words N",
  top as "-n --top N",
  command as "COMMAND"
}

fn chosen_phrases(issues: corpus.Corpus, options: Options) -> List<growth.Phrase> {
  thresholds = Thresholds { min_count: options.min_count, min_words: options.min_words }
  var phrases = listing.pet_phrases(issues, thresholds)
  if options.top is some(top) { phrases.truncate(top) }
  phrases
}

fn list(folder: Path, options: Options) {
  issues = archive.read_issues(folder)
  phrases = chosen_phrases(issues, options)
  io.with_stdout(add => listing.write_table(issues, phrases, add))
}

fn run(options: Options) {
  match options.command {
    :list(folder) => list(folder.path(), options)
  }
}

fn main() -> u8 {
  options = cli.read<Options>("pet-phrases") catch e { return cli.report(e) }
  run(options) catch e {
    return match e {
      io.Error(error) => io.report(1, "pet-phrases: {error}")
      archive.NoIssues(_) =>
        io.report(1, "pet-phrases: the archive has no .md, .markdown or .txt files")
      corpus.TooManyWords(_) =>
        io.report(1, "pet-phrases: the archive has over 4 billion words and sentences")
    }
  }

  0
}
