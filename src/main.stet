// pet-phrases list ARCHIVE
// pet-phrases mark ARCHIVE DRAFT
//
// Exits with 1 if a file can't be used, and with 2 for a wrong command line.
import cli
import io
import printf
import ./archive
import ./corpus
import ./draft_stems { DraftStems }
import ./growth { MinCount, MinWords, Thresholds }
import ./ignore { IgnoreFile, Ignored }
import ./listing
import ./marking
import ./output
import ./prose
import ./reader
import ./sketches { Sketcher }
import ./spread { MinIssues, Spread }
import ./vocabulary { Vocabulary }
import ./warnings { Warning }

// Finds a writer's habitual phrases in ARCHIVE, a folder of past issues (.md, .markdown or .txt).
data Options {
  min_count: MinCount = 3,    // how many uses make a habit
  min_words: MinWords = 3,    // the fewest words in a phrase
  min_issues: MinIssues = 1,  // the fewest different issues that use a phrase
  ignore: cli.File?,          // a file of phrases to leave off, one on each line
  top: Top?,                  // keep only the N most used phrases
  output: cli.FileOrDash?,    // save the result to a file
  command: Command,
}

type Command =
  | list(archive: cli.File)                         // list the recurring phrases
  | mark(archive: cli.File, draft: cli.FileOrDash)  // print a draft with those phrases marked

type Top = Int where it >= 1, "must be at least 1"

Options is cli.Cli {
  min_count as "-c --min-count N",
  min_words as "-w --min-words N",
  min_issues as "--min-issues N",
  ignore as "--ignore FILE",
  top as "-n --top N",
  output as "-o --output FILE",
  command as "COMMAND"
}

type DraftIsNotText {}

DraftIsNotText is Shown {
  fn text(self) -> LogLine { "the draft isn't UTF-8 text" }
}

// std/cli keeps only an option's last value, and for a list its help says that it can be repeated.
// It doesn't take an argument that looks like an option for anything else, until `--`.
fn read_options() -> Options {
  options = cli.read<Options>("pet-phrases")
  arguments = Env.args()
  before_operands =
    arguments[..arguments.find_where(argument => argument == "--") else arguments.size]
  if before_operands.count(argument => argument.cut('=').0 == "--ignore") > 1 {
    fail cli.invalid("pet-phrases", "--ignore was given twice")
  }

  options
}

fn Options.thresholds(self) -> Thresholds {
  Thresholds { min_count: @min_count, min_words: @min_words }
}

// It's none if the result is to be printed.
fn Options.output_file(self) -> cli.File? { @output?.file() }

fn chosen_phrases(
  issues: corpus.Corpus,
  ignored: Ignored,
  options: Options,
) -> List<growth.Phrase> {
  spread = Spread { min_issues: options.min_issues, issue_ends: issues.issue_ends }
  all = listing.pet_phrases(issues, Thresholds { ..options.thresholds(), spread })
  var phrases = listing.without_accepted(issues, all, ignored.accepted)
  if options.top is some(top) { phrases.truncate(top) }
  phrases
}

// Call it before the output, since a reader that goes away, as `head` does, ends the run.
fn warn(found: [Warning]) {
  for warning in found { io.print_error("pet-phrases: {warning.message()}") }
}

// It also says which file that is, if that's known.
fn read_ignore_file(given: cli.File?) -> (IgnoreFile, io.Stat?) {
  file = given else return (IgnoreFile.empty(), none)
  (ignore.parse(file.text(), io.read_text(file.path())), io.stat(file.path()))
}

fn list(folder: Path, options: Options) {
  (ignore_file, ignore_stat) = read_ignore_file(options.ignore)
  focus = archive.Focus { not_issues: [ignore_stat].filter_map(stat => stat) }
  var issues = output.read_archive(folder, Vocabulary.new(), focus, options.output_file())
  warn(issues.warnings)
  ignored = ignore_file.numbered(issues)
  issues.leave_out_standing(ignored.standing)
  phrases = chosen_phrases(issues, ignored, options)
  if options.output_file() is some(file) {
    output.save(file, folder, add => listing.write_table_in_turn(issues, phrases, add))
  } else {
    listing.write_table(issues, phrases, bytes => io.with_stdout(add => add(bytes)))
  }
}

// Reads standard input if there's no path. It also says which file the draft is, if that's known.
fn read_draft(draft_path: Path?) -> (List<u8>, io.Stat?) {
  if draft_path is some(path) { return (io.reader(path).read_all(), io.stat(path)) }
  file = io.open_stdin() else return (io.stdin().read_all(), none)
  (file.read_all(), file.stat())
}

fn mark(folder: Path, given: cli.FileOrDash, options: Options) {
  (ignore_file, ignore_stat) = read_ignore_file(options.ignore)
  (bytes, draft_stat) = read_draft(given.path())
  draft = bytes.utf8() else fail DraftIsNotText {}
  var vocabulary = Vocabulary.new()
  numbers = reader.numbers_of(draft, edit vocabulary)
  stems = DraftStems.new(numbers, Sketcher.new(vocabulary), options.thresholds().stem_size())

  // Whether a phrase is among the most used depends on all the others. And a use of standing words
  // may reach beyond the stretches that the stems would keep.
  needs_all_words = options.top is not none or ignore_file.has_standing_words()
  focus = archive.Focus {
    not_issues: [draft_stat, ignore_stat].filter_map(stat => stat),
    stems: if needs_all_words { none } else { stems },
  }

  var issues = output.read_archive(folder, vocabulary, focus, options.output_file())
  warn(
    warnings.locate(printf.replace_control_chars(given.text()), draft, prose.find_unclosed(draft))
  )
  if not issues.warnings.is_empty() {
    io.print_error(
      "pet-phrases: unclosed in the archive: {issues.warnings.size} (list shows where)"
    )
  }

  ignored = ignore_file.numbered(issues)
  issues.leave_out_standing(ignored.standing)
  var phrases = chosen_phrases(issues, ignored, options)
  phrases.retain(phrase => stems.may_start_at(issues.words, phrase.first))
  if options.output_file() is some(file) {
    output.save(file, folder, add => marking.write_marked(issues, phrases, draft, ignored, add))
  } else {
    io.with_stdout(add => marking.write_marked(issues, phrases, draft, ignored, add))
  }
}

fn run(options: Options) {
  claim if succeeds and options.output_file() is not none { output.save returned _ }
  claim if options.output_file() is none { output.save never called }

  match options.command {
    :list(folder) => list(folder.path(), options)
    :mark(folder, draft) => mark(folder.path(), draft, options)
  }
}

fn main() -> u8 {
  claim never uses files except [files.read, output.save]

  // A run that fails has saved nothing, and one that's refused for its input hasn't begun to.
  claim result == 0 or output.save never returned _
  claim before output.save(_, _, _) { archive.read_issues returned _ }

  // No failure, a save's included, is reported as success.
  claim result != 0 or run never failed

  options = read_options() catch e { return cli.report(e) }
  run(options) catch e { return io.report(1, "pet-phrases: {e}") }

  0
}
