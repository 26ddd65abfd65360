// pet-phrases list ARCHIVE
// pet-phrases mark ARCHIVE DRAFT
//
// Exits with 1 if a file can't be used, and with 2 for a wrong command line.
import cli
import io
import ./archive { Focus }
import ./corpus { Corpus }
import ./draft { Draft }
import ./growth { MinCount, MinWords, Phrase, Thresholds }
import ./ignore { IgnoreFile, Ignored }
import ./listing { Table }
import ./marking { MarkedDraft }
import ./output
import ./spread { MinIssues, Spread }
import ./vocabulary { Vocabulary }
import ./warnings

// Finds a writer's habitual phrases in ARCHIVE, a folder of past issues (.md, .markdown or .txt).
data Options {
  min_count: MinCount = 3,    // how many uses make a habit
  min_words: MinWords = 3,    // the fewest words in a phrase
  min_issues: MinIssues = 1,  // the fewest different issues that use a phrase
  ignore: cli.File?,          // a file of phrases to leave off, one on each line
  top: Top?,                  // keep only the N most used phrases
  output: cli.FileOrDash?,    // save the result to a file
  command: Command,
}

type Command =
  | list(archive: cli.File)                         // list the recurring phrases
  | mark(archive: cli.File, draft: cli.FileOrDash)  // print a draft with those phrases marked

type Top = Int where it >= 1, "must be at least 1"

Options is cli.Cli {
  min_count as "-c --min-count N",
  min_words as "-w --min-words N",
  min_issues as "--min-issues N",
  ignore as "--ignore FILE",
  top as "-n --top N",
  output as "-o --output FILE",
  command as "COMMAND"
}

// std/cli keeps only an option's last value, and for a list its help says that it can be repeated.
// It doesn't take an argument that looks like an option for anything else, until `--`.
fn read_options() -> Options {
  options = cli.read<Options>("pet-phrases")
  arguments = Env.args()
  before_operands =
    arguments[..arguments.find_where(argument => argument == "--") else arguments.size]
  if before_operands.count(argument => argument.cut('=').0 == "--ignore") > 1 {
    fail cli.invalid("pet-phrases", "--ignore was given twice")
  }

  options
}

fn Options.thresholds(self) -> Thresholds {
  Thresholds { min_count: @min_count, min_words: @min_words }
}

// It's none if the result is to be printed.
fn Options.output_file(self) -> cli.File? { @output?.file() }

// Leaves the standing words out of the issues, and returns the list's phrases. It also returns the
// ignore file's phrases, as the issues number their words.
fn choose_phrases(
  edit issues: Corpus,
  ignore_file: IgnoreFile,
  options: Options,
) -> (List<Phrase>, Ignored) {
  ignored = ignore_file.numbered(issues)
  issues.leave_out_standing(ignored.standing)

  // allow(slow-guard): the issues' order is checked once in a run.
  spread = Spread { min_issues: options.min_issues, issue_ends: issues.issue_ends }
  all = listing.pet_phrases(issues, Thresholds { ..options.thresholds(), spread })
  var phrases = listing.without_accepted(issues, all, ignored.accepted)
  if options.top is some(top) { phrases.truncate(top) }
  (phrases, ignored)
}

// `mark` usually keeps just the stretches of the issues that bear on the draft. But whether a
// phrase is among the most used depends on all the others, and a use of standing words may reach
// beyond a stretch.
fn needs_all_words(ignore_file: IgnoreFile, options: Options) -> Bool {
  options.top is not none or ignore_file.has_standing_words()
}

// Call it before the output, since a reader that goes away, as `head` does, ends the run.
fn warn(message: Str) { io.print_error("pet-phrases: {message}") }

fn list(folder: Path, ignore_file: IgnoreFile, options: Options) {
  focus = Focus { not_issues: [ignore_file.stat].filter_map(stat => stat) }
  var issues = output.read_archive(folder, Vocabulary.new(), focus, options.output_file())
  for warning in issues.warnings { warn(warning.message()) }

  (phrases, _) = choose_phrases(edit issues, ignore_file, options)
  output.write(Table.new(issues, phrases), options.output_file(), folder)
}

fn mark(folder: Path, draft: Draft, ignore_file: IgnoreFile, options: Options) {
  (vocabulary, stems) = draft.words_and_stems(options.thresholds().stem_size())
  focus = Focus {
    not_issues: [draft.stat, ignore_file.stat].filter_map(stat => stat),
    stems: if needs_all_words(ignore_file, options) { none } else { stems },
  }

  var issues = output.read_archive(folder, vocabulary, focus, options.output_file())
  for warning in draft.warnings() { warn(warning.message()) }
  if warnings.summary(issues.warnings) is some(message) { warn(message) }

  var (phrases, ignored) = choose_phrases(edit issues, ignore_file, options)
  phrases.retain(phrase => stems.may_start_at(issues.words, phrase.first))
  output.write(MarkedDraft.new(issues, phrases, draft.text, ignored), options.output_file(), folder)
}

fn run(options: Options) {
  claim if succeeds and options.output_file() is not none { output.save returned _ }
  claim if options.output_file() is none { output.save never called }

  ignore_file = ignore.read(options.ignore)
  match options.command {
    :list(folder) => list(folder.path(), ignore_file, options)
    :mark(folder, given) => mark(folder.path(), Draft.read(given), ignore_file, options)
  }
}

fn main() -> u8 {
  claim never uses files except [files.read, output.save]

  // A run that fails has saved nothing, and one that's refused for its input hasn't begun to.
  claim result == 0 or output.save never returned _
  claim before output.save(_, _, _) { archive.read_issues returned _ }

  // No failure, a save's included, is reported as success.
  claim result != 0 or run never failed

  options = read_options() catch e { return cli.report(e) }
  run(options) catch e { return io.report(1, "pet-phrases: {e}") }

  0
}
