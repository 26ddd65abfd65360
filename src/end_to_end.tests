// Generates an archive and a draft, and compares all that each command prints or saves with the
// model.
import random
import server/scenarios { CommandResult, run_command }
import ./commands { with_files }
import ./helpers { pick }
import ./model

// The last two words have the same first 8 bytes, so `mark` gives them one sketch.
const keys: List<Text> = ["", "so", "it's", "café", "well", "understandable", "understandably"]

const spellings: List<List<Text>> = [
  [],
  ["so", "So"],
  ["it's", "IT’S", "it&rsquo;s", "it\\'s", "it\u{2bc}s", "it‘s", "it´s", "i*t*'s"],
  ["café", "Cafe\u{301}", "caf&eacute;", "CAF&#xC9;", "c[af](https://so.so)é"],
  ["well", "WELL", "&#119;ell", "w<em>el</em>l"],
  ["understandable", "Understandable", "under\u{ad}standable", "understand&shy;able"],
  ["understandably", "under**stand**ably"],
]

const joins: List<Text> = [" ", ", ", "\n", " — ", "; *", "](https://so.so) "]

const breaks: List<Text> = [
  ". ",
  "? ",
  "\n\n",
  "\n- ",
  " \"so so so\" ",
  " ‘so it’s so’ ",
  " &ldquo;so so so&rdquo; ",
  "&hellip; ",
  "\n> so so so\n\n",
  "\n<footer>so so so</footer> ",
  "\n<!-- footer -->so so so<!-- /footer -->",
  " `so so so` ",
]

// `words` is what the model sees, and `places` says where each of them is in the text.
data Document { text: Text = "", words: List<u32> = [], places: List<(Int, Int)> = [] }

fn random_words(edit rng: random.Rng, vocabulary: Int) -> List<u32> {
  List.filled_by(1 + rng.below(7), _ => u32(1 + rng.below(vocabulary)))
}

// Each sentence strings together up to `most` of the pieces.
fn from_pieces(edit rng: random.Rng, pieces: [List<u32>], most: Int) -> Document {
  sentences = List.filled_by(rng.below(8), _ => {
    List.filled_by(1 + rng.below(most), _ => copy pieces[rng.below(pieces.size)]).flatten()
  })

  type_out(edit rng, sentences)
}

fn from_three_words(edit rng: random.Rng) -> Document {
  sentences = List.filled_by(rng.below(8), _ => random_words(edit rng, 3))
  type_out(edit rng, sentences)
}

fn type_out(edit rng: random.Rng, sentences: [List<u32>]) -> Document {
  var document = Document {}
  for sentence in sentences {
    for position, word in sentence {
      if position > 0 { document.text.add(pick(edit rng, joins)) }
      start = document.text.size
      document.text.add(pick(edit rng, spellings[word]))
      document.words.push(word)
      document.places.push((start, document.text.size))
    }

    document.text.add(pick(edit rng, breaks))
    document.words.push(0)
    document.places.push((0, 0))
  }

  document.text.add("\n")
  document
}

data Row { words: List<u32>, text: Text, uses: Int, issue: Text, issue_count: Int }

fn issue_name(index: Int) -> Text { "{index + 8}.md" }

fn expected_rows(issues: [Document], min_count: Int, min_words: Int) -> List<Row> {
  words = issues.flat_map(issue => issue.words)
  issue_at = List.filled_by(issues.size, i => List.filled(issues[i].words.size, i)).flatten()
  model.reported(words, min_count, min_words)
    .entry_list()
    .sorted_by(entry => (-entry.value.size, -entry.key.size, entry.value[0]))
    .map(entry => Row {
      words: entry.key,
      text: entry.key.map(word => keys[word]).join(" "),
      uses: entry.value.size,
      issue: issue_name(issue_at[entry.value[entry.value.size - 1]]),
      issue_count: Set.of(entry.value.map(start => issue_at[start])).size,
    })
}

fn expected_list(rows: [Row]) -> Text {
  if rows.is_empty() { return "No recurring phrases.\n" }
  lines = rows.map(row => "{"{row.uses}".pad_start(4)}  {row.issue.pad_end(12)}  {row.text}\n")
  "uses  last used in  phrase\n" + lines.join("")
}

fn expected_marks(rows: [Row], draft: Document, accepted: [List<u32>]) -> Text {
  var output = "", copied = 0, noted = List<Row>(), numbers = List<Text>(), reach = 0
  for at, (start, end) in draft.places {
    if draft.words[at] == 0 { continue }
    found = rows.filter(row => {
      draft.words[at..].starts_with(row.words)
        and not model.is_inside(draft.words, at, at + row.words.size, accepted)
    })

    output.add(draft.text[copied..start])
    if numbers.is_empty() and not found.is_empty() { output.add("==") }
    for row in found.sorted_by(row => row.words.size) {
      noted.push_unique(row)
      numbers.push_unique("{1 + (noted.find(row) else panic("it was just added"))}")
      reach = max(reach, at + row.words.size)
    }

    output.add(draft.text[start..end])
    copied = end
    if reach == at + 1 { output.add("==[{replace(edit numbers, []).join(",")}]") }
  }

  output.add(draft.text[copied..])
  if not noted.is_empty() { output.add("\n") }
  for index, row in noted {
    output.add("[{index + 1}] {row.text}: {row.uses} uses, last in {row.issue}\n")
  }

  output
}

// `text` is what the file has, and `accepted` is what the model sees of it.
data IgnoreFile { text: Text = "", accepted: List<List<u32>> = [] }

fn expect_output(
  issues: [Document],
  draft: Document,
  runs: [(Text, List<Row>)],
  ignore_file: IgnoreFile = IgnoreFile {},
) {
  with_files([("ignore.txt", ignore_file.text)], () => {
    for index, issue in issues {
      scenarios.write_file("issues/{issue_name(index)}", issue.text)
    }

    for (options, rows) in runs {
      expect_result("list issues {options}", "", expected_list(rows))
      marked = expected_marks(rows, draft, ignore_file.accepted)
      expect_result("mark issues - {options}", draft.text, marked)
    }
  })
}

// Each result is saved over the one before, which may be longer.
fn expect_result(command: Str, input: Str, expected: Str) {
  expect run_command(command, input: input) == CommandResult { stdout: expected }
  expect run_command("{command} -o result.md", input: input) == CommandResult {}
  expect scenarios.read_file("result.md") == expected
}

test "both commands print what the model says" (seed: Int) with scenarios {
  var rng = random.new(seed)
  issues = List.filled_by(1 + rng.below(4), _ => from_three_words(edit rng))
  draft = from_three_words(edit rng)
  expect_output(issues, draft, [("-c 2 -w 2", expected_rows(issues, 2, 2))])
}

// Stock pieces make long phrases that nest and hide each other. The draft has only parts of them,
// so `mark` leaves out much of the issues, unless it's given --top.
test "both commands print what the model says, whatever the options" (seed: Int) with scenarios {
  var rng = random.new(seed)
  pieces = List.filled_by(4, _ => random_words(edit rng, keys.size - 1))
  issues = List.filled_by(1 + rng.below(4), _ => from_pieces(edit rng, pieces, 3))
  parts = pieces.map(piece => piece[rng.below(piece.size)..].first_items(5).list())
  draft = from_pieces(edit rng, parts + [copy pieces[0]], 2)

  (min_count, min_words) = (2 + rng.below(3), 1 + rng.below(5))
  rows = expected_rows(issues, min_count, min_words)
  top = 1 + rng.below(rows.size + 1)
  options = "-c {min_count} -w {min_words}"
  min_issues = 1 + rng.below(issues.size + 1)
  expect_output(issues, draft, [
    ("", expected_rows(issues, 3, 3)),
    (options, rows),
    ("{options} --top {top}", rows.first_items(top).list()),
    ("{options} --min-issues {min_issues}", rows.filter(row => row.issue_count >= min_issues)),
  ])
}

// Some are rows of the list. The others are short stretches of the documents, or are made up.
fn random_phrases(
  edit rng: random.Rng,
  documents: [Document],
  rows: [Row],
  most: Int,
) -> List<List<u32>> {
  List.filled_by(rng.below(most + 1), _ => {
    words = documents[rng.below(documents.size)].words[..]
    stretch = words[rng.below(words.size + 1)..].first_items(1 + rng.below(6))
    in_sentence = stretch[..stretch.find(0) else stretch.size].list()
    if rng.below(3) == 0 and not rows.is_empty() {
      copy rows[rng.below(rows.size)].words
    } else if in_sentence.is_empty() {
      random_words(edit rng, keys.size - 1)
    } else {
      in_sentence
    }
  })
}

fn type_ignore_file(edit rng: random.Rng, accepted: [List<u32>], standing: [List<u32>]) -> Text {
  var lines: List<Text> = ["", "# so so so"]
  for (phrases, marks) in [(accepted, ["", " "]), (standing, ["standing: ", "STANDING:"])] {
    for phrase in phrases {
      for _ in 0..1 + rng.below(2) {
        typed =
          phrase.map(word => pick(edit rng, spellings[word])).join(pick(edit rng, [" ", ", "]))
        lines.push("{marks[rng.below(2)]}{typed}{pick(edit rng, ["", ".", "?"])}")
      }
    }
  }

  rng.shuffle(edit lines)
  lines.join(pick(edit rng, ["\n", "\r\n"]))
}

fn Document.without(self, standing: [List<u32>]) -> Document {
  Document { ..self, words: model.without_standing(@words, standing) }
}

// The draft has words that the issues lack. Half of the files have no standing words, so `mark`
// leaves out much of the issues.
test "both commands print what the model says, whatever is ignored" (seed: Int) with scenarios {
  var rng = random.new(seed)
  pieces = List.filled_by(4, _ => random_words(edit rng, keys.size - 2))
  issues = List.filled_by(1 + rng.below(4), _ => from_pieces(edit rng, pieces, 3))
  draft = from_pieces(edit rng, pieces + [random_words(edit rng, keys.size - 1)], 3)
  (min_count, min_words, min_issues) = (2 + rng.below(2), 1 + rng.below(3), 1 + rng.below(2))

  standing = random_phrases(edit rng, issues + [copy draft], [], 3 * rng.below(2))
  remaining = issues.map(issue => issue.without(standing))
  all_rows = expected_rows(remaining, min_count, min_words)
  accepted = random_phrases(edit rng, [copy draft], all_rows, 5)
  rows = all_rows.filter(row => row.issue_count >= min_issues and not accepted.has(row.words))

  top = 1 + rng.below(rows.size + 1)
  options = "-c {min_count} -w {min_words} --min-issues {min_issues} --ignore ignore.txt"
  expect_output(
    remaining,
    draft.without(standing),
    [(options, rows), ("{options} --top {top}", rows.first_items(top).list())],
    IgnoreFile { text: type_ignore_file(edit rng, accepted, standing), accepted },
  )
}
