// Generates an archive and a draft, and compares all that each command prints with the model.
import random
import server/scenarios { CommandResult, run_command }
import ./helpers { pick }
import ./main
import ./model

// The last two words have the same first 8 bytes, so `mark` gives them one sketch.
const keys: List<Text> = ["", "so", "it's", "café", "well", "understandable", "understandably"]

const spellings: List<List<Text>> = [
  [],
  ["so", "So"],
  ["it's", "IT’S", "it&rsquo;s", "it\\'s", "it\u{2bc}s", "it‘s", "it´s"],
  ["café", "Cafe\u{301}", "caf&eacute;", "CAF&#xC9;"],
  ["well", "WELL", "&#119;ell"],
  ["understandable", "Understandable", "under\u{ad}standable", "understand&shy;able"],
  ["understandably"],
]

const joins: List<Text> = [" ", ", ", "\n", " — ", "; *", "](https://so.so) "]

const breaks: List<Text> = [
  ". ",
  "? ",
  "\n\n",
  "\n- ",
  " \"so so so\" ",
  " ‘so it’s so’ ",
  " &ldquo;so so so&rdquo; ",
  "&hellip; ",
  "\n> so so so\n\n",
  "\n<footer>so so so</footer> ",
  "\n<!-- footer -->so so so<!-- /footer -->",
  " `so so so` ",
]

// `words` is what the model sees, and `places` says where each of them is in the text.
data Document { text: Text = "", words: List<u32> = [], places: List<(Int, Int)> = [] }

fn random_words(edit rng: random.Rng, vocabulary: Int) -> List<u32> {
  List.filled_by(1 + rng.below(7), _ => u32(1 + rng.below(vocabulary)))
}

// Each sentence strings together up to `most` of the pieces.
fn from_pieces(edit rng: random.Rng, pieces: [List<u32>], most: Int) -> Document {
  sentences = List.filled_by(rng.below(8), _ => {
    List.filled_by(1 + rng.below(most), _ => copy pieces[rng.below(pieces.size)]).flatten()
  })

  type_out(edit rng, sentences)
}

fn from_three_words(edit rng: random.Rng) -> Document {
  sentences = List.filled_by(rng.below(8), _ => random_words(edit rng, 3))
  type_out(edit rng, sentences)
}

fn type_out(edit rng: random.Rng, sentences: [List<u32>]) -> Document {
  var document = Document {}
  for sentence in sentences {
    for position, word in sentence {
      if position > 0 { document.text.add(pick(edit rng, joins)) }
      start = document.text.size
      document.text.add(pick(edit rng, spellings[word]))
      document.words.push(word)
      document.places.push((start, document.text.size))
    }

    document.text.add(pick(edit rng, breaks))
    document.words.push(0)
    document.places.push((0, 0))
  }

  document.text.add("\n")
  document
}

data Row { words: List<u32>, text: Text, uses: Int, issue: Text, issue_count: Int }

fn issue_name(index: Int) -> Text { "{index + 8}.md" }

fn expected_rows(issues: [Document], min_count: Int, min_words: Int) -> List<Row> {
  words = issues.flat_map(issue => issue.words)
  issue_at = List.filled_by(issues.size, i => List.filled(issues[i].words.size, i)).flatten()
  model.reported(words, min_count, min_words)
    .entry_list()
    .sorted_by(entry => (-entry.value.size, -entry.key.size, entry.value[0]))
    .map(entry => Row {
      words: entry.key,
      text: entry.key.map(word => keys[word]).join(" "),
      uses: entry.value.size,
      issue: issue_name(issue_at[entry.value[entry.value.size - 1]]),
      issue_count: Set.of(entry.value.map(start => issue_at[start])).size,
    })
}

fn expected_list(rows: [Row]) -> Text {
  if rows.is_empty() { return "No recurring phrases.\n" }
  lines = rows.map(row => "{"{row.uses}".pad_start(4)}  {row.issue.pad_end(12)}  {row.text}\n")
  "uses  last used in  phrase\n" + lines.join("")
}

fn expected_marks(rows: [Row], draft: Document) -> Text {
  var output = "", copied = 0, noted = List<Row>(), numbers = List<Text>(), reach = 0
  for at, (start, end) in draft.places {
    if draft.words[at] == 0 { continue }
    found = rows.filter(row => draft.words[at..].starts_with(row.words))
    output.add(draft.text[copied..start])
    if numbers.is_empty() and not found.is_empty() { output.add("==") }
    for row in found.sorted_by(row => row.words.size) {
      noted.push_unique(row)
      numbers.push_unique("{1 + (noted.find(row) else panic("it was just added"))}")
      reach = max(reach, at + row.words.size)
    }

    output.add(draft.text[start..end])
    copied = end
    if reach == at + 1 { output.add("==[{replace(edit numbers, []).join(",")}]") }
  }

  output.add(draft.text[copied..])
  if not noted.is_empty() { output.add("\n") }
  for index, row in noted {
    output.add("[{index + 1}] {row.text}: {row.uses} uses, last in {row.issue}\n")
  }

  output
}

fn expect_output(issues: [Document], draft: Document, runs: [(Text, List<Row>)]) {
  scenarios.run(main.main, autostart: false, () => {
    for index, issue in issues {
      scenarios.write_file("issues/{issue_name(index)}", issue.text)
    }

    for (options, rows) in runs {
      expect run_command("list issues {options}") == CommandResult { stdout: expected_list(rows) }
      expect run_command("mark issues - {options}", input: draft.text)
        == CommandResult { stdout: expected_marks(rows, draft) }
    }
  })
}

test "both commands print what the model says" (seed: Int) with scenarios {
  var rng = random.new(seed)
  issues = List.filled_by(1 + rng.below(4), _ => from_three_words(edit rng))
  draft = from_three_words(edit rng)
  expect_output(issues, draft, [("-c 2 -w 2", expected_rows(issues, 2, 2))])
}

// Stock pieces make long phrases that nest and hide each other. The draft has only parts of them,
// so `mark` leaves out much of the issues, unless it's given --top.
test "both commands print what the model says, whatever the options" (seed: Int) with scenarios {
  var rng = random.new(seed)
  pieces = List.filled_by(4, _ => random_words(edit rng, keys.size - 1))
  issues = List.filled_by(1 + rng.below(4), _ => from_pieces(edit rng, pieces, 3))
  parts = pieces.map(piece => piece[rng.below(piece.size)..].first_items(5).list())
  draft = from_pieces(edit rng, parts + [copy pieces[0]], 2)

  (min_count, min_words) = (2 + rng.below(3), 1 + rng.below(5))
  rows = expected_rows(issues, min_count, min_words)
  top = 1 + rng.below(rows.size + 1)
  options = "-c {min_count} -w {min_words}"
  min_issues = 1 + rng.below(issues.size + 1)
  expect_output(issues, draft, [
    ("", expected_rows(issues, 3, 3)),
    (options, rows),
    ("{options} --top {top}", rows.first_items(top).list()),
    ("{options} --min-issues {min_issues}", rows.filter(row => row.issue_count >= min_issues)),
  ])
}
