// Generates files that leave things unclosed, and checks what each command says about them.
import random
import server/scenarios { run_command, write_file }
import ./commands { issues_of, with_files }
import ./helpers { mark_pairs, pick, pick_pair, runs }
import ./prose

// Each warning is as it's printed after the file's name.
data Document { text: Text = "", warnings: List<Text> = [] }

// Adds the opener of something that's never closed.
fn Document.open(edit self, opener: Str, name: Str, lost: Str) {
  line = @text.count("\n") + 1
  @warnings.push(":{line}: unclosed {name}, so the rest of the {lost} is left out\n")
  @text.add(opener)
}

fn Document.stderr(self, name: Str) -> Text {
  @warnings.map(warning => "pet-phrases: {name}{warning}").join("")
}

const tops: List<Text> = ["", "\u{feff}", "\n\n", "---\ntitle: \"<code> <!--\n---\n"]

// Whatever is unclosed in these is inside text that's already left out.
const closed_passages: List<Text> = [
  "So it is,\nand so\rit was.",
  "So <code>a</code> and <Q>b <q>c</q></Q>",
  "<pre>\n<code> <!--\n\n```\n\"a\n</pre>",
  "<!-- <pre> \"a\n\n```\n-->",
  "<!-- a <!-- b --> <!-- the footer --> <!-- <footer> -->",
  "<script>'<script>'</script>",
  "```\n<code> <!-- \"a\n```",
  "~~~~ text\n```\n~~~~",
  "So `<code>` and `<!--` and `\"`",
  "So \\<code> and &lt;!-- and <p> and <em> and </code> and ` and <code.org>",
  "~~~",
  "So 'tis the dogs' 12\" '90s rock 'n' roll, and \"it's 'a\" so",
  "> <code> <!-- \"a\n> ```\nso <pre> 'b",
  "<footer>\n\n<code> \"a\n\n```\n</footer>",
  "> <!-- footer -->\n\n<code> \"a\n\n> <!-- /footer --> <pre> \"b",
]

// None of these is a paragraph that begins with a quotation mark.
const after_stray_marks: List<Text> = [
  "", "\n\nSo \"a\"", "\n\n'Tis so", "\n\n’90s", "\n\n`a` \"a\"", "\n- \"a\"", "\n\n# \"a\"",
  "\n\n> \"a\"", "\n\n# So\n\n\"a\"", "\n\n* * *\n\n\"a\"", "\n\n| \"a\" |",
]

// Adds a quotation of one paragraph or more. Its last may not be closed.
fn Document.quote(edit self, edit rng: random.Rng) {
  (opener, closer) = pick_pair(edit rng, mark_pairs)
  @text.add(pick(edit rng, ["So ", "So\nit ", "# So ", "- a\n- ", "| a | ", "a | a\n-|-\na | "]))
  for _ in 0..rng.below(3) {
    @text.add("{opener}a" + pick(edit rng, ["\n\n", " \n \n\n", "\n\u{a0}\n"]))
    @text.add(pick(edit rng, ["", "", "    ", "*", "__", "[", "<em>", "<p class=a><i>"]))
  }

  if rng.below(2) == 0 {
    @text.add("{opener}a{closer} so")
  } else {
    @open(opener, "quotation", "paragraph")
    @text.add(pick(edit rng, ["a", "a. A {opener}a", "a {opener}a{closer} a", "a `{closer}`"]))
    @text.add(pick(edit rng, after_stray_marks))
  }
}

const footer_openers: List<Text> = [
  "<footer>", "<!-- footer -->", "<!--Footer-->", "-- ", "> <footer>", "> <!-- footer -->",
]

const elements: List<Text> = ["blockquote", "code", "pre", "q", "script", "style"]

// Each of these would give a warning, if it weren't already left out.
const left_out_tails: List<Text> = ["", "\n", "\n\n<!-- a\n", "\n\n<q>\n\n\"a\n", "\n\n````` a\n"]

// Adds something that runs to the end of the file.
fn Document.cut_short(edit self, edit rng: random.Rng) {
  match rng.below(4) {
    0 => @text.add(pick(edit rng, footer_openers) + "\n")
    1 => {
      @text.add(pick(edit rng, ["", "So\n", "- ", "  "]))
      @open(pick(edit rng, ["```", "```python", "~~~\na", "````\n```"]), "code fence", "file")
    }
    2 => {
      @text.add(pick(edit rng, ["", "So\nit ", "# So ", "> a\n", "<!-- a\n\n--> "]))
      @open(pick(edit rng, ["<!--", "<!-- footer", "<!-- a\n->"]), "comment", "file")
    }
    else => {
      before = pick(edit rng, ["", "So\nit ", "| a | ", "<pre>\n\n</pre>"])
      @text.add(before)
      gap = if before.has('|') { " " } else { "\n" }  // A tag can't run on past a table's row.
      name = pick(edit rng, elements)
      opener = pick(edit rng, ["<{name}>", "<{name.upper_ascii()}{gap}id=x>", "<{name}></{name}x>"])
      @open(opener, "<{name}>", "file")
    }
  }

  @text.add(pick(edit rng, left_out_tails))
  @text.add(pick(edit rng, [
    "",
    "\n\n{pick(edit rng, footer_openers)}\na\n",
    "\n\n<footer>a</footer>",
    "\n\n<!-- footer -->a<!-- /footer -->",
  ]))
}

fn random_document(edit rng: random.Rng) -> Document {
  var document = Document { text: pick(edit rng, tops) }
  for _ in 0..rng.below(5) {
    if rng.below(2) == 0 {
      document.quote(edit rng)
    } else {
      document.text.add(pick(edit rng, closed_passages))
    }

    document.text.add("\n\n")
  }

  if rng.below(3) > 0 {
    document.cut_short(edit rng)
  } else if rng.below(2) == 0 {
    document.text = copy document.text.trim_end()
  }

  document.text = document.text.replace("\n", pick(edit rng, ["\n", "\r\n"]))
  document
}

test "both commands warn of just what's unclosed, whatever the options" (seed: Int) with scenarios {
  var rng = random.new(seed)
  issues = List.filled_by(1 + rng.below(4), _ => random_document(edit rng))
  draft = random_document(edit rng)
  options = pick(edit rng, ["", "--top 1", "-c 2 -w 1", "-c 99"])
  with_files([], () => {
    var all = ""
    for index, issue in issues {
      write_file("issues/{index + 8}.md", issue.text)
      all.add(issue.stderr("{index + 8}.md"))
    }

    listed = run_command("list issues {options}")
    expect (listed.exit_code, listed.stderr) == (0, all)

    count = all.count("\n")
    summary = "pet-phrases: unclosed in the archive: {count} (list shows where)\n"
    marked = run_command("mark issues - {options}", input: draft.text)
    expect (marked.exit_code, marked.stderr)
      == (0, draft.stderr("-") + if count > 0 { summary } else { "" })
  })
}

// None of these begins a footer.
const pieces: List<Text> = [
  " ", "so", "\n", "\n\n", "\n- ", "\n# ", "\n> ", "|", "\n-|-\n", "`", "\n```", "\n~~~", "\\", "<",
  "<!--", "-->", "<code>", "</code>", "<q>", "</q>", "<style>", "</style>", "\"", "'", "“", "”",
]

fn random_jumble(edit rng: random.Rng, choices: [Text]) -> Text {
  chosen = List.filled_by(2 + rng.below(8), _ => pick(edit rng, choices))
  List.filled_by(rng.below(20), _ => pick(edit rng, chosen)).join("")
}

// These know nothing of how things are closed. They only look at whether her last words were read.
test "she's warned when, and only when, the end of her draft is lost" (seed: Int) with scenarios {
  var rng = random.new(seed)
  with_files(issues_of(["Mine all mine. ".repeat(3)]), () => {
    for _ in 0..5 {
      jumble = random_jumble(edit rng, pieces)
      marked = run_command("mark issues -", input: "{jumble}\n\nMine all mine.")
      expect (jumble, marked.stderr.count("the rest of the file"))
        == (jumble, Int(not marked.stdout.contains("==Mine")))
    }
  })
}

test "she's warned when, and only when, the end of a paragraph is lost" (seed: Int) with scenarios {
  var rng = random.new(seed)
  in_line = pieces.filter(piece => not piece.has('\n')) + ["‘", "’", "tis", "dogs", "7", "—"]
  with_files(issues_of(["Mine all mine. ".repeat(3)]), () => {
    for _ in 0..5 {
      jumble = random_jumble(edit rng, in_line)
      marked = run_command("mark issues -", input: "So {jumble} Mine all mine.\n\nSo")
      expect (jumble, marked.stderr.is_empty()) == (jumble, marked.stdout.contains("==Mine"))
    }
  })
}

// German's marks are left out, since one that opens in another language closes them.
const unmistakable_pairs: List<(Text, Text)> =
  mark_pairs.filter(((opener, _)) => opener is not "„" | "»" | "‚" | "›")

// Its last quotation may be unclosed, and then the next paragraph may carry that on.
fn html_paragraph(edit rng: random.Rng) -> Text {
  (opener, closer) = pick_pair(edit rng, unmistakable_pairs)
  lead_in = pick(edit rng, ["", "", "\n  ", "<em>", "*", "=="])
  pick(edit rng, ["<p>", "<P class=a>"])
    + pick(edit rng, [
      "Hers. ",
      "{lead_in}{opener}a,{closer} hers ",
      "{lead_in}{opener}…a{closer} ",
    ])
    + pick(edit rng, ["", "so {opener}a."])
    + "</p>"
    + pick(edit rng, ["", "", "", "<h2>Hers</h2>"])
}

fn read_and_unclosed(text: Str) -> (Text, Int) { (runs(text), prose.find_unclosed(text).size) }

test "paragraphs in <p> read the same with or without blank lines between them" (seed: Int) {
  var rng = random.new(seed)
  paragraphs = List.filled_by(1 + rng.below(5), _ => html_paragraph(edit rng))
  text = paragraphs.join(pick(edit rng, ["\n", "", "\r\n  "]))
  spaced = paragraphs.join("\n\n").replace("<h2>", "\n\n<h2>")
  expect (text, read_and_unclosed(text)) == (text, read_and_unclosed(spaced))
}

test "a quotation carries on past the tags that close its paragraph's holders" {
  expect read_and_unclosed("<div><p>“a</p></div>\n\n<p>“a” hers</p>") == ("hers", 0)
}

test "a quotation that's closed in a later <p> is left out, though no mark carries it on" {
  (opener, closer) = mark_pairs[each(0..mark_pairs.size)]
  expect read_and_unclosed("<p>So {opener}a.</p>\n<p>a</p>\n<p>a,{closer} hers</p>")
    == ("so | hers", 0)
}

test "a German quotation is closed by its own mark, even at the start of the next <p>" {
  expect read_and_unclosed("<p>So „a.</p><p>\n“…b” c</p>") == ("so | b c", 0)
}
