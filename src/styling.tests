import random
import unicode
import server/scenarios { run_command }
import ./commands { issues_of, listed, with_files }
import ./helpers { pick, runs }

// Says where the markup counts as styling, in the order of the rows of styling.stet's table.
fn places(typed: Str) -> Text {
  [
    past(typed).is_empty(),
    size_before_paragraph(typed) is not none,
    trim_before_mark(typed).is_empty(),
    trim_after_inner_mark(typed).is_empty(),
    past(typed).chars.all(c => may_trail_mark(c)),
    typed.chars.all(c => may_trail_address(c)),
  ]
    .map(counts => if counts { "yes" } else { "no" })
    .join(" ")
}

test places {
  "*"    => "yes yes yes yes yes yes"
  "_"    => "yes yes yes yes yes yes"
  "~~"   => "yes yes yes yes yes yes"
  "=="   => "no yes yes no yes yes"
  "="    => "no no no no yes yes"
  "~"    => "no yes yes yes yes yes"
  "["    => "no yes yes yes no no"
  "]"    => "no no no no yes no"
  "](a)" => "yes no no no yes no"
  "<em>" => "yes yes no no yes no"
  "<p>"  => "no yes no no no no"
  "("    => "no no yes yes no no"
}

test "a mark that isn't emphasis or a link still parts two words, or is part of one" {
  expect runs("2*3 snake_case rained[1] so[sic] a\\*b Tom[^1]'s a~b a==b")
    == "2 3 snake_case rained 1 so sic a b tom s a b a b"
  expect runs("a<br>b a`x`b a<!-- x -->b") == "a | b a | b a | b"
}

test "a footnote's linked number is no part of the word or the sentence before it" {
  number = each("[1](#note)", "[1](https://a.org)", "[1][2]", "<a href=\"#note\">1</a>")
  expect runs("rained{number} so. Poured.{number} Then") == "rained 1 so | poured | 1 then"
  expect runs("in 1984.[1][2] Then 1985[3](#note)") == "in 1984 | 1 then 1985 3"
}

test "a number that's inside a word may be linked or emphasized" {
  expect runs("3.[5](x) 1,[000](x) 19**84** H[2](x)O mp*3* *90*s") == "3.5 1,000 1984 h2o mp3 90s"
}

const stylings: List<(Text, Text)> = [
  ("*", "*"),
  ("**", "**"),
  ("***", "***"),
  ("_", "_"),
  ("__", "__"),
  ("~~", "~~"),
  ("<em>", "</em>"),
  ("<SPAN class=\"it's. So\">", "</span>"),
  ("<a href='x'><b>", "</b></a>"),
  ("[", "](https://a.org/it's_(so) \"So. On\")"),
  ("[", "](x \"1) So\")"),
  ("[", "][so]"),
  ("**[", "](x)**"),
]

// Links or emphasizes some stretches of the text, each from a letter to a letter.
fn styled(edit rng: random.Rng, text: Str) -> Text {
  shown = text.char_list()
  letters = List.filled_by(shown.size, at => at).filter(at => unicode.is_letter(shown[at]))
  var typed = shown.map(c => "{c}"), next = rng.below(4)
  while next < letters.size {
    final = min(next + rng.below(6), letters.size - 1)
    (first, last) = (letters[next], letters[final])
    (opener, closer) = stylings[rng.below(stylings.size)]

    // Markdown has no emphasis by one underscore in the middle of a word, as in snake_case.
    beside = [shown.get(first - 1), shown.get(last + 1)].filter_map(c => c)
    if opener != "_" or beside.all(c => not unicode.is_letter(c) and not c.is_digit()) {
      typed[first].insert(0, opener)
      typed[last].add(closer)
    }

    next = final + 2 + rng.below(6)
  }

  typed.join("")
}

const prose_pieces: List<Text> = [
  " ", " ", " ", " ", ", ", ". ", ".", "-", "'", "’", "‘", "\"", "“", "”", "—", "so", "So", "a",
  "I", "s", "café", "tis", "boys", "ol", "Dr.", "etc.", "e.g.", "U.S.", "90", " 2*3 ",
]

test "prose reads the same, whichever of its letters are linked or emphasized" (seed: Int) {
  var rng = random.new(seed)
  for _ in 0..10 {
    chosen = List.filled_by(2 + rng.below(10), _ => pick(edit rng, prose_pieces)) + ["so", " "]
    text = "So " + List.filled_by(rng.below(20), _ => pick(edit rng, chosen)).join("")
    typed = styled(edit rng, text)
    expect (typed, runs(typed)) == (typed, runs(text))
  }
}

test "a link or emphasis inside a word doesn't split it" with scenarios {
  issues = issues_of([
    "Over in Tom's back garden. A well-known old trick. So 2*3 is six.\n",
    "Over in [Tom](https://example.com)'s back garden. A *well*-known old trick. So 2*3 is six.\n",
    "Over in **Tom**'s back garden. A <em>well</em>-known old **tr**ick. So 2*3 is six.\n",
  ])
  with_files(issues, () => {
    expect run_command("list issues") == listed([
      "   3  3.md          over in tom's back garden",
      "   3  3.md          so 2 3 is six",
      "   3  3.md          a well-known old trick",
    ])
  })
}
