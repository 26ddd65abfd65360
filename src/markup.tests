import random
import unicode
import ./helpers { pick, runs }

test "an address or a placeholder in angle brackets doesn't open an element" {
  brackets = each("<style@example.com>", "<code.org>", "<pre-order link>", "<i@example.com>")
  expect runs("a {brackets} b\n\nc") == "a | b | c"
}

test "a less-than sign doesn't make a tag with an arrow in a later sentence" {
  expect runs("if x<b it fails. Go -> home") == "if x b it fails | go home"
}

test "a script ends at its first closing tag" {
  expect runs("a <script>write('<script>')</script> b") == "a | b"
}

test "an attribute's value may have an angle bracket or a sentence in it, or not be closed" {
  tag = each("<img alt='x > y'>", "<img alt=\"It is. So\">", "<img alt=\"x>", "<img\nsrc=x.png />")
  expect runs("a {tag} b <br> \"c\" d") == "a | b | d"
}

test "no part of a bare address is counted" {
  address = each("https://fr.wikipedia.org/wiki/Café/de/Flore", "www.example.com/path/to/page")
  expect runs("a {address} b") == "a | b"
}

test "a bare address doesn't take in the mark that closes its quotation" {
  expect runs("a &ldquo;https://b.org&rdquo; c") == "a | c"
}

test "prose reads the same with any bare address as with a piece of code" (seed: Int) {
  var rng = random.new(seed)
  var address = pick(edit rng, ["https://b.org", "http://www.b.org", "www.b.org", "WWW.b.org"])
  for _ in 0..=rng.below(4) {
    address.add(pick(edit rng, [
      "/", "/b-", "/b_", "/?b=", "/b&amp;b=", "/b&b;", "/#", "/%20", "/b'",
    ]))
    address.add(pick(edit rng, ["b", "7", "café", "cafe\u{301}", "мир", "語"]))
  }

  (before, after) = pick(edit rng, [
    "a $ c",
    "a $. C",
    "a ($), c",
    "a—$—c",
    "a \"$\" c",
    "a ‘$’ c",
    "a '$' c",
    "a *'$'* c",
    "a _'$.'_ c",
    "a &quot;$&quot; c",
    "a &lsquo;$&rsquo; c",
    "a &#39;$&#39; c",
    "a \\'$\\' c",
    "a $&nbsp;c",
    "a $&hellip;C",
    "a $。c",
  ]).cut('$')
  expect (address, runs("{before}{address}{after else ""}"))
    == (address, runs("{before}`b`{after else ""}"))
}

test "a mark that isn't emphasis or a link still parts two words, or is part of one" {
  expect runs("2*3 snake_case rained[1] so[sic] a\\*b Tom[^1]'s a~b a==b")
    == "2 3 snake_case rained 1 so sic a b tom s a b a b"
  expect runs("a<br>b a`x`b a<!-- x -->b") == "a | b a | b a | b"
}

test "a footnote's linked number is no part of the word or the sentence before it" {
  number = each("[1](#note)", "[1](https://a.org)", "[1][2]", "<a href=\"#note\">1</a>")
  expect runs("rained{number} so. Poured.{number} Then") == "rained 1 so | poured | 1 then"
  expect runs("in 1984.[1][2] Then 1985[3](#note)") == "in 1984 | 1 then 1985 3"
}

test "a number that's inside a word may be linked or emphasized" {
  expect runs("3.[5](x) 1,[000](x) 19**84** H[2](x)O mp*3* *90*s") == "3.5 1,000 1984 h2o mp3 90s"
}

const stylings: List<(Text, Text)> = [
  ("*", "*"),
  ("**", "**"),
  ("***", "***"),
  ("_", "_"),
  ("__", "__"),
  ("~~", "~~"),
  ("<em>", "</em>"),
  ("<SPAN class=\"it's. So\">", "</span>"),
  ("<a href='x'><b>", "</b></a>"),
  ("[", "](https://a.org/it's_(so) \"So. On\")"),
  ("[", "](x \"1) So\")"),
  ("[", "][so]"),
  ("**[", "](x)**"),
]

// Links or emphasizes some stretches of the text, each from a letter to a letter.
fn styled(edit rng: random.Rng, text: Str) -> Text {
  shown = text.char_list()
  letters = List.filled_by(shown.size, at => at).filter(at => unicode.is_letter(shown[at]))
  var typed = shown.map(c => "{c}"), next = rng.below(4)
  while next < letters.size {
    final = min(next + rng.below(6), letters.size - 1)
    (first, last) = (letters[next], letters[final])
    (opener, closer) = stylings[rng.below(stylings.size)]

    // Markdown has no emphasis by one underscore in the middle of a word, as in snake_case.
    beside = [shown.get(first - 1), shown.get(last + 1)].filter_map(c => c)
    if opener != "_" or beside.all(c => not unicode.is_letter(c) and not c.is_digit()) {
      typed[first].insert(0, opener)
      typed[last].add(closer)
    }

    next = final + 2 + rng.below(6)
  }

  typed.join("")
}

const prose_pieces: List<Text> = (" $ $ $ $, $. $.$-$'$’$‘$\"$“$”$—$so$So$a$I$s$café$tis$boys$ol$Dr.$etc.$e.g.$U.S.$90$ 2*3 ").split(
  '$'
).map(piece => "{piece}")

test "prose reads the same, whichever of its letters are linked or emphasized" (seed: Int) {
  var rng = random.new(seed)
  for _ in 0..10 {
    chosen = List.filled_by(2 + rng.below(10), _ => pick(edit rng, prose_pieces)) + ["so", " "]
    text = "So " + List.filled_by(rng.below(20), _ => pick(edit rng, chosen)).join("")
    typed = styled(edit rng, text)
    expect (typed, runs(typed)) == (typed, runs(text))
  }
}

test "her words are read after an address that ends an emphasized quotation" {
  emphasis = each("*", "**", "_", "~~", "==")
  expect runs("a {emphasis}'See https://example.com'{emphasis} b") == "a | b"
}

test "a link's title may have a bracket that isn't paired" {
  title = each("\"Hello :)\"", "\"Hello :(\"", "'1) Hello'")
  expect runs("[Tom](https://example.com {title})'s b") == "tom's b"
}
