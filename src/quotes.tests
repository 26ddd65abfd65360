import random
import unicode
import server/scenarios
import ./commands { expect_only_her_words_marked }
import ./helpers { mark_pairs, pick, pick_pair, runs }

// What a quotation is.

test "a quotation is left out, and the words around it don't join up" {
  quotation = each(
    "\"b. C\"",
    "“b, c,”",
    "“b c\"",
    "„b c“",
    "« b c »",
    "»b c«",
    "「b c」",
    "*\"b c\"*",
    "(\"...b c\")",
    "\"b c—\"",
    "“b “c” b”",
    "\"b 'c\nb\"",
    "\"b `\"` c\"",
    "\"https://b.org/c\"",
    "‘b isn’t c’",
    "'b isn't \"c'",
    "'get 'em, b'",
    "'1984 b'",
    "'https://b.org/c'",
    "<q>b c</q>",
  )
  expect runs("a {quotation} d") == "a | d"
  expect runs("{quotation} d") == "d" and runs("\u{feff}{quotation} d") == "d"
  expect runs("a—{quotation}—d") == "a | d"
}

test "a quotation that isn't closed ends with its paragraph" {
  expect runs("a “b. C\n\n“d” e\n\nf \"g\n\nh") == "a | e | f | h"
}

test "a quotation may have rarer marks, or come right after punctuation" {
  quotation = each(" ‹b c›", " 『b c』", " \u{ff02}b c\u{ff02}", "/‘b c’", "…‘b c’", " ~~'b c'~~")
  expect runs("a{quotation} d") == "a | d"
}

// Each of these has an apostrophe, or could be mistaken for a word that begins with one.
const quoted_words: List<Text> = [
  "b", "isn't", "isn’t", "dogs' b", "dogs’ b", "Cause", "till", "50",
]

// Its closing mark is never where an apostrophe could be, since no reader could tell those apart.
fn random_quotation(edit rng: random.Rng) -> Text {
  (opener, closer) = pick_pair(edit rng, mark_pairs)
  said = if rng.below(3) == 0 {
    inner = pick(edit rng, ["b", "*b*", "[b](b)"])
    "b{pick(edit rng, [" ", "—"])}{opener}{inner}{closer} b"
  } else {
    List.filled_by(1 + rng.below(4), _ => pick(edit rng, quoted_words)).join(" ")
      + pick(edit rng, [" b", ",", ".", "?"])
  }

  emphasis = pick(edit rng, ["", "", "*", "_", "~~"])
  "{emphasis}{opener}{said}{closer}{emphasis}"
}

test "only her own words are read, whatever the quotations among them say" (seed: Int) {
  var rng = random.new(seed), text = "hers", expected = "hers"
  for _ in 0..=rng.below(3) {
    text.add(pick(edit rng, [" ", ", ", "\n", "—", " (", "/", "…"]))
    text.add("{random_quotation(edit rng)} hers")
    expected.add(" | hers")
  }

  expect (text, runs(text)) == (text, expected)
}

// Block quotations.

test "a block quotation is left out" {
  expect runs("a\n> b\nc\n\nd\n  >> e\n>\nf\n- > g\n- h") == "a | d | f | h"
  expect runs("a <blockquote class=x>b\n\n<BlockQuote>c</blockquote> d</blockquote> e") == "a | e"
}

test "a > line is still a quotation after a less-than sign, or a tag that's in code" {
  line = each("x<b", "x<b if y=z", "x <b and y", "\\<b", "`<a href=\"x\"`", "<b>x</b>", "x <3")
  expect runs("{line}\n> said\n\nhers").ends_with("hers")
  expect not runs("{line}\n> said\n\nhers").contains("said")
}

// Marks that open nothing.

test "apostrophes and inches don't open a quotation" {
  expect runs("'Tis the writers' rock 'n' roll of the '90s, ’round *Dune*'s 12\"x5\" sleeve\" here")
    == "tis the writers rock n roll of the 90s round dune's 12 x5 sleeve here"
}

test "two apostrophes don't make a quotation" {
  expect runs("in the '90s, at my parents', nothin' was 6' tall")
    == "in the 90s at my parents nothin was 6 tall"
}

test "the apostrophe of a longer word doesn't open a quotation" {
  expect runs("a '90s-era b. C") == "a 90s-era b | c"
  expect runs("the '90's b, '09-10 c") == "the 90's b 09-10 c"
  expect runs("<em>You</em>'re b. C") == "you're b | c"
}

test "an apostrophe after an emoji or an equals sign opens no quotation" {
  expect runs("🌱's a 🌱' b c='d e=='f") == "s a b c d e f"
}

test "a closing mark that has no opening one costs her nothing" {
  before = each("b", "b.", "b/", "b…", "b—", "b-", "b:", "<b>b</b>", "https://b.org/")
  after = each("", ".", ",", ";", "?", ")")
  expect runs("a {before}{each("'", "’")}{after} hers").ends_with("hers")
}

fn with_apostrophe(edit rng: random.Rng) -> Text {
  apostrophe = pick(edit rng, ["'", "’", "‘"])
  year = rng.below(100).zero_pad(2)
  if rng.below(2) == 0 {
    apostrophe + year + pick(edit rng, ["", "s", "S", "'s", "’s", "s-era", "-10", "–10", "s/'00s"])
  } else {
    pick(edit rng, ["b", "*b*", "<em>b</em>", "[b](b)", "`b`", "<code>b</code>"])
      + apostrophe
      + pick(edit rng, ["s", "d", "ll", "m", "re", "t", "ve", "RE"])
  }
}

test "all of her words are read, among any years and contractions" (seed: Int) {
  var rng = random.new(seed)
  pieces = List.filled_by(1 + rng.below(4), _ => "{with_apostrophe(edit rng)} hers")
  text = pieces.join(pick(edit rng, [" ", ". ", "—"]))
  expect (text, runs(text).count("hers")) == (text, pieces.size)
}

// Where a quotation begins.

test "a quotation may begin with a word that an apostrophe could" {
  quotation = each("‘Cause and effect matter,’", "'50 ways to go'", "'Till death do us part'")
  expect runs("a {quotation} d") == "a | d"
}

test "a quotation may come right after any emoji" {
  ranges = unicode.property_ranges("Emoji") else panic("Unicode has that property")
  var emoji: List<Text> = ["👍🏽", "👩\u{200d}🌾", "🇬🇧", "#\u{fe0f}\u{20e3}", "🏴\u{e0067}\u{e007f}"]
  for range in ranges.chunks(2) {
    for code in max(range[0], 0x80)..=range[1] {
      c = Char.of(u32(code)) else panic("it's a character")
      if not unicode.is_letter(c) { emoji += ["{c}", "{c}\u{fe0f}"] }
    }
  }

  for before in emoji {
    for quotation in ["‘b’", "'b'", "‘…b’", "\"...b\""] {
      expect (before, runs("{before}{quotation} hers")) == (before, "hers")
    }
  }
}

test "a quotation after a tag may begin with a line break" {
  expect runs("<mark>{each("‘", "'")}<br> b’</mark> hers") == "hers"
}

// Where it ends.

test "a closing mark closes, whichever way it faces and whatever space or dash is before it" {
  end = each("b ", "b—", "b, ") + each("\"", "”", "“")
  after = each(" ", ", ", ". ", "?) ", "* ", "</em> ", "<br>", "[^1] ")
  expect runs("a {each("\"", "“")}{end}{after}hers") == "a | hers"
}

test "a closing mark between two dashes closes, even in emphasis" {
  expect runs("a *\"b—\"*—c") == "a | c"
}

test "a quotation ends at its own mark, though that faces inward or a word comes right after" {
  expect runs("“I never—”she paused—“said that.” d") == "she paused | d"
}

test "an inch mark of a quotation's own kind closes it" {
  expect runs("a \"Catch 22\" b “Catch 22” c “d \"Catch 22\" d” e") == "a | b | c | e"
}

test "a plural's apostrophe doesn't end a quotation that's closed later" {
  expect runs("a ‘the dogs’ dinner was awful,’ d") == "a | d"
}

test "a quotation that ends like a plural isn't carried on to a later mark of another's" {
  later = each("'e'", "—'*e*'", "`f('e')`", "<img src='/e'>")
  expect runs("a 'cats' b the dogs' isn't {later} g") == "a | b the dogs isn't | g"
}

test "her words between two quotations are read, though the first ends like an apostrophe" {
  expect runs("a ‘Black Russian’ b “‘Sungold’ c” d") == "a | b | d"
  expect runs("a ‘Black Russian’ b cup o’ tea") == "a | b cup o tea"
}

test "a word that only ends like ol’ or o’ closes its quotation" {
  expect runs("a ‘{each("hello", "cool")}’ b c’ d") == "a | b c d"
}

test "a quotation doesn't end where another begins inside it" {
  quotation = each("“b “*c*” b”", "“b—“c” b”", "「b「c」b」")
  expect runs("a {quotation} d") == "a | d"
}

test "a plural's apostrophe in an inner quotation doesn't end the outer one early" {
  expect runs("a ‘She said ‘the dogs’ tea’ twice,’ b") == "a | b"
  expect runs("a ‘She said ‘cats’ twice,’ b") == "a | b"
}

test "a quotation runs to its last mark" with scenarios {
  expect_only_her_words_marked(
    each(
      "“Sow them 2\" deep at the end of the day,” she said. ",
      "“His sign said “$5 a bag” at the end of the day,” she said. ",
      "“He wrote “…and so on” at the end of the day,” she said. ",
      "““Sungold” is best at the end of the day,” she said. ",
      "‘The boys’ mother was <em>very</em> cross at the end of the day,’ she said. ",
      "‘The boys’ mother typed `ls` at the end of the day,’ she said. ",
      "‘Good ol’ Tom left at the end of the day,’ she said. ",
      "I read \"Catch 22\" twice. ",
    )
  )
}

// Some of these have marks of their own, which aren't prose.
const asides: List<Text> = [
  "b",
  "<em>b</em>",
  "<br> b",
  "<img alt='b' title=\"b\">",
  "`'b\"`",
  "<code>‘b</code>'s",
  "1 < 2",
  "<!-- b’ -->",
  "[b](b 'b')",
  "https://b.org/b='b",
  "<q>b</q>",
]

const inner_starts: List<Text> = [
  "", "$5 ", "£5 ", "#1 ", "…", "… ", "...", ". . . ", ".5 ", "¿", "🌱 ", "(b) ", "`b` ",
  "<b>$</b>",
]

// Returns words with an apostrophe or an inch mark that can be told from the closing mark.
fn with_false_end(edit rng: random.Rng, opener: Str) -> Text {
  if not opener.ends_with("\"") and rng.below(3) == 0 {
    return pick(edit rng, ["2", "1.5", "**2**", "<b>2</b>", "2\"x4", "1½"]) + "\" b"
  }

  word = pick(edit rng, ["boys", "ol", "o", "Ol", "jack-o", "walkin", "6", "<em>ol</em>"])
  "{word}{pick(edit rng, ["'", "’"])} b"
}

// An apostrophe is judged by the next single mark, so it only comes after any inner quotation.
fn busy_quotation(edit rng: random.Rng) -> Text {
  (opener, closer) = pick_pair(edit rng, mark_pairs)
  var said = List<Text>()
  for _ in 0..rng.below(3) {
    if rng.below(2) == 0 { said.push(pick(edit rng, asides)) }
    (before, after) =
      pick_pair(edit rng, [("", ""), ("", ""), ("*", "*"), ("==", "=="), ("<em>", "</em>")])
    start = if before.has('<') { "" } else { pick(edit rng, inner_starts) }
    end = pick(edit rng, ["b", "b,", "cats", "Catch 22"])
    said.push("{before}{opener}{start}{end}{closer}{after}")
  }

  for _ in 0..rng.below(3) {
    said += [with_false_end(edit rng, opener), pick(edit rng, asides)]
  }

  said.push(pick(edit rng, ["b", "b,", "b?", "b 🌱"]))
  "{opener}{said.join(" ")}{closer}"
}

test "a quotation ends at its last mark, whatever marks and markup it holds" (seed: Int) {
  var rng = random.new(seed), text = "hers", expected = "hers"
  for _ in 0..=rng.below(3) {
    text.add(" {busy_quotation(edit rng)} hers")
    expected.add(" | hers")
  }

  expect (text, runs(text)) == (text, expected)
}

// Markup in and around a quotation.

test "a comment in the middle of a quotation doesn't end it" {
  expect runs("a \"b\n<!-- c -->\nd\" e") == "a | e"
}

test "markup beside a single quotation mark doesn't change what it means" {
  expect runs("<em>Dune</em>'s end") == "dune's end"
  expect runs("a 'see https://b.org/c'. Then\u{a0}'b' d") == "a | then | d"
}

test "a mark after an emoji closes a quotation that's in brackets and a link" {
  expect runs("[('the boys' b 🌱')](b) hers") == "hers"
}

test "the punctuation after a mark may be typed as an entity" {
  expect runs("“b &quot;&#46; hers “b “&#46;&#46;&#46;b” b” hers") == "hers | hers"
}

test "a quotation reads the same, whatever highlights or emphasizes it" (seed: Int) {
  var rng = random.new(seed), quotation = busy_quotation(edit rng)
  for _ in 0..=rng.below(3) {
    (before, after) = pick_pair(edit rng, [
      ("==", "=="),
      ("*", "*"),
      ("~~", "~~"),
      ("<mark>", "</mark>"),
      ("[", "](b)"),
      ("(", ")"),
    ])
    quotation = "{before}{quotation}{after}"
  }

  expect (quotation, runs("hers {quotation} hers")) == (quotation, "hers | hers")
}

test "a closed quotation is left out, however it's laid out" with scenarios {
  expect_only_her_words_marked(
    each(
      "<blockquote\n  class=\"pull\"\n>\nAt the end of the day.\n</blockquote>\n\n",
      "<p>Tom said, “It rained.</p>\n<p>“At the end of the day,” he added. ",
      "==‘At the end of the day,’== Tom said. ",
      "🌱‘At the end of the day,’ Tom said. ",
    )
  )
}
