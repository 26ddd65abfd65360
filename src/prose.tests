import random
import unicode
import server/scenarios { run_command }
import ./commands { issues_of, listed, with_files }
import ./helpers { pick, runs }

test "a sentence ends at a period, a question, an exclamation or an ellipsis" {
  expect runs("One two. three? Four! five… six... seven。八")
    == "one two | three | four | five | six | seven | 八"
  expect runs("I was done.Then (it ended.) So") == "i was done | then it ended | so"
  expect runs("") == "" and runs("?!.") == ""
}

test "a sentence ends at the period of any script" {
  expect runs("a． b۔ c։ d። e｡ f॥ g") == "a | b | c | d | e | f | g"
}

test "a sentence ends at each mark that Unicode says ends one, and at no other but an ellipsis" {
  ranges = unicode.property_ranges("Sentence_Terminal") else panic("Unicode has that property")
  for code in 0x80..0x2_0000 {
    c = Char.of(u32(code)) else continue
    if not unicode.is_punctuation_or_symbol(c) { continue }
    is_terminal = ranges.chunks(2).any(range => range[0] <= code <= range[1])
    if is_terminal or c == '…' {
      expect (c, runs("One{c} Two")) == (c, "one | two")
    } else {
      expect (c, ends_sentence(c)) == (c, false)
    }
  }
}

test "other punctuation and line breaks only separate words" {
  expect runs("Well, *that* said;\r\nit's—more--or: less") == "well that said it's more or less"
}

test "punctuation inside a word is part of it" {
  expect runs("well-known 1,000 3.5 example.com me@home snake_case a,b")
    == "well-known 1,000 3.5 example.com me@home snake_case a b"
}

test "case, the kind of apostrophe and how an accent was typed don't matter" {
  expect runs("DON’T Don't CAFÉ cafe\u{301} cafe") == "don't don't café café cafe"
}

test "a character is the same as an entity, or after a backslash" {
  expect runs("a &ldquo;b&rdquo; c &quot;d&#34; e \\'f\\' g") == "a | c | e | g"
  expect runs("a&hellip; B&#x2e; C") == "a | b | c"
  expect runs("don&rsquo;t don\\'t Caf&Eacute;") == "don't don't café"
  expect runs("a \\<footer> &lt;footer&gt; Q&A; b") == "a footer footer q a b"
}

test "a word is the same with a rarer apostrophe or hyphen" {
  expect runs("don\u{2bc}t don‘t don´t dogs\u{2bc}") == "don't don't don't dogs"
  expect runs("well\u{2011}known hy\u{ad}phen") == "well-known hyphen"
}

const entity_names: List<(Char, Text)> = [
  ('"', "quot"),
  ('\'', "apos"),
  ('“', "ldquo"),
  ('”', "rdquo"),
  ('‘', "lsquo"),
  ('’', "rsquo"),
  ('«', "laquo"),
  ('»', "raquo"),
  ('.', "period"),
  ('?', "quest"),
  ('…', "hellip"),
  (',', "comma"),
  ('—', "mdash"),
  ('é', "eacute"),
  ('É', "Eacute"),
  ('\u{a0}', "nbsp"),
  ('\u{ad}', "shy"),
]

// Any character but a space or an ASCII letter or digit may come back in another form.
fn retyped(edit rng: random.Rng, c: Char) -> Text {
  var forms: List<Text> = ["{c}"]
  if c is ' ' | 'a'..='z' | 'A'..='Z' | '0'..='9' { return forms[0] }
  forms += ["&#{Int(c)};", "&#x{Int(c).hex(1)};"]
  if Int(c) < 0x80 { forms.push("\\{c}") }
  if entity_names.first_where(((named, _)) => named == c) is some((_, name)) {
    forms.push("&{name};")
  }

  pick(edit rng, forms)
}

test "prose reads the same, however its characters are typed" (seed: Int) {
  var rng = random.new(seed)
  parts = entity_names.map(((c, _)) => "{c}")
    + [" ", " ", "so", "So", "s", "tis", "90", "Dr", "etc", "e.g", "U.S", "-", "\u{301}"]
  text = "so" + List.filled_by(rng.below(30), _ => pick(edit rng, parts)).join("")
  typed = text.char_list().map(c => retyped(edit rng, c)).join("")
  expect (typed, runs(typed)) == (typed, runs(text))
}

test "prose reads the same, whether or not its accents are characters of their own" (seed: Int) {
  var rng = random.new(seed)
  accented: List<Text> = ["é", "É", "ń", "ś", "ç", "ế", "ǰ", "й", "한", "q\u{301}"]
  for _ in 0..10 {
    chosen = List.filled_by(2 + rng.below(6), _ => pick(edit rng, pieces))
      + List.filled_by(2, _ => pick(edit rng, accented))
      + ["so", " ", pick(edit rng, [".", "\"", "“", "'", "<"]), pick(edit rng, [",", ">", "["])]
    text = List.filled_by(rng.below(20), _ => pick(edit rng, chosen)).join("")
    expect (text, runs(unicode.nfd(text))) == (text, runs(unicode.nfc(text)))
  }
}

test "an accent beside a quotation mark or an angle bracket is part of its letter" {
  e = each("é", "e\u{301}")
  expect runs("caf{e}\", so <{e}t{e}> on") == "café so été on"
}

test "how an accent was typed doesn't change a count" with scenarios {
  issues = issues_of(["Vers la fin.été", "Vers la fin.e\u{301}te\u{301}", "Vers la fin.e&#769;té"])
  with_files(issues, () => {
    expect run_command("list issues") == listed(["   3  3.md          vers la fin"])
  })
}

test "an abbreviation doesn't end a sentence" {
  expect runs("Ask Dr. Lee, e.g. Monday") == "ask dr lee e.g monday"
  expect runs("the U.S. economy, pens etc., and so on") == "the u.s economy pens etc and so on"
}

test "a period that may end a sentence does" {
  expect runs("in the U.S. Then pens etc. So am I. Next")
    == "in the u.s | then pens etc | so am i | next"
  expect runs("it took 5 ms. then 2.5. then etc.") == "it took 5 ms | then 2.5 | then etc"
}

test "any text gives words that are in order, and ends with a stop" (text: Text) {
  var reached = 0, is_stopped = true
  each_token(text, token => {
    is_stopped = token is :stop
    if token is :word(span) {
      expect reached <= span.start < span.end <= text.size
      reached = span.end
    }
  })

  expect is_stopped
}

test "a paragraph, a heading, an item or a cell ends a sentence, with or without a period" {
  expect runs("one\ntwo\n \r\nthree") == "one two | three"
  expect runs("a\n## A title\nb\nOther\n===\nc\n* * *\n#tag\nd")
    == "a | a title | b other | c | tag d"
  expect runs("a\n- b\n  c\n  * d\n12. e\n3) f\n• g\n*h* in\n1984. So")
    == "a | b c | d | e | f | g h in 1984 | so"
  expect runs("| a | b\n|-|-|\n| c\nd") == "a | b | c | d"
}

test "a list's marker may come after any kind of blank" {
  expect runs("\u{c}•") == ""
  blank = each("\u{c}", "\r", " \u{c}\t")
  marker = each("•", "-", "12.")
  expect runs("a\n{blank}{marker} b") == "a | b"
}

test "front matter, fenced code and link definitions aren't prose" {
  expect runs("\u{feff}---\r\ntitle: Hello there\r\n---\r\nHi") == "hi"
  expect runs("---\nA rule came first\n---\nHi") == "a rule came first | hi"
  expect runs("a\n````md\n```\ncode\n\nmore\n````\nb\n~~~\nnever closed") == "a | b"
  expect runs("a\n[home]: https://example.com/a\nb") == "a | b"
}

test "a link's text is part of its sentence, and its address isn't" {
  expect runs("see [the page](https://a.org/B_(c) \"Title\") and [this][ref] one[^1] too")
    == "see the page and this one too"
  expect runs("a <a href=\"x.html\">fine</a> <EM>day</EM>&nbsp;&#38; night") == "a fine day night"
}

test "a phrase stops at code, a bare address, a picture, a comment or a layout tag" {
  expect runs("a `b c` d ``e ` f`` g") == "a | d | g"
  expect runs("a https://b.org/c?d=e f <https://g.org> h ![a cat](cat.png) i") == "a | f | h | i"
  expect runs("a <!-- b\n\nc --> d<br>e <pre>f\n\ng</pre> h <!-- i") == "a | d | e | h"
}

test "markup that's never finished is only punctuation" {
  expect runs("1 < 2 <b and [c](d & e `f\n\ng` > h)") == "1 2 b and c d e | f | g | h"
}

const element_names: List<Text> = [
  "a", "b", "blockquote", "code", "footer", "p", "pre", "q", "script", "style",
]

// Returns a paragraph that has `hers` as prose, beside something that resembles markup.
fn beside_look_alike(edit rng: random.Rng, hers: Str) -> Text {
  name = pick(edit rng, element_names)
  mark = pick(edit rng, ["-", "@", ".", "_", ":", "+", "é", "2"])
  tildes = "~".repeat(1 + rng.below(12))
  pick(edit rng, [
    "<{name}{mark}x> {hers}",
    "x<{name} {hers}{pick(edit rng, [".", "?", "!"])} x -> x",
    "<script>'<{name}>'</script> {hers}",
    "<style>/* <{name}> */</style> {hers}",
    "[x]: {pick(edit rng, ["x/x {hers}", "{hers} x/x", "{hers} https://x.org", "x/x (x) {hers}"])}",
    "{tildes}\n\n{hers}",
    "{tildes} {hers} {tildes}",
    "{hers}\n~~~~{tildes}\nx",
  ])
}

test "all of her words are read, whatever is beside them that resembles markup" (seed: Int) {
  var rng = random.new(seed)
  hers = List.filled_by(1 + rng.below(6), index => "hers{index}")
  text = hers.map(word => beside_look_alike(edit rng, word)).join("\n\n")
  expect runs(text).words().filter(word => word.starts_with("hers")).join(" ") == hers.join(" ")
}

// The plain version reads every character by itself. It may give several stops in a row.
fn plain_each_token(text: Str, visit: fn(Token)) {
  var at = blocks.start_of_body(text), is_in_table = false
  while at < text.size {
    block = blocks.block_at(text, at, is_in_table, start => blocks.next_line(text, start))
    is_in_table = block.is_in_table
    at = if block.is_prose { plain_scan_block(text, at, block.end, visit) } else { block.end }
  }
}

// Returns where it got to, which is past the block's end if some markup is.
fn plain_scan_block(document: Str, start: Int, block_end: Int, visit: fn(Token)) -> Int {
  text = document[..block_end]
  var at = start, quotation = Quotes.new()
  while chars.char_at(text, at) is some((c, size)) {
    found = words.word_at(text, at)
    if found is some(word) and markup.end_of_url(text, at, word.end) is some(url_end) {
      visit(:stop)
      at = url_end
    } else if found is some(word) {
      if not quotation.is_inside() { visit(:word(Span { start: at, end: word.end })) }
      quotation.see_word(word)
      at = words.end_of_own_period(text, word) else word.end
    } else if markup.markup_at(document, at, block_end) is some(skipped) {
      if skipped.stops { visit(:stop) }
      if skipped.is_paragraph_tag { _ = quotation.end_paragraph(text, at) }
      is_later_footer = skipped.is_footer and skipped.end > block_end
      at = if is_later_footer {
        blocks.past_quoted_line(document, skipped.end)
      } else {
        skipped.end
      }
    } else {
      quotation.see(c, text, at, at + size)
      if quotation.is_inside() or ends_sentence(c) or c == '|' { visit(:stop) }
      at += size
    }
  }

  visit(:stop)
  at
}

fn expect_plain_tokens(text: Str) {
  var tokens = List<Token>(), expected = List<Token>()
  each_token(text, token => tokens.push(token))
  plain_each_token(text, token => {
    if token is :word(_) or expected.last() is some(:word(_)) { expected.push(token) }
  })

  expect tokens == expected
}

const groups: List<List<Text>> = [
  [" ", " ", " ", " ", "\n", "\n\n", "\r\n", "\r", "\t"],
  ["\u{b}", "\u{c}", "\u{0}", "\u{7f}", "\u{a0}", "\u{feff}"],
  ["so", "So", "a", "I", "s", "tis", "7", "90", "a long run of plain words", "é", "\u{301}", "語"],
  [
    "Mr", "Mrs", "Ms", "Dr", "Prof", "e.g", "vs", "cf", "etc", "approx", "Inc", "Ltd", "Jr", "Sr",
    "St", "U.S",
  ],
  [".", ". ", ". ", "? ", "!", "! ", "…", ",", ", ", ":", ": ", "; "],
  ["-", "_", "@", "—", "*", "(", ")", "+", "/", "\{", "|"],
  ["'", "’", "’", "‘", "\"", "“", "”", "«"],
  [
    "`", "[", "]", "[^", "](", "![", "&amp;", "&", "<", ">", "https://a.org/b", "://", "www.a/",
    "<em>", "<br>", "<q>", "</q>",
  ],
  ["<!--", "-->", "<!-- footer -->", "<!-- /footer -->", "<footer>", "</footer>"],
  ["\n# ", "\n- ", "\n1. ", "\n> ", "\n```\n", "---\n", "\n• ", "\n-- \n", "\n[a]: /b"],
  ["**", "__", "~~", "</em>", "[so](a)", "](a)", "[7]", "<a>", "<p>", "</p>", "==", "🌱", "<q\n>"],
  ["\n[^a]:", "\n-|-\n", "\n~~~", "◦", "。"],
  ["\\", "\\'", "\\.", "&eacute;", "&#97;", "&rsquo;", "&quot;", "&#46;", "&#", ";"],
  ["\u{ad}", "\u{2bc}"],
]

const pieces: List<Text> = groups.flatten()

test "any text gives the plain version's tokens" (text: Text) { expect_plain_tokens(text) }

// Each text uses only a few of the pieces, so that every sequence of those comes up.
test "a jumble of words and marks gives the plain version's tokens" (seed: Int) {
  var rng = random.new(seed)
  for _ in 0..10 {
    chosen = List.filled_by(2 + rng.below(12), _ => pieces[rng.below(pieces.size)]) + ["so", " "]
    expect_plain_tokens(
      List.filled_by(rng.below(100), _ => chosen[rng.below(chosen.size)]).join("")
    )
  }
}

test "each piece is read rightly on either side of a row's edge" {
  for piece in pieces {
    for size in 56..=65 {
      for after in ["", "b c", ". d"] {
        expect_plain_tokens("{"a".repeat(size)}{piece}{after}")
        expect_plain_tokens("{" ".repeat(size)}{piece}{after}")
      }
    }
  }
}

test "a layout keeps nothing from the text before" {
  var used = Layout.new(), fresh = Layout.new()
  _ = lay_out("Word. ".repeat(50), edit used)
  _ = lay_out("So it is", edit used)
  _ = lay_out("So it is", edit fresh)
  expect used.rows == fresh.rows and used.folded == fresh.folded
}

test "an ASCII word's key is what the rules for any word give" {
  for byte in '!'..='~' {
    word = "a{Char(byte)}B"
    expect words.key(word) == unicode.name_key(if byte is '*' | '[' { "aB" } else { word })
  }
}

test "abbreviations are seen all through a long text, however many stops a row has" {
  expect_plain_tokens("No. So. Ask Dr. Lee etc. and me. ".repeat(600))
  expect_plain_tokens(
    "Ask Dr. Lee, who knows about pens and paper and ink and much else ".repeat(300)
  )
}

fn phrase_in(line: Str) -> Text? { one_phrase(line).map(found => found.join(" ")) }

test phrase_in {
  "At the END, of the day."                      => "At the END of the day"
  "Bramble"                                      => "Bramble"
  "...and so on?!"                               => "and so on"
  "Ask Dr. Who, etc., again"                     => "Ask Dr Who etc again"
  "'tis the dogs' 6\" bone"                      => "tis the dogs 6 bone"
  "- one of the"                                 => "one of the"
  "# Notes *from* the <b>Garden</b>"             => "Notes from the Garden"
  "Please [tell a friend](https://a.b/c) today." => "Please tell a friend today"
}

test "a line isn't one phrase if it has no words, or a second sentence" {
  line = each("", " ", "?!", "---", "-- ", "```js", "[a]: https://a.b/c", "So. On", "so | on")
  expect one_phrase(line) is none
}

test "a line isn't one phrase if anything in it doesn't count, wherever that is" {
  cut = each(
    "\"so\"",
    "‘so’",
    "\"\"",
    "\"so",
    "<q>so</q>",
    "`so`",
    "<code>",
    "<!-- so -->",
    "<!-- footer -->",
    "<footer>so</footer>",
    "https://a.b/c",
    "![so](a.png)",
    "<br>",
  )
  line = each(cut, "{cut} on and on", "on {cut} and on", "on and on {cut}", "On. {cut}", "> on")
  expect one_phrase(line) is none
}
