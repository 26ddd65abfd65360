import random
import ./helpers { pick, runs }

test "a sentence after a label in brackets isn't a link definition" {
  expect runs("[Update]: I was wrong and/or tired.") == "update i was wrong and or tired"
}

test "a divider of tildes isn't a code fence" {
  expect runs("a\n\n~~~~~~~~\nb\n\n~~~\n\nc\n\n~~~ News ~~~\n\nd") == "a | b | c | news | d"
}

test "a link definition may have a title, and brackets around its address" {
  definition = each("/b \"It is\"", "/b  (It is)", "<b/c d>", "<b/c d> 'It is'")
  expect runs("[a]: {definition}\ne") == "e"
}

test "tildes are a code fence if code or its language follows them" {
  fence = each("~~~\nb", "~~~~\nb", "~~~python\n\nb", "~~~~~~ python\nb")
  expect runs("a\n{fence}\n~~~~~~\nc") == "a | c"
}

test "a heading or an item ends a sentence, whichever blank or bullet it has" {
  expect runs("#\ta\nb") == "a | b"
  expect runs("1.\ta\n2.\tb") == "a | b"
  expect runs("a\n◦ b\n▪ c\n\u{a0}• d") == "a | b | c | d"
}

test "a line of no-break spaces ends a paragraph" { expect runs("a\n\u{a0}\nb") == "a | b" }

test "a footnote ends a sentence" {
  expect runs("a[^1]\n[^1]: b\nc\n[^note]: d") == "a | b c | d"
}

test "a table's row ends a sentence, even with no bars at its ends" {
  expect runs("a | b\n--|--\nc | d\ne | f\n\ng\nh") == "a | b | c | d | e | f | g h"
}

// Returns a few lines of one kind, and adds what each says to `sentences`.
fn random_block(edit rng: random.Rng, edit sentences: List<Text>) -> Text {
  indent = pick(edit rng, ["", "  ", "\t", "\u{a0}", "\u{3000}"])
  gap = pick(edit rng, [" ", "  ", "\t"])
  bullet = pick(edit rng, ["-", "*", "+", "•", "◦", "▪", "‣", "⁃", "●", "○", "■", "·"])
  kind = rng.below(6)
  var lines = List<Text>()
  for number in 1..=3 {
    sentence = "in {sentences.size}"
    sentences.push(sentence)
    match kind {
      0 => lines += ["{indent}{"#".repeat(number)}{gap}{sentence}"]
      1 => lines += ["{indent}{bullet}{gap}{sentence}"]
      2 => lines += ["{indent}{number}{pick(edit rng, [".", ")"])}{gap}{sentence}"]
      3 => lines += ["{indent}[^{number}]:{gap}{sentence}"]
      4 => lines += ["{indent}{sentence}", indent]
      else => {
        bar = pick(edit rng, ["", "|"])
        lines.push("{bar}{sentence}{gap}|{gap}cell{bar}")
        sentences.push("cell")
        if number == 1 {
          lines.push(bar + pick(edit rng, ["-|-", ":-- | --:", "--- |:-:"]) + bar)
        }
      }
    }
  }

  lines.map(line => line + pick(edit rng, ["\n", "\r\n", " \n"])).join("")
}

test "each heading, item, footnote, paragraph and cell is a sentence by itself" (seed: Int) {
  var rng = random.new(seed), sentences = List<Text>(), text = ""
  for _ in 0..=rng.below(4) { text.add(random_block(edit rng, edit sentences) + "\n") }
  expect runs(text) == sentences.join(" | ")
}

test "front matter may be TOML, or begin with a comment" {
  front = each("+++\ndraft = false\n+++", "---\n# b\nlayout: post\n---", "---\nlayout: post\n...")
  expect runs("{front}\nHi\n\n---\nthere") == "hi | there"
}

test "prose between two rules isn't front matter, though its first line has a colon" {
  expect runs("---\nNote: a.\n\nB c\n\n---\nd") == "note a | b c | d"
}

const yaml_lines: List<Text> = [
  "", "# b", "title: B b", "date created: 2020", "tags:\n- b\n- b", "about: >\n  b b",
  "x: [\n  b\n]",
]

const toml_lines: List<Text> = ["", "# b", "title = 'B b'", "draft=false", "[b]", "x = [\n  1,\n]"]

test "an issue reads the same with any front matter, or with a rule above its prose" (seed: Int) {
  var rng = random.new(seed)
  (opener, choices, closer) = match rng.below(3) {
    0 => ("---", yaml_lines, "---")
    1 => ("---", yaml_lines, "...")
    else => ("+++", toml_lines, "+++")
  }

  var lines = List.filled_by(rng.below(4), _ => pick(edit rng, choices))
  lines.insert(rng.below(lines.size + 1), choices[2])
  body = pick(edit rng, ["", "Note: a\n\n", "# A\n\n", "- a\n\n"]) + "A a.\n\n---\n\na\n\n+++\na\n"
  expect runs("{opener}\n{lines.join("\n")}\n{closer}\n{body}") == runs(body)
  expect runs("{opener}\n{body}") == runs(body)
}

// `gap` goes wherever a formatter may break the line.
fn tagged_passages(gap: Str) -> List<Text> {
  [
    "<blockquote{gap}>b</blockquote{gap}>",
    "<blockquote{gap}class=\"pull\"{gap}cite='b'{gap}>\nb\n\nb\n</blockquote>",
    "<footer{gap}class=small{gap}>b</footer{gap}>",
    "<FOOTER hidden{gap}>\n\nb\n\n</footer{gap}>",
    "<div><footer{gap}>b</footer></div{gap}>",
    "<q{gap}lang=\"en\"{gap}>b</q{gap}>",
    "<p{gap}class=\"b\"{gap}>hers</p{gap}>",
    "hers <a{gap}href=\"b\"{gap}>Tom</a{gap}>'s hers",
    "hers <img{gap}alt=\"b > b\"{gap}/> hers",
  ]
}

test "HTML reads the same, wherever its tags' lines are broken" (seed: Int) {
  var rng = random.new(seed)
  gap = pick(edit rng, ["\n", "\n  ", "\r\n\t"])
  start = pick(edit rng, ["", "hers\n", "- ", "# hers\n"])
  (broken_passages, whole_passages) = (tagged_passages(gap), tagged_passages(" "))
  var broken = copy start, whole = copy start
  for _ in 0..=rng.below(4) {
    index = rng.below(whole_passages.size)
    after = pick(edit rng, [" ", "\n", "\nhers. ", "\n\n"])
    broken.add(broken_passages[index] + after)
    whole.add(whole_passages[index] + after)
  }

  expect (broken, runs(broken + "hers")) == (broken, runs(whole + "hers"))
}
