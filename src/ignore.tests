import random
import ./chars
import ./helpers { pick, runs }

fn IgnoreFile.typed(self, phrases: [List<u32>]) -> List<Text> {
  phrases.map(phrase => phrase.map(word => @spelling(word)).join(" "))
}

fn accepted_in(text: Str) -> List<Text> {
  parsed = parse("x", text)
  parsed.typed(parsed.accepted)
}

test "blank lines and comments are skipped, however the file was saved" {
  expect accepted_in("").is_empty()
  expect accepted_in("\u{feff}# So. \"On\r\n\r\none of the\r\n \t\u{a0}\n  # so\n  Well, then.")
    == ["one of the", "Well then"]
}

test "each line is read by itself" {
  expect accepted_in("one of\nthe best\n") == ["one of", "the best"]
  expect parse("x", "so \"on\nand\" so\n") fails NotOnePhrase { line: 1, .. }
}

test "the first line that isn't one phrase is named, and skipped lines count toward its number" {
  expect parse("x", "# So\n\nso on\nSo. On\n`so`\n") fails NotOnePhrase { file: "x", line: 4 }
}

test "standing: may be in any case, and only counts at the start of a line" {
  parsed = parse("x", "STANDING:Bramble\n  Standing: # My Notes\nstanding by\nstill standing: me")
  expect parsed.typed(parsed.accepted) == ["standing by", "still standing me"]
  expect parsed.typed(parsed.standing) == ["Bramble", "My Notes"]
}

test "standing words have to be one phrase too" {
  rest = each("", " ", " So. On", " \"so\"", " > so", " so `on`")
  expect parse("x", "standing:{rest}") fails NotOnePhrase { line: 1, .. }
}

// Each run of the text's words is spelled as the list would spell it, and has to be read back.
fn expect_read_back(text: Str) {
  for shown in runs(text).split_text(" | ").filter(run => not run.is_empty()) {
    read_back =
      accepted_in(shown).map(phrase => phrase.split(' ').map(word => words.key(word)).join(" "))
    expect read_back.has(shown)
  }
}

test "a phrase that's copied from the list is read back, whatever letters and accents it has" {
  set_time_limit(120s)
  for code in 0x80..0x3_0000 {
    c = Char.of(u32(code)) else continue
    is_plain = unicode.name_key("{c}") == "{c}" and unicode.nfd("{c}") == "{c}"
    if chars.is_accent(c) or (chars.is_letter_or_digit(c) and not is_plain) {
      expect_read_back("{c} a{c}b ab.e{c} a-{c} {c}'s")
    }
  }
}

test "a phrase that's copied from the list is read back, however it was typed" (seed: Int) {
  var rng = random.new(seed)
  pieces: List<Text> = [
    " ",
    " ",
    ".",
    ",",
    "-",
    "'",
    "’",
    "\u{2bc}",
    "\u{ad}",
    "_",
    "@",
    "\\.",
    "&amp;",
    "&#98;",
    ":",
    "a",
    "e",
    "n",
    "B",
    "1",
    "\u{301}",
    "É",
    "ß",
    "ŉ",
    "İ",
    "Dr",
    "etc",
    "www",
    "standing",
  ]
  expect_read_back(List.filled_by(200, _ => pick(edit rng, pieces)).join(""))
}

test "a line that only looks like one of the list's rare spellings is read as usual" {
  expect parse("x", "Done.été") fails NotOnePhrase { .. }
  expect accepted_in("rock\u{2bc}n roll").has("rock\u{2bc}n roll")
}
