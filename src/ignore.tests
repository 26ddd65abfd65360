fn accepted_in(text: Str) -> List<Text> {
  parse("x", text).accepted.map(phrase => phrase.join(" "))
}

test "blank lines and comments are skipped, however the file was saved" {
  expect accepted_in("").is_empty()
  expect accepted_in("\u{feff}# So. \"On\r\n\r\none of the\r\n \t\u{a0}\n  # so\n  Well, then.")
    == ["one of the", "Well then"]
}

test "each line is read by itself" {
  expect accepted_in("one of\nthe best\n") == ["one of", "the best"]
  expect parse("x", "so \"on\nand\" so\n") fails NotOnePhrase { line: 1, .. }
}

test "the first line that isn't one phrase is named, and skipped lines count toward its number" {
  expect parse("x", "# So\n\nso on\nSo. On\n`so`\n") fails NotOnePhrase { file: "x", line: 4 }
}

test "standing: may be in any case, and only counts at the start of a line" {
  expect parse("x", "STANDING:Bramble\n  Standing: # My Notes\nstanding by\nstill standing: me")
    == IgnoreFile {
      accepted: [["standing", "by"], ["still", "standing", "me"]],
      standing: [["Bramble"], ["My", "Notes"]],
    }
}

test "standing words have to be one phrase too" {
  rest = each("", " ", " So. On", " \"so\"", " > so", " so `on`")
  expect parse("x", "standing:{rest}") fails NotOnePhrase { line: 1, .. }
}
