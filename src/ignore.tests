import random
import server/scenarios { CommandResult, run_command, write_file }
import ./chars
import ./commands {
  expect_refusal, habit_note, habit_row, issues_of, listed, marked_habit, one_habit, three_issues,
  with_files,
}
import ./helpers { pick, runs }

fn IgnoreFile.typed(self, phrases: [List<u32>]) -> List<Text> {
  phrases.map(phrase => phrase.map(word => @spelling(word)).join(" "))
}

fn accepted_in(text: Str) -> List<Text> {
  parsed = parse("x", text)
  parsed.typed(parsed.accepted)
}

test "blank lines and comments are skipped, however the file was saved" {
  expect accepted_in("").is_empty()
  expect accepted_in("\u{feff}# So. \"On\r\n\r\none of the\r\n \t\u{a0}\n  # so\n  Well, then.")
    == ["one of the", "Well then"]
}

test "each line is read by itself" {
  expect accepted_in("one of\nthe best\n") == ["one of", "the best"]
  expect parse("x", "so \"on\nand\" so\n") fails NotOnePhrase { line: 1, .. }
}

test "the first line that isn't one phrase is named, and skipped lines count toward its number" {
  expect parse("x", "# So\n\nso on\nSo. On\n`so`\n") fails NotOnePhrase { file: "x", line: 4 }
}

test "standing: may be in any case, and only counts at the start of a line" {
  parsed = parse("x", "STANDING:Bramble\n  Standing: # My Notes\nstanding by\nstill standing: me")
  expect parsed.typed(parsed.accepted) == ["standing by", "still standing me"]
  expect parsed.typed(parsed.standing) == ["Bramble", "My Notes"]
}

test "standing words have to be one phrase too" {
  rest = each("", " ", " So. On", " \"so\"", " > so", " so `on`")
  expect parse("x", "standing:{rest}") fails NotOnePhrase { line: 1, .. }
}

// Each run of the text's words is spelled as the list would spell it, and has to be read back.
fn expect_read_back(text: Str) {
  for shown in runs(text).split_text(" | ").filter(run => not run.is_empty()) {
    read_back =
      accepted_in(shown).map(phrase => phrase.split(' ').map(word => words.key(word)).join(" "))
    expect read_back.has(shown)
  }
}

test "a phrase that's copied from the list is read back, whatever letters and accents it has" {
  set_time_limit(120s)
  for code in 0x80..0x3_0000 {
    c = Char.of(u32(code)) else continue
    is_plain = unicode.name_key("{c}") == "{c}" and unicode.nfd("{c}") == "{c}"
    if chars.is_accent(c) or (chars.is_letter_or_digit(c) and not is_plain) {
      expect_read_back("{c} a{c}b ab.e{c} a-{c} {c}'s")
    }
  }
}

test "a phrase that's copied from the list is read back, however it was typed" (seed: Int) {
  var rng = random.new(seed)
  pieces: List<Text> = [
    " ",
    " ",
    ".",
    ",",
    "-",
    "'",
    "’",
    "\u{2bc}",
    "\u{ad}",
    "_",
    "@",
    "\\.",
    "&amp;",
    "&#98;",
    ":",
    "a",
    "e",
    "n",
    "B",
    "1",
    "\u{301}",
    "É",
    "ß",
    "ŉ",
    "İ",
    "Dr",
    "etc",
    "www",
    "standing",
  ]
  expect_read_back(List.filled_by(200, _ => pick(edit rng, pieces)).join(""))
}

test "a line that only looks like one of the list's rare spellings is read as usual" {
  expect parse("x", "Done.été") fails NotOnePhrase { .. }
  expect accepted_in("rock\u{2bc}n roll").has("rock\u{2bc}n roll")
}

// Runs the command with --ignore, and a file that has this text.
fn run_ignoring(text: Str, command: Str) -> CommandResult {
  write_file("ignore.txt", text)
  run_command("{command} --ignore ignore.txt")
}

test "an ignore file that's kept in the archive isn't an issue" with scenarios {
  with_files(one_habit, () => {
    write_file("issues/ignore.txt", "# <code>\n\nso at the end of the day we slept\n")
    expect run_command("list issues --ignore ./issues/ignore.txt") == listed([habit_row])
    write_file("issues/draft.md", "At the end of the day.\n")
    expect run_command("mark issues issues/draft.md --ignore issues/ignore.txt")
      == CommandResult { stdout: "{marked_habit}{habit_note}" }
  })
}

test "an ignore file that can't be used is refused, and named as it was given" with scenarios {
  command = each("list issues", "mark issues issues/1.md")
  with_files(one_habit, () => {
    expect_refusal("{command} --ignore x", "\"x\": no such file or folder")
    write_file("x", [u8(0xff)])
    expect_refusal("{command} --ignore x", "\"x\": it isn't UTF-8 text")
    write_file("x", "one of the\nso \"to\" speak\n...\n")
    expect_refusal("{command} --ignore ./x", "./x:2: not one phrase")
  })
}

test "standing words with a second sentence are refused" with scenarios {
  lines = "# My footer\nstanding: Thanks for reading. See you next week.\nstanding:\n"
  with_files(one_habit, () => {
    write_file("ignore.txt", lines)
    expect_refusal("list issues --ignore ignore.txt", "ignore.txt:2: not one phrase")
  })
}

test "any phrase that's copied from the list is gone from the next" with scenarios {
  issue = each(
    "Dit is ŉ huis.",
    "Go to jardin.e\u{301}te\u{301} now.",
    "'Tis Dr. Weiß's, e.g. in the U.S. today.",
    "Standing: 1,000 *or* 3.5",
  )
  with_files(three_issues(issue), () => {
    phrase = run_command("list issues").stdout.lines()[1].trim_prefix("   3  3.md          ")
    expect run_ignoring(each("", "standing: ") + phrase, "list issues")
      == CommandResult { stdout: "No recurring phrases.\n" }
  })
}

test "an accepted phrase is taken off, however it's typed, and hides what it hid" with scenarios {
  issue = "At the end of the day. For what it's worth. On and on we go.\n"
  lines = "# On and on we go\n\nAt the END, of the day.\nfor what it’s worth\nnever said this\n"
  with_files(three_issues(issue), () => {
    expect run_ignoring(lines.repeat(each(1, 2)), "list issues")
      == listed(["   3  3.md          on and on we go"])
  })
}

test "a phrase that holds an accepted one is still listed, and --top cuts last" with scenarios {
  issue = "For what it's worth. One of the best things."
  issues = issues_of(["{issue}\n", "{issue} One of the cats.\n", "{issue} One of the dogs.\n"])
  with_files(issues, () => {
    expect run_ignoring("one of the\n", "list issues --top 1")
      == listed(["   3  3.md          one of the best things"])
  })
}

test "an accepted phrase takes off no row that it only holds, or nearly is" with scenarios {
  line = each("at the end of the day again", "at the end of the", "at the very end of the day", "")
  with_files(one_habit, () => {
    expect run_ignoring(line, "list issues") == listed([habit_row])
  })
}

test "a use isn't marked inside an accepted phrase that the archive lacks" with scenarios {
  first = "Late at the end of the day, hens sleep.\n"
  options = each("", "--top 1")
  with_files(one_habit, () => {
    write_file("draft.md", "{first}At the end of the day.\n")
    expect run_ignoring("at the end of the day hens", "mark issues draft.md {options}")
      == CommandResult { stdout: "{first}{marked_habit}{habit_note}" }
    write_file("draft.md", first)
    expect run_ignoring("late at the end of the day", "mark issues draft.md {options}")
      == CommandResult { stdout: first }
  })
}

test "a title isn't counted, and nor is a phrase where it's inside the title" with scenarios {
  title = "# Notes from the Garden\n\n"
  issues = issues_of([
    "{title}Beans from the garden.\n",
    "{title}Peas from the garden.\n",
    "{title}I took notes. From the garden, I saw it.\n",
    "{title}It rained.\n",
  ])
  with_files(issues, () => {
    write_file("issues/ignore.txt", "standing: Notes from the Garden\n\nfresh from the garden\n")
    expect run_command("list issues --ignore issues/ignore.txt")
      == listed(["   3  3.md          from the garden"])
  })
}

test "standing words may overlap, and the rest of their sentence counts" with scenarios {
  issue = "We shut the big red barn door for the night. I took old Bramble down the long lane.\n"
  lines = "standing: big red barn\nStanding: red barn door\nstanding: Bramble\nfor the night\n"
  with_files(three_issues(issue), () => {
    expect run_ignoring(lines, "list issues") == listed([
      "   3  3.md          down the long lane",
      "   3  3.md          we shut the",
      "   3  3.md          i took old",
    ])
  })
}

test "mark leaves alone standing words, and uses inside accepted phrases" with scenarios {
  lines = "at the end of the day\none of the\nstanding: Notes from the Garden\n"
  start = "# Notes from the Garden\n\nAt the end of the day, one of the hens left. It's"
  issues = issues_of([
    "Near the end of May. Beans from the garden. One of the best things.\n",
    "By the end of June. Peas from the garden. One of the best things.\n",
    "Till the end of July. Figs from the garden. One of the best things. One of the cats.\n",
  ])
  with_files(issues, () => {
    write_file("draft.md", "{start} one of the best things from the garden.\n")
    expect run_ignoring(lines, "mark issues draft.md") == CommandResult {
      stdout: "{start} ==one of the best things==[1] ==from the garden==[2].\n\n"
        + "[1] one of the best things: 3 uses, last in 3.md\n"
        + "[2] from the garden: 3 uses, last in 3.md\n",
    }
  })
}

test "standing words are left out of the issues though the draft has little of them"
    with scenarios {
  title = "Letters written late at the end of the day by Ann"
  with_files(one_habit, () => {
    write_file("issues/4.md", title)
    write_file("draft.md", "At the end of the day.\n")
    expect run_ignoring("standing: {title}", "mark issues draft.md")
      == CommandResult { stdout: "{marked_habit}{habit_note}" }
  })
}

test "an accepted phrase has no use in a draft where it runs into standing words" with scenarios {
  with_files(one_habit, () => {
    write_file("draft.md", "At the end of the day, Ann.\n")
    expect run_ignoring("at the end of the day Ann\nstanding: Ann", "mark issues draft.md")
      == CommandResult { stdout: "==At the end of the day==[1], Ann.\n{habit_note}" }
  })
}

test "a link or emphasis doesn't split a word of the draft or the ignore file" with scenarios {
  title = "# **Tom**'s Garden Notes\n\n"
  issue = "{title}Over in Tom's back garden.\n"
  habit = "over in [Tom](https://example.com)'s back garden"
  standing = each("Tom's Garden Notes", "*Tom*'s Gar[den](https://example.com) Notes")
  with_files(three_issues(issue), () => {
    write_file("draft.md", "{title}We sat {habit} all day.\n")
    expect run_ignoring("standing: {standing}\n", "mark issues draft.md") == CommandResult {
      stdout: "{title}We sat =={habit}==[1] all day.\n\n"
        + "[1] over in tom's back garden: 3 uses, last in 3.md\n",
    }
  })
}
