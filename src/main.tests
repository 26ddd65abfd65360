// These tests run the real main on a simulated machine.
import server/scenarios { CommandResult, read_file, run_command, start_command, write_file }
import ./commands {
  expect_only_her_words_marked, expect_refusal, habit_note, habit_row, issues_of, listed,
  many_issues, marked_habit, one_habit, table_of, three_issues, two_habits, with_files,
}

test "list shows each phrase with its uses and its last issue" with scenarios {
  with_files(two_habits, () => {
    expect run_command("list issues")
      == listed(["   3  10.md         at the end of the day", "   3  9.txt         to be fair"])
  })
}

test "the options choose the phrases" with scenarios {
  with_files(two_habits, () => {
    expect run_command("list issues --min-count 4").stdout == "No recurring phrases.\n"
    expect run_command("list issues --min-words 7").stdout == "No recurring phrases.\n"
    expect run_command("list issues --top 1 -w 2").stdout.lines()[1..]
      == ["   4  10.md         to be"]
  })
}

test "issues may be in subfolders, and their names are made safe to print" with scenarios {
  with_files(two_habits, () => {
    write_file("issues/later/\u{1b}.MD", "to be fair")
    expect run_command("list issues -n 1").stdout.lines()[1]
      == "   4  later/\u{fffd}.MD    to be fair"
  })
}

test "an archive that can't be read in full gives no counts" with scenarios {
  with_files(two_habits, () => {
    expect_refusal("list x", "\"x\": no such file or folder")
    expect_refusal("list pictures", "the archive has no past issues (.md, .markdown or .txt)")
    write_file("issues/11.md", [u8(0xff)])
    expect_refusal("list issues", "\"issues/11.md\": it isn't UTF-8 text")
  })
}

test "mark reads a file or standard input, and doesn't take the draft for an issue" with scenarios {
  draft = "Well, to be fair, it's June.\n"
  expected = "Well, ==to be fair==[1], it's June.\n\n[1] to be fair: 3 uses, last in 9.txt\n"
  with_files(two_habits, () => {
    expect run_command("mark issues -", input: draft) == CommandResult { stdout: expected }
    path = each("draft.md", "issues/11.md")
    write_file(path, draft)
    expect run_command("mark issues ./{path}") == CommandResult { stdout: expected }
    expect run_command("mark issues {path} --top 1") == CommandResult { stdout: draft }
    expect read_file(path) == draft
  })
}

test "a draft that can't be read is refused" with scenarios {
  with_files(two_habits, () => {
    expect_refusal("mark issues x", "\"x\": no such file or folder")
    expect_refusal("mark issues -", "the draft isn't UTF-8 text", input: [0xff])
  })
}

test "a wrong command line exits with 2" with scenarios {
  arguments = each(
    "",
    "list",
    "list issues -c 1",
    "list issues -w 0",
    "list issues -n 0",
    "list issues --min-issues 0",
    "mark issues - --min-issues -1",
    "list issues -o",
  )
  with_files(two_habits, () => { expect run_command(arguments).exit_code == 2 })
}

test "a reader that goes away ends the tool with 141" with scenarios {
  with_files(two_habits, () => {
    process = start_command("list issues")
    process.close_output()
    expect process.wait_for_exit(1m) == 141
  })
}

test "issues that several cores read are counted in their order" with scenarios {
  with_files(many_issues, () => {
    expect run_command("list issues -n 7").stdout.lines()[1..] == [
      "  70  69.md         and so on",
      "  20  19.md         in issue 0",
      "  20  39.md         in issue 1",
      "  20  59.md         in issue 2",
      "  10  69.md         in issue 3",
      "   3  2.md          word0 and so on",
      "   3  5.md          word1 and so on",
    ]
  })
}

test "of several issues that can't be read, the oldest is named" with scenarios {
  with_files(many_issues, () => {
    for number in [31, 32, 69] { write_file("issues/{number}.md", [u8(0xff)]) }
    expect_refusal("list issues", "\"issues/31.md\": it isn't UTF-8 text")
  })
}

test "a draft that's alone in the archive leaves it with no issues" with scenarios {
  with_files(two_habits, () => {
    write_file("pictures/draft.md", "Hello")
    expect_refusal(
      "mark pictures pictures/draft.md",
      "the archive has no past issues (.md, .markdown or .txt)",
    )
  })
}

test "a footer that's set off with > isn't listed" with scenarios {
  footer = "> <!-- footer -->\n> Thanks for reading.\n\nUnsubscribe at any time.\n"
  with_files(three_issues("At the end of the day.\n\n{footer}"), () => {
    expect run_command("list issues") == listed([habit_row])
  })
}

test "a footer that's set off with > isn't marked" with scenarios {
  footer = "> <footer>Thanks for reading.\n\nAt the end of the day.\n\n"
    + "> Write to me.</footer> At the end of the day.\n\n"
  with_files(one_habit, () => {
    write_file("draft.md", "{footer}At the end of the day.\n")
    expect run_command("mark issues draft.md")
      == CommandResult { stdout: "{footer}{marked_habit}{habit_note}" }
  })
}

test "a footer's mark later in a > line, or a signature there, is only quoted" with scenarios {
  quotation = "> The <footer> element comes last.\n> -- \n> A reader in Leeds\n\n"
  with_files(three_issues("{quotation}For what it's worth.\n"), () => {
    expect run_command("list issues") == listed(["   3  3.md          for what it's worth"])
  })
}

test "list says where the rest of an issue is left out" with scenarios {
  with_files(one_habit, () => {
    write_file(
      "issues/4.md",
      "---\ntitle: Four\n---\n\nI like the <CODE> tag.\n\nAt the end of the day.\n",
    )
    expect run_command("list issues") == CommandResult {
      stdout: table_of([habit_row]),
      stderr: "pet-phrases: 4.md:5: unclosed <code>, so the rest of the file is left out\n",
    }
  })
}

test "mark says where the rest of the draft is left out" with scenarios {
  rest = "\n```\nx = 1\n\nAt the end of the day.\n"
  with_files(one_habit, () => {
    write_file("draft.md", "At the end of the day.\n{rest}")
    name = each("draft.md", "./draft.md")
    expect run_command("mark issues {name}") == CommandResult {
      stdout: "{marked_habit}{rest}{habit_note}",
      stderr: "pet-phrases: {name}:3: unclosed code fence, so the rest of the file is left out\n",
    }
  })
}

test "mark only counts the archive's warnings" with scenarios {
  with_files(one_habit, () => {
    write_file("issues/4.md", "An arrow <!-- points left.\n\nAt the end of the day.\n")
    write_file("draft.md", "At the end of the day.\n")
    expect run_command("mark issues draft.md") == CommandResult {
      stdout: "{marked_habit}{habit_note}",
      stderr: "pet-phrases: unclosed in the archive: 1 (list shows where)\n",
    }
  })
}

test "a draft that's kept in the archive gives its warnings once" with scenarios {
  with_files(one_habit, () => {
    write_file("issues/4.md", "<q>")
    expect run_command("mark issues issues/4.md").stderr
      == "pet-phrases: issues/4.md:1: unclosed <q>, so the rest of the file is left out\n"
  })
}

test "a warning names an issue as the list does, and is safe to print" with scenarios {
  with_files(one_habit, () => {
    write_file("issues/old ones/é\n\u{1b}.md", "<!--")
    expect run_command("list issues").stderr
      == "pet-phrases: old ones/é\u{fffd}\u{fffd}.md:1: unclosed comment, "
        + "so the rest of the file is left out\n"
  })
}

test "the warnings of issues that several cores read are in their order" with scenarios {
  numbers = [2, 9, 10, 17, 40, 69]
  with_files(many_issues, () => {
    for number in numbers { write_file("issues/{number}.md", "<pre>") }
    expect run_command("list issues").stderr
      == numbers
        .map(number => {
          "pet-phrases: {number}.md:1: unclosed <pre>, so the rest of the file is left out\n"
        })
        .join("")
  })
}

test "mark says where an apostrophe loses the rest of a paragraph" with scenarios {
  first = "It snowed,\nand 'round here we stay in. At the end of the day.\n\n"
  with_files(one_habit, () => {
    expect run_command("mark issues -", input: "{first}At the end of the day.\n") == CommandResult {
      stdout: "{first}{marked_habit}{habit_note}",
      stderr: "pet-phrases: -:2: unclosed quotation, so the rest of the paragraph is left out\n",
    }
  })
}

test "list warns of an unclosed quotation, but not of a long one" with scenarios {
  issue = """
    "It was a long day.

    "At the end of the day, we slept," he said.

    She said "never again. At the end of the day.

    At the end of the day.

    """
  with_files(one_habit, () => {
    write_file("issues/4.md", issue)
    expect run_command("list issues") == CommandResult {
      stdout: table_of(["   4  4.md          at the end of the day"]),
      stderr: "pet-phrases: 4.md:5: unclosed quotation, so the rest of the paragraph is left out\n",
    }
  })
}

test "an element that's left open in a quotation is warned of, since it loses more" with scenarios {
  with_files(one_habit, () => {
    expect run_command("mark issues -", input: "So \"use\nthe <code> tag\" now.\n\nHers").stderr
      == """
        pet-phrases: -:1: unclosed quotation, so the rest of the paragraph is left out
        pet-phrases: -:2: unclosed <code>, so the rest of the file is left out

        """
  })
}

test "a stray comment isn't closed by the mark of a footer" with scenarios {
  rest = "\nAn arrow <!-- points left.\n\nMy words.\n\n<!-- footer -->\nUnsubscribe at any time.\n"
  with_files(three_issues("At the end of the day.\n{rest}"), () => {
    expect run_command("list issues") == CommandResult {
      stdout: table_of([habit_row]),
      stderr: [1, 2, 3]
        .map(number => {
          "pet-phrases: {number}.md:3: unclosed comment, so the rest of the file is left out\n"
        })
        .join(""),
    }
  })
}

test "--min-issues leaves out a phrase that's in too few, before --top cuts" with scenarios {
  draft = "For what it's worth, late tomato blight is back, to be fair.\n"
  marked = """
    ==For what it's worth==[1], late tomato blight is back, to be fair.

    [1] for what it's worth: 3 uses, last in 3.md

    """
  issues = issues_of([
    "For what it's worth. To be fair.\n",
    "Late tomato blight. ".repeat(4) + "To be fair.\n",
    "For what it's worth. For what it's worth.\n",
  ])
  with_files(issues, () => {
    write_file("draft.md", draft)
    expect run_command("list issues --min-issues 2 --top 1")
      == listed(["   3  3.md          for what it's worth"])
    expect run_command("list issues --min-issues 3").stdout == "No recurring phrases.\n"
    expect run_command("mark issues draft.md --min-issues 2") == CommandResult { stdout: marked }
  })
}

test "--min-issues counts the issues that several cores read" with scenarios {
  with_files(many_issues, () => {
    expect run_command("list issues --min-issues 11") == listed([
      "  70  69.md         and so on",
      "  20  19.md         in issue 0",
      "  20  39.md         in issue 1",
      "  20  59.md         in issue 2",
    ])
    expect run_command("list issues --min-issues 70") == listed(["  70  69.md         and so on"])
    expect run_command("list issues --min-issues 71").stdout == "No recurring phrases.\n"
  })
}

// Runs the command with --ignore, and a file that has this text.
fn run_ignoring(text: Str, command: Str) -> CommandResult {
  write_file("ignore.txt", text)
  run_command("{command} --ignore ignore.txt")
}

test "an accepted phrase is taken off, however it's typed, and hides what it hid" with scenarios {
  issue = "At the end of the day. For what it's worth. On and on we go.\n"
  lines = "# On and on we go\n\nAt the END, of the day.\nfor what it’s worth\nnever said this\n"
  with_files(three_issues(issue), () => {
    expect run_ignoring(lines.repeat(each(1, 2)), "list issues")
      == listed(["   3  3.md          on and on we go"])
  })
}

test "a phrase that holds an accepted one is still listed, and --top cuts last" with scenarios {
  issue = "For what it's worth. One of the best things."
  issues = issues_of(["{issue}\n", "{issue} One of the cats.\n", "{issue} One of the dogs.\n"])
  with_files(issues, () => {
    expect run_ignoring("one of the\n", "list issues --top 1")
      == listed(["   3  3.md          one of the best things"])
  })
}

test "an accepted phrase takes off no row that it only holds, or nearly is" with scenarios {
  line = each("at the end of the day again", "at the end of the", "at the very end of the day", "")
  with_files(one_habit, () => {
    expect run_ignoring(line, "list issues") == listed([habit_row])
  })
}

test "an ignore file that's kept in the archive isn't an issue" with scenarios {
  with_files(one_habit, () => {
    write_file("issues/ignore.txt", "# <code>\n\nso at the end of the day we slept\n")
    expect run_command("list issues --ignore ./issues/ignore.txt") == listed([habit_row])
    write_file("issues/draft.md", "At the end of the day.\n")
    expect run_command("mark issues issues/draft.md --ignore issues/ignore.txt")
      == CommandResult { stdout: "{marked_habit}{habit_note}" }
  })
}

test "an ignore file that can't be used is refused, and named as it was given" with scenarios {
  command = each("list issues", "mark issues issues/1.md")
  with_files(one_habit, () => {
    expect_refusal("{command} --ignore x", "\"x\": no such file or folder")
    write_file("x", [u8(0xff)])
    expect_refusal("{command} --ignore x", "\"x\": it isn't UTF-8 text")
    write_file("x", "one of the\nso \"to\" speak\n...\n")
    expect_refusal("{command} --ignore ./x", "./x:2: not one phrase")
  })
}

test "a use isn't marked inside an accepted phrase that the archive lacks" with scenarios {
  first = "Late at the end of the day, hens sleep.\n"
  options = each("", "--top 1")
  with_files(one_habit, () => {
    write_file("draft.md", "{first}At the end of the day.\n")
    expect run_ignoring("at the end of the day hens", "mark issues draft.md {options}")
      == CommandResult { stdout: "{first}{marked_habit}{habit_note}" }
    write_file("draft.md", first)
    expect run_ignoring("late at the end of the day", "mark issues draft.md {options}")
      == CommandResult { stdout: first }
  })
}

test "a title isn't counted, and nor is a phrase where it's inside the title" with scenarios {
  title = "# Notes from the Garden\n\n"
  issues = issues_of([
    "{title}Beans from the garden.\n",
    "{title}Peas from the garden.\n",
    "{title}I took notes. From the garden, I saw it.\n",
    "{title}It rained.\n",
  ])
  with_files(issues, () => {
    write_file("issues/ignore.txt", "standing: Notes from the Garden\n\nfresh from the garden\n")
    expect run_command("list issues --ignore issues/ignore.txt")
      == listed(["   3  3.md          from the garden"])
  })
}

test "standing words may overlap, and the rest of their sentence counts" with scenarios {
  issue = "We shut the big red barn door for the night. I took old Bramble down the long lane.\n"
  lines = "standing: big red barn\nStanding: red barn door\nstanding: Bramble\nfor the night\n"
  with_files(three_issues(issue), () => {
    expect run_ignoring(lines, "list issues") == listed([
      "   3  3.md          down the long lane",
      "   3  3.md          we shut the",
      "   3  3.md          i took old",
    ])
  })
}

test "mark leaves alone standing words, and uses inside accepted phrases" with scenarios {
  lines = "at the end of the day\none of the\nstanding: Notes from the Garden\n"
  start = "# Notes from the Garden\n\nAt the end of the day, one of the hens left. It's"
  issues = issues_of([
    "Near the end of May. Beans from the garden. One of the best things.\n",
    "By the end of June. Peas from the garden. One of the best things.\n",
    "Till the end of July. Figs from the garden. One of the best things. One of the cats.\n",
  ])
  with_files(issues, () => {
    write_file("draft.md", "{start} one of the best things from the garden.\n")
    expect run_ignoring(lines, "mark issues draft.md") == CommandResult {
      stdout: "{start} ==one of the best things==[1] ==from the garden==[2].\n\n"
        + "[1] one of the best things: 3 uses, last in 3.md\n"
        + "[2] from the garden: 3 uses, last in 3.md\n",
    }
  })
}

test "standing words are left out of the issues though the draft has little of them"
    with scenarios {
  title = "Letters written late at the end of the day by Ann"
  with_files(one_habit, () => {
    write_file("issues/4.md", title)
    write_file("draft.md", "At the end of the day.\n")
    expect run_ignoring("standing: {title}", "mark issues draft.md")
      == CommandResult { stdout: "{marked_habit}{habit_note}" }
  })
}

test "an accepted phrase has no use in a draft where it runs into standing words" with scenarios {
  with_files(one_habit, () => {
    write_file("draft.md", "At the end of the day, Ann.\n")
    expect run_ignoring("at the end of the day Ann\nstanding: Ann", "mark issues draft.md")
      == CommandResult { stdout: "==At the end of the day==[1], Ann.\n{habit_note}" }
  })
}

test "standing words with a second sentence are refused" with scenarios {
  lines = "# My footer\nstanding: Thanks for reading. See you next week.\nstanding:\n"
  with_files(one_habit, () => {
    write_file("ignore.txt", lines)
    expect_refusal("list issues --ignore ignore.txt", "ignore.txt:2: not one phrase")
  })
}

test "any phrase that's copied from the list is gone from the next" with scenarios {
  issue = each(
    "Dit is ŉ huis.",
    "Go to jardin.e\u{301}te\u{301} now.",
    "'Tis Dr. Weiß's, e.g. in the U.S. today.",
    "Standing: 1,000 *or* 3.5",
  )
  with_files(three_issues(issue), () => {
    phrase = run_command("list issues").stdout.lines()[1].trim_prefix("   3  3.md          ")
    expect run_ignoring(each("", "standing: ") + phrase, "list issues")
      == CommandResult { stdout: "No recurring phrases.\n" }
  })
}

test "a link or emphasis inside a word doesn't split it" with scenarios {
  issues = issues_of([
    "Over in Tom's back garden. A well-known old trick. So 2*3 is six.\n",
    "Over in [Tom](https://example.com)'s back garden. A *well*-known old trick. So 2*3 is six.\n",
    "Over in **Tom**'s back garden. A <em>well</em>-known old **tr**ick. So 2*3 is six.\n",
  ])
  with_files(issues, () => {
    expect run_command("list issues") == listed([
      "   3  3.md          over in tom's back garden",
      "   3  3.md          so 2 3 is six",
      "   3  3.md          a well-known old trick",
    ])
  })
}

test "nor does it split a word of the draft or the ignore file" with scenarios {
  title = "# **Tom**'s Garden Notes\n\n"
  issue = "{title}Over in Tom's back garden.\n"
  habit = "over in [Tom](https://example.com)'s back garden"
  standing = each("Tom's Garden Notes", "*Tom*'s Gar[den](https://example.com) Notes")
  with_files(three_issues(issue), () => {
    write_file("draft.md", "{title}We sat {habit} all day.\n")
    expect run_ignoring("standing: {standing}\n", "mark issues draft.md") == CommandResult {
      stdout: "{title}We sat =={habit}==[1] all day.\n\n"
        + "[1] over in tom's back garden: 3 uses, last in 3.md\n",
    }
  })
}

test "a quotation runs to its last mark" with scenarios {
  expect_only_her_words_marked(
    each(
      "“Sow them 2\" deep at the end of the day,” she said. ",
      "“His sign said “$5 a bag” at the end of the day,” she said. ",
      "“He wrote “…and so on” at the end of the day,” she said. ",
      "““Sungold” is best at the end of the day,” she said. ",
      "‘The boys’ mother was <em>very</em> cross at the end of the day,’ she said. ",
      "‘The boys’ mother typed `ls` at the end of the day,’ she said. ",
      "‘Good ol’ Tom left at the end of the day,’ she said. ",
      "I read \"Catch 22\" twice. ",
    )
  )
}

test "a closed quotation or footer is left out, however it's laid out" with scenarios {
  expect_only_her_words_marked(
    each(
      "<blockquote\n  class=\"pull\"\n>\nAt the end of the day.\n</blockquote>\n\n",
      "<footer\n  class=\"small\"\n>\nAt the end of the day.\n</footer>\n\n",
      "<p>Tom said, “It rained.</p>\n<p>“At the end of the day,” he added. ",
      "==‘At the end of the day,’== Tom said. ",
      "🌱‘At the end of the day,’ Tom said. ",
    )
  )
}

test "how an accent was typed doesn't change a count" with scenarios {
  issues = issues_of(["Vers la fin.été", "Vers la fin.e\u{301}te\u{301}", "Vers la fin.e&#769;té"])
  with_files(issues, () => {
    expect run_command("list issues") == listed(["   3  3.md          vers la fin"])
  })
}
