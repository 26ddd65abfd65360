// Whole runs that each show several rules at once.
import server/scenarios { CommandResult, run_command }
import ./commands {
  Files, expect_refusal, habit_note, issues_of, listed, one_habit, three_issues, with_files,
}

test "an archive of several years is listed by its issues' paths" with scenarios {
  files: Files = [
    ("issues/2025/9.md", "It went on and on and on. To be fair, I left.\n"),
    ("issues/2025/10.txt", "Rain, on and on and on. To be fair, I left.\n"),
    ("issues/2025/11.md", "To be fair, I left.\n"),
    ("issues/2026/1.markdown", "Snow fell on and on and on! To be fair, nobody came.\n"),
    ("issues/.old/3.md", "To be fair.\n"),
    ("issues/notes.json", "to be fair\n"),
  ]
  expected = """
    uses  last used in     phrase
       4  2026/1.markdown  to be fair
       3  2026/1.markdown  on and on and on
       3  2025/11.md       to be fair i left

    """
  with_files(files, () => {
    expect run_command("list issues") == CommandResult { stdout: expected }
  })
}

test "a draft's marks may be shared, and may run over a line break" with scenarios {
  draft = "To be fair enough, then. Well, TO BE\nfair."
  expected = """
    ==To be fair enough, then==[1,2]. Well, ==TO BE
    fair==[1].

    [1] to be fair: 3 uses, last in 3.md
    [2] fair enough then: 3 uses, last in 3.md

    """
  with_files(three_issues("To be fair. Fair enough, then.\n"), () => {
    expect run_command("mark issues -", input: draft) == CommandResult { stdout: expected }
  })
}

test "the list's phrases end with their sentences and cells" with scenarios {
  issue = "Ask Dr. Lee, e.g. today. Pens etc. Then ink… Go on\n\n| Red hen | Old cat |\n"
  phrases = ["ask dr lee e.g today", "pens etc", "then ink", "go on", "red hen", "old cat"]
  with_files(issues_of([issue, issue]), () => {
    expect run_command("list issues -c 2 -w 2") == listed(rows_of(2, phrases))
  })
}

test "the list has no front matter, code, address, picture or signature" with scenarios {
  issue = "---\ntitle: Notes from the garden\n---\nWe dug the `big red barn` long bed today. "
    + "See it all at https://example.com/a/b or by post ![a fine old cat](c.png) as you like.\n\n"
    + "-- \nThanks for reading this.\n"
  phrases = ["see it all at", "we dug the", "long bed today", "or by post", "as you like"]
  with_files(three_issues(issue), () => {
    expect run_command("list issues") == listed(rows_of(3, phrases))
  })
}

test "a phrase has one row, however its words were typed" with scenarios {
  issues = issues_of([
    "Don't miss the Straße café.\n",
    "DON’T miss the STRASSE Café.\n",
    "Don&rsquo;t miss the strasse caf&eacute;.\n",
  ])
  with_files(issues, () => {
    expect run_command("list issues") == listed(rows_of(3, ["don't miss the strasse café"]))
  })
}

test "a draft that's refused as the output can still be marked" with scenarios {
  with_files(one_habit + [("draft.md", "At the end of the day, I slept.\n")], () => {
    expect_refusal(
      "mark issues draft.md -o ./draft.md",
      "./draft.md: can't replace a file that the run reads",
    )
    expect run_command("mark issues draft.md")
      == CommandResult { stdout: "==At the end of the day==[1], I slept.\n{habit_note}" }
  })
}

test "a folder of hidden files and other kinds has no issues" with scenarios {
  text = "At the end of the day.\n"
  with_files([("issues/notes.json", text), ("issues/.1.md", text)], () => {
    expect_refusal("list issues", "the archive has no past issues (.md, .markdown or .txt)")
  })
}

// Each of the issues uses each phrase once.
fn rows_of(issue_count: Int, phrases: [Str]) -> List<Text> {
  phrases.map(phrase => "   {issue_count}  {issue_count}.md          {phrase}")
}
