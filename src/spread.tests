import server/scenarios { CommandResult, run_command, write_file }
import ./commands { issues_of, listed, many_issues, with_files }

test "--min-issues leaves out a phrase that's in too few, before --top cuts" with scenarios {
  draft = "For what it's worth, late tomato blight is back, to be fair.\n"
  marked = """
    ==For what it's worth==[1], late tomato blight is back, to be fair.

    [1] for what it's worth: 3 uses, last in 3.md

    """
  issues = issues_of([
    "For what it's worth. To be fair.\n",
    "Late tomato blight. ".repeat(4) + "To be fair.\n",
    "For what it's worth. For what it's worth.\n",
  ])
  with_files(issues, () => {
    write_file("draft.md", draft)
    expect run_command("list issues --min-issues 2 --top 1")
      == listed(["   3  3.md          for what it's worth"])
    expect run_command("list issues --min-issues 3").stdout == "No recurring phrases.\n"
    expect run_command("mark issues draft.md --min-issues 2") == CommandResult { stdout: marked }
  })
}

test "--min-issues counts the issues that several cores read" with scenarios {
  with_files(many_issues, () => {
    expect run_command("list issues --min-issues 11") == listed([
      "  70  69.md         and so on",
      "  20  19.md         in issue 0",
      "  20  39.md         in issue 1",
      "  20  59.md         in issue 2",
    ])
    expect run_command("list issues --min-issues 70") == listed(["  70  69.md         and so on"])
    expect run_command("list issues --min-issues 71").stdout == "No recurring phrases.\n"
  })
}
