// Examples of what each command says is unclosed. unclosed.tests generates many more.
import server/scenarios { CommandResult, run_command, write_file }
import ./commands {
  habit_note, habit_row, many_issues, marked_habit, one_habit, table_of, three_issues, with_files,
}

test "list says where the rest of an issue is left out" with scenarios {
  with_files(one_habit, () => {
    write_file(
      "issues/4.md",
      "---\ntitle: Four\n---\n\nI like the <CODE> tag.\n\nAt the end of the day.\n",
    )
    expect run_command("list issues") == CommandResult {
      stdout: table_of([habit_row]),
      stderr: "pet-phrases: 4.md:5: unclosed <code>, so the rest of the file is left out\n",
    }
  })
}

test "mark says where the rest of the draft is left out" with scenarios {
  rest = "\n```\nx = 1\n\nAt the end of the day.\n"
  with_files(one_habit, () => {
    write_file("draft.md", "At the end of the day.\n{rest}")
    name = each("draft.md", "./draft.md")
    expect run_command("mark issues {name}") == CommandResult {
      stdout: "{marked_habit}{rest}{habit_note}",
      stderr: "pet-phrases: {name}:3: unclosed code fence, so the rest of the file is left out\n",
    }
  })
}

test "mark only counts the archive's warnings" with scenarios {
  with_files(one_habit, () => {
    write_file("issues/4.md", "An arrow <!-- points left.\n\nAt the end of the day.\n")
    write_file("draft.md", "At the end of the day.\n")
    expect run_command("mark issues draft.md") == CommandResult {
      stdout: "{marked_habit}{habit_note}",
      stderr: "pet-phrases: unclosed in the archive: 1 (list shows where)\n",
    }
  })
}

test "a draft that's kept in the archive gives its warnings once" with scenarios {
  with_files(one_habit, () => {
    write_file("issues/4.md", "<q>")
    expect run_command("mark issues issues/4.md").stderr
      == "pet-phrases: issues/4.md:1: unclosed <q>, so the rest of the file is left out\n"
  })
}

test "a warning names an issue as the list does, and is safe to print" with scenarios {
  with_files(one_habit, () => {
    write_file("issues/old ones/é\n\u{1b}.md", "<!--")
    expect run_command("list issues").stderr
      == "pet-phrases: old ones/é\u{fffd}\u{fffd}.md:1: unclosed comment, "
        + "so the rest of the file is left out\n"
  })
}

test "the warnings of issues that several cores read are in their order" with scenarios {
  numbers = [2, 9, 10, 17, 40, 69]
  with_files(many_issues, () => {
    for number in numbers { write_file("issues/{number}.md", "<pre>") }
    expect run_command("list issues").stderr
      == numbers
        .map(number => {
          "pet-phrases: {number}.md:1: unclosed <pre>, so the rest of the file is left out\n"
        })
        .join("")
  })
}

test "mark says where an apostrophe loses the rest of a paragraph" with scenarios {
  first = "It snowed,\nand 'round here we stay in. At the end of the day.\n\n"
  with_files(one_habit, () => {
    expect run_command("mark issues -", input: "{first}At the end of the day.\n") == CommandResult {
      stdout: "{first}{marked_habit}{habit_note}",
      stderr: "pet-phrases: -:2: unclosed quotation, so the rest of the paragraph is left out\n",
    }
  })
}

test "list warns of an unclosed quotation, but not of a long one" with scenarios {
  issue = """
    "It was a long day.

    "At the end of the day, we slept," he said.

    She said "never again. At the end of the day.

    At the end of the day.

    """
  with_files(one_habit, () => {
    write_file("issues/4.md", issue)
    expect run_command("list issues") == CommandResult {
      stdout: table_of(["   4  4.md          at the end of the day"]),
      stderr: "pet-phrases: 4.md:5: unclosed quotation, so the rest of the paragraph is left out\n",
    }
  })
}

test "an element that's left open in a quotation is warned of, since it loses more" with scenarios {
  with_files(one_habit, () => {
    expect run_command("mark issues -", input: "So \"use\nthe <code> tag\" now.\n\nHers").stderr
      == """
        pet-phrases: -:1: unclosed quotation, so the rest of the paragraph is left out
        pet-phrases: -:2: unclosed <code>, so the rest of the file is left out

        """
  })
}

test "a stray comment isn't closed by the mark of a footer" with scenarios {
  rest = "\nAn arrow <!-- points left.\n\nMy words.\n\n<!-- footer -->\nUnsubscribe at any time.\n"
  with_files(three_issues("At the end of the day.\n{rest}"), () => {
    expect run_command("list issues") == CommandResult {
      stdout: table_of([habit_row]),
      stderr: [1, 2, 3]
        .map(number => {
          "pet-phrases: {number}.md:3: unclosed comment, so the rest of the file is left out\n"
        })
        .join(""),
    }
  })
}
