// The command line, and what each command reads and prints. A feature's own commands are tried
// beside its other tests.
import random
import server/scenarios { CommandResult, read_file, run_command, start_command, write_file }
import ./commands { all_files, expect_refusal, listed, two_habits, with_files }
import ./helpers { pick }

test "list shows each phrase with its uses and its last issue" with scenarios {
  with_files(two_habits, () => {
    expect run_command("list issues")
      == listed(["   3  10.md         at the end of the day", "   3  9.txt         to be fair"])
  })
}

test "the options choose the phrases" with scenarios {
  with_files(two_habits, () => {
    expect run_command("list issues --min-count 4").stdout == "No recurring phrases.\n"
    expect run_command("list issues --min-words 7").stdout == "No recurring phrases.\n"
    expect run_command("list issues --top 1 -w 2").stdout.lines()[1..]
      == ["   4  10.md         to be"]
  })
}

test "mark reads a file or standard input, and doesn't take the draft for an issue" with scenarios {
  draft = "Well, to be fair, it's June.\n"
  expected = "Well, ==to be fair==[1], it's June.\n\n[1] to be fair: 3 uses, last in 9.txt\n"
  with_files(two_habits, () => {
    expect run_command("mark issues -", input: draft) == CommandResult { stdout: expected }
    path = each("draft.md", "issues/11.md")
    write_file(path, draft)
    expect run_command("mark issues ./{path}") == CommandResult { stdout: expected }
    expect run_command("mark issues {path} --top 1") == CommandResult { stdout: draft }
    expect read_file(path) == draft
  })
}

test "a draft that can't be read is refused" with scenarios {
  with_files(two_habits, () => {
    expect_refusal("mark issues x", "\"x\": no such file or folder")
    expect_refusal("mark issues -", "the draft isn't UTF-8 text", input: [0xff])
  })
}

test "a wrong command line exits with 2" with scenarios {
  arguments = each(
    "",
    "list",
    "list issues -c 1",
    "list issues -w 0",
    "list issues -n 0",
    "list issues --min-issues 0",
    "mark issues - --min-issues -1",
    "list issues -o",
  )
  with_files(two_habits, () => { expect run_command(arguments).exit_code == 2 })
}

test "a reader that goes away ends the tool with 141" with scenarios {
  with_files(two_habits, () => {
    process = start_command("list issues")
    process.close_output()
    expect process.wait_for_exit(1m) == 141
  })
}

test "a second --ignore is refused, and the first file isn't replaced" with scenarios {
  with_files(two_habits, () => {
    write_file("a.txt", "standing: To be fair\n")
    write_file("b.txt", "for what it's worth\n")
    before = all_files()
    result = run_command("list issues --ignore a.txt --ignore b.txt {each("", "-o a.txt")}")
    expect (result.exit_code, result.stdout) == (2, "")
    expect result.stderr.contains("--ignore") and all_files() == before
  })
}

test "no ignore file is dropped, however and wherever the options are given" (seed: Int)
    with scenarios {
  var rng = random.new(seed)
  command = pick(edit rng, ["list issues", "mark issues draft.md"])
  var arguments = command.split(' ').map(word => "{word}")
  count = rng.below(4)
  options = List.filled_by(count, _ => {
    "--ignore{pick(edit rng, [" ", "="])}{pick(edit rng, ["a.txt", "b.txt"])}"
  })

  // Any other option may be repeated, and its last value is used.
  for option in options + ["-o result.md", "-c 3", "-c 3"] {
    arguments.insert(rng.below(arguments.size + 1), option)
  }

  with_files(two_habits, () => {
    write_file("draft.md", "To be fair, the beans had a good summer.\n")
    for name in ["a.txt", "b.txt"] { write_file(name, "standing: To be fair\n") }
    before = all_files()
    result = run_command(arguments.join(" "))
    if count > 1 {
      expect (result.exit_code, result.stdout) == (2, "")
      expect result.stderr.contains("--ignore") and all_files() == before
    } else {
      expect result == CommandResult {}
      expect read_file("result.md")?.contains("to be fair") == (count == 0)
    }
  })
}
