// These tests run the real main with --output, on a simulated machine.
import unix
import server/scenarios {
  CommandResult, main_host, read_file, run_command, start_command, write_file,
}
import ./commands { Files, all_files, expect_refusal, many_issues, table_of, with_files }

const draft =
  "# Frost\n\nTo be fair, the beans had a good summer, and the café took most of them.\n"

const marked =
  "# Frost\n\n==To be fair==[1], the beans had a good summer, and the café took most of them.\n"
    + "\n[1] to be fair: 3 uses, last in issue-10.md\n"

const table = table_of(["   3  issue-10.md   to be fair"])

const her_files: Files = [
  ("issues/issue-9.md", "To be fair, it rained. To be fair, I slept.\n"),
  ("issues/issue-10.md", "It was cold, to be fair.\n"),
  ("draft.md", draft),
  ("ignore.txt", "one of the\nHello. Goodbye.\n"),
]

test "a result is saved, outlasts a refused run, and is replaced by the next" with scenarios {
  show = "mark issues result.md -c 99"
  with_files(her_files, () => {
    expect run_command("mark issues draft.md --output result.md") == CommandResult {}
    expect run_command(show) == CommandResult { stdout: marked }
    expect_refusal(
      "mark issues draft.md --ignore ignore.txt -o result.md",
      "ignore.txt:2: not one phrase",
    )
    expect run_command(show) == CommandResult { stdout: marked }
    expect run_command("list issues -o result.md") == CommandResult {}
    expect run_command(show) == CommandResult { stdout: table }
  })
}

test "a file of - is standard output" with scenarios {
  with_files(her_files, () => {
    expect run_command("mark issues - -o -", input: draft) == CommandResult { stdout: marked }
    expect run_command("list issues --output -") == CommandResult { stdout: table }
    expect read_file("-") is none
  })
}

test "a result with nothing found is saved too, even if it's empty" with scenarios {
  (command, expected) = each(
    ("list issues -c 99", "No recurring phrases.\n"),
    ("mark issues draft.md -c 99", draft),
    ("mark issues -", ""),
  )
  with_files(her_files, () => {
    if each(false, true) { write_file("result.md", marked) }
    expect run_command("{command} -o result.md") == CommandResult {}
    expect read_file("result.md") == expected
  })
}

test "warnings still go to standard error" with scenarios {
  command = each("list issues", "mark issues draft.md")
  with_files(her_files, () => {
    write_file("issues/issue-11.md", "<q>")
    write_file("draft.md", "{draft}<code>")
    printed = run_command(command)
    expect not printed.stderr.is_empty()
    expect run_command("{command} -o result.md") == CommandResult { stderr: printed.stderr }
    expect read_file("result.md") == printed.stdout
  })
}

test "a file that can't be written is named as it was given" with scenarios {
  command = each("list issues", "mark issues draft.md")
  (name, reason) = each(
    ("missing/list.txt", "no such file or folder"),
    ("./missing//café.txt", "no such file or folder"),
    ("draft.md/list.txt", "it isn't a folder"),
    ("issues", "it's a folder"),
  )
  with_files(her_files, () => expect_refusal("{command} --output {name}", "{name}: {reason}"))
}

test "a run that can't read its files saves nothing" with scenarios {
  (command, message) = each(
    ("list x", "\"x\": no such file or folder"),
    ("mark issues x", "\"x\": no such file or folder"),
    ("list issues --ignore ignore.txt", "ignore.txt:2: not one phrase"),
    ("list bad", "\"bad/1.md\": it isn't UTF-8 text"),
    ("mark issues bad/1.md", "the draft isn't UTF-8 text"),
  )
  with_files(her_files, () => {
    write_file("bad/1.md", [u8(0xff)])
    if each(false, true) { write_file("result.md", "Old") }
    expect_refusal("{command} -o result.md", message)
  })
}

test "a disk that fills up midway leaves the file as it was" with scenarios {
  command = each("list issues", "mark issues draft.md")
  with_files(her_files, () => {
    if each(false, true) { write_file("result.md", "Old") }
    main_host().edit_disk(disk => disk.free_bytes = 10)
    expect_refusal("{command} -o result.md", "result.md: the disk is full")
  })
}

test "two runs that save at once leave one whole result" with scenarios {
  with_files(her_files, () => {
    scenarios.check_concurrent("list issues -o result.md", "mark issues draft.md -o result.md")
  })
}

const is_an_input = "can't replace a file that the run reads"

test "the draft, the ignore file and the issues are never replaced" with scenarios {
  (command, name) = each(
    ("mark issues draft.md", "draft.md"),
    ("mark issues issues/issue-9.md", "issues/issue-9.md"),
    ("mark issues draft.md --ignore ignore.txt", "ignore.txt"),
    ("list issues --ignore ignore.txt", "ignore.txt"),
    ("mark issues draft.md", "issues/issue-10.md"),
    ("list issues", "issues/issue-9.md"),
    ("list issues", "issues/old/50.txt"),
  )
  spelling = each("", "./", "issues/../") + name
  with_files(her_files, () => {
    write_file("ignore.txt", "one of the\n")
    for number in 0..70 { write_file("issues/old/{number}.txt", "") }
    expect_refusal("{command} -o {spelling}", "{spelling}: {is_an_input}")
  })
}

test "of an issue that's the output and one that can't be read, the older is named" with scenarios {
  with_files(many_issues, () => {
    write_file("issues/31.md", [u8(0xff)])
    for name in ["issues/2.md", "issues/30.md", "issues/31.md"] {
      expect_refusal("list issues -o {name}", "{name}: {is_an_input}")
    }

    for name in ["issues/32.md", "issues/69.md", "issues/new.md"] {
      expect_refusal("list issues -o {name}", "\"issues/31.md\": it isn't UTF-8 text")
    }
  })
}

test "a file in the archive that isn't an issue is replaced as any other is" with scenarios {
  name = each("issues/.result.md", "issues/.results/1.md", "issues/result.out")
  with_files(her_files, () => {
    write_file(name, "Old")
    expect run_command("mark issues draft.md -o {name}") == CommandResult {}
    expect read_file(name) == marked
  })
}

const would_be_an_issue = "can't save a result where it would be an issue"

test "a result isn't saved where it would be an issue" with scenarios {
  command = each("list issues", "mark issues draft.md")
  name = each("issues/marked.md", "./issues/marked.md", "issues/../issues/MARKED.TXT")
  with_files(her_files, () => expect_refusal("{command} -o {name}", "{name}: {would_be_an_issue}"))
}

test "a result is saved in the archive under a name that's no issue's" with scenarios {
  with_files(her_files, () => {
    expect run_command("list issues -o issues/.list.md") == CommandResult {}
    expect run_command("mark issues issues/.list.md -c 99") == CommandResult { stdout: table }
  })
}

const more_than_all_calls = 60

// The last of the calls is a sync of the folder, which comes after the file has been replaced.
test "whichever call the disk fails, the exit code says what the file holds" with scenarios {
  (command, expected) = each(("list issues", table), ("mark issues draft.md", marked))
  with_files(her_files, () => {
    if each(false, true) { write_file("result.md", "Old") }
    var files = all_files()
    passing = each(0..=more_than_all_calls)
    main_host().edit_disk(disk => disk.failing_calls = [passing])

    result = run_command("{command} -o result.md")
    if passing == more_than_all_calls {
      expect result == CommandResult {}
      main_host().edit_disk(disk => { expect not disk.failing_calls.is_empty() })
    }

    if result.exit_code == 0 {
      files["result.md"] = copy expected.bytes
    } else {
      expect result.exit_code == 1
    }

    expect all_files() == files
  })
}

test "a disk that fails once the file is replaced gives only a warning" with scenarios {
  with_files(her_files, () => {
    write_file("result.md", "Old")
    scenarios.set_disk_fault(:error_after(1))
    expect run_command("list issues -o result.md") == CommandResult {
      stderr: "pet-phrases: result.md: saved, but the disk failed, so a power cut may undo that\n",
    }

    expect read_file("result.md") == table
  })
}

// The disk's errors are tried above. Here they'd need a run to fail after it had replaced the file.
test "a kill or a power cut leaves the old file or the whole new one" with scenarios {
  with_files(her_files, () => {
    write_file("result.md", "Old")
    scenarios.check_all_or_nothing("mark issues draft.md -o result.md", except: [:error])
  })
}

// The file's sync takes the first second, and the folder's takes the next.
test "a signal stops a save and leaves nothing, unless the file is already replaced"
    with scenarios {
  signal: unix.SignalKind = each(:int, :term, :hup, :quit)
  is_late = each(false, true)
  with_files(her_files, () => {
    write_file("result.md", "Old")
    var files = all_files()
    scenarios.set_disk_fault(:slow(1s))
    process = start_command("mark issues draft.md -o result.md")
    scenarios.wait(if is_late { 1500ms } else { 500ms })
    process.signal(signal)

    expect process.wait_for_exit(1m) == if is_late { 0 } else { Int(signal.exit_code()) }
    if is_late { files["result.md"] = copy marked.bytes }
    expect all_files() == files
  })
}
