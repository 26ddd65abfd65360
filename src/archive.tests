import system { FakeDisk }
import server/scenarios { run_command, write_file }
import ./commands { expect_refusal, many_issues, two_habits, with_files }

test "issues are in order of their names, with numbers compared by value" {
  names: List<Text> = [
    "2019/12.md", "2020/1.md", "2020/02.md", "2020/10.md", "issue-0.md", "Issue-9.txt",
    "issue-9.md", "issue-9-extra.md", "issue-10.md", "issue-99999999999999999999999.md",
  ]
  expect names.reversed().sorted_by(name => order_key(name)) == names
}

test "a folder that can't be listed fails as it does in a plain walk"
    with Fs, Disk, FileInfo, FileControl = FakeDisk.new() {
  Fs.files["issues/old/1.md"] = []
  Fs.denied = [each("issues", "issues/old")]
  expect failure_of(() => { _ = issue_names("issues") })
    == failure_of(() => { _ = io.walk("issues", _ => true) })
}

fn failure_of(action: fn() fails io.Error) -> Text {
  action() catch error { return "{error}" }
  panic("it should have failed")
}

test "a file that changes after it's opened is read as it is now"
    with Fs, Disk, FileInfo, FileControl = FakeDisk.new() {
  Fs.files["1.md"] = concat([each("", "some words")])
  file = io.open("1.md")
  stat = file.stat()
  now = concat([each("", "less", "some words", "some more words")])
  writer = io.open_to_write("1.md")
  writer.resize(0)
  writer.add(now)

  var bytes = concat(["left from the file before"])
  read_whole(file, stat, edit bytes)
  expect bytes == now
}

test "the quick listing finds the visible files at any depth"
    with Fs, Disk, FileInfo, FileControl = FakeDisk.new() {
  for name in ["2.md", "a/1.md", "a/b/3.txt", "a/.4.md", ".git/5.md", "c/d.png"] {
    Fs.files["issues/{name}"] = []
  }

  expect quickly_listed("issues")?.size == 4
  expect issue_names("issues") == ["2.md", "a/1.md", "a/b/3.txt"]
}

test "issues may be in subfolders, and their names are made safe to print" with scenarios {
  with_files(two_habits, () => {
    write_file("issues/later/\u{1b}.MD", "to be fair")
    expect run_command("list issues -n 1").stdout.lines()[1]
      == "   4  later/\u{fffd}.MD    to be fair"
  })
}

test "an archive that can't be read in full gives no counts" with scenarios {
  with_files(two_habits, () => {
    expect_refusal("list x", "\"x\": no such file or folder")
    expect_refusal("list pictures", "the archive has no past issues (.md, .markdown or .txt)")
    write_file("issues/11.md", [u8(0xff)])
    expect_refusal("list issues", "\"issues/11.md\": it isn't UTF-8 text")
  })
}

test "issues that several cores read are counted in their order" with scenarios {
  with_files(many_issues, () => {
    expect run_command("list issues -n 7").stdout.lines()[1..] == [
      "  70  69.md         and so on",
      "  20  19.md         in issue 0",
      "  20  39.md         in issue 1",
      "  20  59.md         in issue 2",
      "  10  69.md         in issue 3",
      "   3  2.md          word0 and so on",
      "   3  5.md          word1 and so on",
    ]
  })
}

test "of several issues that can't be read, the oldest is named" with scenarios {
  with_files(many_issues, () => {
    for number in [31, 32, 69] { write_file("issues/{number}.md", [u8(0xff)]) }
    expect_refusal("list issues", "\"issues/31.md\": it isn't UTF-8 text")
  })
}

test "a draft that's alone in the archive leaves it with no issues" with scenarios {
  with_files(two_habits, () => {
    write_file("pictures/draft.md", "Hello")
    expect_refusal(
      "mark pictures pictures/draft.md",
      "the archive has no past issues (.md, .markdown or .txt)",
    )
  })
}
