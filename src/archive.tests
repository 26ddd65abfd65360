import system { FakeDisk }

test "issues are in order of their names, with numbers compared by value" {
  names: List<Text> = [
    "2019/12.md", "2020/1.md", "2020/02.md", "2020/10.md", "issue-0.md", "Issue-9.txt",
    "issue-9.md", "issue-9-extra.md", "issue-10.md", "issue-99999999999999999999999.md",
  ]
  expect names.reversed().sorted_by(name => order_key(name)) == names
}

test "a folder that can't be listed fails as it does in a plain walk"
    with Fs, Disk, FileInfo, FileControl = FakeDisk.new() {
  Fs.files["issues/old/1.md"] = []
  Fs.denied = [each("issues", "issues/old")]
  expect failure_of(() => { _ = issue_names("issues") })
    == failure_of(() => { _ = io.walk("issues", _ => true) })
}

fn failure_of(action: fn() fails io.Error) -> Text {
  action() catch error { return "{error}" }
  panic("it should have failed")
}

test "a file that changes after it's opened is read as it is now"
    with Fs, Disk, FileInfo, FileControl = FakeDisk.new() {
  Fs.files["1.md"] = concat([each("", "some words")])
  file = io.open("1.md")
  stat = file.stat()
  now = concat([each("", "less", "some words", "some more words")])
  writer = io.open_to_write("1.md")
  writer.resize(0)
  writer.add(now)

  var bytes = concat(["left from the file before"])
  read_whole(file, stat, edit bytes)
  expect bytes == now
}

test "the quick listing finds the visible files at any depth"
    with Fs, Disk, FileInfo, FileControl = FakeDisk.new() {
  for name in ["2.md", "a/1.md", "a/b/3.txt", "a/.4.md", ".git/5.md", "c/d.png"] {
    Fs.files["issues/{name}"] = []
  }

  expect quickly_listed("issues")?.size == 4
  expect issue_names("issues") == ["2.md", "a/1.md", "a/b/3.txt"]
}
