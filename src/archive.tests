test "issues are in order of their names, with numbers compared by value" {
  names: List<Text> = [
    "2019/12.md", "2020/1.md", "2020/02.md", "2020/10.md", "issue-0.md", "Issue-9.txt",
    "issue-9-extra.md", "issue-10.md", "issue-99999999999999999999999.md",
  ]
  expect names.reversed().sorted_by(name => order_key(name)) == names
}
